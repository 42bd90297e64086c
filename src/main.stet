// The command that drives the library. This is the only module that reads or prints.

import cli
import file_changes { Snapshot }
import io
import system
import time
import /billable { Agreement, Bill, Entry, Expense, Issued, Ledger, WriteDown }

type Document = invoice | report | issue

// Prices time entries under a client's agreement.
data Options {
  document: Document,      // invoice (for the client), report (internal) or issue (to a ledger)
  agreement: cli.File,     // JSON
  time: cli.File,          // CSV with date, person, project, task, minutes
  write_downs: cli.File?,  // CSV with date, person, project, task, amount, reason
  expenses: cli.File?,     // CSV with date, project, description, amount
  ledger: cli.File?,       // the client's issued invoices, so that only what's new is billed
  through: time.Date?,     // the last day to bill, with --ledger
  first: Bool,             // start the ledger
}
  where (ledger is none) == (through is none), "--ledger and --through go together",
    ledger is not none or not first, "--first needs --ledger",
    ledger is not none or document is not :issue, "issue needs --ledger and --through"

Options is cli.Cli {
  document as "DOCUMENT", agreement as "AGREEMENT", time as "TIME"
}

// An invoice is recorded only once it has been printed, and a preview changes nothing.
claim before record(_, _, _) { io.write_stdout returned _ }
claim never uses files except [files.read, lock_latest, rehearse_save, record]

// A ledger is replaced only on condition that it still has what was read before printing.
claim before io.read(_, _) { io.write_stdout never called }

claim before Snapshot.replace_if_unchanged(expected, _, _, _) {
  any io.read(_, _) returned contents { expected.bytes == contents }
}

data Failure { exit_code: u8, message: Text }

const refused = 1
const unreadable = 2
const unwritten = 3

fn file_failure(exit_code: u8, file: cli.File, e: io.Error) -> Failure {
  Failure { exit_code, message: "{file}: {e.reason}" }
}

fn load<T: Owned>(file: cli.File, parse: fn(Str) -> T fails billable.Malformed) -> T fails Failure {
  text = io.read_text(file.path()) catch e { fail file_failure(unreadable, file, e) }
  parse(text) catch e { fail Failure { exit_code: refused, message: "{file}: {e}" } }
}

data Inputs {
  terms: Agreement,
  entries: List<Entry>,
  write_downs: List<WriteDown>,
  spent: List<Expense>,
}

fn load_inputs(options: Options) -> Inputs fails Failure {
  Inputs {
    terms: load(options.agreement, billable.read_agreement),
    entries: load(options.time, billable.read_entries),
    write_downs: options.write_downs.map(file => load(file, billable.read_write_downs)) else [],
    spent: options.expenses.map(file => load(file, billable.read_expenses)) else [],
  }
}

fn price(options: Options) -> Bill fails Failure {
  Inputs { terms, entries, write_downs, spent } = load_inputs(options)
  billable.price(terms, entries, write_downs, spent) catch e {
    fail Failure { exit_code: refused, message: "{e}" }
  }
}

// Returns the ledger's contents, or none if --first starts it.
fn read_saved(file: cli.File, is_first: Bool) -> List<u8>? fails Failure {
  if is_first {
    is_taken = io.exists(file.path()) catch e { fail file_failure(unreadable, file, e) }
    if not is_taken { return none }
    fail Failure {
      exit_code: unreadable,
      message: "{file}: already exists, so --first can't start it",
    }
  }

  io.read(file.path()) catch e { fail file_failure(unreadable, file, e) }
}

fn next_invoice(options: Options, file: cli.File, saved: [u8]?, through: time.Date) -> Issued
    fails Failure {
  book = saved.map(contents => billable.read_ledger(contents)) catch e {
    fail Failure { exit_code: refused, message: "{file}: {e}" }
  }

  Inputs { terms, entries, write_downs, spent } = load_inputs(options)
  billable.issue(book else Ledger(terms), through, terms, entries, write_downs, spent) catch e {
    fail Failure { exit_code: refused, message: "{e}" }
  }
}

fn preview(options: Options, file: cli.File, through: time.Date) -> Bill fails Failure {
  next_invoice(options, file, read_saved(file, options.first), through).bill
}

fn print(document: Str) fails Failure {
  io.write_stdout(document) catch e {
    fail Failure { exit_code: unwritten, message: "output was lost: {e}" }
  }
}

// The invoice is recorded last, so that the ledger never has one that wasn't printed.
fn issue(options: Options, file: cli.File, through: time.Date) fails Failure {
  _turn = wait_for_turn(file, options.first)
  previous = read_saved(file, options.first)
  next = next_invoice(options, file, previous, through)
  saved = billable.write_ledger(next.ledger)
  rehearse_save(file.path(), saved) catch e { fail file_failure(unwritten, file, e) }
  print(billable.client_invoice(next.bill))
  record(file.path(), saved, previous) catch e {
    fail Failure {
      exit_code: unwritten,
      message: "{file}: {e.reason}. Don't send this invoice, as it may not have been recorded",
    }
  }
}

// Locks the ledger until the result is dropped, or two runs could bill the same records. A first
// invoice has no file to lock.
fn wait_for_turn(file: cli.File, is_first: Bool) -> io.File? fails Failure {
  if is_first { return none }

  lock_latest(file.path()) catch e {
    is_absent = e.reason is :missing | :is_folder | :not_folder
    fail file_failure(if is_absent { unreadable } else { unwritten }, file, e)
  }
}

// A save puts a new file at the path, so the one that was waited for may no longer be the ledger.
fn lock_latest(path: Path) -> io.File fails io.Error {
  loop {
    held = io.open_to_write(path, create: false)
    held.lock()
    if io.stat(path) is some(latest) and latest.is_same_file(held.stat()) { return held }
  }
}

data Rehearsed {}

// Writes the new ledger beside the old one and abandons it, so that a full disk or a wrong folder
// is found before an invoice is printed.
fn rehearse_save(path: Path, saved: Str) fails io.Error {
  file_changes.save_by_writer(path, out => {
    out.add(saved)
    out.flush()
    fail Rehearsed {}
  }) catch Rehearsed {} {}
}

// The lock only holds off other runs of `issue`, and printing can take any time. So this fails
// unless the path still leads to the `previous` contents, or for a first invoice, to nothing.
fn record(path: Path, saved: Str, take previous: List<u8>?) fails io.Error {
  claim never uses files except [io.save_new, Snapshot.replace_if_unchanged]

  if previous is none {
    io.save_new(path, saved)
  } else {
    Snapshot { bytes: previous }.replace_if_unchanged(path, saved)
  }
}

fn run(options: Options) fails Failure {
  claim if options.document is not :issue {
    lock_latest never called and rehearse_save never called and record never called
  }

  (some(file), some(through)) = (options.ledger, options.through) else {
    bill = price(options)
    return print(
      if options.document is :report {
        billable.internal_report(bill)
      } else {
        billable.client_invoice(bill)
      }
    )
  }

  match options.document {
    :invoice => print(billable.draft_invoice(preview(options, file, through)))
    :report => print(billable.internal_report(preview(options, file, through)))
    :issue => issue(options, file, through)
  }
}

pub fn main() -> u8 {
  // Otherwise a second --write-downs or --expenses would quietly replace the first.
  options = cli.read<Options>("billable", reject_repeats: true) catch e { return cli.report(e) }
  run(options) catch e {
    return io.report(e.exit_code, "billable: {system.unquoted_line(e.message)}")
  }

  0
}
