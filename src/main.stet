// The command that drives the library. Only this module and those in src/command/ read or print.

import cli
import file_changes { Snapshot }
import io
import system
import time
import /billable { Agreement, Bill, Entry, Expense, Issued, Ledger, WriteDown }
import ./command/failures { Failure, describe, refused, unreadable, unwritten }
import ./command/storage { lock_latest, read_saved, record, rehearse_save, wait_for_turn }

type Document = invoice | report | issue

// Prices time entries under a client's agreement.
data Options {
  document: Document,      // invoice (for the client), report (internal) or issue (to a ledger)
  agreement: cli.File,     // JSON
  time: cli.File,          // CSV with date, person, project, task, minutes
  write_downs: cli.File?,  // CSV with date, person, project, task, amount, reason
  expenses: cli.File?,     // CSV with date, project, description, amount
  ledger: cli.File?,       // the client's issued invoices, so that only what's new is billed
  through: time.Date?,     // the last day to bill, with --ledger
  first: Bool,             // start the ledger
}
  where (ledger is none) == (through is none), "--ledger and --through go together",
    ledger is not none or not first, "--first needs --ledger",
    ledger is not none or document is not :issue, "issue needs --ledger and --through"

Options is cli.Cli {
  document as "DOCUMENT", agreement as "AGREEMENT", time as "TIME"
}

// An invoice is recorded only once it has been printed, and a preview changes nothing.
claim before record(_, _, _) { io.write_stdout returned _ }
claim never uses files except [files.read, lock_latest, rehearse_save, record]

// A ledger is replaced only on condition that it still has what was read before printing.
claim before io.read(_, _) { io.write_stdout never called }

claim before Snapshot.replace_if_unchanged(expected, _, _, _) {
  any io.read(_, _) returned contents { expected.bytes == contents }
}

fn load<T: Owned>(file: cli.File, parse: fn(Str) -> T fails billable.Malformed) -> T fails Failure {
  text = io.read_text(file.path()) catch e { fail unreadable(describe(file, e)) }
  parse(text) catch e { fail refused("{file}: {e}") }
}

data Inputs {
  terms: Agreement,
  entries: List<Entry>,
  write_downs: List<WriteDown>,
  spent: List<Expense>,
}

fn load_inputs(options: Options) -> Inputs fails Failure {
  Inputs {
    terms: load(options.agreement, billable.read_agreement),
    entries: load(options.time, billable.read_entries),
    write_downs: options.write_downs.map(file => load(file, billable.read_write_downs)) else [],
    spent: options.expenses.map(file => load(file, billable.read_expenses)) else [],
  }
}

fn price(options: Options) -> Bill fails Failure {
  Inputs { terms, entries, write_downs, spent } = load_inputs(options)
  billable.price(terms, entries, write_downs, spent) catch e { fail refused("{e}") }
}

fn next_invoice(options: Options, file: cli.File, saved: [u8]?, through: time.Date) -> Issued
    fails Failure {
  book = saved.map(contents => billable.read_ledger(contents)) catch e {
    fail refused("{file}: {e}")
  }

  Inputs { terms, entries, write_downs, spent } = load_inputs(options)
  billable.issue(book else Ledger(terms), through, terms, entries, write_downs, spent) catch e {
    fail refused("{e}")
  }
}

fn preview(options: Options, file: cli.File, through: time.Date) -> Bill fails Failure {
  next_invoice(options, file, read_saved(file, options.first), through).bill
}

fn print(document: Str) fails Failure {
  io.write_stdout(document) catch e { fail unwritten("output was lost: {e}") }
}

// The invoice is recorded last, so that the ledger never has one that wasn't printed.
fn issue(options: Options, file: cli.File, through: time.Date) fails Failure {
  _turn = wait_for_turn(file, options.first)
  previous = read_saved(file, options.first)
  next = next_invoice(options, file, previous, through)
  saved = billable.write_ledger(next.ledger)
  rehearse_save(file, saved)
  print(billable.client_invoice(next.bill))
  record(file, saved, previous)
}

fn run(options: Options) fails Failure {
  claim if options.document is not :issue {
    lock_latest never called and rehearse_save never called and record never called
  }

  (some(file), some(through)) = (options.ledger, options.through) else {
    bill = price(options)
    return print(
      if options.document is :report {
        billable.internal_report(bill)
      } else {
        billable.client_invoice(bill)
      }
    )
  }

  match options.document {
    :invoice => print(billable.draft_invoice(preview(options, file, through)))
    :report => print(billable.internal_report(preview(options, file, through)))
    :issue => issue(options, file, through)
  }
}

pub fn main() -> u8 {
  // Otherwise a second --write-downs or --expenses would quietly replace the first.
  options = cli.read<Options>("billable", reject_repeats: true) catch e { return cli.report(e) }
  run(options) catch e {
    return io.report(e.exit_code, "billable: {system.unquoted_line(e.message)}")
  }

  0
}
