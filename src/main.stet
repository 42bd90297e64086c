// The command that drives the library. Only this module and those in src/command/ read or print.

import cli
import file_changes { Snapshot }
import io
import system
import time
import /billable { Bill, Issued, Ledger }
import ./command/failures { Failure, refused, unwritten }
import ./command/loading { InputFiles, Inputs }
import ./command/storage { lock_latest, read_saved, record, rehearse_save, wait_for_turn }

type Document = invoice | report | issue

// Prices time entries under a client's agreement.
data Options {
  document: Document,      // invoice (for the client), report (internal) or issue (to a ledger)
  agreement: cli.File,     // JSON
  time: cli.File,          // CSV with date, person, project, task, minutes
  write_downs: cli.File?,  // CSV with date, person, project, task, amount, reason
  expenses: cli.File?,     // CSV with date, project, description, amount
  ledger: cli.File?,       // the client's issued invoices, so that only what's new is billed
  through: time.Date?,     // the last day to bill, with --ledger
  first: Bool,             // start the ledger
}
  where (ledger is none) == (through is none), "--ledger and --through go together",
    ledger is not none or not first, "--first needs --ledger"

Options is cli.Cli {
  document as "DOCUMENT", agreement as "AGREEMENT", time as "TIME"
}

data LedgerOptions { file: cli.File, through: time.Date, is_first: Bool }

fn Options.ledger_options(self) -> LedgerOptions? {
  LedgerOptions { file: try @ledger, through: try @through, is_first: @first }
}

fn Options.input_files(self) -> InputFiles {
  InputFiles { agreement: @agreement, time: @time, write_downs: @write_downs, expenses: @expenses }
}

// An invoice is recorded only once it has been printed, and a preview changes nothing.
claim before record(_, _, _) { io.write_stdout returned _ }
claim never uses files except [files.read, lock_latest, rehearse_save, record]

// A ledger is replaced only on condition that it still has what was read before printing.
claim before io.read(_, _) { io.write_stdout never called }

claim before Snapshot.replace_if_unchanged(expected, _, _, _) {
  any io.read(_, _) returned contents { expected.bytes == contents }
}

pub fn main() -> u8 {
  // Otherwise a second --write-downs or --expenses would quietly replace the first.
  options = cli.read<Options>("billable", reject_repeats: true) catch e { return cli.report(e) }
  run(options) catch stop {
    return match stop {
      cli.Error(e) => cli.report(e)
      Failure(e) => io.report(e.exit_code, "billable: {system.unquoted_line(e.message)}")
    }
  }

  0
}

fn run(options: Options) fails Failure | cli.Error {
  claim if options.document is not :issue {
    lock_latest never called and rehearse_save never called and record never called
  }

  inputs = options.input_files()
  match (options.document, options.ledger_options()) {
    (:invoice, none) => print(billable.client_invoice(price(inputs)))
    (:invoice, some(ledger)) => print(billable.draft_invoice(preview(inputs, ledger)))
    (:report, none) => print(billable.internal_report(price(inputs)))
    (:report, some(ledger)) => print(billable.internal_report(preview(inputs, ledger)))
    (:issue, none) => fail cli.invalid("billable", "issue needs --ledger and --through")
    (:issue, some(ledger)) => issue(inputs, ledger)
  }
}

fn price(inputs: InputFiles) -> Bill fails Failure {
  Inputs { terms, entries, write_downs, spent } = inputs.load()
  billable.price(terms, entries, write_downs, spent) catch e { fail refused("{e}") }
}

fn preview(inputs: InputFiles, ledger: LedgerOptions) -> Bill fails Failure {
  next_invoice(inputs, ledger, read_saved(ledger.file, ledger.is_first)).bill
}

// The invoice is recorded last, so that the ledger never has one that wasn't printed.
fn issue(inputs: InputFiles, ledger: LedgerOptions) fails Failure {
  _turn = wait_for_turn(ledger.file, ledger.is_first)
  previous = read_saved(ledger.file, ledger.is_first)
  next = next_invoice(inputs, ledger, previous)
  saved = billable.write_ledger(next.ledger)
  rehearse_save(ledger.file, saved)
  print(billable.client_invoice(next.bill))
  record(ledger.file, saved, previous)
}

// `saved` is the ledger's contents, or none for a first invoice.
fn next_invoice(inputs: InputFiles, ledger: LedgerOptions, saved: [u8]?) -> Issued fails Failure {
  book = saved.map(contents => billable.read_ledger(contents)) catch e {
    fail refused("{ledger.file}: {e}")
  }

  Inputs { terms, entries, write_downs, spent } = inputs.load()
  billable.issue(
    book else Ledger(terms),
    ledger.through,
    terms,
    entries,
    write_downs,
    spent,
  ) catch e {
    fail refused("{e}")
  }
}

fn print(document: Str) fails Failure {
  io.write_stdout(document) catch e { fail unwritten("output was lost: {e}") }
}
