// The command that drives the library. This is the only module that reads or prints.

import cli
import io
import system
import time
import /billable { Agreement, Bill, Entry, Expense, Issued, Ledger, WriteDown }

type Document = invoice | report

// Prices time entries under a client's agreement.
data Options {
  document: Document,      // invoice (for the client) or report (internal)
  agreement: cli.File,     // JSON
  time: cli.File,          // CSV with date, person, project, task, minutes
  write_downs: cli.File?,  // CSV with date, person, project, task, amount, reason
  expenses: cli.File?,     // CSV with date, project, description, amount
  ledger: cli.File?,       // the client's issued invoices, so that only what's new is billed
  through: time.Date?,     // the last day to bill, with --ledger
  first: Bool,             // start the ledger
}
  where (ledger is none) == (through is none), "--ledger and --through go together",
    ledger is not none or not first, "--first needs --ledger"

Options is cli.Cli {
  document as "DOCUMENT", agreement as "AGREEMENT", time as "TIME"
}

data Failure { exit_code: u8, message: Text }

const refused = 1
const unreadable = 2
const output_lost = 3

fn file_failure(exit_code: u8, file: cli.File, e: io.Error) -> Failure {
  Failure { exit_code, message: "{file}: {e.reason}" }
}

fn load<T: Owned>(file: cli.File, parse: fn(Str) -> T fails billable.Malformed) -> T fails Failure {
  text = io.read_text(file.path()) catch e { fail file_failure(unreadable, file, e) }
  parse(text) catch e { fail Failure { exit_code: refused, message: "{file}: {e}" } }
}

data Inputs {
  terms: Agreement,
  entries: List<Entry>,
  write_downs: List<WriteDown>,
  spent: List<Expense>,
}

fn load_inputs(options: Options) -> Inputs fails Failure {
  Inputs {
    terms: load(options.agreement, billable.read_agreement),
    entries: load(options.time, billable.read_entries),
    write_downs: options.write_downs.map(file => load(file, billable.read_write_downs)) else [],
    spent: options.expenses.map(file => load(file, billable.read_expenses)) else [],
  }
}

fn price(options: Options) -> Bill fails Failure {
  Inputs { terms, entries, write_downs, spent } = load_inputs(options)
  billable.price(terms, entries, write_downs, spent) catch e {
    fail Failure { exit_code: refused, message: "{e}" }
  }
}

// Returns none if --first starts the ledger.
fn load_ledger(file: cli.File, is_first: Bool) -> Ledger? fails Failure {
  if is_first {
    is_taken = io.exists(file.path()) catch e { fail file_failure(unreadable, file, e) }
    if not is_taken { return none }
    fail Failure {
      exit_code: unreadable,
      message: "{file}: already exists, so --first can't start it",
    }
  }

  saved = io.read(file.path()) catch e { fail file_failure(unreadable, file, e) }
  billable.read_ledger(saved) catch e {
    fail Failure { exit_code: refused, message: "{file}: {e}" }
  }
}

fn next_invoice(options: Options, file: cli.File, through: time.Date) -> Issued fails Failure {
  saved = load_ledger(file, options.first)
  Inputs { terms, entries, write_downs, spent } = load_inputs(options)
  billable.issue(saved else Ledger(terms), through, terms, entries, write_downs, spent) catch e {
    fail Failure { exit_code: refused, message: "{e}" }
  }
}

fn print(document: Str) fails Failure {
  io.write_stdout(document) catch e {
    fail Failure { exit_code: output_lost, message: "output was lost: {e}" }
  }
}

fn run(options: Options) fails Failure {
  print(match (options.document, options.ledger, options.through) {
    (:invoice, some(file), some(through)) =>
      billable.draft_invoice(next_invoice(options, file, through).bill)
    (:report, some(file), some(through)) =>
      billable.internal_report(next_invoice(options, file, through).bill)
    (:invoice, _, _) => billable.client_invoice(price(options))
    (:report, _, _) => billable.internal_report(price(options))
  })
}

fn main() -> u8 {
  // Otherwise a second --write-downs or --expenses would quietly replace the first.
  options = cli.read<Options>("billable", reject_repeats: true) catch e { return cli.report(e) }
  run(options) catch e {
    return io.report(e.exit_code, "billable: {system.unquoted_line(e.message)}")
  }

  0
}
