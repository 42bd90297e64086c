// The command that drives the library. This is the only module that reads or prints.

import cli
import io
import system
import /billable { Bill }

type Document = invoice | report

// Prices time entries under a client's agreement.
data Options {
  document: Document,      // invoice (for the client) or report (internal)
  agreement: cli.File,     // JSON
  time: cli.File,          // CSV with date, person, project, task, minutes
  write_downs: cli.File?,  // CSV with date, person, project, task, amount, reason
  expenses: cli.File?,     // CSV with date, project, description, amount
}

Options is cli.Cli {
  document as "DOCUMENT", agreement as "AGREEMENT", time as "TIME"
}

data Failure { exit_code: u8, message: Text }

const refused = 1
const unreadable = 2
const output_lost = 3

fn load<T: Owned>(file: cli.File, parse: fn(Str) -> T fails billable.Malformed) -> T fails Failure {
  text = io.read_text(file.path()) catch e {
    fail Failure { exit_code: unreadable, message: "{file}: {e.reason}" }
  }

  parse(text) catch e { fail Failure { exit_code: refused, message: "{file}: {e}" } }
}

fn price(options: Options) -> Bill fails Failure {
  terms = load(options.agreement, billable.read_agreement)
  entries = load(options.time, billable.read_entries)
  write_downs = options.write_downs.map(file => load(file, billable.read_write_downs)) else []
  spent = options.expenses.map(file => load(file, billable.read_expenses)) else []
  billable.price(terms, entries, write_downs, spent) catch e {
    fail Failure { exit_code: refused, message: "{e}" }
  }
}

fn main() -> u8 {
  // Otherwise a second --write-downs or --expenses would quietly replace the first.
  options = cli.read<Options>("billable", reject_repeats: true) catch e { return cli.report(e) }
  bill = price(options) catch e {
    return io.report(e.exit_code, "billable: {system.unquoted_line(e.message)}")
  }

  text = match options.document {
    :invoice => billable.client_invoice(bill)
    :report => billable.internal_report(bill)
  }

  io.write_stdout(text) catch e {
    return io.report(output_lost, "billable: output was lost: {e}")
  }

  0
}
