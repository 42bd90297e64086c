// Reads the agreement and the records from the files that the command line names.

import cli
import io
import /billable { Agreement, Entry, Expense, Malformed, WriteDown }
import ./failures { Failure, describe, refused, unreadable }

pub data InputFiles {
  agreement: cli.File,
  time: cli.File,
  write_downs: cli.File?,
  expenses: cli.File?,
}

pub data Inputs {
  terms: Agreement,
  entries: List<Entry>,
  write_downs: List<WriteDown>,
  spent: List<Expense>,
}

pub fn InputFiles.load(self) -> Inputs fails Failure {
  Inputs {
    terms: load_file(@agreement, billable.read_agreement),
    entries: load_file(@time, billable.read_entries),
    write_downs: @write_downs.map(file => load_file(file, billable.read_write_downs)) else [],
    spent: @expenses.map(file => load_file(file, billable.read_expenses)) else [],
  }
}

fn load_file<T: Owned>(file: cli.File, parse: fn(Str) -> T fails Malformed) -> T fails Failure {
  text = io.read_text(file.path()) catch e { fail unreadable(describe(file, e)) }
  parse(text) catch e { fail refused("{file}: {e}") }
}
