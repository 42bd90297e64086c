// Reads an agreement from JSON, and time entries, write-downs and expenses from CSV.

import csv
import json
import time
import ./agreement { Agreement }
import ./expenses { Expense }
import ./lines { WriteDown }
import ./money { Amount, Minutes }
import ./timesheet { DailyTask, Entry }

// Says where the text is wrong, and why.
pub data Malformed { message: Text }

pub Malformed is Shown {
  fn text(self) -> Text { @message }
}

// An unknown field is refused, or a misspelled "cap" would leave its phase without one.
pub fn read_agreement(text: Str) -> Agreement fails Malformed {
  json.decode_strict<Agreement>(text) catch e { fail Malformed { message: e.public_message() } }
}

data EntryRow { date: time.Date, person: Text, project: Text, task: Text, minutes: Minutes }
EntryRow is csv.Csv

pub fn read_entries(text: Str) -> List<Entry> fails Malformed {
  read_rows<EntryRow>(text).map(row => Entry {
    work: DailyTask { date: row.date, person: row.person, project: row.project, task: row.task },
    minutes: row.minutes,
  })
}

data WriteDownRow {
  date: time.Date,
  person: Text,
  project: Text,
  task: Text,
  amount: Amount,
  reason: Text,
}

WriteDownRow is csv.Csv

pub fn read_write_downs(text: Str) -> List<WriteDown> fails Malformed {
  read_rows_with_amounts<WriteDownRow>(text).map(row => WriteDown {
    work: DailyTask { date: row.date, person: row.person, project: row.project, task: row.task },
    amount: row.amount,
    reason: row.reason,
  })
}

pub fn read_expenses(text: Str) -> List<Expense> fails Malformed {
  read_rows_with_amounts<Expense>(text)
}

fn read_rows<Row: csv.Csv + Owned>(text: Str) -> List<Row> fails Malformed {
  csv.decode<Row>(text, ',', csv.RecordOptions { trim_cells: true }) catch e {
    fail Malformed { message: "{e}" }
  }
}

// An unquoted 1,250.00 is two cells. If the row has room for both, it would be read as 1.00.
fn read_rows_with_amounts<Row: csv.Csv + Owned>(text: Str) -> List<Row> fails Malformed {
  rows = read_rows<Row>(text)
  cut_line = find_cut_amount(text) catch e { fail Malformed { message: "{e}" } }
  if cut_line is some(line) {
    fail Malformed {
      message: "amount: may have been cut short by a comma, on line {line}. Write the amount with a decimal point and no comma",
    }
  }

  rows
}

const padding = ascii_set(" \t")  // What `trim_cells` removes.

// Returns the line of the first row whose amount may run on into the next cell.
fn find_cut_amount(text: Str) -> Int? fails csv.ParseError {
  var reader = csv.named_reader(text, ',')
  at = try reader.names.find_where(name => name.trim_chars(padding) == "amount")
  while reader.next() {
    if reader.row[at..] is [amount, next, ..]
        and could_be_one_number(amount.trim_chars(padding), next.trim_chars(padding)) {
      return reader.line
    }
  }

  none
}

fn could_be_one_number(before_comma: Str, after_comma: Str) -> Bool {
  (group, fraction) = after_comma.cut('.')

  is_digits(before_comma)
    and before_comma.size <= 3
    and is_digits(group)
    and group.size == 3
    and (fraction.map(is_digits) else true)
}

fn is_digits(text: Str) -> Bool {
  not text.is_empty() and text.bytes.all(byte => byte.is_digit())
}
