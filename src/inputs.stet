// Reads an agreement from JSON, and time entries, write-downs and expenses from CSV.

import csv
import json
import time
import ./agreement { Agreement }
import ./expenses { Expense }
import ./lines { WriteDown }
import ./money { Amount, Minutes }
import ./timesheet { DailyTask, Entry }

// Says where the text is wrong, and why.
pub data Malformed { message: Text }

pub Malformed is Shown {
  fn text(self) -> Text { @message }
}

// An unknown field is refused, or a misspelled "cap" would leave its phase without one.
pub fn read_agreement(text: Str) -> Agreement fails Malformed {
  json.decode_strict<Agreement>(text) catch e { fail Malformed { message: e.public_message() } }
}

data EntryRow { date: time.Date, person: Text, project: Text, task: Text, minutes: Minutes }
EntryRow is csv.Csv

pub fn read_entries(text: Str) -> List<Entry> fails Malformed {
  read_rows<EntryRow>(text).map(row => Entry {
    work: DailyTask { date: row.date, person: row.person, project: row.project, task: row.task },
    minutes: row.minutes,
  })
}

data WriteDownRow {
  date: time.Date,
  person: Text,
  project: Text,
  task: Text,
  amount: Amount,
  reason: Text,
}

WriteDownRow is csv.Csv

pub fn read_write_downs(text: Str) -> List<WriteDown> fails Malformed {
  read_rows<WriteDownRow>(text).map(row => WriteDown {
    work: DailyTask { date: row.date, person: row.person, project: row.project, task: row.task },
    amount: row.amount,
    reason: row.reason,
  })
}

pub fn read_expenses(text: Str) -> List<Expense> fails Malformed { read_rows<Expense>(text) }

fn read_rows<Row: csv.Csv + Owned>(text: Str) -> List<Row> fails Malformed {
  csv.decode<Row>(text, ',', csv.RecordOptions { trim_cells: true }) catch e {
    fail Malformed { message: "{e}" }
  }
}
