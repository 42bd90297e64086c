// How the invoice and the report write their figures.

import printf
import time
import unicode
import ./billing { Bill }
import ./expenses { Expense }
import ./money { Minutes, Money }
import ./wording

pub fn amount(value: Money) -> Text { value.text().with_commas() }

// Hours and minutes are exact, where decimal hours would have to be rounded.
pub fn duration(minutes: Minutes) -> Text { "{minutes / 60}:{(minutes % 60).zero_pad(2)}" }

pub fn heading(title: Str, bill: Bill, ending: Str = "") -> Text {
  printf.replace_control_chars("{title} for {bill.client}, in {bill.currency}{ending}")
}

pub fn expense_label(expense: Expense) -> Text {
  "  {expense.date}  {expense.project}: {wording.on_one_line(expense.description)}"
}

// A record is late if the previous invoice's date already covered it.
pub fn late_mark(date: time.Date, previous: time.Date?) -> Str {
  if previous is some(through) and date <= through { " (late)" } else { "" }
}

const max_label_chars = 80

// Lines up rows that each begin with a label. A long label gets a line of its own, above the rest
// of its row, or else every other row would be padded to its width.
pub fn columns(take rows: List<List<Text>>, alignments: [unicode.Align]) -> Text {
  var long_labels = Map<Int, Text>()
  for at, edit row in rows {
    if not row.is_empty() and row[0].char_count() > max_label_chars {
      long_labels[at] = replace(edit row[0], "")
    }
  }

  var text = ""
  for at, line in unicode.format_table(rows, alignments).lines() {
    if long_labels.get(at) is some(label) {
      text.add(unicode.format_table([[label]], []))
      if line.is_empty() { continue }
    }

    text.add("{line}\n")
  }

  text
}
