// Reads a printed document back as a person would, with none of the code that wrote it.

import ./money { Money }

// Two or more spaces end a cell. Empty cells and blank lines are left out.
pub fn rows_of(text: Str) -> List<List<Text>> {
  text.lines()
    .map(
      line => line.split_text("  ")
        .map(cell => Text(cell.trim()))
        .filter(cell => not cell.is_empty())
    )
    .filter(row => not row.is_empty())
}

pub fn cents_in(cell: Str) -> Int {
  cell.replace(",", "").replace(".", "").to_int() else panic("not an amount: {cell}")
}

// How an amount should look.
pub fn figure(value: Money) -> Text {
  cents = value.units.abs()
  "{if value < 0 { "-" } else { "" }}{(cents / 100).with_commas()}.{(cents % 100).zero_pad(2)}"
}

pub fn hours(minutes: Int) -> Text { "{minutes / 60}:{minutes % 60 / 10}{minutes % 10}" }
