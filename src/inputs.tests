import ./deals { Cost, Deal, Time }
import ./samples { entry, march, plain_agreement, write_down }
import ./timesheet { Rounding }

const terms = """
  \{
    "client": "Acme", "currency": "USD",
    "staff": \{
      "Ann": \{"role": "partner", "standard_rate": 360},
      "Bo": \{"role": "analyst", "standard_rate": "120.00"}
    },
    "projects": \{
      "Atlas": \{
        "phases": \{"Discovery": \{}, "Delivery": \{}},
        "tasks": \{
          "design": \{"phase": "Discovery"},
          "travel": \{"phase": "Discovery", "is_travel": true},
          "build": \{"phase": "Delivery"}
        }
      },
      "Borealis": \{"phases": \{"Discovery": \{}}, "tasks": \{"design": \{"phase": "Discovery"}}}
    },
    "rates": [\{"role": "partner", "hourly": 300}, \{"role": "analyst", "hourly": 120}]
  }
  """

fn agreement_error(good: Str, bad: Str) -> Text {
  _ = read_agreement(terms.replace(good, bad)) catch e { return "{e}" }
  "accepted"
}

fn entry_error(row: Str) -> Text {
  _ = read_entries("date,person,project,task,minutes\n{row}") catch e { return "{e}" }
  "accepted"
}

test "an agreement is read, with defaults for what it leaves out" {
  expect read_agreement(terms) == plain_agreement()
}

test "a mistake in an agreement is refused, with its place" {
  expect [
    agreement_error(`"Delivery": {}`, `"Delivery": {"cpa": 5}`),
    agreement_error("300", "-300"),
    agreement_error("300", "300.005"),
    agreement_error(`"Bo"`, `"Ann"`),
    agreement_error(`"rates"`, `"increment": {"minutes": 0}, "rates"`),
    agreement_error(`"rates"`, `"travel_percent_billed": 101, "rates"`),
  ]
    == [
      `"projects.Atlas.phases.Delivery.cpa": line 9: cpa isn't allowed here. Did you mean cap?`,
      `"rates[0].hourly": must be at least 0`,
      `"rates[0].hourly": must have at most 2 digits after the point`,
      `"staff.Ann": appears twice`,
      `"increment.minutes": must be at least 1`,
      `"travel_percent_billed": must be 0 to 100`,
    ]
}

test "records are read by column name, and other columns are ignored" {
  expect read_entries(
    "person,date,project,task,minutes,note\nAnn, 2026-03-02,Atlas,design ,5,a call"
  ) == [entry("Ann", "design", 5)]
  expect read_write_downs(
    "date,person,project,task,amount,reason\n2026-03-02,Bo,Atlas,build,9.5,learning curve"
  ) == [write_down("Bo", "build", 9.50)]
  expect read_expenses("date,project,description,amount\n2026-03-02,Atlas,\"Train, return\",80")
    == [Expense { date: march(2), project: "Atlas", description: "Train, return", amount: 80 }]
}

test "a mistake in a record is refused, with its line" {
  expect [
    entry_error("2026-02-30,Ann,Atlas,design,5"),
    entry_error("2026-03-02,Ann,Atlas,design,-5"),
    entry_error("2026-03-02,Ann,Atlas,design,1.5"),
    entry_error("2026-03-02,Ann,Atlas,design"),
  ]
    == [
      "date: must be a date, such as 2026-01-02, on line 2",
      "minutes: must be at least 0, on line 2",
      "minutes: must be a whole number, on line 2",
      "a row has a different number of cells than the header, on line 2",
    ]
}

fn cells_of(work: DailyTask) -> Text { "{work.date},{work.person},{work.project},{work.task}" }

test "every row is read, in order, even if it's repeated, for nothing or the file has none" (
  deal: Deal,
  times: List<Time>,
  costs: List<Cost>,
) {
  entries = times.map(time => time.entry())
  var text = "date,person,project,task,minutes\n"
  for row in entries { text.add("{cells_of(row.work)},{row.minutes}\n") }
  expect read_entries(text) == entries

  write_downs = deal.untied().write_downs(times)
  text = "date,person,project,task,amount,reason\n"
  for row in write_downs { text.add("{cells_of(row.work)},{row.amount},{row.reason}\n") }
  expect read_write_downs(text) == write_downs

  spent = costs.map(cost => cost.expense())
  text = "date,project,description,amount\n"
  for row in spent {
    text.add("{row.date},{row.project},{row.description},{row.amount}\n")
  }

  expect read_expenses(text) == spent
}

test "a generated agreement is read as it was written" (deal: Deal) {
  expect read_agreement(json.encode(deal.agreement())) == deal.agreement()
}

test "each way of rounding is read by the name that README.md gives it" {
  (name, rounding) =
    each(("up", Rounding.up), ("nearest", Rounding.nearest), ("down", Rounding.down))
  text = terms.replace(
    `"rates"`,
    "\"increment\": \{\"minutes\": 6, \"rounding\": \"{name}\"}, \"rates\"",
  )
  expect read_agreement(text).increment.rounding == rounding
}

test "a negative amount, or part of a cent, is refused in a write-down or an expense" {
  amount = each("-1", "1.005")
  expect read_write_downs(
    "date,person,project,task,amount,reason\n2026-03-02,Bo,Atlas,build,{amount},late"
  ) fails Malformed { .. }
  expect read_expenses(
    "date,project,description,amount\n2026-03-02,Atlas,Train,{amount}"
  ) fails Malformed { .. }
}

type Record = expense | write_down

// Reads a row that has `cells` from its amount onward, and returns the amount. The file has just
// enough spare columns for them, and the rest of the record comes before or after.
fn amount_in(record: Record, cells: Str, is_amount_first: Bool) -> Amount fails Malformed {
  columns = " amount {",".repeat(cells.count(","))}"
  (names, rest) = match record {
    :expense => ("date,project,description", "2026-03-02,Atlas,Hotel")
    :write_down => ("date,person,project,task,reason", "2026-03-02,Bo,Atlas,build,late")
  }

  text = if is_amount_first {
    "\u{feff}{columns},{names}\n{cells},{rest}"
  } else {
    "{names},{columns}\r\n{rest},{cells}\r\n"
  }

  if record is :expense { read_expenses(text)[0].amount } else { read_write_downs(text)[0].amount }
}

test "an amount with its thousands marked is never read as another amount" (
  record: Record,
  thousands: u32,
  cents: u32,
  has_point: Bool,
  is_padded: Bool,
  is_amount_first: Bool,
) {
  whole = (Int(thousands) + 1) * 1000 + cents / 100 % 1000
  typed = "{whole.with_commas()}{if has_point { ".{(cents % 100).zero_pad(2)}" } else { "" }}"
  cells = if is_padded { " {typed.replace(",", " ,\t")} " } else { typed }
  expect amount_in(record, cells, is_amount_first) fails Malformed { .. }
}

test "an amount is refused only if it and the next cell could be one number" {
  (record, is_amount_first) = (each(Record.all), each(false, true))
  (starts, others) = (["0", "1", "12", "007", "999"], ["1000", "0001", "1.", "1.0", "12.00", "+1"])
  groups = ["000", "250", "250.0", "250.00", "250.125"]
  notes = ["", "25", "2500", "25.00", "2500.00", "250.", "250.0.0", "250 km", "-25", "2e5", "٢٥٠"]
  for amount in starts[..] + others {
    for next in groups[..] + notes {
      cells = "{amount},{next}"
      if starts.has(amount) and groups.has(next) {
        expect amount_in(record, cells, is_amount_first) fails Malformed { .. }
      } else {
        expect amount_in(record, cells, is_amount_first) == amount_in(record, amount, false)
      }
    }
  }
}

test "a cut amount is refused on the line where its row starts, whatever column is next" {
  text = "date,project,amount,description\n\n,,,\n2026-03-02,Atlas,5,\"A\nB\"\n2026-03-02,Atlas,5,\"101\""
  expect read_expenses(text) fails Malformed {
    message: "amount: may have been cut short by a comma, on line 6. Write the amount with a decimal point and no comma",
  }
}

test "minutes may have three digits in the next cell" {
  expect read_entries(
    "date,person,project,task,minutes,amount,note\n2026-03-02,Ann,Atlas,design,1,250,500"
  ) == [entry("Ann", "design", 1)]
}
