// Uses the library as another project would.

import ./src/example
import ./src/spellings { Spelled, text_of }

test "every kind of record reaches the bill, and each document is the right one" {
  bill = example.bill()
  expect Step.all.map(step => bill.fees.reduction(step)) == [290.42, -89.17, 400, 175, 180, 34.06]
  expect (bill.fees.original, bill.fees.billed, bill.amount_due) == (3637.50, 2647.19, 2731.69)
  expect client_invoice(bill) == invoice.render(bill)
  expect internal_report(bill) == report.render(bill)
}

test "a bill gives the office charge as a figure of its own" {
  bill = example.bill(Agreement { ..example.terms(), office_charge_percent: 3 })
  expect (bill.fees.billed, bill.expense_total, bill.office_charge, bill.amount_due)
    == (2647.19, 84.50, 79.42, 2811.11)
}

test "write-downs and expenses can be left out" {
  bill = price(example.terms(), example.entries())
  expect (bill.fees.reduction(:write_downs), bill.expense_total, bill.amount_due) == (0, 0, 2813.44)
}

// Both documents, with `name` changed to `new_name` in every file.
fn documents_with(name: Str, new_name: Str) -> Text {
  bill = price(
    read_agreement(example.agreement_json.replace(name, new_name)),
    read_entries(example.time_csv.replace(name, new_name)),
    read_write_downs(example.write_downs_csv.replace(name, new_name)),
    read_expenses(example.expenses_csv.replace(name, new_name)),
  )

  client_invoice(bill) + internal_report(bill)
}

test "a long text of any kind is printed whole, and widens only the lines that it's on" {
  name = each("Acme", "USD", "Bo", "analyst", "Atlas", "Discovery", "modeling", "Train", "mistake")

  // A control character has no width of its own, but what's printed for it does.
  (typed, shown) = each(("x", "x"), ("\u{7f}", "\u{fffd}"))
  length = each(50, 70, 1000)
  long_name = "{name}{shown.repeat(length)}"
  printed = documents_with(name, "{name}{typed.repeat(length)}")

  expect printed.replace(long_name, name).words().list()
    == documents_with(name, name).words().list()
  expect printed.lines().all(line => line.contains(long_name) or line.char_count() <= 200)
}

test "a month is billed in two parts, with the ledger kept as text between them" {
  (agreed, entries) = (example.terms(), example.entries())
  (write_downs, costs) = (example.write_downs(), example.spent())
  one = issue(Ledger(agreed), entries[0].work.date, agreed, entries, write_downs, costs)
  two = issue(
    read_ledger(write_ledger(one.ledger)),
    entries[4].work.date,
    agreed,
    entries,
    write_downs,
    costs,
  )

  expect (one.bill.amount_due, two.bill.amount_due) == (1584.50, 1147.19)
  expect two.bill.period?.fees_to_date == example.bill().fees
  expect client_invoice(two.bill).starts_with("Invoice 2 for")
  expect draft_invoice(two.bill) == client_invoice(two.bill).replace("Invoice 2", "Draft invoice 2")
}

test "an expense that's built in code is billed once, whichever line break it has" {
  agreed = example.terms()
  hotel = Expense { ..example.spent()[0], description: "Hotel\r\nTwo nights" }
  saved = write_ledger(issue(Ledger(agreed), hotel.date, agreed, [], spent: [hotel]).ledger)
  again = [Expense { ..hotel, description: each("Hotel\r\nTwo nights", "Hotel\nTwo nights") }]
  book = read_ledger(saved)
  expect issue(book, hotel.date, agreed, [], spent: again) fails Unissued.nothing_new(_)
}

// Every document of a bill that has `text` as each description and reason, billed or waiting.
fn documents_saying(text: Str) -> Text {
  (agreed, entries) = (example.terms(), example.entries())
  (today, tomorrow) = (entries[0].work, entries[4].work)
  bill = issue(
    Ledger(agreed),
    today.date,
    agreed,
    entries,
    [today, tomorrow].map(work => WriteDown { work, amount: 5, reason: text }),
    [today, tomorrow].map(work => Expense {
      date: work.date,
      project: work.project,
      description: text,
      amount: 5,
    }),
  ).bill

  client_invoice(bill) + draft_invoice(bill) + internal_report(bill)
}

test "every description and reason is printed as it was typed, with spaces for its line breaks and tabs" (
  pieces: List<Spelled>,
) {
  spaced = text_of(pieces.map(spelled => {
    if spelled.piece is :space | :two_spaces { Spelled { ..spelled, choice: 0 } } else { spelled }
  }))

  printed = documents_saying("<{text_of(pieces)}>")
  expect printed == documents_saying("<{spaced}>")

  // It's in the invoice, the draft, and the report's write-downs and waiting expenses.
  expect printed.count("<{spaced.replace("\u{2028}", "\u{fffd}")}>") == 4
}
