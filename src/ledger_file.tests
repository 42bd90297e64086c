import ./agreement { Agreement }
import ./expenses { Expense }
import ./issuing
import ./lines { WriteDown }
import ./samples { entry, march, plain_agreement, work }

fn ledger_with(text: Str) -> Ledger {
  terms = Agreement { ..plain_agreement(), client: text }
  issuing.issue(
    Ledger(terms),
    march(31),
    terms,
    [entry("Ann", "design", 50)],
    [WriteDown { work: work("Ann", "design"), amount: 12.50, reason: text }],
    [Expense { date: march(2), project: "Atlas", description: text, amount: 80.25 }],
  ).ledger
}

// Later versions have to go on reading this.
const first_format: [u8] = embed "../test/data/first_format.ledger"

test "a ledger in the first format is read" { expect read(first_format) == ledger_with("Café") }

test "a ledger with no office charge is still written in the first format" {
  expect write(ledger_with("Café")) == first_format.utf8_lossy()
}

test "a ledger reads back as it was, whatever its texts hold" (text: Text) {
  expect read(write(ledger_with(text))) == ledger_with(text)
}

test "a ledger that's cut short anywhere is refused" {
  saved = write(ledger_with("Café"))
  for size in 0..saved.size { expect read(saved.bytes[..size]) fails Malformed { .. } }
}

test "a ledger with any byte changed is refused" {
  saved = write(ledger_with("Café"))
  bit: u8 = each(1, 2, 32, 128)
  for at in 0..saved.size {
    var damaged = copy saved.bytes
    damaged[at] ^= bit
    expect read(damaged) fails Malformed { .. }
  }
}

test "JSON that isn't a ledger is refused" {
  expect read(each("\{}", "[]", "null", `{"crc32":2745614147,"ledger":{}}`)) fails Malformed { .. }
}
