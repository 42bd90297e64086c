// Values that the tests of several modules share.

import time
import ./agreement { Agreement, Person, Phase, Project, Task }
import ./billing { Bill }
import ./expenses { Expense }
import ./issuing
import ./ledger { Ledger }
import ./lines { WriteDown }
import ./money { Amount, Minutes }
import ./rates { Rate }
import ./timesheet { DailyTask, Entry, Increment }
import ./volume { Tier }

pub fn march(day: Int) -> time.Date { time.Date.of(2026, 3, day) else panic("not a day in March") }

pub fn work(person: Str, task: Str, day: Int = 2, project: Str = "Atlas") -> DailyTask {
  DailyTask { date: march(day), person, project, task }
}

pub fn entry(person: Str, task: Str, minutes: Minutes, day: Int = 2) -> Entry {
  Entry { work: work(person, task, day), minutes }
}

pub fn write_down(person: Str, task: Str, amount: Amount) -> WriteDown {
  WriteDown { work: work(person, task), amount, reason: "learning curve" }
}

pub fn train(amount: Amount = 80, day: Int = 2, project: Str = "Atlas") -> Expense {
  Expense { date: march(day), project, description: "Train", amount }
}

// Ann bills 300 an hour and Bo 120, by the minute, with nothing else taken off.
pub fn plain_agreement() -> Agreement {
  atlas = Project {
    phases: Map.of_pairs([("Discovery", Phase {}), ("Delivery", Phase {})]),
    tasks: Map.of_pairs([
      ("design", Task { phase: "Discovery" }),
      ("travel", Task { phase: "Discovery", is_travel: true }),
      ("build", Task { phase: "Delivery" }),
    ]),
  }

  borealis = Project {
    phases: Map.of_pairs([("Discovery", Phase {})]),
    tasks: Map.of_pairs([("design", Task { phase: "Discovery" })]),
  }

  Agreement {
    client: "Acme",
    currency: "USD",
    staff: Map.of_pairs([
      ("Ann", Person { role: "partner", standard_rate: 360 }),
      ("Bo", Person { role: "analyst", standard_rate: 120 }),
    ]),
    projects: Map.of_pairs([("Atlas", atlas), ("Borealis", borealis)]),
    rates: [Rate { hourly: 300, role: "partner" }, Rate { hourly: 120, role: "analyst" }],
  }
}

// The plain agreement, with `phase` as Atlas's Discovery.
pub fn with_discovery(phase: Phase) -> Agreement {
  var terms = plain_agreement()
  terms.projects["Atlas"].phases["Discovery"] = phase
  terms
}

// Every rate is a cent a minute, so that minutes can be counted as cents.
pub fn cent_a_minute() -> Agreement {
  var terms = Agreement { ..plain_agreement(), rates: [Rate { hourly: 0.60 }] }
  for name in ["Ann", "Bo"] { terms.staff[name].standard_rate = 0.60 }
  terms
}

// Each step of pricing changes this bill.
pub fn full_bill(standard_rate: Amount = 360, reason: Str = "learning curve") -> Bill {
  var terms = Agreement {
    ..with_discovery(Phase { cap: 2000, billed_before: 1500 }),
    increment: Increment { minutes: 15 },
    travel_percent_billed: 50,
    volume_discounts: [Tier { above: 1000, percent: 10 }],
  }

  terms.staff["Ann"].standard_rate = standard_rate
  billing.price(
    terms,
    [entry("Ann", "design", 110), entry("Bo", "travel", 90), entry("Bo", "build", 480, day: 3)],
    [WriteDown { ..write_down("Ann", "design", 40), reason }],
    [train(80.25)],
  )
}

// The first invoice was through the 3rd. This one has late time and a late expense from that day,
// and more of each from the next.
pub fn second_bill(
  standard_rate: Amount = 360,
  reason: Str = "learning curve",
  waiting: Minutes = 75,
) -> Bill {
  var terms = Agreement {
    ..with_discovery(Phase { cap: 1000, billed_before: 500 }),
    volume_discounts: [Tier { above: 400, percent: 10 }],
  }

  terms.staff["Ann"].standard_rate = standard_rate
  first = issuing.issue(
    Ledger(terms),
    march(3),
    terms,
    [entry("Ann", "design", 60, day: 3)],
    spent: [train(day: 3)],
  )
  issuing.issue(
    first.ledger,
    march(4),
    terms,
    [
      entry("Ann", "design", 90, day: 3),
      entry("Bo", "design", 60, day: 4),
      entry("Bo", "build", waiting, day: 5),
    ],
    [WriteDown { work: work("Ann", "design", day: 3), amount: 40, reason }],
    [train(day: 4), train(85.50, day: 3)],
  ).bill
}
