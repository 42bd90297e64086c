// Uses the library directly, with no files: three short calls are merged, and rounded up once.

import time
import /billable { Agreement, DailyTask, Entry, Increment, Person, Phase, Project, Rate, Task }

fn main() {
  atlas = Project {
    phases: Map.of_pairs([("Discovery", Phase { cap: 5000 })]),
    tasks: Map.of_pairs([("calls", Task { phase: "Discovery" })]),
  }

  terms = Agreement {
    client: "Acme Freight",
    currency: "USD",
    staff: Map.of_pairs([("Ann", Person { role: "partner", standard_rate: 450 })]),
    projects: Map.of_pairs([("Atlas", atlas)]),
    rates: [Rate { hourly: 160 }, Rate { hourly: 400, role: "partner" }],
    increment: Increment { minutes: 15 },
  }

  date = time.Date.of(2026, 3, 2) else panic("that's a date")
  call = Entry {
    work: DailyTask { date, person: "Ann", project: "Atlas", task: "calls" },
    minutes: 4,
  }

  bill = billable.price(terms, [call, call, call])

  Console.print(billable.client_invoice(bill))
  Console.print("The negotiated rate gave away {bill.fees.reduction(:rates)}.")
}
