// Generated agreements and records, for the tests that look at whole bills.

import ./agreement { Agreement, Person, Phase }
import ./billing { Bill }
import ./expenses { Expense }
import ./lines { WriteDown }
import ./money { Money, Percent }
import ./rates { Rate }
import ./samples { march, plain_agreement }
import ./timesheet { DailyTask, Entry, Increment, Rounding }
import ./volume { Tier }

// There are few people, tasks and days, so that entries often merge and rates often compete.
pub table Who | person: Str | role: Str {
  ann         | "Ann"       | "partner"
  bo          | "Bo"        | "analyst"
  cy          | "Cy"        | "analyst"
}

pub table Stage | project: Str | phase: Str {
  discovery     | "Atlas"      | "Discovery"
  delivery      | "Atlas"      | "Delivery"
  abroad        | "Borealis"   | "Discovery"
}

pub table What | task: Str | stage: Stage {
  design       | "design"  | :discovery
  travel       | "travel"  | :discovery
  build        | "build"   | :delivery
  elsewhere    | "design"  | :abroad
}

pub data Slot { who: Who, what: What, is_next_day: Bool }
pub type Naming = anyone | by_role | by_person
pub data Layer { like: Slot, naming: Naming, has_task: Bool, has_project: Bool, cents: u32 }
pub data Limit { cap_cents: u32?, before_cents: u32 }
pub type SmallIncrement = Int where 1 <= it <= 60

pub data Deal {
  standard_cents: [u32; 3],  // For each Who.
  default_cents: u32,
  layers: List<Layer>,
  increment: SmallIncrement,
  rounding: Rounding,
  travel_percent: Percent,
  limits: [Limit; 3],  // For each Stage.
  low_tier: (u32, Percent),
  high_tier: (u32, Percent),  // Its threshold counts from the low tier's.
  office_percent: Percent,
}

pub type Few = Int where 0 <= it <= 3
pub data Time { slot: Slot, minutes: u8, write_downs: Few }
pub data Cost { slot: Slot, cents: u32 }

pub fn Slot.work(self) -> DailyTask {
  DailyTask {
    date: march(if @is_next_day { 3 } else { 2 }),
    person: @who.person,
    project: @what.stage.project,
    task: @what.task,
  }
}

pub fn Time.entry(self) -> Entry { Entry { work: @slot.work(), minutes: @minutes } }

pub fn Cost.expense(self) -> Expense {
  work = @slot.work()
  Expense {
    date: work.date,
    project: work.project,
    description: "{work.person}'s fare",
    amount: Money.units(@cents),
  }
}

pub fn Deal.thresholds(self) -> (Int, Int) { (@low_tier.0, Int(@low_tier.0) + @high_tier.0 + 1) }

pub fn Deal.agreement(self) -> Agreement {
  (low, high) = @thresholds()
  var terms = Agreement {
    ..plain_agreement(),
    rates: [Rate { hourly: Money.units(@default_cents) }],
    increment: Increment { minutes: @increment, rounding: @rounding },
    travel_percent_billed: @travel_percent,
    volume_discounts: [
      Tier { above: Money.units(high), percent: @high_tier.1 },
      Tier { above: Money.units(low), percent: @low_tier.1 },
    ],
    office_charge_percent: @office_percent,
  }

  for at, who in Who.all {
    terms.staff[who.person] = Person {
      role: who.role,
      standard_rate: Money.units(@standard_cents[at]),
    }
  }

  for at, stage in Stage.all {
    terms.projects[stage.project].phases[stage.phase] = Phase {
      cap: @limits[at].cap_cents.map(cents => Money.units(cents)),
      billed_before: Money.units(@limits[at].before_cents),
    }
  }

  for layer in @layers {
    var rate = Rate { hourly: Money.units(layer.cents) }
    if layer.naming is :by_person { rate.person = layer.like.who.person }
    if layer.naming is :by_role { rate.role = layer.like.who.role }
    if layer.has_task { rate.task = layer.like.what.task }
    if layer.has_project { rate.project = layer.like.what.stage.project }
    terms.rates.push(rate)
  }

  terms
}

// Many layers usually tie somewhere. This keeps one, which outranks the default rate.
pub fn Deal.untied(self) -> Deal {
  Deal { ..self, layers: copy @layers.filter(layer => layer.naming is not :anyone).first_items(1) }
}

// Each write-down takes a third of what its line has left, so none is refused.
pub fn Deal.write_downs(self, times: [Time]) -> List<WriteDown> {
  whole = billing.price(@agreement(), times.map(time => time.entry()))
  var left =
    Map.of(whole.phases.flat_map(phase => phase.lines), line => (line.work, line.fees.billed.units))
  var made = List<WriteDown>()
  for time in times {
    work = time.slot.work()
    for _ in 0..time.write_downs {
      cents = left[work] / 3
      left[work] -= cents
      made.push(WriteDown { work, amount: Money.units(cents), reason: "reason {made.size}" })
    }
  }

  made
}

pub fn Deal.bill(self, times: [Time], costs: [Cost]) -> Bill {
  billing.price(
    @agreement(),
    times.map(time => time.entry()),
    @write_downs(times),
    costs.map(cost => cost.expense()),
  )
}
