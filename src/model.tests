// Compares whole bills with a slow model, which works in cents and calls none of the library.

import ./agreement { Agreement, Phase }
import ./billing
import ./fees { Step }
import ./lines { Unpriced, WriteDown }
import ./money { Money, Percent }
import ./rates { Rate }
import ./samples { march, plain_agreement }
import ./timesheet { DailyTask, Entry, Increment, Rounding }
import ./volume { Tier }

// There are few people, tasks and days, so that entries often merge and rates often compete.
table Who | person: Str | role: Str | standard_cents: Int {
  ann     | "Ann"       | "partner" | 360_00
  bo      | "Bo"        | "analyst" | 120_00
}

table What  | project: Str | task: Str | phase: Str {
  design    | "Atlas"      | "design"  | "Discovery"
  travel    | "Atlas"      | "travel"  | "Discovery"
  build     | "Atlas"      | "build"   | "Delivery"
  elsewhere | "Borealis"   | "design"  | "Discovery"
}

data Slot { who: Who, what: What, is_next_day: Bool }
type Naming = anyone | by_role | by_person
data Layer { like: Slot, naming: Naming, has_task: Bool, has_project: Bool, cents: u16 }
data Time { slot: Slot, minutes: u8 }
type SmallIncrement = Int where 1 <= it <= 60

data Deal {
  default_cents: u16,
  layers: List<Layer>,
  increment: SmallIncrement,
  rounding: Rounding,
  travel_percent: Percent,
  cap_cents: u16?,  // This caps Atlas's Discovery.
  before_cents: u8,
  low_tier: (u16, Percent),
  high_tier: (u16, Percent),  // Its threshold counts from the low tier's.
}

fn Slot.work(self) -> DailyTask {
  DailyTask {
    date: march(if @is_next_day { 3 } else { 2 }),
    person: @who.person,
    project: @what.project,
    task: @what.task,
  }
}

fn Deal.thresholds(self) -> (Int, Int) { (@low_tier.0, Int(@low_tier.0) + @high_tier.0 + 1) }

fn Deal.agreement(self) -> Agreement {
  (low, high) = @thresholds()
  var terms = Agreement {
    ..plain_agreement(),
    rates: [Rate { hourly: Money.units(@default_cents) }],
    increment: Increment { minutes: @increment, rounding: @rounding },
    travel_percent_billed: @travel_percent,
    volume_discounts: [
      Tier { above: Money.units(high), percent: @high_tier.1 },
      Tier { above: Money.units(low), percent: @low_tier.1 },
    ],
  }

  terms.projects["Atlas"].phases["Discovery"] = Phase {
    cap: @cap_cents.map(cents => Money.units(cents)),
    billed_before: Money.units(@before_cents),
  }

  for layer in @layers {
    var rate = Rate { hourly: Money.units(layer.cents) }
    if layer.naming is :by_person { rate.person = layer.like.who.person }
    if layer.naming is :by_role { rate.role = layer.like.who.role }
    if layer.has_task { rate.task = layer.like.what.task }
    if layer.has_project { rate.project = layer.like.what.project }
    terms.rates.push(rate)
  }

  terms
}

// Returns none for a tie.
fn Deal.model_rate(self, slot: Slot) -> Int? {
  var found: List<(Int, Int)> = [(0, @default_cents)]
  for layer in @layers {
    if layer.naming is not :anyone and layer.like.who != slot.who { continue }
    if layer.has_task and layer.like.what.task != slot.what.task { continue }
    if layer.has_project and layer.like.what.project != slot.what.project { continue }
    named = [
      layer.naming is not :anyone,
      layer.naming is :by_person,
      layer.has_task,
      layer.has_project,
    ]
    found.push((named.count(is_named => is_named), layer.cents))
  }

  best = try found.max()
  if found.any(other => other.0 == best.0 and other.1 != best.1) { none } else { best.1 }
}

fn Deal.model_minutes(self, recorded: Int) -> Int {
  var above = 0
  while above < recorded { above += @increment }
  below = if above == recorded { above } else { above - @increment }
  match @rounding {
    :up => above
    :down => below
    :nearest => if recorded - below < above - recorded { below } else { above }
  }
}

fn nearest(numerator: Int, denominator: Int) -> Int {
  (2 * numerator + denominator) / (2 * denominator)
}

// The fees at the start and after each of the six steps, and the write-downs that were made.
data Outcome { stages: List<Int>, write_downs: List<WriteDown> }

// Writes a third off each of the slots in `waived`. Returns none for a tie.
fn Deal.model(self, times: [Time], waived: [Slot]) -> Outcome? {
  var stages = List.filled(5, 0), write_downs = List<WriteDown>(), under_cap = 0
  for slot in Set.of(times.map(time => time.slot)) {
    recorded = times.sum(time => if time.slot == slot { Int(time.minutes) } else { 0 })
    rate = try @model_rate(slot)
    rounded = nearest(@model_minutes(recorded) * rate, 60)
    traveled = if slot.what is :travel {
      nearest(rounded * @travel_percent.units, 100_00)
    } else {
      rounded
    }

    var left = traveled
    if waived.has(slot) {
      left -= traveled / 3
      write_downs.push(WriteDown {
        work: slot.work(),
        amount: Money.units(traveled / 3),
        reason: "",
      })
    }

    standard = nearest(recorded * slot.who.standard_cents, 60)
    for at, cents in [standard, nearest(recorded * rate, 60), rounded, traveled, left] {
      stages[at] += cents
    }

    if slot.what is :design | :travel { under_cap += left }
  }

  over_cap = if @cap_cents is some(cap) {
    (under_cap + @before_cents - cap).clamp(0, under_cap)
  } else {
    0
  }

  capped = stages[4] - over_cap
  (low, high) = @thresholds()
  low_band = (capped - low).clamp(0, high - low)
  high_band = max(capped - high, 0)
  discount = nearest(low_band * @low_tier.1.units + high_band * @high_tier.1.units, 100_00)
  Outcome { stages: stages + [capped, capped - discount], write_downs }
}

fn Deal.check_against_model(self, times: [Time], waived: [Slot]) {
  entries = times.map(time => Entry { work: time.slot.work(), minutes: time.minutes })
  Outcome { stages, write_downs } = @model(times, waived) else {
    expect billing.price(@agreement(), entries) fails Unpriced { reason: :tied_rates(_, _), .. }
    return
  }

  total = billing.price(@agreement(), entries, write_downs).fees
  expect (total.original.units, total.billed.units) == (stages[0], stages[6])
  for at, step in Step.all {
    expect total.reduction(step).units == stages[at] - stages[at + 1]
  }
}

test "a bill matches the model at every step" (deal: Deal, times: List<Time>, waived: List<Slot>) {
  deal.check_against_model(times, waived)
}

// Many layers usually tie somewhere, so this makes sure that the later steps are reached.
test "so does one whose rates can't tie" (deal: Deal, times: List<Time>, waived: List<Slot>) {
  Deal { ..deal, layers: [] }.check_against_model(times, waived)
}

test "a timesheet typed a minute at a time, backward, gives the same bill" (
  deal: Deal,
  times: List<Time>,
) {
  terms = Deal { ..deal, layers: [] }.agreement()
  whole = times.map(time => Entry { work: time.slot.work(), minutes: time.minutes })
  pieces = whole.flat_map(
    entry => [Entry { ..entry, minutes: 0 }]
      + List.filled(entry.minutes, Entry { ..entry, minutes: 1 })
  )
  expect billing.price(terms, pieces.reversed()) == billing.price(terms, whole)
}
