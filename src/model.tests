// Compares whole bills with a slow model, which works in cents and calls none of the library.

import ./billing { Bill }
import ./deals { Cost, Deal, Slot, Stage, Time }
import ./expenses { Expense }
import ./fees { Fees, Step }
import ./lines { Unpriced, WriteDown }
import ./timesheet { DailyTask, Entry }

// Returns none for a tie.
fn model_rate(deal: Deal, slot: Slot) -> Int? {
  var found: List<(Int, Int)> = [(0, deal.default_cents)]
  for layer in deal.layers {
    if layer.naming is :by_person and layer.like.who != slot.who { continue }
    if layer.naming is :by_role and layer.like.who.role != slot.who.role { continue }
    if layer.has_task and layer.like.what.task != slot.what.task { continue }
    if layer.has_project and layer.like.what.stage.project != slot.what.stage.project { continue }
    named = [
      layer.naming is not :anyone,
      layer.naming is :by_person,
      layer.has_task,
      layer.has_project,
    ]
    found.push((named.count(is_named => is_named), layer.cents))
  }

  best = try found.max()
  if found.any(other => other.0 == best.0 and other.1 != best.1) { none } else { best.1 }
}

fn model_minutes(deal: Deal, recorded: Int) -> Int {
  var above = 0
  while above < recorded { above += deal.increment }
  below = if above == recorded { above } else { above - deal.increment }
  match deal.rounding {
    :up => above
    :down => below
    :nearest => if recorded - below < above - recorded { below } else { above }
  }
}

pub fn nearest(numerator: Int, denominator: Int) -> Int {
  (2 * numerator + denominator) / (2 * denominator)
}

// The fees at the start, and after each of the six steps.
pub type Trail = List<Int>

pub data ModelLine {
  work: DailyTask,
  role: Text,
  recorded_minutes: Int,
  billed_minutes: Int,
  hourly: Int,
  time_fee: Int,
  write_downs: List<WriteDown>,
  trail: Trail,
}

pub data ModelPhase { project: Text, name: Text, lines: List<ModelLine>, trail: Trail }

pub data ModelBill {
  phases: List<ModelPhase>,
  trail: Trail,
  expenses: List<Expense>,
  office_charge: Int,
  due: Int,
}

pub fn added(trails: [Trail]) -> Trail { List.filled_by(7, at => trails.sum(trail => trail[at])) }

pub fn model_line(deal: Deal, slot: Slot, times: [Time], write_downs: [WriteDown]) -> ModelLine {
  recorded = times.sum(time => if time.slot == slot { Int(time.minutes) } else { 0 })
  billed_minutes = model_minutes(deal, recorded)
  hourly = model_rate(deal, slot) else panic("ties are looked for first")
  standard = nearest(recorded * deal.standard_cents[Int(slot.who)], 60)
  time_fee = nearest(billed_minutes * hourly, 60)
  percent = if slot.what is :travel { deal.travel_percent.units } else { 100_00 }
  traveled = nearest(time_fee * percent, 100_00)
  own = write_downs.filter(write_down => write_down.work == slot.work())
  left = traveled - own.sum(write_down => write_down.amount.units)

  ModelLine {
    work: slot.work(),
    role: slot.who.role,
    recorded_minutes: recorded,
    billed_minutes,
    hourly,
    time_fee,
    write_downs: own,
    trail: [standard, nearest(recorded * hourly, 60), time_fee, traveled, left, left, left],
  }
}

fn model_phase(deal: Deal, stage: Stage, lines: [ModelLine], in_ledger: Int) -> ModelPhase {
  var trail = added(lines.map(line => line.trail))
  limit = deal.limits[Int(stage)]
  if limit.cap_cents is some(cap) {
    trail[5] -= (trail[4] + limit.before_cents + in_ledger - cap).clamp(0, trail[4])
    trail[6] = trail[5]
  }

  ModelPhase { project: stage.project, name: stage.phase, lines, trail }
}

fn model_discount(deal: Deal, fees: Int) -> Int {
  (low, high) = deal.thresholds()
  low_band = (fees - low).clamp(0, high - low)
  high_band = max(fees - high, 0)
  nearest(low_band * deal.low_tier.1.units + high_band * deal.high_tier.1.units, 100_00)
}

pub fn slots_of(times: [Time]) -> List<Slot> {
  Set.of(times.map(time => time.slot))
    .keys()
    .sorted_by(slot => (slot.is_next_day, slot.who.person, slot.what.stage.project, slot.what.task))
}

// `in_ledger` is what earlier invoices billed for each Stage, after its cap.
pub fn model_totals(
  deal: Deal,
  lines: [(Stage, ModelLine)],
  spent: [Expense],
  in_ledger: [Int; 3],
) -> ModelBill {
  // Atlas comes first, and its phases are in the order that their work began.
  begun = Set.of(lines.map(line => line.0)).keys()
  stages = begun.filter(stage => stage is not :abroad) + begun.filter(stage => stage is :abroad)
  phases = stages.map(stage => {
    own = lines.filter(line => line.0 == stage).map(line => line.1)
    model_phase(deal, stage, own, in_ledger[Int(stage)])
  })

  var trail = added(phases.map(phase => phase.trail))
  trail[6] -= model_discount(deal, in_ledger.sum() + trail[5])
    - model_discount(deal, in_ledger.sum())

  expenses =
    spent.filter(expense => expense.date.day == 2) + spent.filter(expense => expense.date.day == 3)
  office_charge = nearest(trail[6] * deal.office_percent.units, 100_00)
  due = trail[6] + spent.sum(expense => expense.amount.units) + office_charge
  ModelBill { phases, trail, expenses, office_charge, due }
}

fn model_bill(deal: Deal, times: [Time], write_downs: [WriteDown], costs: [Cost]) -> ModelBill {
  lines = slots_of(times).map(slot => (slot.what.stage, model_line(deal, slot, times, write_downs)))
  model_totals(deal, lines, costs.map(cost => cost.expense()), [0; 3])
}

pub fn trail_of(fees: Fees) -> Trail {
  var trail: Trail = [fees.original.units]
  for at, step in Step.all { trail.push(trail[at] - fees.reduction(step).units) }
  expect trail.last() == fees.billed.units
  trail
}

// Writes the library's answer in the model's terms.
pub fn as_model(bill: Bill) -> ModelBill {
  phases = bill.phases.map(phase => ModelPhase {
    project: phase.id.project,
    name: phase.id.name,
    lines: phase.lines.map(line => ModelLine {
      work: line.work,
      role: line.role,
      recorded_minutes: line.recorded_minutes,
      billed_minutes: line.billed_minutes,
      hourly: line.hourly.units,
      time_fee: line.time_fee.units,
      write_downs: line.write_downs,
      trail: trail_of(line.fees),
    }),
    trail: trail_of(phase.fees),
  })

  ModelBill {
    phases,
    trail: trail_of(bill.fees),
    expenses: bill.expenses,
    office_charge: bill.office_charge.units,
    due: bill.amount_due.units,
  }
}

fn check_against_model(deal: Deal, times: [Time], costs: [Cost]) {
  if times.any(time => model_rate(deal, time.slot) is none) {
    expect billing.price(deal.agreement(), times.map(time => time.entry())) fails Unpriced {
      reason: :tied_rates(_, _),
      ..,
    }

    return
  }

  expect as_model(deal.bill(times, costs))
    == model_bill(deal, times, deal.write_downs(times), costs)
}

test "each line, each phase and the whole bill match the model at every step" (
  deal: Deal,
  times: List<Time>,
  costs: List<Cost>,
) {
  check_against_model(deal, times, costs)
}

// This makes sure that the later steps are reached.
test "a bill whose rates can't tie matches the model at every step" (
  deal: Deal,
  times: List<Time>,
  costs: List<Cost>,
) {
  check_against_model(deal.untied(), times, costs)
}

test "a timesheet typed a minute at a time, backward, gives the same bill" (
  deal: Deal,
  times: List<Time>,
) {
  terms = deal.untied().agreement()
  whole = times.map(time => time.entry())
  pieces = whole.flat_map(
    entry => [Entry { ..entry, minutes: 0 }]
      + List.filled(entry.minutes, Entry { ..entry, minutes: 1 })
  )
  expect billing.price(terms, pieces.reversed()) == billing.price(terms, whole)
}
