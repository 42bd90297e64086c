// Turns an agreement and a period's records into a Bill.

import time
import ./agreement { Agreement, Mistake }
import ./expenses { Expense, UnknownProject }
import ./fees { Fees, Step }
import ./lines { Line, Unpriced, WriteDown }
import ./money { Amount, Minutes, Percent }
import ./phases { PhaseBill, PhaseTotal }
import ./rates { RateCard }
import ./timesheet { DailyTask, Entry }
import ./volume

// All that pricing worked out. It holds internal figures, so it isn't for the client's eyes.
pub data Bill {
  client: Text,
  currency: Text,
  phases: List<PhaseBill>,
  fees: Fees,
  expenses: List<Expense>,
  expense_total: Amount,
  office_charge_percent: Percent = 0,
  office_charge: Amount = 0,  // It isn't a fee, so `fees` leaves it out.
  amount_due: Amount,
  period: Period? = none,
}

// Where a bill stands in its ledger.
pub data Period {
  number: Int,
  through: time.Date,
  previous: time.Date?,  // The previous invoice's `through`.
  waiting_minutes: Minutes,
  waiting_write_downs: List<WriteDown> = [],
  waiting_expenses: List<Expense> = [],
  fees_to_date: Fees,  // These include this bill's.
}

pub fn price(
  terms: Agreement,
  entries: [Entry],
  write_downs: [WriteDown] = [],
  spent: [Expense] = [],
) -> Bill {
  claim if succeeds {
    are_as_agreed(result.phases, terms) and result.adds_up(terms, spent, [])
  }

  claim if succeeds { account_for(result.phases, entries, write_downs) }
  claim if succeeds { result.is_for(terms) and result.lists(spent) }
  claim if succeeds { keep_to_caps(result.phases, terms, []) }
  claim if succeeds { result.has_office_charge(terms, 0) }

  claim never panics

  // Nothing is refused without cause, except perhaps as too large.
  claim (fails Mistake(_)) == not terms.is_sound()
  claim if fails Unpriced(refusal) { is_deserved(refusal, terms, entries, write_downs) }
  claim if fails UnknownProject(_) { expenses.has_stray(terms, spent) }
  claim if succeeds { not expenses.has_stray(terms, spent) }

  terms.check()
  total_up(terms, bill_work(terms, timesheet.merge(entries), write_downs), spent)
}

// This never sees the entries as they were typed, so how they were split can't affect the bill.
fn bill_work(terms: Agreement, days: [Entry], write_downs: [WriteDown]) -> List<PhaseBill> {
  proved require terms.has_each_tasks_phase()
  claim if succeeds { are_as_agreed(result, terms) }
  claim if succeeds {
    phases.recorded_minutes(result) == days.sum(day => day.minutes)
  }

  claim if succeeds {
    every day in days { has_line_for(result, day.work) }
  }

  claim if succeeds {
    every write_down in write_downs { has_line_for(result, write_down.work) }
  }

  claim if succeeds {
    every phase in result {
      phase.lines.size > 0 and every line in phase.lines {
        line.has_its(write_downs) and any day in days {
          day.work == line.work and day.minutes == line.recorded_minutes
        }
      }
    }
  }

  claim if fails Unpriced(refusal) { is_deserved_by_a_day(refusal, terms, days, write_downs) }

  phases.gather(terms, price_lines(terms, days, write_downs))
}

fn price_lines(terms: Agreement, days: [Entry], write_downs: [WriteDown]) -> List<Line> {
  claim if succeeds {
    every write_down in write_downs { timesheet.has_work(days, write_down.work) }
  }

  claim if succeeds {
    result.sum(line => line.recorded_minutes) == days.sum(day => day.minutes)
  }

  claim if succeeds {
    result.size == days.size and every at, line in result {
      line.work == days[at].work
        and line.recorded_minutes == days[at].minutes
        and line.follows(terms)
        and line.has_its(write_downs)
    }
  }

  claim if fails Unpriced(refusal) { is_deserved_by_a_day(refusal, terms, days, write_downs) }

  // A write-down that matched nothing would leave the client paying what the firm meant to waive.
  worked = Set.of(days.map(day => day.work))
  if write_downs.first_where(write_down => not worked.has(write_down.work)) is some(stray) {
    fail Unpriced { work: stray.work, reason: :written_down_without_time }
  }

  by_work = write_downs.group_by(write_down => write_down.work)
  prove every work: DailyTask {
    (by_work.get(work) else []) == write_downs.filter(write_down => write_down.work == work)
  }

  card = RateCard(terms.rates)
  days.map(day => lines.price(terms, card, day, by_work.get(day.work) else []))
}

// `charged_on` is the earlier fees that the office charge's rounding runs on from.
pub fn total_up(
  terms: Agreement,
  take by_phase: List<PhaseBill>,
  spent: [Expense],
  earlier: [PhaseTotal] = [],
  charged_on: Amount = 0,
) -> Bill {
  proved require every phase in by_phase { phase.fees.reduction(:volume) == 0 }
  claim if succeeds {
    identical(result.phases, old by_phase) and result.adds_up(terms, spent, earlier)
  }

  claim if succeeds { result.is_for(terms) and result.lists(spent) }
  claim if succeeds { result.has_office_charge(terms, charged_on.units) }
  claim if succeeds and (every phase in old by_phase { phase.is_consistent() }) {
    result.is_consistent()
  }

  capped = fees.total(by_phase.map(phase => phase.fees))
  discount =
    volume.added_discount(terms.volume_discounts, phases.total_billed(earlier), capped.billed)
  total = capped.after(:volume, capped.billed - discount)
  expense_total = expenses.total(terms, spent)
  office_charge = money.added_share(charged_on, total.billed, terms.office_charge_percent)

  Bill {
    client: terms.client,
    currency: terms.currency,
    phases: by_phase,
    fees: total,
    expenses: spent.sorted_by(expense => expense.date),
    expense_total,
    office_charge_percent: terms.office_charge_percent,
    office_charge,
    amount_due: money.total([total.billed, expense_total, office_charge]),
  }
}

// Each phase appears once and keeps to its cap, and holds only its own lines, priced as agreed.
pub spec fn are_as_agreed(bills: [PhaseBill], terms: Agreement) -> Bool {
  phases.has_each_phase_once(bills) and every phase in bills {
    phase.follows(terms, 0)
      and every line in phase.lines { line.follows(terms) and phases.phase_of(line) == phase.id }
  }
}

// No cap is exceeded. If earlier invoices already did that, this one adds nothing.
pub spec fn keep_to_caps(bills: [PhaseBill], terms: Agreement, earlier: [PhaseTotal]) -> Bool {
  every phase in bills {
    if terms.phase(phase.id.project, phase.id.name) is some(agreed) and agreed.cap is some(cap) {
      agreed.billed_before + phases.billed_on(earlier, phase.id) + phase.fees.billed <= cap
        or phase.fees.billed == 0
    }
  }
}

// The totals are those of the phases, step by step, less what they add to the volume discount on
// the earlier ones, plus the expenses at cost and the office charge. The amount due is checked
// here against the expenses that were given, independently of what the bill lists.
pub spec fn Bill.adds_up(self, terms: Agreement, spent: [Expense], earlier: [PhaseTotal]) -> Bool {
  capped = Amount.of(@phases.sum(phase => phase.fees.billed)) else return false
  before = Amount.of(earlier.sum(total => total.billed)) else return false
  so_far = Amount.of(before + capped) else return false
  discount = volume.discount(terms.volume_discounts, so_far)
    - volume.discount(terms.volume_discounts, before)

  @fees.original == @phases.sum(phase => phase.fees.original)
    and @fees.billed == capped - discount
    and @fees.reduction(:volume) == discount
    and every step: Step {
      step is :volume or @fees.reduction(step) == @phases.sum(phase => phase.fees.reduction(step))
    }
    and @amount_due == @fees.billed + spent.sum(expense => expense.amount) + @office_charge
}

// The charge is what the billed fees add to the agreed share of the cents that were `charged_on`
// before. Whatever those were, the client never pays a cent over the percentage of this bill's
// fees, or more than the fees again, and the firm never loses a cent.
pub spec fn Bill.has_office_charge(self, terms: Agreement, charged_on: Int) -> Bool {
  percent = terms.office_charge_percent

  @office_charge_percent == percent
    and @office_charge.units
      == money.share_of(charged_on + @fees.billed.units, percent)
        - money.share_of(charged_on, percent)
    and money.is_near_share(@office_charge.units, @fees.billed, percent)
    and @office_charge <= @fees.billed
}

// Each total can be worked out from its parts. An invoice needs no more than this to add up.
pub spec fn Bill.is_consistent(self) -> Bool {
  (every phase in @phases { phase.is_consistent() })
    and @fees.billed == @phases.sum(phase => phase.fees.billed) - @fees.reduction(:volume)
    and @charges_what_it_lists()
}

spec fn Bill.charges_what_it_lists(self) -> Bool {
  @expense_total == @expenses.sum(expense => expense.amount)
    and @amount_due == @fees.billed + @expense_total + @office_charge
}

pub spec fn Bill.is_for(self, terms: Agreement) -> Bool {
  @client == terms.client and @currency == terms.currency
}

// The bill lists each expense once, by date, and charges just what it lists.
pub spec fn Bill.lists(self, spent: [Expense]) -> Bool {
  is_permutation(@expenses, spent)
    and (every at in 1..@expenses.size { @expenses[at - 1].date <= @expenses[at].date })
    and @charges_what_it_lists()
}

// Every record has a line, each line has all of its daily task's minutes and write-downs, and the
// lines have no more minutes than the entries do. Each phase and line is for work that was
// recorded.
pub spec fn account_for(bills: [PhaseBill], entries: [Entry], write_downs: [WriteDown]) -> Bool {
  (every entry in entries { has_line_for(bills, entry.work) })
    and (every write_down in write_downs { has_line_for(bills, write_down.work) })
    and phases.recorded_minutes(bills) == entries.sum(entry => entry.minutes)
    and every phase in bills {
      phase.lines.size > 0 and every line in phase.lines {
        timesheet.has_work(entries, line.work)
          and line.recorded_minutes == timesheet.minutes_on(entries, line.work)
          and line.has_its(write_downs)
      }
    }
}

pub spec fn has_line_for(bills: [PhaseBill], work: DailyTask) -> Bool {
  any phase in bills {
    any line in phase.lines { line.work == work }
  }
}

// The refusal is of a daily task that the records name, and what it says of that task is true.
pub spec fn is_deserved(
  refusal: Unpriced,
  terms: Agreement,
  entries: [Entry],
  write_downs: [WriteDown],
) -> Bool {
  own = write_downs.filter(write_down => write_down.work == refusal.work)
  if timesheet.has_work(entries, refusal.work) {
    refusal.is_deserved(terms, timesheet.minutes_on(entries, refusal.work), own)
  } else {
    refusal.reason is :written_down_without_time and own.size > 0
  }
}

// The same, once the entries are merged.
spec fn is_deserved_by_a_day(
  refusal: Unpriced,
  terms: Agreement,
  days: [Entry],
  write_downs: [WriteDown],
) -> Bool {
  own = write_downs.filter(write_down => write_down.work == refusal.work)
  if timesheet.has_work(days, refusal.work) {
    any day in days {
      day.work == refusal.work and refusal.is_deserved(terms, day.minutes, own)
    }
  } else {
    refusal.reason is :written_down_without_time and own.size > 0
  }
}
