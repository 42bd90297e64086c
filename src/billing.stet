// The library's entry point, which turns an agreement and a period's records into a Bill.

import ./agreement { Agreement }
import ./fees { Fees }
import ./lines { Line, Unpriced, WriteDown }
import ./money { Amount }
import ./phases { PhaseBill, has_each_phase_once, phase_of, recorded_minutes }
import ./timesheet { Entry }
import ./volume

// All that pricing worked out. It holds internal figures, so it isn't for the client's eyes.
pub data Bill { client: Text, currency: Text, phases: List<PhaseBill>, fees: Fees }

pub fn price(terms: Agreement, entries: [Entry], write_downs: [WriteDown] = []) -> Bill {
  claim if succeeds { result.follows(terms) and result.accounts_for(entries) }

  // No cap is exceeded. If earlier invoices already did that, this one adds nothing.
  claim if succeeds {
    every phase in result.phases {
      if terms.phase(phase.id.project, phase.id.name) is some(agreed) and agreed.cap is some(cap) {
        agreed.billed_before + phase.fees.billed <= cap or phase.fees.billed == 0
      }
    }
  }

  price_merged(terms, timesheet.merge(entries), write_downs)
}

// This never sees the entries as they were typed, so how they were split can't affect the bill.
fn price_merged(terms: Agreement, days: [Entry], write_downs: [WriteDown]) -> Bill {
  claim if succeeds { result.follows(terms) and result.has_lines_for(days) }

  terms.check()
  by_phase = phases.gather(terms, price_lines(terms, days, write_downs))
  capped = fees.total(by_phase.map(phase => phase.fees))
  discount = volume.discount(terms.volume_discounts, capped.billed)
  total = capped.after(:volume, capped.billed - discount)
  Bill { client: terms.client, currency: terms.currency, phases: by_phase, fees: total }
}

fn price_lines(terms: Agreement, days: [Entry], write_downs: [WriteDown]) -> List<Line> {
  // A write-down that matched nothing would leave the client paying what the firm meant to waive.
  worked = Set.of(days.map(day => day.work))
  if write_downs.first_where(write_down => not worked.has(write_down.work)) is some(stray) {
    fail Unpriced { work: stray.work, reason: :written_down_without_time }
  }

  by_work = write_downs.group_by(write_down => write_down.work)
  days.map(day => lines.price(terms, day, by_work.get(day.work) else []))
}

// Each line is priced as agreed and is in its own phase, and the totals are those of their parts.
pub spec fn Bill.follows(self, terms: Agreement) -> Bool {
  capped = Amount.of(@phases.sum(phase => phase.fees.billed)) else return false

  has_each_phase_once(@phases)
    and (every phase in @phases { phase.follows(terms) })
    and (every phase in @phases {
      every line in phase.lines { line.follows(terms) and phase_of(line) == phase.id }
    })
    and @fees.original == @phases.sum(phase => phase.fees.original)
    and @fees.billed == capped - volume.discount(terms.volume_discounts, capped)
}

// Each line has all of its daily task's minutes, and together they have those of every entry.
pub spec fn Bill.accounts_for(self, entries: [Entry]) -> Bool {
  recorded_minutes(@phases) == entries.sum(entry => entry.minutes) and every phase in @phases {
    every line in phase.lines {
      line.recorded_minutes == timesheet.minutes_on(entries, line.work)
    }
  }
}

spec fn Bill.has_lines_for(self, days: [Entry]) -> Bool {
  recorded_minutes(@phases) == days.sum(day => day.minutes) and every phase in @phases {
    every line in phase.lines {
      any day in days {
        day.work == line.work and day.minutes == line.recorded_minutes
      }
    }
  }
}

// Any two ways of typing in the same time give the same bill.
pub proof fn same_time_same_bill(
  terms: Agreement,
  a: [Entry],
  b: [Entry],
  write_downs: [WriteDown],
) {
  require timesheet.is_same_time(a, b)
  claim if price(terms, a, write_downs) returns bill_a
      and price(terms, b, write_downs) returns bill_b {
    bill_a == bill_b
  }

  if timesheet.merge(a) returns merged_a and timesheet.merge(b) returns merged_b {
    timesheet.same_time_merges_alike(a, b, merged_a, merged_b)
  }
}
