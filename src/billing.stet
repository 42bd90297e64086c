// The library's entry point, which turns an agreement and a period's records into a Bill.

import ./agreement { Agreement }
import ./fees { Fees }
import ./lines { Line, Unpriced, WriteDown }
import ./timesheet { Entry }

// All that pricing worked out. It holds internal figures, so it isn't for the client's eyes.
pub data Bill { client: Text, currency: Text, phases: List<PhaseBill>, fees: Fees }

pub data PhaseId { project: Text, name: Text }
pub data PhaseBill { id: PhaseId, lines: List<Line>, fees: Fees }

pub fn price(terms: Agreement, entries: [Entry], write_downs: [WriteDown] = []) -> Bill {
  claim if succeeds { result.follows(terms) and result.accounts_for(entries) }

  price_merged(terms, timesheet.merge(entries), write_downs)
}

// This never sees the entries as they were typed, so how they were split can't affect the bill.
fn price_merged(terms: Agreement, days: [Entry], write_downs: [WriteDown]) -> Bill {
  claim if succeeds { result.follows(terms) and result.has_lines_for(days) }

  terms.check()
  phases = bill_phases(price_lines(terms, days, write_downs))
  total = fees.total(phases.map(phase => phase.fees))
  Bill { client: terms.client, currency: terms.currency, phases, fees: total }
}

fn price_lines(terms: Agreement, days: [Entry], write_downs: [WriteDown]) -> List<Line> {
  // A write-down that matched nothing would leave the client paying what the firm meant to waive.
  worked = Set.of(days.map(day => day.work))
  if write_downs.first_where(write_down => not worked.has(write_down.work)) is some(stray) {
    fail Unpriced { work: stray.work, reason: :written_down_without_time }
  }

  by_work = write_downs.group_by(write_down => write_down.work)
  days.map(day => lines.price(terms, day, by_work.get(day.work) else []))
}

// Returns the phases by project, and then in the order that their work began.
fn bill_phases(priced: [Line]) -> List<PhaseBill> {
  claim if succeeds {
    every phase in result {
      phase.adds_up() and phase.lines == priced.filter(line => phase_of(line) == phase.id)
    }
  }

  claim if succeeds {
    every line in priced {
      any phase in result { phase.id == phase_of(line) }
    }
  }

  claim if succeeds { has_each_phase_once(result) }
  claim if succeeds {
    recorded_minutes(result) == priced.sum(line => line.recorded_minutes)
  }

  groups = priced.group_by(phase_of)
  proof sum_by_groups(priced, phase_of, groups, line => line.recorded_minutes)
  phases = groups.map((id, group) => bill_phase(id, group))
  prove recorded_minutes(phases) == priced.sum(line => line.recorded_minutes)
  phases.sorted_by(phase => phase.id.project[..])
}

fn phase_of(line: Line) -> PhaseId { PhaseId { project: line.work.project, name: line.phase } }

fn bill_phase(id: PhaseId, group: [Line]) -> PhaseBill {
  claim if succeeds {
    result.id == id and result.lines == group and result.adds_up()
  }

  PhaseBill { id, lines: group, fees: fees.total(group.map(line => line.fees)) }
}

// Each line is priced as agreed and is in its own phase, and the totals are those of their parts.
pub spec fn Bill.follows(self, terms: Agreement) -> Bool {
  has_each_phase_once(@phases)
    and (every phase in @phases { phase.adds_up() })
    and (every phase in @phases {
      every line in phase.lines { line.follows(terms) and phase_of(line) == phase.id }
    })
    and @fees.original == @phases.sum(phase => phase.fees.original)
    and @fees.billed == @phases.sum(phase => phase.fees.billed)
}

pub spec fn PhaseBill.adds_up(self) -> Bool {
  @fees.original == @lines.sum(line => line.fees.original)
    and @fees.billed == @lines.sum(line => line.fees.billed)
}

pub spec fn has_each_phase_once(phases: [PhaseBill]) -> Bool {
  every i in 0..phases.size {
    every j in 0..i { phases[i].id != phases[j].id }
  }
}

// Each line has all of its daily task's minutes, and together they have those of every entry.
pub spec fn Bill.accounts_for(self, entries: [Entry]) -> Bool {
  recorded_minutes(@phases) == entries.sum(entry => entry.minutes) and every phase in @phases {
    every line in phase.lines {
      line.recorded_minutes == timesheet.minutes_on(entries, line.work)
    }
  }
}

spec fn Bill.has_lines_for(self, days: [Entry]) -> Bool {
  recorded_minutes(@phases) == days.sum(day => day.minutes) and every phase in @phases {
    every line in phase.lines {
      any day in days {
        day.work == line.work and day.minutes == line.recorded_minutes
      }
    }
  }
}

pub spec fn recorded_minutes(phases: [PhaseBill]) -> Int {
  phases.sum(phase => phase.lines.sum(line => line.recorded_minutes))
}

// Any two ways of typing in the same time give the same bill.
pub proof fn same_time_same_bill(
  terms: Agreement,
  a: [Entry],
  b: [Entry],
  write_downs: [WriteDown],
) {
  require timesheet.is_same_time(a, b)
  claim if price(terms, a, write_downs) returns bill_a
      and price(terms, b, write_downs) returns bill_b {
    bill_a == bill_b
  }

  if timesheet.merge(a) returns merged_a and timesheet.merge(b) returns merged_b {
    timesheet.same_time_merges_alike(a, b, merged_a, merged_b)
  }
}
