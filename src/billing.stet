// The library's entry point, which turns an agreement and a period's records into a Bill.

import ./agreement { Agreement }
import ./fees { Fees }
import ./lines { Line }
import ./timesheet { Entry }

// All that pricing worked out. It holds internal figures, so it isn't for the client's eyes.
pub data Bill { client: Text, currency: Text, phases: List<PhaseBill>, fees: Fees }

pub data PhaseId { project: Text, name: Text }
pub data PhaseBill { id: PhaseId, lines: List<Line>, fees: Fees }

pub fn price(terms: Agreement, entries: [Entry]) -> Bill {
  price_merged(terms, timesheet.merge(entries))
}

// This never sees the entries as they were typed, so how they were split can't affect the bill.
fn price_merged(terms: Agreement, days: [Entry]) -> Bill {
  terms.check()
  phases = bill_phases(days.map(day => lines.price(terms, day)))
  total = fees.total(phases.map(phase => phase.fees))
  Bill { client: terms.client, currency: terms.currency, phases, fees: total }
}

// Returns the phases by project, and then in the order that their work began.
fn bill_phases(priced: [Line]) -> List<PhaseBill> {
  priced.group_by(phase_of)
    .map((id, group) => bill_phase(id, group))
    .sorted_by(phase => phase.id.project[..])
}

fn phase_of(line: Line) -> PhaseId { PhaseId { project: line.work.project, name: line.phase } }

fn bill_phase(id: PhaseId, group: [Line]) -> PhaseBill {
  PhaseBill { id, lines: group, fees: fees.total(group.map(line => line.fees)) }
}

// Any two ways of typing in the same time give the same bill.
pub proof fn same_time_same_bill(terms: Agreement, a: [Entry], b: [Entry]) {
  require timesheet.is_same_time(a, b)
  claim if price(terms, a) returns bill_a and price(terms, b) returns bill_b { bill_a == bill_b }

  if timesheet.merge(a) returns merged_a and timesheet.merge(b) returns merged_b {
    timesheet.same_time_merges_alike(a, b, merged_a, merged_b)
  }
}
