// Gathers priced lines into the phases of their projects, and holds each phase to its cap.

import json { Json }
import ./agreement { Agreement, Phase }
import ./fees { Fees, Step }
import ./lines { Line }
import ./money { Amount, Money }
import ./timesheet { DailyTask }

pub data PhaseId { project: Text, name: Text }

pub PhaseId is Json

pub PhaseId is Shown {
  fn text(self) -> Text { "{@project} / {@name}" }
}

// The `billed_before` in `terms` includes what a ledger has billed.
pub data PhaseBill { id: PhaseId, terms: Phase, lines: List<Line>, fees: Fees }

// What a phase came to on one earlier invoice, after its cap.
pub data PhaseTotal { id: PhaseId, billed: Amount }

// Returns the phases by project, and then in the order that their work began. The agreement has to
// have passed its check.
pub fn gather(terms: Agreement, priced: [Line], earlier: [PhaseTotal] = []) -> List<PhaseBill> {
  proved require are_uncapped(priced)
  proved require every line in priced { terms.phase(line.work.project, line.phase) is not none }
  claim if succeeds {
    every phase in result {
      phase.follows(terms, billed_on(earlier, phase.id))
        and phase.lines.size > 0
        and phase.lines == priced.filter(line => phase_of(line) == phase.id)
    }
  }

  claim if succeeds {
    every line in priced {
      any phase in result { phase.id == phase_of(line) }
    }
  }

  claim if succeeds { has_each_phase_once(result) }
  claim if succeeds {
    recorded_minutes(result) == priced.sum(line => line.recorded_minutes)
  }

  claim if succeeds {
    every work: DailyTask { minutes_on(result, work) == lines.minutes_on(priced, work) }
  }

  history = earlier.group_by(total => total.id)
  prove every id: PhaseId {
    (history.get(id) else []) == earlier.filter(total => total.id == id)
  }

  groups = priced.group_by(phase_of)
  proof sum_by_groups(priced, phase_of, groups, line => line.recorded_minutes)
  spec entries = groups.entry_list()
  bills = groups.entry_list()
    .map(group => bill_phase(terms, group.key, group.value, history.get(group.key) else []))
  prove every i in 0..bills.size {
    bills[i].id == entries[i].key
      and identical(bills[i].lines, entries[i].value)
      and bills[i].follows(terms, billed_on(earlier, bills[i].id))
  }

  prove recorded_minutes(bills) == priced.sum(line => line.recorded_minutes)
  prove every work: DailyTask { minutes_on(bills, work) == lines.minutes_on(priced, work) } by {
    sum_by_groups(priced, phase_of, groups, line => if line.work == work {
      line.recorded_minutes
    } else {
      0
    })
  }

  bills.sorted_by(phase => phase.id.project[..])
}

pub fn phase_of(line: Line) -> PhaseId {
  claim result.project == line.work.project and result.name == line.phase

  PhaseId { project: line.work.project, name: line.phase }
}

// `earlier` are this phase's totals.
fn bill_phase(terms: Agreement, id: PhaseId, group: [Line], earlier: [PhaseTotal]) -> PhaseBill {
  proved require are_uncapped(group), terms.phase(id.project, id.name) is not none
  claim if succeeds {
    result.id == id
      and identical(result.lines, group)
      and result.follows(terms, earlier.sum(total => total.billed))
  }

  agreed = terms.phase(id.project, id.name) else panic("a checked agreement has each task's phase")
  phase = Phase { ..agreed, billed_before: money.add(agreed.billed_before, total_billed(earlier)) }
  uncapped = fees.total(group.map(line => line.fees))
  billed = if phase.room() is some(room) { min(uncapped.billed, room) } else { uncapped.billed }
  PhaseBill { id, terms: phase, lines: group, fees: uncapped.after(:caps, billed) }
}

pub fn total_billed(totals: [PhaseTotal]) -> Amount {
  claim if succeeds { result == totals.sum(total => total.billed) }

  money.total(totals.map(total => total.billed))
}

// The phase bills what its lines come to, or all that its cap has left if that's less. The
// difference is put down to the cap, and each other step gave away what it did on the lines.
pub spec fn PhaseBill.follows(self, terms: Agreement, in_ledger: Money) -> Bool {
  uncapped = @lines.sum(line => line.fees.billed)

  terms.phase(@id.project, @id.name) is some(agreed)
    and @terms.cap == agreed.cap
    and @terms.billed_before == agreed.billed_before + in_ledger
    and @fees.original == @lines.sum(line => line.fees.original)
    and match agreed.cap {
      none => @fees.billed == uncapped
      some(cap) => @fees.billed == min(uncapped, max(cap - @terms.billed_before, 0))
    }
    and @fees.reduction(:caps) == uncapped - @fees.billed
    and @fees.reduction(:volume) == 0
    and every step: Step {
      step is :caps or @fees.reduction(step) == @lines.sum(line => line.fees.reduction(step))
    }
}

pub spec fn billed_on(totals: [PhaseTotal], id: PhaseId) -> Money {
  totals.filter(total => total.id == id).sum(total => total.billed)
}

// What's billed can be worked out from the lines and the cap.
pub spec fn PhaseBill.is_consistent(self) -> Bool {
  (every line in @lines { line.is_consistent() })
    and @fees.billed == @lines.sum(line => line.fees.billed) - @fees.reduction(:caps)
    and (@terms.cap is not none or @fees.reduction(:caps) == 0)
}

// No cap or volume discount has been taken off these lines.
spec fn are_uncapped(priced: [Line]) -> Bool {
  every line in priced {
    line.fees.reduction(:caps) == 0 and line.fees.reduction(:volume) == 0
  }
}

pub spec fn has_each_phase_once(phases: [PhaseBill]) -> Bool {
  every i in 0..phases.size {
    every j in 0..i { phases[i].id != phases[j].id }
  }
}

pub spec fn recorded_minutes(phases: [PhaseBill]) -> Int {
  phases.sum(phase => phase.lines.sum(line => line.recorded_minutes))
}

pub spec fn minutes_on(phases: [PhaseBill], work: DailyTask) -> Int {
  phases.sum(phase => lines.minutes_on(phase.lines, work))
}
