// Gathers priced lines into the phases of their projects.

import ./fees { Fees }
import ./lines { Line }

pub data PhaseId { project: Text, name: Text }
pub data PhaseBill { id: PhaseId, lines: List<Line>, fees: Fees }

// Returns the phases by project, and then in the order that their work began.
pub fn gather(priced: [Line]) -> List<PhaseBill> {
  claim if succeeds {
    every phase in result {
      phase.adds_up() and phase.lines == priced.filter(line => phase_of(line) == phase.id)
    }
  }

  claim if succeeds {
    every line in priced {
      any phase in result { phase.id == phase_of(line) }
    }
  }

  claim if succeeds { has_each_phase_once(result) }
  claim if succeeds {
    recorded_minutes(result) == priced.sum(line => line.recorded_minutes)
  }

  groups = priced.group_by(phase_of)
  proof sum_by_groups(priced, phase_of, groups, line => line.recorded_minutes)
  bills = groups.map((id, group) => bill_phase(id, group))
  prove recorded_minutes(bills) == priced.sum(line => line.recorded_minutes)
  bills.sorted_by(phase => phase.id.project[..])
}

pub fn phase_of(line: Line) -> PhaseId { PhaseId { project: line.work.project, name: line.phase } }

fn bill_phase(id: PhaseId, group: [Line]) -> PhaseBill {
  claim if succeeds {
    result.id == id and result.lines == group and result.adds_up()
  }

  PhaseBill { id, lines: group, fees: fees.total(group.map(line => line.fees)) }
}

pub spec fn PhaseBill.adds_up(self) -> Bool {
  @fees.original == @lines.sum(line => line.fees.original)
    and @fees.billed == @lines.sum(line => line.fees.billed)
}

pub spec fn has_each_phase_once(phases: [PhaseBill]) -> Bool {
  every i in 0..phases.size {
    every j in 0..i { phases[i].id != phases[j].id }
  }
}

pub spec fn recorded_minutes(phases: [PhaseBill]) -> Int {
  phases.sum(phase => phase.lines.sum(line => line.recorded_minutes))
}
