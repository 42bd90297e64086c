// What a client has negotiated, with the people and tasks that it covers.

import json { Json }
import ./money { Amount, Percent }
import ./rates { Rate }
import ./timesheet { DailyTask, Increment }
import ./volume { Tier }

pub data Agreement {
  client: Text,
  currency: Text,
  staff: Map<Text, Person>,
  projects: Map<Text, Project>,
  rates: List<Rate>,
  increment: Increment = Increment {},
  travel_percent_billed: Percent = 100,
  volume_discounts: List<Tier> = [],
  office_charge_percent: Percent = 0,
}

pub Agreement is Json

// The standard rate is the firm's list price, which the report measures losses from.
pub data Person { role: Text, standard_rate: Amount }

pub data Project { phases: Map<Text, Phase>, tasks: Map<Text, Task> }
pub data Task { phase: Text, is_travel: Bool = false }

// A cap covers the whole life of a phase, so what earlier invoices billed counts toward it.
pub data Phase { cap: Amount? = none, billed_before: Amount = 0 }

// Returns the most that this invoice may bill, or none if there's no cap.
pub fn Phase.room(self) -> Amount? { @cap.map(cap => max(cap - @billed_before, 0)) }

pub fn Agreement.phase(self, project: Str, name: Str) -> read Phase? {
  claim result == if @projects.has(project) { @projects[project].phases.get(name) } else { none }

  (try @projects.get(project)).phases.get(name)
}

pub fn Agreement.task_of(self, work: DailyTask) -> read Task? {
  claim result
    == if @projects.has(work.project) { @projects[work.project].tasks.get(work.task) } else { none }

  (try @projects.get(work.project)).tasks.get(work.task)
}

// A rate is identified by its position in the agreement, counting from 1.
pub type Mistake =
  | unknown_phase(project: Text, task: Text, phase: Text)
  | unusable_rate(number: Int)
  | repeated_tier(above: Amount)

Mistake is Shown {
  fn text(self) -> Text {
    match self {
      :unknown_phase(project, task, phase) =>
        "{project} / {task} is in the phase \"{phase}\", which the project doesn't have"
      :unusable_rate(number) =>
        "rate {number} can never apply: check its person, role, task and project"
      :repeated_tier(above) => "two volume discounts both start above {above}"
    }
  }
}

// Refuses a name that refers to nothing. A misspelled one would quietly lose a negotiated rate, or
// take a task out of its phase.
pub fn Agreement.check(self) fails Mistake {
  claim succeeds == @is_sound()

  for project_name, project in @projects {
    for task_name, task in project.tasks {
      if not project.phases.has(task.phase) {
        fail :unknown_phase(project_name, task_name, task.phase)
      }
    }
  }

  roles = Set.of(@staff.map((_, person) => person.role))
  tasks = Set.of(@projects.values().flat_map(project => project.tasks.keys()))
  for at, rate in @rates {
    if not (@has_staff_for(rate, roles) and @has_work_for(rate, tasks)) {
      fail :unusable_rate(at + 1)
    }
  }

  // With two percentages for one band, the discount would depend on which was listed last.
  var thresholds = Set<Amount>()
  for tier in @volume_discounts {
    if not thresholds.add(tier.above) { fail :repeated_tier(tier.above) }
  }
}

fn Agreement.has_staff_for(self, rate: Rate, roles: Set<Text>) -> Bool {
  proved require every role: Text {
    roles.has(role) == any _, person in @staff { person.role == role }
  }

  claim result == @could_pay_someone(rate)

  match (rate.person, rate.role) {
    (none, none) => true
    (some(name), none) => @staff.has(name)
    (none, some(role)) => roles.has(role)
    (some(name), some(role)) => @staff.get(name)?.role == role
  }
}

fn Agreement.has_work_for(self, rate: Rate, tasks: Set<Text>) -> Bool {
  proved require every task: Text {
    tasks.has(task) == any _, project in @projects { project.tasks.has(task) }
  }

  claim result == @could_price_a_task(rate)

  match (rate.project, rate.task) {
    (none, none) => true
    (some(name), none) => @projects.has(name)
    (none, some(task)) => tasks.has(task)
    (some(name), some(task)) => @projects.get(name) is some(project) and project.tasks.has(task)
  }
}

// Each task is in a phase of its project, each rate names only what the agreement has, and no two
// tiers start together.
pub spec fn Agreement.is_sound(self) -> Bool {
  @has_each_tasks_phase()
    and (every rate in @rates { @could_pay_someone(rate) and @could_price_a_task(rate) })
    and every i in 0..@volume_discounts.size {
      every j in 0..i { @volume_discounts[i].above != @volume_discounts[j].above }
    }
}

pub spec fn Agreement.has_each_tasks_phase(self) -> Bool {
  every _, project in @projects {
    every _, task in project.tasks { project.phases.has(task.phase) }
  }
}

spec fn Agreement.could_pay_someone(self, rate: Rate) -> Bool {
  (rate.person is none and rate.role is none) or any name, person in @staff {
    (rate.person is none or rate.person == name) and (rate.role is none or rate.role == person.role)
  }
}

spec fn Agreement.could_price_a_task(self, rate: Rate) -> Bool {
  (rate.project is none and rate.task is none) or any name, project in @projects {
    (rate.project is none or rate.project == name)
      and if rate.task is some(task) { project.tasks.has(task) }
  }
}
