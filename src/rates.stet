// Layered hourly rates, and the choice among those that apply to a piece of work.

import ./money { Amount }

// A rate applies to work that matches every field that it names, so one that names none is the
// default.
pub data Rate {
  hourly: Amount,
  person: Text? = none,
  role: Text? = none,
  task: Text? = none,
  project: Text? = none,
}

// All that a rate can depend on.
pub data Job { person: Str, role: Str, task: Str, project: Str }

// A tie gives the positions of two of the rates in it, counting from 0.
pub type Choice = chosen(Amount) | no_rate | tie(first: Int, second: Int)

pub fn Rate.applies_to(self, job: Job) -> Bool {
  claim result
    == ((@person is none or @person == job.person)
      and (@role is none or @role == job.role)
      and (@task is none or @task == job.task)
      and (@project is none or @project == job.project))

  allows(@person, job.person)
    and allows(@role, job.role)
    and allows(@task, job.task)
    and allows(@project, job.project)
}

fn allows(named: Str?, actual: Str) -> Bool {
  if named is some(name) { name == actual } else { true }
}

// Counts what a rate settles. A person has one role, so naming the person settles both.
pub fn Rate.specificity(self) -> Int {
  spec settled = [
    @person is not none,
    @person is not none or @role is not none,
    @task is not none,
    @project is not none,
  ]

  claim result == settled.count(is_settled => is_settled)

  who = if @person is not none { 2 } else if @role is not none { 1 } else { 0 }
  who + (if @task is none { 0 } else { 1 }) + (if @project is none { 0 } else { 1 })
}

// What a rate names.
data Scope { person: Text?, role: Text?, task: Text?, project: Text? }

fn Rate.scope(self) -> Scope {
  Scope { person: @person, role: @role, task: @task, project: @project }
}

// An agreement's rates, indexed so that pricing a job reads only those that apply to it.
pub type RateCard { pub readonly rates: List<Rate>, positions: Map<Scope, List<Int>> }
  claim every at, rate in @rates {
    @positions.get(rate.scope()) is some(found) and found.has(at)
  }
  claim every scope, found in @positions {
    every at in found { 0 <= at < @rates.size and @rates[at].scope() == scope }
  }

pub fn RateCard.new(rates: [Rate]) -> RateCard {
  claim result.rates == rates

  RateCard {
    rates,
    positions: List.filled_by(rates.size, at => at).group_by(at => rates[at].scope()),
  }
}

// Picks the most specific rate that applies. Rates that tie are fine if they charge the same.
pub fn RateCard.choose(self, job: Job) -> Choice {
  claim (result is :no_rate) == every rate in @rates { not rate.applies_to(job) }
  claim if result is :chosen(hourly) { is_agreed(hourly, @rates, job) }
  claim if result is :tie(first, second) { is_tie(first, second, @rates, job) }

  scopes = scopes_for(job)
  best = @most_specific(scopes) else return :no_rate
  if @first_rival(scopes, @rates[best]) is some(other) {
    :tie(best, other)
  } else {
    :chosen(@rates[best].hourly)
  }
}

// Of the most specific rates that have one of these scopes, finds the earliest.
fn RateCard.most_specific(self, scopes: [Scope]) -> Int? {
  claim match result {
    none => every rate in @rates { not scopes.has(rate.scope()) }
    some(best) => 0 <= best < @rates.size
      and scopes.has(@rates[best].scope())
      and every rate in @rates {
        if scopes.has(rate.scope()) { rate.specificity() <= @rates[best].specificity() }
      }
  }

  firsts = scopes.filter_map(scope => try (try @positions.get(scope)).first())
  firsts.max_by(at => (@rates[at].specificity(), -at))
}

// Finds the earliest rate that has one of these scopes, and ties with `winner`.
fn RateCard.first_rival(self, scopes: [Scope], winner: Rate) -> Int? {
  claim match result {
    none => every rate in @rates { not (scopes.has(rate.scope()) and rate.ties_with(winner)) }
    some(at) =>
      0 <= at < @rates.size and scopes.has(@rates[at].scope()) and @rates[at].ties_with(winner)
  }

  scopes
    .filter_map(
      scope => try (try @positions.get(scope)).first_where(at => @rates[at].ties_with(winner))
    )
    .min()
}

fn Rate.ties_with(self, other: Rate) -> Bool {
  @specificity() == other.specificity() and @hourly != other.hourly
}

// A rate that applies to a job names some of its four fields, so it has one of 16 scopes.
fn scopes_for(job: Job) -> List<Scope> {
  claim every rate: Rate { result.has(rate.scope()) == rate.applies_to(job) }

  List.filled_by(16, bits => Scope {
    person: if bits % 2 == 1 { Text(job.person) } else { none },
    role: if bits / 2 % 2 == 1 { Text(job.role) } else { none },
    task: if bits / 4 % 2 == 1 { Text(job.task) } else { none },
    project: if bits / 8 == 1 { Text(job.project) } else { none },
  })
}

pub spec fn is_most_specific(rate: Rate, rates: [Rate], job: Job) -> Bool {
  rate.applies_to(job) and every other in rates {
    if other.applies_to(job) { other.specificity() <= rate.specificity() }
  }
}

// There is a most specific rate for the job, and each such rate charges `hourly`.
pub spec fn is_agreed(hourly: Amount, rates: [Rate], job: Job) -> Bool {
  (any rate in rates { is_most_specific(rate, rates, job) }) and every rate in rates {
    if is_most_specific(rate, rates, job) { rate.hourly == hourly }
  }
}

pub spec fn is_tie(first: Int, second: Int, rates: [Rate], job: Job) -> Bool {
  0 <= first < rates.size
    and 0 <= second < rates.size
    and is_most_specific(rates[first], rates, job)
    and is_most_specific(rates[second], rates, job)
    and rates[first].hourly != rates[second].hourly
}

// However specificity is counted, an exception must never lose to the rate that it's an exception
// to, and a person's own rate must never lose to their role's.
pub proof fn narrower_rates_win(rate: Rate, name: Text) {
  claim if rate.person is none {
    Rate { ..rate, person: name }.specificity() > rate.specificity()
  }

  claim if rate.person is none {
    Rate { ..rate, person: name, role: none }.specificity() > rate.specificity()
  }

  claim if rate.person is none and rate.role is none {
    Rate { ..rate, role: name }.specificity() > rate.specificity()
  }

  claim if rate.task is none {
    Rate { ..rate, task: name }.specificity() > rate.specificity()
  }

  claim if rate.project is none {
    Rate { ..rate, project: name }.specificity() > rate.specificity()
  }
}
