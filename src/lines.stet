// Prices one daily task, which becomes one line of the invoice.

import ./agreement { Agreement, Person, Task }
import ./fees { Fees }
import ./money { Amount, Minutes, Percent, cents_for, share_of }
import ./rates { Job, RateCard }
import ./timesheet { DailyTask, Entry, Increment }

// An amount that the firm chooses not to bill. It belongs to a daily task and not to an entry, so
// it doesn't matter how that task's time was split.
pub data WriteDown { work: DailyTask, amount: Amount, reason: Text }

// All that a daily task's price takes from the agreement. Work that isn't travel is billed at 100%.
pub data LineTerms {
  role: Text,
  phase: Text,
  standard_rate: Amount,
  hourly: Amount,
  increment: Increment,
  percent_billed: Percent,
}

// The fields of LineTerms are repeated here, and not nested, because the library's users read them
// as `line.hourly` and so on. LineTerms is the form that a ledger saves, and that late time is
// priced from.
pub data Line {
  work: DailyTask,
  role: Text,
  phase: Text,
  recorded_minutes: Minutes,
  billed_minutes: Minutes,
  standard_rate: Amount,
  hourly: Amount,
  increment: Increment,
  percent_billed: Percent,
  time_fee: Amount,  // The billed minutes at the hourly rate, before anything is taken off.
  write_downs: List<WriteDown>,
  fees: Fees,
}

pub fn Line.terms(self) -> LineTerms {
  LineTerms {
    role: @role,
    phase: @phase,
    standard_rate: @standard_rate,
    hourly: @hourly,
    increment: @increment,
    percent_billed: @percent_billed,
  }
}

pub data Unpriced { work: DailyTask, reason: Reason }

// A tie gives the positions of two rates in the agreement, counting from 1.
pub type Reason =
  | unknown_person
  | unknown_task
  | no_rate
  | tied_rates(first: Int, second: Int)
  | written_down_beyond(fee: Amount)
  | written_down_without_time

Unpriced is Shown {
  fn text(self) -> Text {
    why = match @reason {
      :unknown_person => "the agreement's staff doesn't include this person"
      :unknown_task => "the agreement has no such project and task"
      :no_rate => "no rate applies"
      :tied_rates(first, second) => "rates {first} and {second} are equally specific, but differ"
      :written_down_beyond(fee) => "the write-downs are more than the fee of {fee}"
      :written_down_without_time => "there's a write-down, but no time was recorded"
    }

    "{@work}: {why}"
  }
}

// `day` has to hold all of a daily task's minutes, or they would be rounded more than once.
// `write_downs` are those for this daily task.
pub fn price(terms: Agreement, card: RateCard, day: Entry, write_downs: [WriteDown] = []) -> Line {
  proved require card.rates == terms.rates
  claim if succeeds {
    result.work == day.work and result.recorded_minutes == day.minutes and result.follows(terms)
  }

  claim if succeeds { result.write_downs == write_downs and result.adds_to(0) }
  claim if fails Unpriced(refusal) {
    refusal.work == day.work and refusal.is_deserved(terms, day.minutes, write_downs)
  }

  work = day.work
  person = terms.staff.get(work.person) else fail Unpriced { work, reason: :unknown_person }
  task = terms.task_of(work) else fail Unpriced { work, reason: :unknown_task }
  agreed = LineTerms {
    role: person.role,
    phase: task.phase,
    standard_rate: person.standard_rate,
    hourly: agreed_rate(card, work, person.role),
    increment: terms.increment,
    percent_billed: if task.is_travel { terms.travel_percent_billed } else { 100 },
  }

  agreed.price(day, write_downs)
}

// Prices the whole of a daily task, less its first `issued` minutes, which were billed on the same
// terms. Pricing just the added minutes would round the task twice.
internal fn LineTerms.price(
  self,
  day: Entry,
  write_downs: [WriteDown],
  issued: Minutes = 0,
) -> Line {
  require issued <= day.minutes
  claim if succeeds {
    result.work == day.work
      and result.recorded_minutes == day.minutes - issued
      and result.is_on(self)
      and result.adds_to(issued)
      and result.write_downs == write_downs
  }

  claim if fails Unpriced(refusal) {
    refusal.work == day.work
      and refusal.reason is :written_down_beyond(fee)
      and fee.units == @after_travel(day.minutes) - @after_travel(issued)
      and write_downs.sum(write_down => write_down.amount) > fee
  }

  proof timesheet.more_time_never_rounds_lower(@increment, issued, day.minutes)
  whole = @charge(day.minutes)
  before = @charge(issued)
  time_fee = whole.time_fee - before.time_fee
  after_travel = whole.after_travel - before.after_travel
  written_down = money.total(write_downs.map(write_down => write_down.amount))
  if written_down > after_travel {
    fail Unpriced { work: day.work, reason: :written_down_beyond(after_travel) }
  }

  Line {
    work: day.work,
    role: @role,
    phase: @phase,
    recorded_minutes: day.minutes - issued,
    billed_minutes: whole.minutes - before.minutes,
    standard_rate: @standard_rate,
    hourly: @hourly,
    increment: @increment,
    percent_billed: @percent_billed,
    time_fee,
    write_downs,
    fees: Fees(added_fee(issued, day.minutes, @standard_rate))
      .after(:rates, added_fee(issued, day.minutes, @hourly))
      .after(:rounding, time_fee)
      .after(:travel, after_travel)
      .after(:write_downs, after_travel - written_down),
  }
}

data Charge { minutes: Minutes, time_fee: Amount, after_travel: Amount }

fn LineTerms.charge(self, recorded: Minutes) -> Charge {
  minutes = @increment.round(recorded)
  time_fee = money.fee_for(minutes, @hourly)
  Charge { minutes, time_fee, after_travel: money.share(time_fee, @percent_billed) }
}

fn added_fee(issued: Minutes, whole: Minutes, hourly: Amount) -> Amount {
  require issued <= whole

  money.fee_for(whole, hourly) - money.fee_for(issued, hourly)
}

fn agreed_rate(card: RateCard, work: DailyTask, role: Str) -> Amount fails Unpriced {
  match card.choose(job_for(work, role)) {
    :chosen(hourly) => hourly
    :no_rate => fail Unpriced { work, reason: :no_rate }
    :tie(first, second) => fail Unpriced { work, reason: :tied_rates(first + 1, second + 1) }
  }
}

fn job_for(work: DailyTask, role: Str) -> Job {
  claim result.person == work.person
    and result.role == role
    and result.task == work.task
    and result.project == work.project

  Job { person: work.person, role, task: work.task, project: work.project }
}

// The line is priced as the agreement says, and each step is charged with just what it changed.
// This is for a daily task's first line. It checks the figures independently of `adds_to`, by how
// near each is to the exact one.
pub spec fn Line.follows(self, terms: Agreement) -> Bool {
  opaque

  person = terms.staff.get(@work.person) else return false
  task = terms.task_of(@work) else return false
  percent_billed: Percent = if task.is_travel { terms.travel_percent_billed } else { 100 }
  after_rates = @fees.original.units - @fees.reduction(:rates).units
  after_travel = @time_fee.units - @fees.reduction(:travel).units

  @role == person.role
    and @phase == task.phase
    and @standard_rate == person.standard_rate
    and @increment == terms.increment
    and @percent_billed == percent_billed
    and rates.is_agreed(@hourly, terms.rates, job_for(@work, @role))
    and terms.increment.rounds_to(@recorded_minutes, @billed_minutes)
    and money.is_fee_for(@fees.original.units, @recorded_minutes, person.standard_rate)
    and money.is_fee_for(after_rates, @recorded_minutes, @hourly)
    and money.is_fee_for(@time_fee.units, @billed_minutes, @hourly)
    and money.is_share(after_travel, @time_fee, percent_billed)
    and @steps_add_up()
}

pub spec fn Line.is_on(self, terms: LineTerms) -> Bool {
  @role == terms.role
    and @phase == terms.phase
    and @standard_rate == terms.standard_rate
    and @hourly == terms.hourly
    and @increment == terms.increment
    and @percent_billed == terms.percent_billed
}

// Each of the line's figures is that of its whole daily task, less that of the minutes that were
// issued. So a task's lines add up to what one line for it would be. Unlike `follows`, this
// goes by the line's own terms, since a late line's may no longer be the agreement's.
pub spec fn Line.adds_to(self, issued: Int) -> Bool {
  opaque

  whole = issued + @recorded_minutes
  (billed_before, billed) = (@increment.rounded(issued), @increment.rounded(whole))
  (fee_before, fee) = (cents_for(billed_before, @hourly), cents_for(billed, @hourly))
  after_rates = cents_for(whole, @hourly) - cents_for(issued, @hourly)
  after_travel = share_of(fee, @percent_billed) - share_of(fee_before, @percent_billed)

  @billed_minutes == billed - billed_before
    and @time_fee.units == fee - fee_before
    and @fees.original.units == cents_for(whole, @standard_rate) - cents_for(issued, @standard_rate)
    and @fees.reduction(:rates).units == @fees.original.units - after_rates
    and @fees.reduction(:travel).units == @time_fee.units - after_travel
    and @steps_add_up()
}

// The figures that need no rounding of their own follow from those that do.
spec fn Line.steps_add_up(self) -> Bool {
  @fees.reduction(:rounding) == @fees.original - @fees.reduction(:rates) - @time_fee
    and @fees.reduction(:write_downs) == @write_downs.sum(write_down => write_down.amount)
    and @fees.reduction(:caps) == 0
    and @fees.reduction(:volume) == 0
    and @is_consistent()
}

spec fn LineTerms.after_travel(self, recorded: Int) -> Int {
  share_of(cents_for(@increment.rounded(recorded), @hourly), @percent_billed)
}

// What's billed can be worked out from the figures that a client is shown.
pub spec fn Line.is_consistent(self) -> Bool {
  @fees.billed == @time_fee - @fees.reduction(:travel) - @fees.reduction(:write_downs)
}

pub spec fn minutes_on(priced: [Line], work: DailyTask) -> Int {
  priced.sum(line => if line.work == work { line.recorded_minutes } else { 0 })
}

pub spec fn Line.has_its(self, all: [WriteDown]) -> Bool {
  @write_downs == all.filter(write_down => write_down.work == @work)
}

// What the refusal says is true of a daily task that has these minutes and write-downs.
pub spec fn Unpriced.is_deserved(
  self,
  terms: Agreement,
  minutes: Int,
  write_downs: [WriteDown],
) -> Bool {
  opaque

  person = terms.staff.get(@work.person) else return @reason is :unknown_person
  task = terms.task_of(@work) else return @reason is :unknown_task
  job = job_for(@work, person.role)
  percent_billed: Percent = if task.is_travel { terms.travel_percent_billed } else { 100 }

  match @reason {
    :no_rate => every rate in terms.rates { not rate.applies_to(job) }
    :tied_rates(first, second) => rates.is_tie(first - 1, second - 1, terms.rates, job)
    :written_down_beyond(fee) => write_downs.sum(write_down => write_down.amount) > fee
      and any hourly: Amount {
        any billed_minutes: Minutes {
          any time_fee: Amount {
            rates.is_agreed(hourly, terms.rates, job)
              and terms.increment.rounds_to(minutes, billed_minutes)
              and money.is_fee_for(time_fee.units, billed_minutes, hourly)
              and money.is_share(fee.units, time_fee, percent_billed)
          }
        }
      }
    :unknown_person | :unknown_task | :written_down_without_time => false
  }
}
