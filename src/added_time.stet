// Works out what the entries add to the time that was issued. They give the whole total so far of
// each daily task that they name, and one that they leave out stays as it was.

import ./added_write_downs
import ./agreement { Agreement }
import ./credits { NeedsCredit }
import ./ledger { IssuedLine }
import ./lines { Line, Unpriced, WriteDown }
import ./money { Minutes }
import ./rates { RateCard }
import ./timesheet { DailyTask, Entry }

// Returns a line for each daily task that's new or has grown, in order.
pub fn new_lines(
  issued: [IssuedLine],
  terms: Agreement,
  entries: [Entry],
  write_downs: [WriteDown],
) -> List<Line> {
  claim if succeeds {
    every line in result {
      is_next_line(line, issued, terms, entries, write_downs) and line.is_consistent()
    }
  }

  claim if succeeds {
    every entry in entries {
      ledger.has_work(issued, entry.work) or result.any(line => line.work == entry.work)
    }
  }

  claim if succeeds {
    every work: DailyTask {
      lines.minutes_on(result, work) == added_minutes(issued, entries, work)
    }
  }

  days = timesheet.merge(entries)
  history = issued.group_by(line => line.work)
  by_work = write_downs.group_by(write_down => write_down.work)
  prove every work: DailyTask {
    (history.get(work) else []) == issued.filter(line => line.work == work)
  }

  prove every work: DailyTask {
    (by_work.get(work) else []) == write_downs.filter(write_down => write_down.work == work)
  }

  worked = Set.of(days.map(day => day.work))
  for work, given in by_work {
    if not worked.has(work) { check_without_time(work, history.get(work) else [], given) }
  }

  card = RateCard(terms.rates)
  var priced = List<Line>()
  for at, day in days {
    invariant every line in priced {
      is_next_line(line, issued, terms, entries, write_downs) and line.is_consistent()
    }

    invariant every done in days[..at] {
      ledger.has_work(issued, done.work) or priced.any(line => line.work == done.work)
    }

    invariant every work: DailyTask {
      lines.minutes_on(priced, work)
        == if timesheet.has_work(days[..at], work) {
          added_minutes(issued, entries, work)
        } else {
          0
        }
    }

    own = history.get(day.work) else []
    prove own.sum(line => line.minutes) == ledger.minutes_on(issued, day.work)
    prove not timesheet.has_work(days[..at], day.work)
    if next_line(terms, card, own, day, by_work.get(day.work) else []) is some(line) {
      priced.push(line)
    }
  }

  priced
}

// Write-downs that come without their time have no new fee to come off, so all that they can do is
// repeat what was `issued` for their daily task.
fn check_without_time(work: DailyTask, issued: [IssuedLine], given: [WriteDown]) {
  if issued.is_empty() { fail Unpriced { work, reason: :written_down_without_time } }

  added = added_write_downs.added_amount(work, issued.flat_map(line => line.write_downs), given)
  if added > 0 { fail NeedsCredit.written_down_beyond(work, added, 0) }
}

fn next_line(
  terms: Agreement,
  card: RateCard,
  issued: [IssuedLine],
  day: Entry,
  write_downs: [WriteDown],
) -> Line? {
  proved require card.rates == terms.rates, every line in issued { line.work == day.work }
  claim if succeeds {
    match result {
      none => not issued.is_empty() and issued.sum(line => line.minutes) == day.minutes
      some(line) =>
        line.work == day.work and is_tasks_next_line(line, issued, terms, day.minutes, write_downs)
    }
  }

  if issued.is_empty() {
    lines.price(terms, card, day, write_downs)
  } else {
    late_line(issued, day.minutes, write_downs)
  }
}

// `issued` are the lines that one daily task has had, and the rest is what's given for it now.
// Today's agreement has no say, so it doesn't matter if the rates or the staff have changed.
fn late_line(issued: [IssuedLine], minutes: Minutes, write_downs: [WriteDown]) -> Line? {
  proved require not issued.is_empty()
  claim if succeeds {
    match result {
      none => minutes == issued.sum(line => line.minutes)
      some(line) => line.work == issued[0].work and is_late_line(line, issued, minutes, write_downs)
    }
  }

  first = issued[0]
  before = money.total_minutes(issued.map(line => line.minutes))
  if minutes < before { fail NeedsCredit.fewer_minutes(first.work, minutes, before) }

  added =
    added_write_downs.new_rows(first.work, issued.flat_map(line => line.write_downs), write_downs)
  if minutes == before and added.is_empty() { return none }

  first.terms.price(Entry { work: first.work, minutes }, added, before) catch Unpriced {
    reason: :written_down_beyond(fee),
    ..,
  } {
    fail NeedsCredit.written_down_beyond(first.work, added_write_downs.total(added), fee)
  }
}

// How far the entries take a daily task beyond what was issued. One that they leave out is as it
// was.
pub spec fn added_minutes(issued: [IssuedLine], entries: [Entry], work: DailyTask) -> Int {
  if timesheet.has_work(entries, work) {
    timesheet.minutes_on(entries, work) - ledger.minutes_on(issued, work)
  } else {
    0
  }
}

// The line is for a daily task that the entries name, and is the one that it should get next.
pub spec fn is_next_line(
  line: Line,
  issued: [IssuedLine],
  terms: Agreement,
  entries: [Entry],
  write_downs: [WriteDown],
) -> Bool {
  opaque

  timesheet.has_work(entries, line.work)
    and is_tasks_next_line(
      line,
      issued.filter(earlier => earlier.work == line.work),
      terms,
      timesheet.minutes_on(entries, line.work),
      write_downs.filter(write_down => write_down.work == line.work),
    )
}

// The same, given just that task's lines and write-downs.
spec fn is_tasks_next_line(
  line: Line,
  issued: [IssuedLine],
  terms: Agreement,
  minutes: Int,
  write_downs: [WriteDown],
) -> Bool {
  if issued.is_empty() {
    line.follows(terms)
      and line.adds_to(0)
      and line.recorded_minutes == minutes
      and line.write_downs == write_downs
  } else {
    is_late_line(line, issued, minutes, write_downs)
  }
}

// The task has grown, and the line is for the increase, on the terms of the task's first line.
spec fn is_late_line(
  line: Line,
  issued: [IssuedLine],
  minutes: Int,
  write_downs: [WriteDown],
) -> Bool {
  before = issued.sum(earlier => earlier.minutes)

  issued.first() is some(first)
    and line.is_on(first.terms)
    and minutes > before
    and line.recorded_minutes == minutes - before
    and line.adds_to(before)
    and line.fees.reduction(:write_downs)
      == added_write_downs.increase(issued.flat_map(earlier => earlier.write_downs), write_downs)
}
