// Time entries, and how they are merged and rounded to billing increments.

import json { Json }
import time
import ./money { Minutes, TooLarge }

// One person's work on one task on one day, which is the unit that gets rounded and priced.
pub data DailyTask { date: time.Date, person: Text, project: Text, task: Text }

pub DailyTask is Json
pub DailyTask is Ordered

pub DailyTask is Shown {
  fn text(self) -> Text { "{@person} on {@date}, {@project} / {@task}" }
}

// An entry has no role, phase or travel flag. Those come from the agreement, so two entries for a
// daily task can't disagree about them, and always merge.
pub data Entry { work: DailyTask, minutes: Minutes }

// Returns one entry for each daily task, with all of its minutes. They are sorted, so the result
// doesn't depend on how the time was typed in.
pub fn merge(entries: [Entry]) -> List<Entry> fails TooLarge {
  claim fails == has_too_long_a_day(entries)
  claim if succeeds { is_merge_of(result, entries) }
  claim if succeeds {
    result.sum(day => day.minutes) == entries.sum(entry => entry.minutes)
  }

  var merged = totals_of(entries).map((work, minutes) => Entry { work, minutes })
  merged.sort_with((a, b) => a.work < b.work)
  merged
}

fn totals_of(entries: [Entry]) -> Map<DailyTask, Minutes> fails TooLarge {
  claim fails == has_too_long_a_day(entries)
  claim if succeeds { result.values().sum() == entries.sum(entry => entry.minutes) }
  claim if succeeds {
    every work: DailyTask {
      result.has(work) == has_work(entries, work)
        and (result.get(work) else 0) == minutes_on(entries, work)
    }
  }

  var totals = Map<DailyTask, Minutes>()
  for entry in entries {
    so_far = totals.get(entry.work) else 0
    totals[entry.work] = so_far.checked_add(entry.minutes) else fail TooLarge {}
  }

  totals
}

pub spec fn is_merge_of(merged: [Entry], entries: [Entry]) -> Bool {
  merged.strictly_sorted((a, b) => a.work < b.work)
    and every day in merged {
      has_work(entries, day.work) and day.minutes == minutes_on(entries, day.work)
    }
    and every entry in entries { has_work(merged, entry.work) }
}

pub spec fn has_work(entries: [Entry], work: DailyTask) -> Bool {
  entries.any(entry => entry.work == work)
}

pub spec fn minutes_on(entries: [Entry], work: DailyTask) -> Int {
  entries.sum(entry => if entry.work == work { entry.minutes } else { 0 })
}

// This depends only on a daily task's total, and not on how that's split.
pub spec fn has_too_long_a_day(entries: [Entry]) -> Bool {
  any entry in entries { minutes_on(entries, entry.work) > Int.max_value() }
}

// Two timesheets have the same daily tasks, and the same minutes on each, however those are split
// and ordered.
pub spec fn is_same_time(a: [Entry], b: [Entry]) -> Bool {
  every work: DailyTask {
    has_work(a, work) == has_work(b, work) and minutes_on(a, work) == minutes_on(b, work)
  }
}

// The spec's own case: one entry is broken in two, and the second piece may go anywhere later.
pub proof fn splitting_keeps_the_time(
  before: [Entry],
  between: [Entry],
  after: [Entry],
  whole: Entry,
  first: Entry,
  second: Entry,
) {
  require first.work == whole.work, second.work == whole.work
  require first.minutes + second.minutes == whole.minutes
  claim is_same_time(
    before + [whole] + between + after,
    before + [first] + between + [second] + after,
  )
}

pub proof fn same_time_merges_alike(a: [Entry], b: [Entry], merged_a: [Entry], merged_b: [Entry]) {
  require is_same_time(a, b), is_merge_of(merged_a, a), is_merge_of(merged_b, b)
  claim merged_a == merged_b

  same_members_sorted(merged_a, merged_b, (x, y) => x.work < y.work)
}

pub proof fn same_time_overflows_alike(a: [Entry], b: [Entry]) {
  require is_same_time(a, b)
  claim has_too_long_a_day(a) == has_too_long_a_day(b)
}

pub type Rounding = up | nearest | down
pub type IncrementMinutes = Int where it >= 1
pub data Increment { minutes: IncrementMinutes = 1, rounding: Rounding = :up }

// Rounds to a whole number of increments. With `nearest`, half an increment rounds up.
pub fn Increment.round(self, recorded: Minutes) -> Minutes fails TooLarge {
  claim if succeeds {
    @rounds_to(recorded, result) and result == @rounded(recorded)
  }

  claim if fails {
    not any billed: Minutes { @rounds_to(recorded, billed) }
  }

  over = recorded % @minutes
  goes_up = match @rounding {
    :up => over > 0
    :nearest => over >= @minutes - over
    :down => false
  }

  below = recorded - over
  if goes_up { below.checked_add(@minutes) else fail TooLarge {} } else { below }
}

// The formula, for claims that take one rounded time from another.
pub spec fn Increment.rounded(self, recorded: Int) -> Int {
  @minutes * match @rounding {
    :up => (recorded + @minutes - 1) / @minutes
    :nearest => (recorded + @minutes / 2) / @minutes
    :down => recorded / @minutes
  }
}

pub proof fn more_time_never_rounds_lower(increment: Increment, less: Minutes, more: Minutes) {
  require less <= more
  claim increment.rounded(less) <= increment.rounded(more)
}

// The independent check on `rounded`: it says how near the answer is, and not how to work it out.
pub spec fn Increment.rounds_to(self, recorded: Int, billed: Int) -> Bool {
  billed % @minutes == 0 and match @rounding {
    :up => 0 <= billed - recorded < @minutes
    :nearest => -@minutes < 2 * (billed - recorded) <= @minutes
    :down => 0 <= recorded - billed < @minutes
  }
}
