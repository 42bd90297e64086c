// Values that the tests of several modules share.

import time
import ./money { Minutes }
import ./timesheet { DailyTask, Entry }

pub fn march(day: Int) -> time.Date { time.Date.of(2026, 3, day) else panic("not a day in March") }

pub fn work(person: Str, task: Str, day: Int = 2, project: Str = "Atlas") -> DailyTask {
  DailyTask { date: march(day), person, project, task }
}

pub fn entry(person: Str, task: Str, minutes: Minutes, day: Int = 2) -> Entry {
  Entry { work: work(person, task, day), minutes }
}
