import ./agreement { Person, Task }
import ./money { Amount }
import ./rates { Rate }
import ./samples { entry, plain_agreement, work, write_down }
import ./timesheet { Increment }

fn first_terms() -> Agreement {
  Agreement { ..plain_agreement(), increment: Increment { minutes: 15 }, travel_percent_billed: 50 }
}

fn waived(amount: Amount, reason: Str) -> WriteDown {
  WriteDown { ..write_down("Bo", "travel", amount), reason }
}

// Bo's 50 minutes of travel were billed as half of an hour at 120, with 15 written down.
fn trip() -> List<IssuedLine> {
  new_lines([], first_terms(), [entry("Bo", "travel", 50)], [waived(10, "lost"), waived(5, "slow")])
    .map(line => IssuedLine(line))
}

test "what's unchanged or left out has no line, even if the agreement no longer covers it" {
  nobody = Agreement { ..first_terms(), staff: Map(), rates: [] }
  days: List<Entry> = each([], [entry("Bo", "travel", 50)])
  write_downs: List<WriteDown> = each([], [waived(15, "reworded")])
  expect new_lines(trip(), nobody, days, write_downs).is_empty()
}

test "a task that grew keeps its first terms, and a new one gets today's" {
  var today = Agreement { ..plain_agreement(), rates: [Rate { hourly: 600 }] }
  today.staff["Bo"] = Person { role: "manager", standard_rate: 900 }
  today.projects["Atlas"].tasks["travel"] = Task { phase: "Delivery" }
  days = [entry("Bo", "travel", 70), entry("Bo", "travel", 70, day: 3)]
  expect new_lines(trip(), today, days, []).map(
    line => "{line.role} {line.phase} {line.billed_minutes} {line.fees.original} {line.fees.billed}"
  ) == ["analyst Discovery 15 40.00 15.00", "manager Delivery 70 1050.00 700.00"]
}

test "a task that grows twice is measured from all of its lines" {
  second = new_lines(trip(), first_terms(), [entry("Bo", "travel", 70)], [])
  issued = trip() + second.map(line => IssuedLine(line))
  third = new_lines(issued, first_terms(), [entry("Bo", "travel", 72)], [waived(15, "lost")])
  expect third.map(line => (line.recorded_minutes, line.fees.billed)) == [(2, 0)]
}

test "a lower total is refused" {
  travel = work("Bo", "travel")
  expect new_lines(
    trip(),
    first_terms(),
    [entry("Bo", "travel", 49)],
    [],
  ) fails NeedsCredit.fewer_minutes(travel, 49, 50)
  expect new_lines(
    trip(),
    first_terms(),
    [],
    [waived(14.99, "lost")],
  ) fails NeedsCredit.lower_write_downs(travel, 14.99, 15)
}

test "added write-downs can't be more than the added time charges" {
  travel = work("Bo", "travel")
  longer = [entry("Bo", "travel", 70)]
  expect new_lines(trip(), first_terms(), longer, [waived(30, "lost")])[0].fees.billed == 0
  expect new_lines(trip(), first_terms(), longer, [
    waived(30.01, "lost"),
  ]) fails NeedsCredit.written_down_beyond(travel, 15.01, 15)
  expect new_lines(
    trip(),
    first_terms(),
    [],
    [waived(15.01, "lost")],
  ) fails NeedsCredit.written_down_beyond(travel, 0.01, 0)
}

fn added_by(given: [WriteDown]) -> List<WriteDown> {
  new_lines(trip(), first_terms(), [entry("Bo", "travel", 70)], given)[0].write_downs
}

test "an added write-down keeps its own reason, wherever it is in the file" {
  expect added_by([waived(3, "rain"), waived(5, "slow"), waived(10, "lost")]) == [waived(3, "rain")]
  expect added_by([waived(12, "lost"), waived(5, "slow")]) == [waived(2, "lost")]
  expect added_by([waived(12, "one"), waived(5, "two")]) == [waived(2, "one")]
  expect added_by([waived(11, "lost"), waived(1, "one"), waived(4, "two"), waived(2, "lost")])
    == [waived(1, "lost"), waived(1, "one"), waived(1, "two")]
}

test "a write-down for a task that has never had any time is refused" {
  expect new_lines(trip(), first_terms(), [], [write_down("Ann", "design", 0)]) fails Unpriced {
    reason: :written_down_without_time,
    ..,
  }
}
