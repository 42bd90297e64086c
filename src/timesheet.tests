import ./samples { entry, work }

test "entries merge only if the date, person, project and task all match" {
  elsewhere = work("Ann", "design", project: "Borealis")
  merged = merge([
    entry("Ann", "design", 5),
    entry("Bo", "design", 1),
    entry("Ann", "build", 2),
    entry("Ann", "design", 3, day: 3),
    Entry { work: elsewhere, minutes: 4 },
    entry("Ann", "design", 7),
  ])

  expect merged == [
    entry("Ann", "build", 2),
    entry("Ann", "design", 12),
    Entry { work: elsewhere, minutes: 4 },
    entry("Bo", "design", 1),
    entry("Ann", "design", 3, day: 3),
  ]

  expect merge([]).is_empty()
}

test "each way of rounding" {
  recorded: List<Minutes> = [0, 1, 2, 3, 6, 7]
  expect recorded.map(n => Increment { minutes: 6 }.round(n)) == [0, 6, 6, 6, 6, 12]
  expect recorded.map(n => Increment { minutes: 6, rounding: :nearest }.round(n))
    == [0, 0, 0, 6, 6, 6]
  expect recorded.map(n => Increment { minutes: 6, rounding: :down }.round(n)) == [0, 0, 0, 0, 6, 6]
  expect recorded.map(n => Increment {}.round(n)) == recorded
}

test "minutes that don't fit are refused" {
  expect merge([
    entry("Ann", "design", Int.max_value()),
    entry("Ann", "design", 1),
  ]) fails TooLarge {}
  expect Increment { minutes: 6 }.round(Int.max_value()) fails TooLarge {}
}
