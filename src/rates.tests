fn for_ann(rates: [Rate]) -> Choice {
  RateCard(rates).choose(Job { person: "Ann", role: "partner", task: "design", project: "Atlas" })
}

test "each layer overrides the ones before it, in any order" {
  layers: List<Rate> = [
    Rate { hourly: 100 },
    Rate { hourly: 90, role: "partner" },
    Rate { hourly: 300, person: "Ann" },
    Rate { hourly: 250, person: "Ann", project: "Atlas" },
    Rate { hourly: 0, person: "Ann", project: "Atlas", task: "design" },
  ]

  last = each(0..5)
  expect for_ann(layers[..last + 1]) == :chosen(layers[last].hourly)
  expect for_ann(layers[..last + 1].reversed()) == :chosen(layers[last].hourly)
}

test "a rate applies only if all that it names matches" {
  expect for_ann([]) == :no_rate
  expect for_ann([
    Rate { hourly: 1, person: "Bo" },
    Rate { hourly: 2, person: "Ann", role: "analyst" },
    Rate { hourly: 3, person: "Ann", task: "build" },
    Rate { hourly: 4, person: "Ann", project: "Borealis" },
  ]) == :no_rate
}

test "a tie between different rates is an error" {
  expect for_ann([Rate { hourly: 1, task: "design" }, Rate { hourly: 2, project: "Atlas" }])
    == :tie(0, 1)
  expect for_ann([
    Rate { hourly: 1, person: "Ann" },
    Rate { hourly: 2, role: "partner", project: "Atlas" },
  ]) == :tie(0, 1)
  expect for_ann([Rate { hourly: 1 }, Rate { hourly: 1 }, Rate { hourly: 2 }]) == :tie(0, 2)
}

test "a tie doesn't matter if the rates are equal, or a more specific one applies" {
  by_task = Rate { hourly: 1, task: "design" }
  expect for_ann([by_task, Rate { hourly: 1, project: "Atlas" }]) == :chosen(1)
  expect for_ann([by_task, Rate { hourly: 2, project: "Atlas" }, Rate { hourly: 3, person: "Ann" }])
    == :chosen(3)
}

test "a tie names the earliest rates that are in it, whatever they name" {
  by_task = Rate { hourly: 1, task: "design" }
  by_role = Rate { hourly: 1, role: "partner" }
  (a, b) = each((by_task, by_role), (by_role, by_task))
  expect for_ann([Rate { hourly: 9 }, a, b, Rate { ..b, hourly: 2 }, Rate { ..a, hourly: 3 }])
    == :tie(1, 3)
}
