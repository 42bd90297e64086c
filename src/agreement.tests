import ./samples { plain_agreement }

fn check_with(rate: Rate) {
  var terms = plain_agreement()
  terms.rates.push(rate)
  terms.check()
}

test "a rate may name anything that the agreement has" {
  check_with(Rate {
    hourly: 1,
    person: each(none, "Ann"),
    role: each(none, "partner"),
    task: each(none, "build"),
    project: each(none, "Atlas"),
  })
}

test "a rate that can never apply is refused" {
  rate = each(
    Rate { hourly: 1, person: "ann" },
    Rate { hourly: 1, role: "intern" },
    Rate { hourly: 1, task: "golf" },
    Rate { hourly: 1, project: "Cygnus" },
    Rate { hourly: 1, person: "Ann", role: "analyst" },
    Rate { hourly: 1, project: "Borealis", task: "build" },
  )

  expect check_with(rate) fails :unusable_rate(3)
}

test "a task has to be in one of its own project's phases" {
  var terms = plain_agreement()
  terms.projects["Borealis"].tasks["build"] = Task { phase: "Delivery" }
  expect terms.check() fails :unknown_phase("Borealis", "build", "Delivery")
}

test "two volume discounts can't start at the same amount" {
  var terms = plain_agreement()
  terms.volume_discounts = [Tier { above: 10, percent: 1 }, Tier { above: 10, percent: 2 }]
  expect terms.check() fails :repeated_tier(10)
}
