import ./samples { march }

fn fare(amount: Amount) -> Expense {
  Expense { date: march(2), project: "Atlas", description: "Train", amount }
}

test "a new expense keeps its rows, and differs from an old one in any of three ways" {
  other = each(
    Expense { ..fare(0), date: march(3) },
    Expense { ..fare(40), project: "Borealis" },
    Expense { ..fare(40), description: "Taxi" },
  )
  expect new_rows([fare(40)], [other, fare(40), other]) == [other, other]
}

test "an expense that grew gets one row, however either total is split" {
  taxi = Expense { ..fare(9), description: "Taxi" }
  issued = [fare(40), fare(44.50)]
  expect new_rows(issued, [fare(30), taxi, fare(30), fare(30)]) == [fare(5.50), taxi]
  expect new_rows(issued, [fare(84.50)]).is_empty()
  expect new_rows(issued, []).is_empty()
  expect new_rows(issued, [fare(40)]) fails NeedsCredit.lower_expense(_, 40, 84.50)
}
