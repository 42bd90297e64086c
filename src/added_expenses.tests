import ./samples { train }

test "a new expense keeps its rows, and differs from an old one in any of three ways" {
  other = each(train(0, day: 3), train(40, project: "Borealis"), Expense {
    ..train(40),
    description: "Taxi",
  })

  expect new_rows([train(40)], [other, train(40), other]) == [other, other]
}

test "an expense that grew gets one row, however either total is split" {
  taxi = Expense { ..train(9), description: "Taxi" }
  issued = [train(40), train(44.50)]
  expect new_rows(issued, [train(30), taxi, train(30), train(30)]) == [train(5.50), taxi]
  expect new_rows(issued, [train(84.50)]).is_empty()
  expect new_rows(issued, []).is_empty()
  expect new_rows(issued, [train(40)]) fails NeedsCredit.lower_expense(_, 40, 84.50)
}
