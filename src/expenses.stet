// Expenses, which are passed on at cost. Caps and discounts apply only to fees.

import csv
import time
import ./agreement { Agreement }
import ./money { Amount }
import ./wording

pub data Expense { date: time.Date, project: Text, description: Text, amount: Amount }
pub Expense is csv.Csv

// A ledger treats the expenses that share these as one, and goes by their total. The texts are
// each a `wording.key`. A ledger saves its expenses as they were given, and never an id.
pub data ExpenseId { date: time.Date, project: Text, description: Text }

pub ExpenseId is Shown {
  fn text(self) -> Text { "\"{@description}\" on {@date}, {@project}" }
}

pub fn Expense.id(self) -> ExpenseId {
  claim every id: ExpenseId { @has_id(id) == (result == id) }

  ExpenseId { date: @date, project: wording.key(@project), description: wording.key(@description) }
}

pub data UnknownProject { expense: Expense }

UnknownProject is Shown {
  fn text(self) -> Text {
    "the expense of {@expense.amount} on {@expense.date}: the agreement has no project \"{@expense.project}\""
  }
}

// Refuses an expense from a project outside the agreement, since it may be another client's.
pub fn total(terms: Agreement, spent: [Expense]) -> Amount {
  claim if succeeds { result == spent.sum(expense => expense.amount) }
  claim (fails UnknownProject(_)) == has_stray(terms, spent)

  if spent.first_where(expense => not terms.projects.has(expense.project)) is some(expense) {
    fail UnknownProject { expense }
  }

  money.total(spent.map(expense => expense.amount))
}

pub spec fn has_stray(terms: Agreement, spent: [Expense]) -> Bool {
  any expense in spent { not terms.projects.has(expense.project) }
}

pub spec fn Expense.has_id(self, id: ExpenseId) -> Bool {
  @date == id.date
    and wording.key(@project) == id.project
    and wording.key(@description) == id.description
}

pub spec fn has_any(spent: [Expense], id: ExpenseId) -> Bool {
  spent.any(expense => expense.has_id(id))
}

pub spec fn cents_on(spent: [Expense], id: ExpenseId) -> Int {
  spent.sum(expense => if expense.has_id(id) { expense.amount.units } else { 0 })
}
