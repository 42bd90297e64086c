// Works out what the expenses add to those that were issued. They give the whole total so far of
// each expense that they name, and one that they leave out stays as it was.

import ./credits { NeedsCredit }
import ./expenses { Expense, ExpenseId, cents_on }
import ./money { Amount, TooLarge }

// Returns each expense that's new, and one row for the increase of each that has grown.
pub fn new_rows(issued: [Expense], given: [Expense]) -> List<Expense> {
  claim if succeeds {
    every id: ExpenseId { cents_on(result, id) == added_cents(issued, given, id) }
  }

  before = totals_by_id(issued)
  whole = totals_by_id(given)
  var rows = List<Expense>(), seen = Set<ExpenseId>()
  for at, expense in given {
    invariant every id: ExpenseId {
      seen.has(id) == (before.has(id) and expenses.has_any(given[..at], id))
    }

    invariant every id: ExpenseId {
      cents_on(rows, id)
        == if not before.has(id) {
          cents_on(given[..at], id)
        } else if seen.has(id) {
          cents_on(given, id) - cents_on(issued, id)
        } else {
          0
        }
    }

    id = expense.id()
    billed = before.get(id) else {
      rows.push(expense)
      continue
    }

    if not seen.add(id) { continue }
    if whole[id] < billed { fail NeedsCredit.lower_expense(id, whole[id], billed) }
    if whole[id] > billed { rows.push(Expense { ..expense, amount: whole[id] - billed }) }
  }

  rows
}

fn totals_by_id(spent: [Expense]) -> Map<ExpenseId, Amount> fails TooLarge {
  claim if succeeds {
    every id: ExpenseId {
      result.has(id) == expenses.has_any(spent, id)
        and (result.get(id) else 0).units == cents_on(spent, id)
    }
  }

  var totals = Map<ExpenseId, Amount>()
  for expense in spent {
    id = expense.id()
    totals[id] = money.add(totals.get(id) else 0, expense.amount)
  }

  totals
}

pub spec fn added_cents(issued: [Expense], given: [Expense], id: ExpenseId) -> Int {
  if expenses.has_any(given, id) { cents_on(given, id) - cents_on(issued, id) } else { 0 }
}
