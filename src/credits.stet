// A ledger only grows: nothing that was issued is ever taken back.

import ./expenses { ExpenseId }
import ./money { Amount, Minutes }
import ./timesheet { DailyTask }

// Billing the record would take back some of what was issued, and there are no credits.
pub type NeedsCredit =
  | fewer_minutes(work: DailyTask, given: Minutes, issued: Minutes)
  | lower_write_downs(work: DailyTask, given: Amount, issued: Amount)
  | written_down_beyond(work: DailyTask, added: Amount, fee: Amount)
  | lower_expense(id: ExpenseId, given: Amount, issued: Amount)

NeedsCredit is Shown {
  fn text(self) -> Text {
    match self {
      :fewer_minutes(work, given, issued) =>
        "{work}: the minutes come to {given}, which is less than the {issued} already issued"
      :lower_write_downs(work, given, issued) =>
        "{work}: the write-downs come to {given}, which is less than the {issued} already issued"
      :written_down_beyond(work, added, fee) =>
        "{work}: the added write-downs of {added} are more than the added fee of {fee}"
      :lower_expense(id, given, issued) =>
        "{id}: the expenses come to {given}, which is less than the {issued} already issued"
    }
  }
}
