// Prices a firm's time entries under a client's agreement. Other projects import this module.

pub module

import ./src/agreement
import ./src/billing
import ./src/expenses
import ./src/fees
import ./src/inputs
import ./src/invoice
import ./src/lines
import ./src/money
import ./src/phases
import ./src/rates
import ./src/report
import ./src/timesheet
import ./src/volume

pub type Money = money.Money
pub type Amount = money.Amount
pub type Hundredths = money.Hundredths
pub type Percent = money.Percent
pub type Minutes = money.Minutes

// The agreement.
pub type Agreement = agreement.Agreement
pub type Person = agreement.Person
pub type Project = agreement.Project
pub type Phase = agreement.Phase
pub type Task = agreement.Task
pub type Rate = rates.Rate
pub type Job = rates.Job
pub type Increment = timesheet.Increment
pub type IncrementMinutes = timesheet.IncrementMinutes
pub type Rounding = timesheet.Rounding
pub type Tier = volume.Tier

// A period's records.
pub type DailyTask = timesheet.DailyTask
pub type Entry = timesheet.Entry
pub type WriteDown = lines.WriteDown
pub type Expense = expenses.Expense

// What pricing works out.
pub type Bill = billing.Bill
pub type PhaseId = phases.PhaseId
pub type PhaseBill = phases.PhaseBill
pub type Line = lines.Line
pub type Fees = fees.Fees
pub type Step = fees.Step

// The ways that reading and pricing can fail.
pub type Malformed = inputs.Malformed
pub type Mistake = agreement.Mistake
pub type Unpriced = lines.Unpriced
pub type Reason = lines.Reason
pub type UnknownProject = expenses.UnknownProject
pub type TooLarge = money.TooLarge

pub fn read_agreement(json: Str) -> Agreement fails Malformed { inputs.read_agreement(json) }
pub fn read_entries(csv: Str) -> List<Entry> fails Malformed { inputs.read_entries(csv) }

pub fn read_write_downs(csv: Str) -> List<WriteDown> fails Malformed {
  inputs.read_write_downs(csv)
}

pub fn read_expenses(csv: Str) -> List<Expense> fails Malformed { inputs.read_expenses(csv) }

// Merges the entries by daily task, and then applies the rates, the billing increment, the travel
// reduction, the write-downs, the phase caps and the volume discount, in that order.
pub fn price(
  terms: Agreement,
  entries: [Entry],
  write_downs: [WriteDown] = [],
  spent: [Expense] = [],
) -> Bill fails Mistake | Unpriced | UnknownProject | TooLarge {
  billing.price(terms, entries, write_downs, spent)
}

pub fn client_invoice(bill: Bill) -> Text { invoice.render(bill) }
pub fn internal_report(bill: Bill) -> Text { report.render(bill) }
