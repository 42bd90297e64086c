// Prices a firm's time entries under a client's agreement. Other projects import this module.

pub module

import time
import ./src/agreement
import ./src/billing
import ./src/credits
import ./src/cutoff
import ./src/expenses
import ./src/fees
import ./src/inputs
import ./src/invoice
import ./src/issuing
import ./src/ledger
import ./src/ledger_file
import ./src/lines
import ./src/money
import ./src/phases
import ./src/rates
import ./src/report
import ./src/timesheet
import ./src/volume

pub type Money = money.Money
pub type Amount = money.Amount
pub type Hundredths = money.Hundredths
pub type Percent = money.Percent
pub type Minutes = money.Minutes

// The agreement.
pub type Agreement = agreement.Agreement
pub type Person = agreement.Person
pub type Project = agreement.Project
pub type Phase = agreement.Phase
pub type Task = agreement.Task
pub type Rate = rates.Rate
pub type Job = rates.Job
pub type Increment = timesheet.Increment
pub type IncrementMinutes = timesheet.IncrementMinutes
pub type Rounding = timesheet.Rounding
pub type Tier = volume.Tier

// A period's records.
pub type DailyTask = timesheet.DailyTask
pub type Entry = timesheet.Entry
pub type WriteDown = lines.WriteDown
pub type Expense = expenses.Expense
pub type ExpenseId = expenses.ExpenseId

// What pricing works out.
pub type Bill = billing.Bill
pub type PhaseId = phases.PhaseId
pub type PhaseBill = phases.PhaseBill
pub type PhaseTotal = phases.PhaseTotal
pub type Line = lines.Line
pub type LineTerms = lines.LineTerms
pub type Fees = fees.Fees
pub type Step = fees.Step

// A client's ledger.
pub type Ledger = ledger.Ledger
pub type IssuedInvoice = ledger.IssuedInvoice
pub type IssuedLine = ledger.IssuedLine
pub type Issued = issuing.Issued
pub type Period = billing.Period

// The ways that reading and pricing can fail.
pub type Malformed = inputs.Malformed
pub type Mistake = agreement.Mistake
pub type Unpriced = lines.Unpriced
pub type Reason = lines.Reason
pub type UnknownProject = expenses.UnknownProject
pub type TooLarge = money.TooLarge
pub type Unissued = issuing.Unissued
pub type NeedsCredit = credits.NeedsCredit

pub fn read_agreement(json: Str) -> Agreement fails Malformed { inputs.read_agreement(json) }
pub fn read_entries(csv: Str) -> List<Entry> fails Malformed { inputs.read_entries(csv) }

pub fn read_write_downs(csv: Str) -> List<WriteDown> fails Malformed {
  inputs.read_write_downs(csv)
}

pub fn read_expenses(csv: Str) -> List<Expense> fails Malformed { inputs.read_expenses(csv) }

pub fn read_ledger(saved: [u8]) -> Ledger fails Malformed { ledger_file.read(saved) }
pub fn write_ledger(book: Ledger) -> Text { ledger_file.write(book) }

// Merges the entries by daily task, and then applies the rates, the billing increment, the travel
// reduction, the write-downs, the phase caps and the volume discount, in that order. The office
// charge is a percentage of the fees that are left.
pub fn price(
  terms: Agreement,
  entries: [Entry],
  write_downs: [WriteDown] = [],
  spent: [Expense] = [],
) -> Bill fails Mistake | Unpriced | UnknownProject | TooLarge {
  // The rules are repeated here, on the function that users call, so that they cover its body too.
  claim if succeeds {
    billing.are_as_agreed(result.phases, terms)
      and billing.keep_to_caps(result.phases, terms, [])
      and billing.account_for(result.phases, entries, write_downs)
      and result.adds_up(terms, spent, [])
      and result.is_for(terms)
      and result.lists(spent)
      and not expenses.has_stray(terms, spent)
  }

  claim if succeeds {
    result.has_office_charge(terms, 0)
      and money.is_share(
        result.office_charge.units, result.fees.billed, terms.office_charge_percent,
      )
  }

  claim if succeeds { result.is_consistent() }
  claim never panics
  claim (fails Mistake(_)) == not terms.is_sound()
  claim if fails Unpriced(refusal) { billing.is_deserved(refusal, terms, entries, write_downs) }
  claim if fails UnknownProject(_) { expenses.has_stray(terms, spent) }

  billing.price(terms, entries, write_downs, spent)
}

// Bills what the records add to `book`, up to and including `through`. `Ledger(terms)` starts one.
// To issue the invoice, keep the ledger that's returned. To preview it, keep the old one.
pub fn issue(
  take book: Ledger,
  through: time.Date,
  terms: Agreement,
  entries: [Entry],
  write_downs: [WriteDown] = [],
  spent: [Expense] = [],
) -> Issued fails Mistake | Unissued | NeedsCredit | Unpriced | UnknownProject | TooLarge {
  claim if succeeds {
    issuing.holds_each_once(result.ledger, old book, through, entries, spent)
  }

  claim if succeeds {
    issuing.can_issue(old book, through, terms)
      and result.ledger.extends(old book, result.bill, through)
      and result.stands_after(old book, through, entries)
      and issuing.lists_waiting(result.bill, through, write_downs, spent)
  }

  claim if succeeds {
    issuing.charges_what_is_new(
      result.bill,
      old book,
      terms,
      cutoff.due_entries(through, entries),
      cutoff.due_write_downs(through, write_downs),
      cutoff.due_expenses(through, spent),
    )
  }

  claim never panics

  issuing.issue(book, through, terms, entries, write_downs, spent)
}

pub fn client_invoice(bill: Bill) -> Text { invoice.render(bill) }
pub fn draft_invoice(bill: Bill) -> Text { invoice.render(bill, "Draft invoice") }
pub fn internal_report(bill: Bill) -> Text { report.render(bill) }

// Any two ways of typing in the same time give the same bill, or the same refusal.
pub proof fn same_time_same_bill(
  terms: Agreement,
  a: [Entry],
  b: [Entry],
  write_downs: [WriteDown],
  spent: [Expense],
) {
  require timesheet.is_same_time(a, b)
  claim if price(terms, a, write_downs, spent) returns bill_a
      and price(terms, b, write_downs, spent) returns bill_b {
    bill_a == bill_b
  }

  // It never happens that one is priced and the other refused.
  claim if price(terms, a, write_downs, spent) returns _
      and price(terms, b, write_downs, spent) fails {
    false
  }

  claim if price(terms, a, write_downs, spent) fails refusal_a
      and price(terms, b, write_downs, spent) fails refusal_b {
    refusal_a == refusal_b
  }

  timesheet.same_time_overflows_alike(a, b)
  if timesheet.merge(a) returns merged_a and timesheet.merge(b) returns merged_b {
    timesheet.same_time_merges_alike(a, b, merged_a, merged_b)
  }
}

// Two bills that differ only in what's internal get the same invoice, to the letter.
pub proof fn invoice_shows_nothing_internal(a: Bill, b: Bill) {
  require invoice.look_alike(a, b)
  claim if client_invoice(a) returns text_a and client_invoice(b) returns text_b {
    text_a == text_b
  }

  claim if draft_invoice(a) returns text_a and draft_invoice(b) returns text_b { text_a == text_b }

  invoice.shows_nothing_else(a, b, "Invoice")
}
