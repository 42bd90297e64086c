// The files in example/, as text and as the library reads them.

import /billable { Agreement, Entry, Expense, WriteDown }

const agreement_bytes: [u8] = embed "../example/agreement.json"
const time_bytes: [u8] = embed "../example/time.csv"
const write_downs_bytes: [u8] = embed "../example/write-downs.csv"
const expenses_bytes: [u8] = embed "../example/expenses.csv"
const april_bytes: [u8] = embed "../example/april.csv"

pub const agreement_json: Text = agreement_bytes.utf8_lossy()
pub const time_csv: Text = time_bytes.utf8_lossy()
pub const write_downs_csv: Text = write_downs_bytes.utf8_lossy()
pub const expenses_csv: Text = expenses_bytes.utf8_lossy()
pub const april_csv: Text = april_bytes.utf8_lossy()

pub fn terms() -> Agreement { billable.read_agreement(agreement_json) }
pub fn entries() -> List<Entry> { billable.read_entries(time_csv) }
pub fn write_downs() -> List<WriteDown> { billable.read_write_downs(write_downs_csv) }
pub fn spent() -> List<Expense> { billable.read_expenses(expenses_csv) }

// The bill for all of the example's records.
pub fn bill(agreed: Agreement = terms()) -> billable.Bill {
  billable.price(agreed, entries(), write_downs(), spent())
}
