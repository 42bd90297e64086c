// How the invoice and the report write their figures.

import printf
import ./billing { Bill }
import ./money { Minutes, Money }

pub fn amount(value: Money) -> Text { value.text().with_commas() }

// Hours and minutes are exact, where decimal hours would have to be rounded.
pub fn duration(minutes: Minutes) -> Text { "{minutes / 60}:{(minutes % 60).zero_pad(2)}" }

pub fn heading(title: Str, bill: Bill) -> Text {
  printf.replace_control_chars("{title} for {bill.client}, in {bill.currency}")
}
