import ./billing
import ./money { Amount }
import ./samples { full_bill, plain_agreement }

test "an invoice shows how its total was reached" {
  expect render(full_bill()).lines() == [
    "Invoice for Acme, in USD",
    "",
    "                                                         Time    Rate    Amount",
    "Atlas / Discovery",
    "  2026-03-02  Ann (partner): design                      2:00  300.00    600.00",
    "              Courtesy reduction                                         -40.00",
    "  2026-03-02  Bo (analyst): travel                       1:30  120.00    180.00",
    "              Travel reduction                                           -90.00",
    "  Over the cap of 2,000.00, with 1,500.00 billed before                 -150.00",
    "  Phase total                                                            500.00",
    "",
    "Atlas / Delivery",
    "  2026-03-03  Bo (analyst): build                        8:00  120.00    960.00",
    "  Phase total                                                            960.00",
    "",
    "Volume discount                                                          -46.00",
    "Total fees                                                             1,414.00",
    "",
    "Expenses",
    "  2026-03-02  Atlas: Train                                                80.25",
    "Total expenses                                                            80.25",
    "",
    "Amount due                                                             1,494.25",
  ]
}

test "nothing on an invoice depends on a standard rate or a write-down's reason" (
  standard_cents: u32,
  reason: Text,
) {
  standard: Amount = Money.units(standard_cents)
  expect render(full_bill(standard, reason)) == render(full_bill())
}

test "an empty invoice is for nothing, and a name can't add a line to it" {
  var terms = plain_agreement()
  terms.client = "Acme\nPAID"
  expect render(billing.price(terms, [])).lines() == [
    "Invoice for Acme\u{fffd}PAID, in USD",
    "",
    "            Time  Rate  Amount",
    "Total fees                0.00",
    "",
    "Amount due                0.00",
  ]
}
