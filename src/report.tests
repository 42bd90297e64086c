import ./billing
import ./samples { entry, full_bill, plain_agreement }

test "a report shows what each step gave away, and where" {
  expect render(full_bill()).lines() == [
    "Internal revenue report for Acme, in USD",
    "",
    "Original fees, at standard rates  1,800.00",
    "  Negotiated rates                  110.00  given away",
    "  Billing increments                 50.00  gained",
    "  Travel time                        90.00  given away",
    "  Write-downs                        40.00  given away",
    "  Phase caps                        150.00  given away",
    "  Volume discount                    46.00  given away",
    "Billed fees                       1,414.00",
    "",
    "Given away (a gain is negative)  Recorded  Original   Rates  Increments  Travel  Write-downs    Caps  Volume    Billed",
    "Atlas / Discovery",
    "  2026-03-02  Ann: design            1:50    660.00  110.00      -50.00       -        40.00       -       -    560.00",
    "  2026-03-02  Bo: travel             1:30    180.00       -           -   90.00            -       -       -     90.00",
    "  Phase total                                840.00  110.00      -50.00   90.00        40.00  150.00       -    500.00",
    "Atlas / Delivery",
    "  2026-03-03  Bo: build              8:00    960.00       -           -       -            -       -       -    960.00",
    "  Phase total                                960.00       -           -       -            -       -       -    960.00",
    "Total                                      1,800.00  110.00      -50.00   90.00        40.00  150.00   46.00  1,414.00",
    "",
    "Capped phases             Cap  Billed before  This invoice  Left",
    "  Atlas / Discovery  2,000.00       1,500.00        500.00  0.00",
    "",
    "Write-downs",
    "  Ann on 2026-03-02, Atlas / design  40.00  learning curve",
  ]
}

test "a report leaves out the sections that would be empty" {
  text = render(billing.price(plain_agreement(), [entry("Bo", "build", 60)]))
  expect text.lines().last() is some(line) and line.starts_with("Total ")
}
