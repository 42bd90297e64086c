# Reviews

## 2027-01-07, at 5f3dd61
No bug was found.

### What was tried
- **Pricing.** 1,500 random ledgers of five runs each went through the command, and were compared with a separate model in exact fractions. They had ties, caps, tiers, late time, write-downs, changing agreements and office charges, very large amounts and odd names. All 5,337 invoices and 2,163 refusals agreed with it, and each draft matched its invoice. Under one agreement, the amounts due always added up to one invoice's.
- **Input.** The edges of `office_charge_percent`, repeated JSON names, byte-order marks, line endings, stray quotes and commas, missing columns, control characters, and other spellings of dates and numbers.
- **The ledger.** Cut short, doubled, behind a link and through a pipe. `issue` with its output closed, full, cut off or slowly read, killed at 48 moments, and 20 at once, with and without `--first`.
- **Size.** The fourth year of 336,000 daily tasks took 3 seconds and 1.3 GB, and left a ledger of 340 MB. 336,000 entries under 10,000 copies of one rate took 7 seconds.
- **The library,** from another project, as README.md shows it.

### For the owner to decide
Each of these was seen, and could hurt a user. "March" is the ledger from README.md's first `issue`.

1. **A ledger's office charge can be a cent off the ticket's figure.** At 1%, a second invoice for 50.50 prints "Office charge (1.00%)" as 0.50, where the ticket's rounding gives 0.51. The client can't work that out from the invoice. It isn't rare: it happened on 309 of the 2,107 random invoices that followed fees at the same percentage. This is the open question in NOTES.md.
2. **A further write-down or expense that's given alone is taken as the whole total, with no warning.** After March, give Bo's modeling on 2026-03-03 as 600 minutes, with just a new write-down of 200 for another reason. The client gets 25.00 off, since 175 was issued. Likewise a second "Train to the depot" on 2026-03-02, for 90, bills 5.50. That's the rule, but README.md's limits warn of it only for time.
3. **A ledger that's replaced while `issue` runs is overwritten.** While `issue` waited on a slow reader, its ledger was replaced by a copy that had another invoice 2, as a shared folder's sync might do. `issue` exited with 0, and the other invoice 2 was gone from the ledger. Only runs of `issue` on the same file take turns.
4. **Two hard links to a ledger become two ledgers.** After March, April was issued through each name, as invoice 2 for 374.06 both times. A symbolic link is safe.
5. **An expense that waits shows up nowhere.** One for 900, mistyped as 2062-04-02, is on neither the invoice nor the report, which gives only the time that's waiting.

The owner has already settled that a corrected record is billed again. It is: after March, "Train to the Depot" bills another 84.50.
