# Reviews

## 2027-01-07, at 5f3dd61
No bug was found.

### What was tried
- **Pricing.** 1,500 random ledgers of five runs each went through the command, and were compared with a separate model in exact fractions. They had ties, caps, tiers, late time, write-downs, changing agreements and office charges, very large amounts and odd names. All 5,337 invoices and 2,163 refusals agreed with it, and each draft matched its invoice. Under one agreement, the amounts due always added up to one invoice's.
- **Input.** The edges of `office_charge_percent`, repeated JSON names, byte-order marks, line endings, stray quotes and commas, missing columns, control characters, and other spellings of dates and numbers.
- **The ledger.** Cut short, doubled, behind a link and through a pipe. `issue` with its output closed, full, cut off or slowly read, killed at 48 moments, and 20 at once, with and without `--first`.
- **Size.** The fourth year of 336,000 daily tasks took 3 seconds and 1.3 GB, and left a ledger of 340 MB. 336,000 entries under 10,000 copies of one rate took 7 seconds.
- **The library,** from another project, as README.md shows it.

### For the owner to decide
Each of these was seen, and could hurt a user. "March" is the ledger from README.md's first `issue`.

1. **A ledger's office charge can be a cent off the ticket's figure.** At 1%, a second invoice for 50.50 prints "Office charge (1.00%)" as 0.50, where the ticket's rounding gives 0.51. The client can't work that out from the invoice. It isn't rare: it happened on 309 of the 2,107 random invoices that followed fees at the same percentage. This is the open question in NOTES.md.
2. **A further write-down or expense that's given alone is taken as the whole total, with no warning.** After March, give Bo's modeling on 2026-03-03 as 600 minutes, with just a new write-down of 200 for another reason. The client gets 25.00 off, since 175 was issued. Likewise a second "Train to the depot" on 2026-03-02, for 90, bills 5.50. That's the rule, but README.md's limits warn of it only for time.
3. **A ledger that's replaced while `issue` runs is overwritten.** While `issue` waited on a slow reader, its ledger was replaced by a copy that had another invoice 2, as a shared folder's sync might do. `issue` exited with 0, and the other invoice 2 was gone from the ledger. Only runs of `issue` on the same file take turns.
4. **Two hard links to a ledger become two ledgers.** After March, April was issued through each name, as invoice 2 for 374.06 both times. A symbolic link is safe.
5. **An expense that waits shows up nowhere.** One for 900, mistyped as 2062-04-02, is on neither the invoice nor the report, which gives only the time that's waiting.

The owner has already settled that a corrected record is billed again. It is: after March, "Train to the Depot" bills another 84.50.

## 2027-01-07, at e2c1532
One bug was found, by looking where the review above didn't. "March" is the same ledger as there.

### Bug: an expense is billed twice if its file's line endings change
It takes a description with a line break in it, as a spreadsheet's cell may have.

    printf 'date,project,description,amount\n2026-03-02,Atlas,"Hotel\nTwo nights",300\n' > lf.csv
    sed 's/$/\r/' lf.csv > crlf.csv
    tmp/main issue example/agreement.json example/time.csv --expenses lf.csv \
      --ledger hotel.ledger --first --through 2026-03-31
    tmp/main issue example/agreement.json example/time.csv --expenses crlf.csv \
      --ledger hotel.ledger --through 2026-04-30

- **The right answer.** The second run exits with 1, as there's nothing new to bill. It does that for lf.csv again, and for the example's expenses with their line endings changed. NOTES.md's rule 7 says that no expense is billed twice. NOTES.md also says that names are matched exactly, and the owner has accepted that a corrected record is billed again. But nobody corrected or respelled this one: an editor or git can change a whole file's line endings unseen.
- **What it did.** It exited with 0, and issued invoice 2 for the same hotel, marked "(late)", with 300.00 due. So it does with the two files the other way round.

### What was tried
- **The report, and the program from before the office charge.** 600 random ledgers of six runs each had changing agreements, late time and reworded write-downs. All 3,394 reports matched a separate model, row by row, and an office charge changed none. Without the field, every document, refusal and ledger was the same as c23959a's, to the letter.
- **Input.** Dates with times and zones, years 0 and 9999, huge exponents, wrong types and misspelled names deep in the agreement, UTF-16, an empty file, and one file given in several places. Labels with wide, combining, right-to-left and line-breaking characters.
- **`issue`.** Five signals while it was printing, an output that doesn't block, closed standard input and error, and a limit on file size. A ledger that's private, moved, behind a link that dangles or changes, under /dev, or has a name that's 255 bytes or isn't UTF-8.
- **Size.** 16,384 columns, a million blank rows, a note of 20 MB, 300,000 dates and 200,000 long labels each took under two seconds. 1,500 daily invoices added up to one invoice for the same time.
- **The library.** Ledgers with odd names, the first and last years and very large rates read back as they were, and could be used after a refusal.

### For the owner to decide
Each of these was seen, and exits with 0 and no warning.

1. **Another client's ledger can be overwritten.** This is a worse form of case 3 above. `--ledger` was a symbolic link to March, and was pointed at another client's ledger while `issue` waited on a slow reader. That client's ledger was replaced whole by Acme's, and March didn't get the invoice. So a symbolic link is safe only if it stays put.
2. **A write-down that waits shows up nowhere, and the client is charged in full.** With the example's write-down mistyped as 2062-03-03, March is issued for 2,897.94, and not 2,731.69. The corrected write-down is then refused, since there are no credits. Without a ledger, the mistyped one is refused at once.
3. **Rows that are pasted twice are billed as late time.** After March, the example's time with each row twice bills another 1,246.87. Entries have no ids, so they look like more work.
4. **A description that only looks the same is billed again.** "Café" with é as one character, and then as e and an accent, is billed twice.
5. **A comma in an amount can cut it short.** Under a header with a spare last column, even one with no name, the row `2026-03-02,Atlas,Hotel,1,250.00` bills 1.00. Without that column it's refused.
6. **A renamed phase gets its cap again if the old name is kept too.** After March, add "Discovery 1" with Discovery's cap and `billed_before`, and move Discovery's tasks to it. April is then 754.06, and not 374.06. It's refused only if the old name is gone.
