# Notes

## Rules that must always hold
Each holds on every invoice, and across a ledger.

1. Work is billed at the most specific rate that applies when its daily task is first billed. If two different rates tie for that, there's an error and no invoice.
2. Breaking one person's daily task into several entries never raises the bill.
3. Billed fees plus reductions equal the original fees, to the cent.
4. No phase is billed beyond its cap.
5. No reduction takes a fee below zero.
6. The client's invoice shows nothing internal: no standard rate, and no reason for a write-down.
7. Every minute and expense is billed once. None that's given and due is missed, and none is billed twice, even if an expense's line endings or the encoding of its accents changed.
8. Under an unchanged agreement, the issued invoices add up to one invoice for the same records, to the cent: original fees, each reduction and the amount due.
9. The invoice's rows add up to the amount due, with the office charge counted once.
10. Even if it fails or is interrupted, `issue` never leaves the ledger half changed, records an invoice that wasn't printed, or overwrites a ledger that changed while it was printing.

## Other rules

### Reading the files
- Names are matched with the agreement's exactly, apart from spaces and tabs around a CSV cell. A person, project or task that the agreement doesn't list is refused.
- An agreement is refused if it has an unknown field. A rate can't name a person in another's role, or a task on another project.
- A CSV file is refused if two columns have the same name, or if there's a space outside a cell's quotes.
- Money has two decimal places in any currency, and minutes are whole. Part of a cent, negative minutes and negative amounts are refused.
- A `cap` of `null` means no cap.
- Other columns in a CSV are ignored, so an entry's note doesn't reach the invoice.

### Pricing
- The most specific rate is the one that names the most. A role, a task and a project count one each, and a person counts two, since naming a person also settles the role. So Ann's rate beats the partners' rate and a project's rate, but ties with "partners on Atlas", and loses to "partners' interviews on Atlas".
- Pricing is refused if no rate applies to an entry. A tie is an error only if some entry's rate depends on it.
- The negotiated rates and the rounding can each add to the bill, and are then negative reductions.
- Each line's fee, each travel share, the volume discount and the office charge are rounded to the nearest cent, with half a cent going up. With `nearest`, half an increment goes up too.
- A daily task with no minutes gets a line for nothing. There's no minimum charge, and no tax.
- Write-downs are refused if they come to more than their line's fee after the travel reduction, or if no time was recorded for their daily task.
- A cap counts each "Phase total", which is after the write-downs and before the volume discount. So in a phase that's over its cap, a write-down may leave the client paying no less, and the discount frees none of the cap.
- If `billed_before` is already over the cap, the phase bills nothing, and nothing is refunded.
- Without a ledger, nothing is remembered between invoices, and every record is billed whatever its date.

### The documents
- Phases are listed by project name, and then by when their work began. One with no time in this period isn't listed.
- The client sees a line's write-downs as one "Courtesy reduction".
- The office charge's row is just above "Amount due", and a charge of 0.00 has none.
- A label of more than 80 characters is printed on a line of its own, with its figures on the next.
- A line break or a tab in a name, and any other control character, is printed as U+FFFD.
- With a ledger, the report marks late lines too. It's always a preview, but its heading doesn't say "Draft".
- For a late line, the report lists what each write-down adds to those that were issued with exactly the same reason. If reasons were reworded, the increase goes to the earliest such rows.
- The report lists what waits row by row, in the file's order within a date, and without a write-down's reason. An empty list has no heading.
- Expenses that the ledger doesn't have are listed row by row, even if they look the same. One that grew is listed where its first row is.

### Billing from a ledger
- A daily task's first line fixes its terms, including the standard rate, and makes its phase count as billed. That's so even if the line is for 0.00.
- Only a change to the office charge's percentage starts its rounding afresh, so the first invoice at a new percentage is rounded alone.
- An expense's project is matched with the ledger's as its description is, or rule 7 could break. A refusal of a lower expense names it as it's matched: on one line, with its accents composed.
- A line break at either end of a CSV cell isn't trimmed, so it counts as a space that "Hotel" alone doesn't have.
- A record that waits, or that's unchanged, needn't name a person, project or task of the agreement. Its file still has to be well formed.

### The ledger's file
- A ledger records each invoice's office charge percentage, unless it's 0. Once it has one, a program from before the office charge refuses it.
- A ledger has a checksum, so one that's been edited is refused as damaged.
- `issue` tries writing the ledger before it prints, so a full disk or a wrong folder usually stops it with nothing printed.
- A ledger has changed if its bytes have, or if it's gone. One that's replaced by an exact copy while `issue` prints gets the invoice.
- Two runs of `issue` on one ledger take turns. If two use `--first` at once, both may print, but only one records its invoice and exits with 0.
