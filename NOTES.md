# Notes

## Open questions
1. **Should a daily task's names be matched as an expense's text is?** They're matched exactly. If "José" changes its encoding in the time file alone, it's refused. If it changes in the agreement too, his issued time is billed again, as it is for any respelled name.

## Rules that must always hold
Each holds on every invoice, and across a ledger.

1. Work is billed at the most specific rate that applies when its daily task is first billed. If two different rates tie for that, I get an error and no invoice.
2. Breaking one person's daily task into several entries never raises the bill.
3. Billed fees plus reductions equal the original fees, to the cent.
4. No phase is billed beyond its cap.
5. Every recorded minute is counted once, and no reduction takes a fee below zero.
6. The client's invoice shows nothing internal: no standard rate, and no reason for a write-down.
7. No minute or expense is billed twice, and none that's given and dated through DATE is missed.
8. Under an unchanged agreement, the issued invoices add up to one invoice for the same records, to the cent: original fees, each reduction and the amount due.
9. A failed or interrupted `issue` never leaves the ledger half changed, or records an invoice that wasn't printed.
10. The invoice's rows add up to the amount due, with the office charge counted once.
11. No expense is billed twice because its line endings or the encoding of its accents changed.
12. `issue` doesn't overwrite a ledger that changed while it was printing.

## Other rules
- The most specific rate is the one that names the most. A role, a task and a project count one each, and a person counts two, since naming a person also settles the role. So Ann's rate beats the partners' rate and a project's rate, but ties with "partners on Atlas", and loses to "partners' interviews on Atlas".
- If no rate applies, pricing is refused.
- The negotiated rates and the rounding can each add to the bill, and are then negative reductions.
- A write-down comes before the cap, so in a phase that's over its cap the client sees a "Courtesy reduction" and may pay no less.
- Entries merge when their date, person, project and task are all the same. A person has one role and a task has one phase, both from the agreement, so nothing else can keep two entries apart.
- Names are matched with the agreement's exactly, apart from spaces and tabs around a CSV cell. A person, project or task that the agreement doesn't list is refused, as is an expense for an unlisted project.
- An agreement is refused if it has an unknown field, a rate that names what it doesn't have (such as a person in another's role, or a task on another project), a task in a phase that its project lacks, or two volume discounts with one threshold.
- A tie is an error only if some entry's rate depends on it.
- Money has two decimal places in any currency, and input with part of a cent is refused. Each line's fee, each travel share and the volume discount are rounded to the nearest cent, with half a cent going up. With `nearest`, half an increment goes up too.
- Minutes are whole. Negative minutes and amounts are refused, and so are totals that don't fit in 64 bits.
- A daily task with no minutes gets a line for nothing. There's no minimum charge, and no tax.
- Write-downs are refused if they come to more than their line's fee after the travel reduction, or if no time was recorded for their daily task. The client sees them as a "Courtesy reduction".
- Without a ledger, nothing is remembered between invoices, and every record is billed whatever its date.
- A cap counts each "Phase total", so the volume discount doesn't free any of it.
- The office charge is `office_charge_percent` of "Total fees", to the nearest cent, with half a cent going up. Expenses bear none of it. It isn't a fee, so it uses no cap, earns no volume discount and isn't in the report.
- The office charge's row is just above "Amount due", and a charge of 0.00 has none.
- A `cap` of `null` means no cap.
- If `billed_before` is already over the cap, the phase bills nothing, and nothing is refunded.
- Phases are listed by project name, and then by when their work began. One with no time in this period isn't listed.
- A label of more than 80 characters is printed on a line of its own, with its figures on the next.
- Only a description's or a reason's line breaks and tabs are printed as spaces. Those in a name, and all other control characters, are printed as U+FFFD.
- Other columns in a CSV are ignored, so an entry's note doesn't reach the invoice. A file is still refused if two columns have the same name, or if there's a space outside a cell's quotes.

With a ledger:
- A daily task's terms are fixed by its first line, even one for nothing. They include the standard rate.
- The office charge is at today's percentage, on late lines too. Adding or changing it reopens no invoice.
- While that percentage stays the same, its rounding runs on: an invoice charges the rounded percentage of all the fees since it last changed, less what's been charged on them. So it may be a cent off the percentage of its own "Total fees". The first invoice at a new percentage is rounded alone. A change to any other term doesn't start it afresh, since a ledger doesn't keep the agreement.
- For a late line, the report lists what each write-down adds to those that were issued with the same reason. If reasons were reworded, the increase goes to the earliest such rows.
- An expense's project is matched with the ledger's as its description is, or rule 11 could break. A daily task's names and a write-down's reason are matched exactly.
- A line break at either end of a CSV cell isn't trimmed, so it counts as a space that "Hotel" alone doesn't have.
- A refusal of a lower expense names it as it's matched: on one line, with its accents composed.
- Expenses that the ledger doesn't have are listed row by row, even if they look the same. One that grew is listed where its first row is.
- The report marks late lines too. It's always a preview, but its heading doesn't say "Draft".
- A record that waits, or that's unchanged, needn't name a person, project or task of the agreement. Its file still has to be well formed.
- The report lists what waits row by row, in the file's order within a date, and without a write-down's reason.
- A phase counts as billed once an invoice has listed it, even for 0.00.
- A ledger records each invoice's office charge percentage, unless it's 0. Once it has one, a program from before the office charge refuses it.
- A ledger has a checksum, so one that's been edited is refused as malformed.
- `issue` tries writing the ledger, then prints, and then records. If that last step fails, it exits with 3 and says not to send the invoice.
- A ledger has changed if its bytes have, or if it's gone. One that's replaced by an exact copy while `issue` prints gets the invoice.
- Two runs of `issue` on one ledger take turns. If two use `--first` at once, both may print, but only one records its invoice and exits with 0.
