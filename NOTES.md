# Notes

## Open questions
SPEC.md is a brief, so these were decided here. Each changes what a client pays or what the firm sees.

1. **Which rate is "most specific"?** The one that names the most. A role, a task and a project count one each, and a person counts two, since naming a person also settles the role. So Ann's rate beats the partners' rate and a project's rate, but ties with "partners on Atlas", and loses to "partners' interviews on Atlas". A fixed order of fields was not chosen, because it would settle ties that the spec wants refused.
2. **What are "the original fees"?** The minutes as recorded, at each person's standard rate. So the negotiated rates and the rounding are steps of the report too. Either can add to the bill, and is then a negative reduction.
3. **Is a volume discount on all the fees, or on the part above its threshold?** On the part above, so that more work never makes a smaller bill. It's measured on one invoice, after the caps.
4. **What if no rate applies?** Pricing is refused. Falling back to the standard rate would bill a price that the client never agreed to.
5. **Should a write-down in a phase that's over its cap lower the bill?** It comes before the cap, so the client sees a "Courtesy reduction" and may pay no less. Taking it after the cap would always save the client that amount.
6. **Should an amount written as 1.500 be refused?** It's read as 1.50, as a database's 84.5000 is read as 84.50. Someone who meant 1,500 gets no warning. Refusing any third decimal place would catch that, and would refuse those exports too.
7. **Should an invoice have a period?** It has none, so an entry with a mistyped year is billed, and rounded as a day of its own. With a first and last date, it could be refused.

## Rules that must always hold
1. Work is billed at the most specific rate that applies. If two different rates tie for that, I get an error and no invoice.
2. Breaking one person's daily task into several entries never raises the bill.
3. Billed fees plus reductions equal the original fees, to the cent.
4. No phase is billed beyond its cap.
5. Every recorded minute is counted once, and no reduction takes a fee below zero.
6. The client's invoice shows nothing internal: no standard rate, and no reason for a write-down.

## Other rules
- Entries merge when their date, person, project and task are all the same. A person has one role and a task has one phase, both from the agreement, so nothing else can keep two entries apart.
- Names are matched exactly, apart from spaces around a CSV cell. A person, project or task that the agreement doesn't list is refused, as is an expense for an unlisted project.
- An agreement is refused if it has an unknown field, a rate that names what it doesn't have (such as a person in another's role, or a task on another project), a task in a phase that its project lacks, or two volume discounts with one threshold.
- A tie is an error only if some entry's rate depends on it.
- Money has two decimal places in any currency, and input with part of a cent is refused. Each line's fee, each travel share and the volume discount are rounded to the nearest cent, with half a cent going up. With `nearest`, half an increment goes up too.
- Minutes are whole. Negative minutes and amounts are refused, and so are totals that don't fit in 64 bits.
- A daily task with no minutes gets a line for nothing. There's no minimum charge, and no tax.
- Write-downs are refused if they come to more than their line's fee after the travel reduction, or if no time was recorded for their daily task. The client sees them as a "Courtesy reduction".
- Nothing is remembered between invoices. For the next one, add each "Phase total" to that phase's `billed_before`. So the volume discount doesn't free any of a cap.
- A `cap` of `null` means no cap.
- If `billed_before` is already over the cap, the phase bills nothing, and nothing is refunded.
- Phases are listed by project name, and then by when their work began. One with no time in this period isn't listed.
- A label of more than 80 characters is printed on a line of its own, with its figures on the next.
- Other columns in a CSV are ignored, so an entry's note doesn't reach the invoice. A file is still refused if two columns have the same name, or if there's a space outside a cell's quotes.
