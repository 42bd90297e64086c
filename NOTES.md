# Notes

## Open questions
SPEC.md is a brief, so these were decided here. Each changes what a client pays or what the firm sees.

1. **Which rate is "most specific"?** The one that names the most. A role, a task and a project count one each, and a person counts two, since naming a person also settles the role. So Ann's rate beats the partners' rate and a project's rate, but ties with "partners on Atlas". A fixed order of fields was not chosen, because it would settle ties that the spec wants refused.
2. **What are "the original fees"?** The minutes as recorded, at each person's standard rate. So the negotiated rates and the rounding are steps of the report too. Either can add to the bill, and is then a negative reduction.
3. **Is a volume discount on all the fees, or on the part above its threshold?** On the part above, so that more work never makes a smaller bill. It's measured on one invoice, after the caps.
4. **What if no rate applies?** Pricing is refused. Falling back to the standard rate would bill a price that the client never agreed to.

## Rules that must always hold
1. Work is billed at the most specific rate that applies. If two different rates tie for that, I get an error and no invoice.
2. Breaking one person's daily task into several entries never raises the bill.
3. Billed fees plus reductions equal the original fees, to the cent.
4. No phase is billed beyond its cap.
5. Every recorded minute is counted once, and no reduction takes a fee below zero.
6. The client's invoice shows nothing internal: no standard rate, and no reason for a write-down.
