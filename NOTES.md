# Notes

## Open questions about the spec
The spec is a short brief. These are the readings that could change a ranking.

- **In what order do a policy's terms apply?** Here the deductible comes off first, the rest is shared, and a payout limit then caps what the insurer pays. Some insurers apply the limit to the loss instead.
- **Can a policy have both a per-claim and a yearly deductible, or both kinds of limit?** Here it can. The per-claim deductible comes off first, and doesn't count toward the yearly one.
- **Does a tie beat the others?** Here it doesn't. It's shown as a tie.
- **Does a filter of several coverages ask for all of them or any?** Here it asks for all.

## Rules that must always hold
1. What the customer pays and what the insurer pays add up to each claim, to the cent, and neither is negative.
2. A yearly deductible or limit carries across the year's claims, so nobody pays that deductible twice or is paid past that limit. One that's set per claim starts afresh.
3. A loss that a policy doesn't cover counts against it in full, and uses up none of its deductible or limit.
4. A cheaper policy always ranks higher, and equal totals share a rank.
5. The list has every policy that has the chosen coverages, and no other.
6. The chart says that a policy wins at a claim size only if it costs less there than every other policy that's still listed.
7. A mistake in a file is reported with its line, and never turns into a wrong price.
