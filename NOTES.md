# Notes

## Open questions about the spec
The spec is a short brief. These are the readings that could change a ranking, or what an insurer is told.

- **In what order do a policy's terms apply?** Here the deductible comes off first, the rest is shared, and a payout limit then caps what the insurer pays. Some insurers apply the limit to the loss instead.
- **Can a policy have both a per-claim and a yearly deductible, or both kinds of limit?** Here it can. The per-claim deductible comes off first, and doesn't count toward the yearly one.
- **Does a tie beat the others?** Here it doesn't. It's shown as a tie.
- **Does a filter of several coverages ask for all of them or any?** Here it asks for all.
- **Should a chart find the exact sizes at which the winner changes?** Here it tries fixed steps, so it can miss a win that's narrower than one. A single rival with a deductible of 50,000 makes the first step 2,000, even for a claim of 140, until the user zooms in. The first step could go by the claim alone.
- **Is a `customer_percent` of `0.2` a fifth of a percent?** Here it is, though a spreadsheet may write 20% that way. A value under 1 could be refused unless it has a % sign.
- **Is there a fixed list of coverages?** Here there isn't. So a policy's misspelled `ilness` is a coverage of its own, and its illness claims count in full, with no warning if another policy has that coverage. With a list, it could be refused.

## Rules that must always hold
1. What the customer pays and what the insurer pays add up to each claim, to the cent, and neither is negative.
2. A yearly deductible or limit carries across the year's claims, so nobody pays that deductible twice or is paid past that limit. One that's set per claim starts afresh.
3. A loss that a policy doesn't cover counts against it in full, and uses up none of its deductible or limit.
4. A cheaper policy always ranks higher, and equal totals share a rank.
5. The list has every policy that has the chosen coverages, and no other.
6. The chart says that a policy wins at a claim size only if it costs less there than every other policy that's still listed.
7. A row or a number that can't be read is reported with its line, and never turns into a price.

## Other rules
- The customer's percentage is rounded to the nearest cent on each claim, with half a cent going up. The insurer gets the rest.
- A policy's terms are the same for all of its coverages.
- After a shared rank, the next is skipped, as in 1, 2, 2, 4. Tied policies keep the file's order.
- Ranks and rivals come from the listed policies alone. The filter doesn't remove any claims.
- The selection follows its policy to another year or filter, and goes to the top if that policy is filtered out.
- A chart tries 51 evenly spaced sizes, and says nothing about those between them, except for a win or a tie in the sample that no step matches. Its steps go 0.01, 0.02, 0.05, 0.10 and so on. The first is the finest that reaches 50, twice the claim and twice any listed policy's deductibles.
- The cursor starts on the claim's own size, and keeps its size when the step changes. If that falls between two steps, it takes the lower.
- Moving past a chart's edge brings further sizes into view.
- A chart needs a claim and at least one other listed policy. It never changes the sample year.
- Even a gap of a cent gets a bar. Wins and losses each get at least a row, so the two sides' scales can differ, and each is labeled.
- If the terminal is too narrow, names are cut short first. Then the ranking leaves out the premium and the cost on claims, the causes leave out the difference, and a chart draws only the bars around its cursor.
- If it's too short, a policy's screen leaves out the terms, and then the causes, to keep the claims in view.
- Names of columns, coverages, years, policies and insurers match whatever their case, the spaces around them, the kind or number of spaces between their words, and any invisible characters. One insurer can't have two policies of the same name.
- A comma or a line break inside one of a policy's coverages is a mistake, since it may have been meant as two.
- A claim's coverage that no loaded policy has counts as uncovered, and is named at the top of the screen in case it's misspelled.
- An amount has at most two decimals, so `1.500` is refused and not guessed at. No amount, and no year's losses together, may pass 1,000,000,000,000, which keeps the arithmetic exact in 64 bits.
- The first mistake in a file stops the program with exit code 1, as does a file with no policies or no years.
- A byte that isn't UTF-8 is a mistake on its line, and its encoding isn't guessed at. That holds even in a column that's otherwise ignored.
