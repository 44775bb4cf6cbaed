# Notes

## Open questions about the spec
None.

## Rules that must always hold
1. What the customer pays and what the insurer pays add up to each claim, to the cent, and neither is negative.
2. A yearly deductible or limit carries across the year's claims, so nobody pays that deductible twice or is paid past that limit. One that's set per claim starts afresh.
3. A loss that a policy doesn't cover counts against it in full, and uses up none of its deductible or limit.
4. A cheaper policy always ranks higher, and equal totals share a rank.
5. The list has every policy that has the chosen coverages, and no other.
6. The chart says that a policy wins at a claim size only if it costs less there than every other policy that's still listed.
7. A row or a number that can't be read is reported with its line, and never turns into a price.
8. A percentage between 0 and 1 that has no % sign never turns into a price.
9. The warning "No sample claim needs" lists exactly the loaded coverages that no claim in any sample year needs, and changes no cost or rank.
10. If a policy wins at some sizes of a candidate step and not at others, its chart opens showing a win.
11. Each figure for a win is exact: the policy wins with it and with every more generous value, and with no less generous one. "Any" and "not alone" are true of every allowed value.
12. During a trial, every cost, rank and win is what loading a file with those terms would give, and the screen says that it's a trial.
13. With no trial, and after `u`, every cost, rank and win is as loaded.
14. `t` changes one coverage of one policy, and no other term, policy or claim.
15. The line at the top names or counts a policy exactly when one of its terms, or its set of coverages, differs from what was loaded. If the open or selected policy is one of them, it's always named.
16. Two one-line rows of a file never load as one.
17. What looks blank is read as blank.

## Other rules
- The deductible comes off first, the rest is shared, and a payout limit then caps what the insurer pays.
- A policy can have per-claim and yearly terms together. The per-claim deductible comes off first, and doesn't count toward the yearly one.
- A tie isn't a win, and a filter needs every ticked coverage.
- The customer's percentage is rounded to the nearest cent on each claim, with half a cent going up. The insurer gets the rest.
- A policy's terms are the same for all of its coverages.
- After a shared rank, the next is skipped, as in 1, 2, 2, 4. Tied policies keep the file's order.
- Ranks and rivals come from the listed policies alone. The filter doesn't remove any claims.
- The selection follows its policy to another year or filter, and goes to the top if that policy is filtered out.
- A chart tries 51 evenly spaced sizes, and says nothing about those between them, except for a win or a tie in the sample that no step matches. Its steps go 0.01, 0.02, 0.05, 0.10 and so on.
- A chart's first step, also after `c`, is one of ten candidates: the finest step that reaches 50 and twice the claim, and the next nine, or as many as there are. It's the one whose 51 sizes from 0 have the most neighboring pairs in which the policy wins at just one size, and the finest of several.
- If no candidate has such a pair, the first step is the finest that reaches 50, twice the claim and twice any listed policy's deductibles, or else the widest.
- The cursor starts on the claim's own size, and keeps its size when the step changes. If that falls between two steps, it takes the lower.
- Moving past a chart's edge brings further sizes into view.
- A chart needs a claim and at least one other listed policy. It never changes the sample year.
- Even a gap of a cent gets a bar. Wins and losses each get at least a row, so the two sides' scales can differ, and each is labeled.
- If the terminal is too narrow, names are cut short first. Then the ranking leaves out the premium and the cost on claims, the causes leave out the difference, and a chart draws only the bars around its cursor.
- If it's too short, a policy's screen leaves out the terms, and then the causes, to keep the claims in view.
- The screen of what it takes to win opens on the premium, and keeps its selected term through a trial or a change of year.
- There, a blank limit reads "no limit", and is more generous than any amount. A share has no trailing zeros, as on the other screens.
- If the loaded values don't fit beside the tried ones, each goes on a second line of its term's row.
- If the years don't all fit, those around the chosen one are shown. With under three rows for them, their headings go first, and then the count of those left out.
- A field holds a cell's contents: spaces around the value are ignored, and CSV's quotes are refused. The reason is the file's message without a line number, and stays until the next Enter.
- While a field is open, `u` and `y` are typed into it too, and the selection can't move.
- The first name in the line of trials keeps at least four columns, so in a terminal of about 40 columns or fewer the count can be cut.
- A term is on trial if its value differs from the loaded one, however it's written, so `500.0` ends a trial of a loaded `500`.
- A policy's coverages are named as they're tried: the loaded ones that it has, in the loaded order, and then the gained ones, in the order gained.
- `t` may take away a policy's last coverage, which a file can't do. The policy then covers "nothing", and is priced as one whose coverages no claim needs.
- The two warnings, and the coverages that the filter offers, go by the files alone. Which policies pass the filter goes by the tried coverages.
- If `t` or `u` takes an open policy off the list, its screen stays, and names the ticked coverages that it lacks. It has no chart and no `w` until it's listed again, and Escape goes to the top of the ranking.
- If `u` leaves the screen of what it takes to win without its policy or without a rival, that screen closes as it does on Escape.
- `t`, `w` and `u` are in the key hints only when they'd do something. None works while a picker is open.
- Names of columns, coverages, years, policies and insurers match whatever their case, the spaces around them, the kind or number of spaces between their words, and any invisible characters. One insurer can't have two policies of the same name.
- The invisible characters are those that Unicode calls default-ignorable, such as U+200B. A whole line that has only those and spaces is skipped, as an empty one is.
- Any of Unicode's spaces and line breaks count toward a run that shows as one space, and so do invisible characters between them.
- A comma or a line break inside one of a policy's coverages is a mistake, since it may have been meant as two.
- A claim's coverage that no loaded policy has counts as uncovered, and is named at the top of the screen in case it's misspelled. On the screen of what it takes to win, the other years' follow the chosen year's, by year and then by claim, whether or not those years are in view.
- There's no fixed list of coverages, and no guessing at spelling. The ranking screen, and no other, names the coverages that no sample claim needs, on a line of their own, whatever the year and the filter. Each is named once, as it's first spelled. Those that the fewest policies have come first, and equal counts go by first appearance in the file.
- A `customer_percent` above 0 and below 1 is a mistake unless it ends in a % sign. The message quotes it and asks for the sign, even if it has another fault, as `0.125` and `.2` do.
- An amount has at most two decimals, so `1.500` is refused and not guessed at. No amount, and no year's losses together, may pass 1,000,000,000,000, which keeps the arithmetic exact in 64 bits.
- The first mistake in a file stops the program with exit code 1, as does a file with no policies or no years.
- The headings can run on into a row too. A row that runs on is reported ahead of a wrong count of cells, and of a bad byte in it. If a misplaced quotation mark stops a row from being read, that line counts as its last. One that's never closed is reported as just that.
- A byte that isn't UTF-8 is a mistake on its line, and its encoding isn't guessed at. That holds even in a column that's otherwise ignored.
