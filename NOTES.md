# Notes

## Open questions about the spec
None.

## Rules that must always hold
1. What the customer pays and what the insurer pays add up to each claim, to the cent, and neither is negative.
2. A yearly deductible or limit carries across the year's claims, so nobody pays that deductible twice or is paid past that limit. One that's set per claim starts afresh.
3. A loss that a policy doesn't cover counts against it in full, and uses up none of its deductible or limit.
4. The list has every policy that has all the ticked coverages, and no other. A cheaper policy always ranks higher, and equal totals share a rank.
5. The chart says that a policy wins at a claim size only if it costs less there than every other policy that's still listed.
6. If a policy wins at some sizes of a candidate step and not at others, its chart opens showing a win.
7. Each figure for a win is exact: the policy wins with it and with every more generous value, and with no less generous one. "Any" and "not alone" are true of every allowed value.
8. A row or a number that can't be read is reported with its line, and never turns into a price. That includes a percentage between 0 and 1 that has no % sign, and two one-line rows that would load as one.
9. What looks blank is read as blank.
10. The warning "No sample claim needs" lists exactly the loaded coverages that no claim in any sample year needs.
11. A trial changes one term or one coverage of one policy, and nothing else. Every cost, rank and win is what loading a file with the tried terms and coverages would give, so with no trial, and after `u`, each is as loaded.
12. The line at the top names or counts a policy exactly when one of its terms, or its set of coverages, differs from what was loaded. If the open or selected policy is one of them, it's always named.

## Other rules

### Costs and ranks
- The per-claim deductible comes off first, and doesn't count toward the yearly one, which comes off next. The rest is shared, and the limits then cap what the insurer pays. A policy's terms are the same for all of its coverages.
- The customer's percentage is rounded to the nearest cent on each claim, with half a cent going up. The insurer gets the rest.
- After a shared rank, the next is skipped, as in 1, 2, 2, 4.
- Ranks and rivals come from the listed policies alone. The filter doesn't remove any claims.
- The selection follows its policy to another year or filter, and goes to the top if that policy is filtered out.

### Charts
- The steps go 0.01, 0.02, 0.05, 0.10 and so on. After the year's last claim, `c` takes the first.
- The first step, also after `c`, is one of ten candidates: the finest step that reaches 50 and twice the claim, and the next nine, or as many as there are. It's the one whose 51 sizes from 0 have the most neighboring pairs in which the policy wins at just one size, and the finest of several. If no candidate has such a pair, it's the finest step that reaches 50, twice the claim and twice any listed policy's deductibles, or else the widest.
- The cursor starts on the claim's own size, and keeps its size when the step changes. If that falls between two steps, it takes the lower. Moving past an edge brings further sizes into view.
- Even a gap of a cent gets a bar. Wins and losses each get at least a row, so the two sides' scales can differ, and each is labeled.

### What it takes to win
- The screen opens on the premium, and keeps its selected term through a trial or a change of year.
- A blank limit reads "no limit", and is more generous than any amount. A share has no trailing zeros.
- A field holds a cell's contents, and Escape cancels it. Spaces around the value are ignored, and CSV's quotes are refused. The reason is the file's message without a line number, and stays until the next Enter. While a field is open, `q`, `u` and `y` are typed into it too, and the selection can't move.

### Trials
- Trials outlast a change of year or filter, and a tried coverage counts for every claim that needs it, in every year.
- Going back to what was loaded ends just that trial, whether by a second `t` or by entering the loaded value, however it's written. Until then, a term's row shows the loaded value too.
- The line of trials has the file's order. If the names don't all fit, the open or selected one comes first, the others follow until one wouldn't fit whole, and the rest are counted, as in "and 2 more". Only the first name can be cut short. It keeps at least four columns, so at about 40 columns or fewer the count can be cut.
- A policy's coverages are named as they're tried: the loaded ones that it has, in the loaded order, and then the gained ones, in the order gained. `t` may take away the last one, which a file can't do. The policy then covers "nothing", and every loss is uncovered.
- The two warnings, and the coverages that the filter offers, go by the files alone. Which policies pass the filter goes by the tried coverages.
- If `t` or `u` takes an open policy off the list, its screen stays, and names the ticked coverages that it lacks. It has no chart and no `w` until it's listed again, and Escape goes to the top of the ranking. If `u` leaves the screen of what it takes without its policy or without a rival, that screen closes as it does on Escape.
- `t`, `w` and `u` are in the key hints only when they'd do something. None works while a picker is open.

### The two warnings
- "No loaded policy covers" is on every screen, and goes by the chosen year. On the screen of what it takes, the other years' coverages follow, by year and then by claim, whether or not those years are in view. Each of those has the first year that needs it, as in "ilness (in Long illness)".
- "No sample claim needs" is only on the ranking, on a line of its own, whatever the year and the filter. Each coverage is named once, as it's first spelled. Those that the fewest policies have come first, and equal counts go by first appearance in the file.

### Small terminals
- If the terminal is too narrow, names are cut short first. Then the ranking leaves out the premium and the cost on claims, the causes leave out the difference, and a chart draws only the bars around its cursor. A loaded value that doesn't fit beside the tried one goes on a second line of its term's row.
- If the terminal is too short, a policy's screen leaves out its coverages and terms, and then the causes, to keep the claims in view.
- If the years don't all fit on the screen of what it takes, those around the chosen one are shown. With under three rows for them, their headings go first, and then the count of those left out.

### Reading the files
- Names of columns, coverages, years, policies and insurers match whatever their case, the spaces around them, the kind or number of spaces between their words, and any invisible characters. One insurer can't have two policies of the same name.
- The invisible characters are those that Unicode calls default-ignorable, such as U+200B. A cell, one of a policy's coverages or a whole line that has only those and spaces is read as an empty one is. A number with one in it is refused.
- In a name or a description, a run of any of Unicode's spaces and line breaks shows as one space, even with invisible characters between them.
- A comma or a line break inside one of a policy's coverages is a mistake, since it may have been meant as two.
- An amount has at most two decimals, so `1.500` is refused and not guessed at.
- The message for a bare percentage between 0 and 1 quotes it and asks for the % sign, even if it has another fault, as `0.125` and `.2` do.
- A mistake gives exit code 1, and so does a file with no policies or no years. The policies are read first.
- Two stray quotation marks can make one row out of two. So a row of several lines, even the row of headings, is refused as running on if its first and last lines each have enough commas to be a whole row, counting those inside quotes. That is reported ahead of a wrong count of cells, and of a bad byte in it. If a misplaced quotation mark stops a row from being read, that line counts as its last. One that's never closed is reported as just that.
- A byte that isn't UTF-8 is a mistake on its line, even in a column that's otherwise ignored.
