# Reviews

## 2027-01-08, at 649a733
I found two small bugs, both with odd text in a file, and none in the arithmetic, the trials or the keys.

### Tried
All of it ran the built program in a terminal.
- 240 random sessions of up to 90 actions at 80 by 24, with up to 120 policies and 20 years of 30 claims. They mixed filters, years, `t`, tried values, `u`, `w` and charts. The selected policy's figures matched a separate model.
- Files that were empty, swapped, doubled, cut short or in UTF-16, or had a byte-order mark, bare CRs, stray quotes, odd percentages, or control, wide or invisible characters.
- Bursts of keys, a paste, clicks, Ctrl-C, shrinking to 1 by 1 and back, and a chart at a trillion on its finest and widest steps.
- 100,000 tied policies, and 10,000 years: each screen opened within a second. A year of 200,000 claims took 10 seconds to chart.

### Bugs
1. **A cell that holds only an invisible character isn't refused as blank, and changes the costs.**
   - Input: in sample/claims.csv, replace the year on line 4 (Cut paw) with one zero-width space, U+200B.
   - Right: "line 4: year is blank" and exit code 1, as for an empty cell. NOTES.md says that names match whatever invisible characters they have, so this is the blank name.
   - Seen: it loads with no warning, and the claim goes to a fifth year with no name. Typical year has 3 claims, Everyday costs 547.15 and not 631.15, and Safety Net goes from ninth to fourth.
   - Likewise, with U+200B as its `covers`, Accident Only is ranked eighth at 1,151.75, under a "No sample claim needs:" that names nothing. An empty cell gives "covers is blank". `policy` and `coverage` accept it too.
2. **A line break in a name or a description is drawn as a question mark.** No figure is affected.
   - Input: in sample/claims.csv, replace `Checkup` with a quoted cell of two lines, `Checkup` and `and shots`, as a spreadsheet exports one. Press Enter.
   - Right: "Checkup and shots", as the chart has it. The file is valid, and has no question mark.
   - Seen: "Checkup?and shots" in the list of claims. A policy's name gets the same on the ranking.

### For the owner to decide
These are as specified or documented, but could mislead a user.
1. **`w` shows every year, but warns only of the chosen one.** Spell Surgery's coverage `ilness`, and press `w` on Per Visit in Typical year. Long illness reads 5,868.00, rank 5, +1,128.00, and not 4,368.00, rank 6, +3,408.00, with no warning. Should that screen warn of every year?
2. **A slip made in both files hides both warnings.** With `ilness` in Everyday's coverages and on Relapse, which is in another year, Everyday falls from first to seventh in Typical year without a word.
3. **100% exported as `1` or `1.00` is read as 1%.** With a premium of 100 and a claim of 1,000, a policy that pays nothing costs 110.00, and not 1,100.00.
4. **The line of trials can be cut at the third policy.** At 80 columns, press `t` on Checkup for Per Visit, Per Visit Plus and Everyday. The line ends in "Eve…", and nothing else on Everyday's screen marks its coverages or its 743.15 as tried. Should the open policy always say so?
5. **A chart can miss a narrow win, and call a far size the closest.** Bare has a premium of 100 and a yearly deductible of 50,000, Half has 301 and a share of 50%, and Full has 504. With one covered claim of 100, Half's chart says "Wins at none of these sizes. It's closest at 0.00, 201.00 behind." Half wins with a claim of 404.
6. **A narrow terminal cuts the figures for a win.** With the sample at 50 columns, Everyday's `w` shows "at least 191.…", and at 40 all six read "at …".
7. **A chart can take just over the second that was asked for.** With 2,000 policies of 100 coverages each and 50 claims, it took 1.1 to 1.2 seconds.

The two open questions in NOTES.md behave as described there, and neither gave a wrong figure.

## 2027-01-08, a second review, at 5dc0b32
I looked where the review above didn't, and found no new bug. The code hasn't changed since, so its two bugs are still open.

### Tried
All of it ran the built program in a terminal.
- The drawing of 600 charts from 40 random markets, 80 to 200 columns wide, after zooming, moving past an edge and `c`. Each bar's height, the ties, the cursor and both axes matched a separate model.
- 360 moves among 300 policies, by the paging keys, the wheel, drags on the scroll bar, years, filters and trials. The highlighted row was always in view, and was the policy described below it.
- 150 sessions of 400 random keys, mouse events and resizes, with long, wide and right-to-left names, and amounts from 0 to a trillion. None crashed or hung.
- Editing keys and long pastes in the field. Ctrl-Z and `fg` kept what was typed, and SIGTERM, SIGHUP and SIGINT put the terminal back.
- Files reached by a link or by `<(…)`, or replaced while in use. Amounts of 40 digits, escape codes in a refused cell, line numbers after a cell of several lines, and names that differ by a composed accent, ß or a final sigma.
- With 2,000 policies of 100 coverages, a zoom over 50 claims took 0.6 seconds, and `w` over 1,000 years of 5 claims took 1.2.

### For the owner to decide
Each could be meant, but could mislead a user. The first two change ranks with no warning.
1. **A slip in a year's name moves its claim to a new year.** Spell Cut paw's year `Typcal year`. Typical year has 3 claims, and Safety Net goes from ninth to fourth. The extra year shows only after `y` or `w`. The same happens with `Puppy's year` and `Puppy’s year`, and with the Turkish `Tipik yıl` and `TİPİK YIL`, though NOTES.md says that case doesn't matter. Should the ranking say how many years were loaded?
2. **Two ditto marks typed into the file swallow a row.** Add a `notes` column to sample/policies.csv, with a bare `"` for Safety Net and for Everyday. CSV reads that as one cell of two lines, so Everyday, the winner, is gone, and Accident Only is first of "8 of 8 policies". As the descriptions of Ear infection and Cut paw, they drop the claim of 185.50. Should a cell that holds a whole row be refused?
3. **A chart can show only wins for a policy that loses in the sample.** Half has a premium of 100 and a share of 50%, and Capped has 301 and a limit of 404 a claim. With one covered claim of 404, Half is second. Its chart says "Wins at 51 of these 51 sizes", and names it the cheapest from 0.00 to 1,000.00. A win or a tie that the steps miss is pointed out. Should a loss be too?
4. **A comma in a claim's coverage is accepted, and the warning then reads as false.** Give Cut paw the coverage `"accident, illness"`. It's taken as one name, so no policy pays, and the top says "No loaded policy covers: accident, illness", though eight have both. A semicolon there is refused, as is a comma in `covers`.
5. **Losses that are meant to be uncovered can hide a misspelling.** Add claims to Typical year for `boarding`, `third-party liability`, `holiday cancellation` and then `ilness`. At 80 columns the warning ends in "holiday cancellation…".
6. **The year's picker cuts names however wide the terminal is.** `Senior large-breed dog with chronic illness - mild` and `… - severe`, each with a claim of 1,500, both read "Senior large-breed dog wi…" at 160 columns.
7. **A file can't be piped in, and the message doesn't say why.** `cat sample/policies.csv | tmp/main /dev/stdin sample/claims.csv` gives "can't use the terminal: the path or the operation is invalid", and exit code 1.
8. **A very short terminal hides the field.** At 12 rows the reason for refusing a value isn't shown, and at 10 the field isn't either.
