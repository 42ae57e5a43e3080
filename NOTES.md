# Notes

## Rules that must always hold
1. A majority is called certain only when no remaining combination can undo it, however small the odds. Nor is one called impossible while a combination still gives it.
2. Seat totals always add up to the chamber. That goes for the figures of `projection` too, rounded or exact.
3. The figures depend only on the calls that stand, whichever file each is in. So retracting a call restores exactly the figures that would have held without it.
4. The chances and the counts of combinations are exact. Only printing rounds them, and never to 0% or 100% while the result is open.
5. A call that was accepted is never lost or silently replaced, even when an older copy of the editors' file is saved over it.
6. No command changes the editors' file.
7. No figures are printed for a chamber other than the one that the editors' file states.
8. If the files are accepted and state the chamber, cutting either one short, at any byte, never makes an open result certain or gives a race to another side.
9. The race that's said to matter most can change the result, or at least the odds.
10. A race is "must win" just when no remaining combination gives the team a majority without it, and "clinches" just when every one with it does, whatever the odds.
11. For one side, the first line of `path` agrees with the report, and "If won" is exactly what the report would give after that call. So is "If lost", where there's one rival.
12. Adding a partner never lowers the chance in the first line of `path`.
13. A side's figure in `projection` is less than one seat from its exact expected total, so once no race is undeclared, the figures are the result itself.

## Other rules
These are the ones that neither SPEC.md nor README.md gives.

### The figures
- A combination is counted even if it needs a win that was given 0%. When every race is declared, one remains: the result itself.
- Calling a race in which only one side stands changes no figure.
- A call for a side that was given 0% stands, since it's news. It rules out the moods that gave it 0%. If that would leave no mood, those that missed the fewest calls are kept and weighed by their other calls, and the report says so. A mood that was shown as "ruled out" may come back that way.
- For the race that matters most, how far the odds move is the sum of the changes in each side's majority chance and in the chance of a deadlock. A call moves them through its seats and through what it reveals about the mood. So a bellwether may be named though its own seats can't change the result, as with one seat beside five districts of two.
- If races tie for mattering most, one whose winner can change the result comes first, then the one with more seats, and then the earlier one in the file. None is named once the result is certain.
- No election is refused as too large, even a vote by shares, in which each district of millions of seats doubles the time and memory.

### Printing
- Percentages are rounded one by one, half to even, so a column may not add up to exactly 100.
- With `--exact`, a chance of exactly 0 or 1 that a combination could still upset is marked "(not impossible)" or "(not certain)".
- If a side is named Others, Undeclared or Deadlock, the table's own label becomes "All other sides", "Undeclared seats" or "Deadlocked chamber". If a side has that name too, the label gets a `*`.

### A team's path
- A team's members are printed as the file spells and orders them. Naming every side is allowed, and a team never needs less than 0. If its majority is certain or impossible, `path` prints only the first line.
- The races are ordered by the team's exact chance, and not the rounded one. Ties go to more seats, and then to the earlier race in the file. That chance is never certain or impossible.
- "If won" weighs the moods as one more call would, whose odds are the members' added together, and "If lost" does so with the outsiders'. So the rule for a call that was given 0% applies, and a mood may come back. Real calls weigh the moods by their own winner's odds, even among partners.

### Calls
- Repeating a call that's in the calls file succeeds and changes nothing. Retracting a race that has no call is refused.
- If the editors' file calls a race on several lines, a refused retraction gives the first. If the calls file has that call too, it stands until it's retracted after those lines are deleted.
- `call` and `retract` save before they print, so the change stands even if the output is lost.
- The count of calls has each race in the calls file once, even if it's unopposed or the editors' file calls it too. It has commas, as in "1,200 calls", and is written before the figures are worked out.
- The first call creates the calls file with the user's default permissions, and the last retraction leaves it there.

### Files and mistakes
- A file with any mistake is refused whole, by every command, and the first mistake that's found is reported. That goes for `retract` too, so a call that an editor's save has made a mistake is mended by hand. `path` reports a mistake in the files first, and then the first bad name.
- A calls file that isn't UTF-8, or is a link that leads nowhere, can't be read, and so gives 2. So does a FILE whose name is too long to add `.calls` to, or that is another user's link in a shared folder such as /tmp.
- A hard link under another name doesn't have the file's calls. Nor does a file that's piped in or given as /dev/stdin, and `call` and `retract` refuse those with 2.
- One side's name starts another's if typing more could spell it. An accent can be typed after its letter, so Le starts Lê, and a last `call` for Le needs its newline.
- To keep rule 8, a file is refused if a cut in its last district's odds could take a side out of that race unnoticed. A cut can turn `100 -0` into `100 -`, which is unopposed. It can do the same to `100 - 0` in a chamber of one district, if the third side's line comes later. This only arises in a file that states the chamber and has just one mood above that line, and the message says how to mend it.
