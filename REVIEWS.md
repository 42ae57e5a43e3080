# Reviews

## 2027-01-08, at 8b69559
**No bug was found.**

### What was tried
All of it was on the built program.
- 4,000 random elections against a new model in exact fractions: `report`, `seats`, `path` and `projection` with `--exact`, the rounded projection, the race that matters most, and a call with its retraction. They had up to 6 sides, many ties, 15 decimals, unopposed races, calls that were given 0% and calls in both files. Everything agreed.
- The largest chamber and weight, and names such as `-`, `#1`, `--exact`, `call` and `日本`.
- The example file cut at every byte. It was refused unless it had all its districts.
- Byte order marks, CR LF, a calls file with no last newline, a full output, pipes, a report piped back in, chains of links, linked folders, and odd or very long file names.
- 638 calls and retractions, 24 at a time, with rival calls for each race and one race's runs killed at random. Every accepted call for the other 119 races was saved once, and no stray file was left.
- Chambers of 435 to 20,000 districts, with up to 40 sides or 100 moods.

Desks that are different users weren't tried.

### For the owner to decide
Each was seen, and README.md or NOTES.md allows it, but it could hurt a user. The worst is first.

1. **A file that's cut short can give a false "certain", even though it had a `chamber` line.** The line may be anywhere, and at the end it's the first thing to be lost. Take North (2 seats), South (1) and East (4), then `chamber 7`, and call North for Red. With the last two lines gone, `report` exits 0 with "3 seats, 2 for a majority. […] A majority for Red is certain." Should the line be required, or have to come before the districts?
2. **The projection can show a majority that the side isn't expected to have.** 435 races at `50 50` print `Red 218, Blue 217`, only because Red is first in the file. It takes no tie: if Red holds 5 of 10, Blue and Green hold 2 each and the last seat is `40 30 30`, Red expects 5.4 and is printed as 6, while the report gives a deadlock 60%. This is the price of NOTES.md's open question. Should the line say when rounding alone makes a majority?
3. **The night's calls can drop out of the figures with no warning.** After `call night.txt Midwick Orchard`, `report /dev/stdin < night.txt` and a report on a copy both exit 0 with Midwick undeclared. So does a report on a link, once `sed -i` has replaced it, which the owner has settled. Should the report say how many calls it read, and from where?
4. **Respelling a called district stops every desk.** Change `Midwick` to `Midwich` after its call, and `report`, `call` and even `retract` exit 1 until someone edits the calls file by hand. The message does name the line. Should `retract` be able to remove such a call?
5. **A small vote by population or shares can outgrow the machine.** With 3 moods and districts of 2 to 83 million seats, `report` took 5 s and 0.7 GB on 20 districts, and 24 s and 2.8 GB on 22. At that rate 27 would need over 80 GB, which wasn't run. Should it be refused with a message?

### Smaller things
- README.md's "Speed" doesn't say that sides and moods add time. 650 districts with 10 sides, 7 moods and 2 decimals took 27 s, and `call` prints that same report.
- A side's name that ends in an invisible right-to-left mark (U+200F), as pasted Hebrew may, is clean in the tables, but gets a `�` in the line of `projection`. Typed without the mark, it isn't found.
- A lone CR doesn't end a line. So a calls file of `# desk 1␍call Midwick | Orchard␍` is all one comment, and its call doesn't count.

## 2027-01-08, a second review, at 673c3c0
**One small bug was found, in a heading. No figure was wrong.**

### The bug
**The key race's table still says "Deadlock" when a side has that name.** Run `report` on this:

    side Green
    side Deadlock
    mood Calm | 1
    district North | 4 | 50 50
    district South | 3 | 50 50

NOTES.md says that the table's own label then becomes "Deadlocked chamber", so the last column should be headed that. The first table does it, and gives the side Deadlock 50.00% and "Deadlocked chamber" as impossible. But the last table uses the one word for both:

    If it goes to  Chance  Green majority  Deadlock majority    Deadlock
    Green          50.00%         certain         impossible  impossible
    Deadlock       50.00%      impossible            certain  impossible

### What was tried
All of it was on the built program, and away from the first review's cases.
- 800 elections of 15 to 90 districts, too many to list the combinations, against a new exact model. That covered the report's first table, the race that matters most, `seats`, `projection`, and `path` with its order and tipping point, both rounded and exact. Most races had twins, so ties were everywhere. Four chambers of 300 to 650 with up to 15 decimals were compared digit for digit too, apart from the key race and most rows' "If won" and "If lost". Everything agreed.
- 30,000 pairs of files with stray spaces, control characters, byte order marks, signs and exponents. None crashed. On about 7,900 that were accepted, a call and its retraction restored the report, and the calls file apart from a last newline.
- Paths with `.`, `..`, `//` or bytes that aren't UTF-8, and a calls file that's a folder, a pipe or a link to a device or to nothing.
- Closed standard streams, a save that can't be written, a desk that's suspended, and a change to either file during a call.
- Persian, Greek, Russian, emoji and decomposed names.
- Times for 650 districts with 13 sides, for weighted chambers, and for up to 8,000 standing calls.

Desks that are different users still weren't tried.

### For the owner to decide
Each was seen, and README.md or NOTES.md allows it. The worst is first.

1. **A file that's cut short in a `call` line can give the race to another side, even with `chamber` at the top.** Take sides Green and Green Left, North (4 seats) and South (3), and a last line of `call North | Green Left`. Without its last 6 bytes, `report` exits 0 with "A majority for Green is certain." That goes for either file, and the next `call` keeps the wrong line. If the whole line is lost, the race is just undeclared again. The program's own saves are whole, so it takes a broken copy or an editor's save. Should a `call` line with no newline after it be refused?
2. **A rehearsal's calls outlive its file.** Call Port Ansel, Saltmarsh, Midwick and Gull Point for Harbour, delete the editors' file, and copy in a fresh one. The first report of the night says "A majority for Harbour is certain." README.md warns of this in bold, but the program doesn't. The first review's third question, on saying where the calls came from, would cover it.
3. **Naming the key race can hold up every `call` for a minute or two.** On 650 districts with 13 sides, 21 moods and 15 decimals, `report` took 110 s and `seats` 9 s. On 650 districts of 1 to 100 seats, with 2 sides, 3 moods and 1 decimal, they took 65 s and 10 s. `call` prints that report, and nothing until it's done, so a desk can't see that its call was saved. Should it say so at once, or be able to skip the report?
4. **One upset at 0% can turn the whole forecast over.** Give mood Likely a weight of 999 and Freak 1, with `Isle | 1 | 100 0 | 1 99` and `Main | 10 | 99 1 | 1 99`. Calling Isle for Blue takes Red from 98.90% to 1.00%. That's Bayes' rule, and the report shows Likely as "ruled out", but editors who round to whole percents will write `0` for "very unlikely". Should the report name the call that ruled a mood out?

### Smaller things
- A district pasted with a no-break space inside its name isn't found when it's typed with a plain one, though the two look the same.
- A comment at the end of a line becomes part of a name: `side Red # sitting` is a side named "Red # sitting".
- A `call` that's suspended during its save holds up other calls and retractions until it's resumed or ended. They do say that they're waiting, and reading still works.
- If the editors save a rival call while a `call` is being saved, it can exit 0 and print its figures, and the next command refuses the files.
- Reading the calls takes time by the square of their number. With 3,000 calls and long Russian names, a `call` took 6 s.
- A named pipe in place of the calls file makes `report` wait for a writer, while `call` refuses it.
