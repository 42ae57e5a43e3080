# Reviews

## 2027-01-08, at 8b69559
**No bug was found.**

### What was tried
All of it was on the built program.
- 4,000 random elections against a new model in exact fractions: `report`, `seats`, `path` and `projection` with `--exact`, the rounded projection, the race that matters most, and a call with its retraction. They had up to 6 sides, many ties, 15 decimals, unopposed races, calls that were given 0% and calls in both files. Everything agreed.
- The largest chamber and weight, and names such as `-`, `#1`, `--exact`, `call` and `日本`.
- The example file cut at every byte. It was refused unless it had all its districts.
- Byte order marks, CR LF, a calls file with no last newline, a full output, pipes, a report piped back in, chains of links, linked folders, and odd or very long file names.
- 638 calls and retractions, 24 at a time, with rival calls for each race and one race's runs killed at random. Every accepted call for the other 119 races was saved once, and no stray file was left.
- Chambers of 435 to 20,000 districts, with up to 40 sides or 100 moods.

Desks that are different users weren't tried.

### For the owner to decide
Each was seen, and README.md or NOTES.md allows it, but it could hurt a user. The worst is first.

1. **A file that's cut short can give a false "certain", even though it had a `chamber` line.** The line may be anywhere, and at the end it's the first thing to be lost. Take North (2 seats), South (1) and East (4), then `chamber 7`, and call North for Red. With the last two lines gone, `report` exits 0 with "3 seats, 2 for a majority. […] A majority for Red is certain." Should the line be required, or have to come before the districts?
2. **The projection can show a majority that the side isn't expected to have.** 435 races at `50 50` print `Red 218, Blue 217`, only because Red is first in the file. It takes no tie: if Red holds 5 of 10, Blue and Green hold 2 each and the last seat is `40 30 30`, Red expects 5.4 and is printed as 6, while the report gives a deadlock 60%. This is the price of NOTES.md's open question. Should the line say when rounding alone makes a majority?
3. **The night's calls can drop out of the figures with no warning.** After `call night.txt Midwick Orchard`, `report /dev/stdin < night.txt` and a report on a copy both exit 0 with Midwick undeclared. So does a report on a link, once `sed -i` has replaced it, which the owner has settled. Should the report say how many calls it read, and from where?
4. **Respelling a called district stops every desk.** Change `Midwick` to `Midwich` after its call, and `report`, `call` and even `retract` exit 1 until someone edits the calls file by hand. The message does name the line. Should `retract` be able to remove such a call?
5. **A small vote by population or shares can outgrow the machine.** With 3 moods and districts of 2 to 83 million seats, `report` took 5 s and 0.7 GB on 20 districts, and 24 s and 2.8 GB on 22. At that rate 27 would need over 80 GB, which wasn't run. Should it be refused with a message?

### Smaller things
- README.md's "Speed" doesn't say that sides and moods add time. 650 districts with 10 sides, 7 moods and 2 decimals took 27 s, and `call` prints that same report.
- A side's name that ends in an invisible right-to-left mark (U+200F), as pasted Hebrew may, is clean in the tables, but gets a `�` in the line of `projection`. Typed without the mark, it isn't found.
- A lone CR doesn't end a line. So a calls file of `# desk 1␍call Midwick | Orchard␍` is all one comment, and its call doesn't count.
