# Reviews

## 2027-01-07, of commit 4e7971d

**No bug found.**

### What was tried, on the built program
- The 15 examples and the ticket's 8 cases.
- 1,970 random villages against a separate model, with drawn personalities, spacing, line endings,
  `--start` and `--with-starters`. Every history, standing, replay, match total and league agreed.
  The model copies the formula for accidents, and takes the order of ties from `standings`.
- 400 more villages against `--plain`, with 1 to 257 rounds and 1 to 64 cores, and a whole lesson.
- Fairness: ten identical personalities over 3,000 villages, and the lots of 900 pairs of seed and
  generation. Neither favored a place in the village.
- The edges of the options, the last seed, and odd names of goblins and files.
- Files that were cut short, joined, named twice, linked, replaced during a run or fed by a slow
  pipe. The program's own output as its input, and a full disk for its output.
- Sizes: 3,000 files, 20,000 goblins, a million generations, a billion rounds and 200,000 villages,
  each with the other sizes small. None panicked or took over 20 s.

### For the owner to decide
None of these is counted as a bug. The likeliest to hurt comes first.

1. **Should the heading show that a file was edited?** Put Copycat's rules in mine.txt, as
   `goblin Mine`. `matches 1 200 mine.txt --with-starters` ends "These add up to 41134, and the
   village counted 41134." Change `cheated` to `cheated twice`, and it says 41277 and 41277, under
   the same heading. So a student who edits between a run and its check sees another village's check
   pass. Rule 8 only covers a file or an option that's left out.
2. **Should files be joinable when one has no line break at its end?** NOTES.md says that "files can
   be joined". If ann.txt ends `otherwise: share` with no break, `cat ann.txt bo.txt` makes
   `otherwise: sharegoblin Bo`. That's refused at the right line, and naming both files works.
3. **Should a name be cut at `#` without a word?** `goblin C#` plays as `C`. `goblin Bot#1` and
   `goblin Bot#2` are refused with "another goblin already has this name". Both follow from "`#`
   begins a comment".
4. **Should a name be able to begin with `=`?** `goblin =1+1` heads a column of `history` as `=1+1`.
   README.md invites pasting that into a spreadsheet, which could take it for a formula.
5. **Should Turkish capitals be ignored too?** `Işık` and `IŞIK` both play, and `--start IŞIK=3`
   doesn't find `Işık`. That's Unicode's default pairing, where NOTES.md says "names ignore case".

## 2027-01-07, a second review, of commit 7cda0b5

**One small bug, in an exit code.** No history, candy or league was found to be wrong.

### The bug
**Help that can't be written exits with 101, and not 3.**
- Input: `tmp/main --help > /dev/full`. So do `-h`, `help` and `run --help`, and `--help >&-`.
- Right answer: exit code 3. NOTES.md says "It's 3 if the output couldn't all be written", and all
  seven commands do exit with 3 there, saying "goblins: the output is incomplete" and why.
- What it did: it said "The program couldn't write its standard output.", and exited with 101. So the
  failure isn't silent, and only a script that looks for 3 would be misled.

### What was tried, on the built program
This went where the first review didn't.
- The chart of 1,500 random villages against their `history`: every bar, the counts beside them and
  the summary. Wide, joined and right-to-left names. Colors on a terminal, in a pipe and by NO_COLOR.
- The advice for an even start in those villages. It came just when it should, and following it gave
  an even start all 1,012 times.
- The formula for accidents, which the first review's model copied. At ten chances from 0.001% to 99%
  and four sizes of village, the mean and the spread were those of fair dice. An accident didn't
  predict the other goblin's, a later round's or the next generation's.
- Several large sizes at once, such as 1,000 personalities in 100 villages of 1,000 goblins, 1,000
  `--start`s, and a rule with 100,000 clues. The slowest took 30 s, and none panicked.
- Thirty contests at once on four cores, one that was stopped and continued, and Ctrl-C while
  reading, playing and printing. A reader that waits 200 s, and output that's non-blocking, closed
  or limited in size. No answer changed, and none was cut short with exit code 0.
- A lesson under valgrind, which hides AVX-512, has the same history. A processor without AVX2 wasn't
  tried.
- README.md's three things to change in a run, over 200 seeds each. They turn out as it suggests.
- Odd spellings of numbers, repeated options, and a beginner's likely mistakes in a file.

### For the owner to decide
None of these is counted as a bug. The first review's five questions are still open.

1. **Should the starters get the goblins that are left over?** With `--with-starters` they come
   first, so they get the extra ones before any student does, and that can change a student's place.
   In `contest 300 bench/class.txt --with-starters`, Copycat begins with 6 goblins to Student20's 5,
   and is second, with 53 wins to 24. With `--goblins 234`, Student20 is second, with 40 wins to 29.
   That follows the ticket, and `contest` advises the even start, but `run` doesn't.
2. **Should `history` have tabs or commas?** It's meant for pasting into a spreadsheet, but only
   spaces part its columns, so a class may have to split them itself. No spreadsheet was tried.
3. **Should trust that's exactly halfway always round up?** Take one goblin that always shares, and
   `--goblins 2 --rounds 1000 --accidents 40 --generations 1`. With `--seed 25`, 1,179 of the 2,000
   moves are shares, and 58.95% prints as 59.0%. With `--seed 28` it's 1,181, and 59.05% prints as
   59.0% too, where a class would get 59.1%. A contest's two edges, 39.95% and 59.95%, do round up.
4. **Should a file's name be quoted in the heading if it has a comma?** One file called `a, b` has
   the heading of the two files `a` and `b`. One called `the starters, a` has that of
   `a --with-starters`. Neither breaks rule 8, since nothing is left out.

## What the owner decided
Both reviews' questions are settled, and the bug in the help is fixed.
- Changed: a `#` that touches a name is refused, trust that's halfway rounds up, and the heading
  quotes a file's name that could mislead. README.md warns that the heading can't show an edit.
- Left as they are: joining files that lack a last line break, names that begin with `=`, Turkish
  capitals, who gets the goblins left over, and the spaces between `history`'s columns.
