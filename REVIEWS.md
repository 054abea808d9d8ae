# Reviews

## 2027-01-07, of commit 4e7971d

**No bug found.**

### What was tried, on the built program
- The 15 examples and the ticket's 8 cases.
- 1,970 random villages against a separate model, with drawn personalities, spacing, line endings,
  `--start` and `--with-starters`. Every history, standing, replay, match total and league agreed.
  The model copies the formula for accidents, and takes the order of ties from `standings`.
- 400 more villages against `--plain`, with 1 to 257 rounds and 1 to 64 cores, and a whole lesson.
- Fairness: ten identical personalities over 3,000 villages, and the lots of 900 pairs of seed and
  generation. Neither favored a place in the village.
- The edges of the options, the last seed, and odd names of goblins and files.
- Files that were cut short, joined, named twice, linked, replaced during a run or fed by a slow
  pipe. The program's own output as its input, and a full disk for its output.
- Sizes: 3,000 files, 20,000 goblins, a million generations, a billion rounds and 200,000 villages,
  each with the other sizes small. None panicked or took over 20 s.

### For the owner to decide
None of these is counted as a bug. The likeliest to hurt comes first.

1. **Should the heading show that a file was edited?** Put Copycat's rules in mine.txt, as
   `goblin Mine`. `matches 1 200 mine.txt --with-starters` ends "These add up to 41134, and the
   village counted 41134." Change `cheated` to `cheated twice`, and it says 41277 and 41277, under
   the same heading. So a student who edits between a run and its check sees another village's check
   pass. Rule 8 only covers a file or an option that's left out.
2. **Should files be joinable when one has no line break at its end?** NOTES.md says that "files can
   be joined". If ann.txt ends `otherwise: share` with no break, `cat ann.txt bo.txt` makes
   `otherwise: sharegoblin Bo`. That's refused at the right line, and naming both files works.
3. **Should a name be cut at `#` without a word?** `goblin C#` plays as `C`. `goblin Bot#1` and
   `goblin Bot#2` are refused with "another goblin already has this name". Both follow from "`#`
   begins a comment".
4. **Should a name be able to begin with `=`?** `goblin =1+1` heads a column of `history` as `=1+1`.
   README.md invites pasting that into a spreadsheet, which could take it for a formula.
5. **Should Turkish capitals be ignored too?** `Işık` and `IŞIK` both play, and `--start IŞIK=3`
   doesn't find `Işık`. That's Unicode's default pairing, where NOTES.md says "names ignore case".
