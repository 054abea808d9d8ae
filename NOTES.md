# Notes

## Open questions about the spec
None.

## Rules that must always hold
1. The same personalities, settings and seed always give the same history. It's exactly that of the
   plain version, which plays one match at a time with the same accidents.
2. Every piece of candy follows from the payoff rules and the moves actually made, and a replay shows
   the very match that was counted.
3. My goblin has the whole name that I wrote, less one colon at its end, and does what I wrote unless
   it has an accident. Otherwise my file is refused, and I'm told which line to mend, or that it has
   no goblins at all.
4. Every goblin meets every other exactly once in a generation, and accidents favor nobody.
5. Only success spreads: a goblin keeps its personality or copies one who earned more, and the
   village stays the same size.
6. A check with my run's files and options has my run's heading. If I leave out a file or an option
   and so get another village, the heading differs. No file's name reads there as two files, a
   `--start` or exactly `the starters`.
7. Each village of a contest is exactly the one that `history` gives with the same files, options
   and that seed, with or without `--plain`, however many villages came before it.
8. The league is fair: every pair of personalities shares exactly 2 points in each village, and one
   that never finishes behind another is never placed below it.
9. With `--with-starters`, my files have exactly the history that they have when what `starters`
   prints is saved to a file and named before them.
10. Printed trust is what I get by hand from the counts of shares and moves.

## Other rules that a user would notice

### Files and names
- Keywords and names ignore case. Names do so by Unicode's default pairing, which isn't Turkish's, so
  `Işık` and `IŞIK` are two names. So are two that only look alike.
- No two goblins may share a name, even across files, and even if `--start` gives that name 0.
- One colon after a name isn't part of it, so `goblin Zoë:` plays as `Zoë`, and `goblin (:` as `(`.
- A `#` that touches a name, or that colon, is refused before anything else about the name is looked
  at. Any of Unicode's spaces before it makes it a comment.
- No encoding but UTF-8 is read. A file is refused at the first line that has other bytes, even in a
  comment, and before any other mistake in that file. That's line 1 for UTF-16 with a byte order mark.
- A line ends at any of Unicode's line breaks, such as a lone CR or a word processor's soft return,
  and they all count towards a mistake's line number.
- Byte order marks are ignored wherever they are. Files can be joined into one, but only if each ends
  with a line break.
- Only the first mistake is reported. A goblin needs its `otherwise` even if the rules above it cover
  everything.

### The village
- Generations, goblins and rounds are numbered from 1. A goblin keeps its number when it copies
  another's personality.
- The first generation is numbered in the order that the personalities were written, and the earliest
  get any goblins left over. With `--with-starters`, the starters count as written before the first
  file, wherever the option stands.
- Accidents depend on the seed, the generation, the two goblins' numbers and the round, and not on
  personalities. The chance is rounded to a multiple of 1 in 2^32.
- `--generations` only says where `run`, `history` and each village of a contest stop. The other
  commands accept it, and play up to the generation that they're asked for, even a later one.
- Turnover is a whole percentage up to 50. The only limit on size is that goblins² × rounds × 5 can't
  pass 2^56, so that candy can always be counted. A very long run isn't refused, and shows no
  progress.

### The heading
- It has two lines and then an empty one. `--plain` and `--generations` don't show in it, and
  `starters` has no heading.
- It names "the starters" if they're in the village, and then the files as they were typed, as in
  "the starters, mine.txt". Then it gives any `--start`, spelled as in the goblin's file, in the
  order that the personalities were written.
- It puts a file's name in double quotes if that's exactly `the starters`, or has a comma, a semicolon
  or a double quote in it. The name's own double quotes are then written twice, as in
  `"my ""best"".txt"`. A name that only looks like `the starters`, as with a space at its end, isn't
  quoted.
- What a terminal would act on in a file's name is escaped, here and in a refusal. So a line break in
  a name looks the same as a typed `\x0a`.

### Trust and the chart
- A contest counts trust as high or low by the printed figure, so 59.96% is high.
- The chart has 50 columns, each the average of its generations. Anything above zero leaves a mark.
- The chart has colors only on a terminal, and not under NO_COLOR. A column of trust is green from
  60% and red under 40%, by its unrounded average, so 59.96% is yellow.

### A contest
- Its last generation is the one that `history` prints last, before anyone copies again.
- It lists joint winners in the order written.
- Of its own numbers, only those in "1,000 villages of 1,000 generations" have commas. Names are set
  to the left, numbers and ranges to the right, and there are no colors.
- It ends with advice only if the personalities that `--start` doesn't name began with unequal
  numbers. That gives the next larger `--goblins` that makes them equal, with the same `--start`.
- It has at least 1 village. If its seeds would run out, it's refused with a message that names
  `--seed`. What `run` refuses comes before that, in `run`'s words.

### Exit codes
- The exit code is 2 for a mistake in a file or an option, and nothing is printed but the message.
