# Notes

## Open questions about the spec
None.

## Rules that must always hold
1. The same personalities, settings and seed always give the same history.
2. The fast village gives exactly the history of the plain one, which plays one match at a time with
   the same accidents.
3. Every piece of candy follows from the payoff rules and the moves actually made, and a replay shows
   the very match that was counted.
4. My goblin does what I wrote, unless it has an accident. If what I wrote makes no sense, I'm told
   which line to mend.
5. Every goblin meets every other exactly once in a generation, and accidents favor nobody.
6. Only success spreads: a goblin keeps its personality or copies one who earned more, and the
   village stays the same size.
7. Any file that's refused for what's written in it is refused with the line to mend, unless it has
   no goblins at all.
8. A check with my run's files and options has my run's heading. If I leave out a file or an option
   and so get another village, the heading differs.
9. Each village of a contest is exactly the one that `history` gives with the same files, options
   and that seed, with or without `--plain`, however many villages came before it.
10. The league is fair: every pair of personalities shares exactly 2 points in each village, and one
    that never finishes behind another is never placed below it.
11. With `--with-starters`, my files have exactly the history that they have when what `starters`
    prints is saved to a file and named before them.
12. My goblin plays under the whole name that I wrote, or I'm told which line to mend.
13. Printed trust is what I get by hand from the counts of shares and moves.
14. In a heading, one file's name can't pass for two files, the starters or a `--start`.

## Other rules that a user would notice
- An accident is a move that's made wrongly, and not one that's seen wrongly.
- The payoffs are 3 each for sharing, 1 each for cheating, and 5 for cheating a sharer, who gets 0.
- `run`, `contest`, `standings`, `matches` and `replay` begin with the same heading: the settings,
  the personalities, and an empty line. A contest's has its first seed. `history`, `starters` and a
  refusal have none. `--plain` and `--generations` don't show in it.
- The heading names "the starters" if they're in the village, and then the files as they were typed,
  in that order, as in "the starters, mine.txt". Then it gives any `--start`, spelled as in the
  goblin's file, in the order that the personalities were written.
- With `--with-starters`, the starters count as written before the first file, wherever the option
  stands. A file's goblin that has a starter's name is refused like any repeated name, even if
  `--start` gives that name 0. With no files the option changes nothing, not even the heading.
- To keep the heading to two lines that can't mislead, what a terminal would act on in a file's name
  is escaped, as in a refusal. The name is put in double quotes if it's `the starters`, or has a
  comma, a semicolon or a double quote in it. Its own double quotes are then written twice, as in
  `"my ""best"".txt"`. A refusal doesn't quote a name in that way.
- Generations, goblins and rounds are numbered from 1. A goblin keeps its number when it copies
  another's personality.
- The first generation is numbered in the order that the personalities were written, and the earliest
  get any goblins left over. Every personality gets at least one, unless `--start` gives it 0, or the
  run is refused.
- `--generations` only says where `run`, `history` and each village of a contest stop. The other
  commands accept it, and play up to the generation that they're asked for, even a later one.
- A personality that has died out never returns.
- Accidents depend on the seed, the generation, the two goblins' numbers and the round, and not on
  personalities. The chance is rounded to a multiple of 1 in 2^32.
- Keywords and names ignore case. A name is one word, and no two goblins may share one, even across
  files. Two names that only look alike are different names.
- No encoding but UTF-8 is read. A file is refused at the first line that has other bytes, even in a
  comment, and before any other mistake in that file. That's line 1 for UTF-16 with a byte order mark.
- One colon may follow a name, as in `goblin Zoë:`, and isn't part of it.
- A `#` that touches a name, or that colon, is refused before anything else about the name is looked
  at. Any of Unicode's spaces before it makes it a comment.
- A line ends at any of Unicode's line breaks, such as a lone CR or a word processor's soft return,
  and they all count towards a mistake's line number. Byte order marks are ignored wherever they
  are, so files can be joined.
- A rule that could never be used is refused as a mistake, and so is a file with no goblins. Only the
  first mistake is reported. A goblin needs its `otherwise` even if the rules above cover everything.
- Trust counts the moves that were made, accidents included. It's printed as the exact fraction,
  rounded to one decimal with a half going up, but as 0.0% or 100.0% only if that's exact.
- A contest's last generation is the one that `history` prints last, before anyone copies again.
- A contest lists joint winners, and personalities with equal points, in the order written.
- A contest counts trust as high or low by the printed figure, so 59.96% is high.
- Of a contest's own numbers, only those in "1,000 villages of 1,000 generations" have commas. Its
  tables have none, and nor do the count of how trust ended and the advice on `--goblins`. Names are
  set to the left, numbers and ranges to the right, and there are no colors.
- A contest ends with advice only if the personalities that `--start` doesn't name began with unequal
  numbers. It gives the next larger `--goblins` that makes them equal, with the same `--start`.
- A contest has at least 1 village. If its last seed would pass 18446744073709551615, it's refused
  with a message that names `--seed`. What `run` refuses comes before that, in `run`'s words.
- The chart has 50 columns, each the average of its generations. Anything above zero leaves a mark.
  It has colors only on a terminal, and not under NO_COLOR.
- Turnover is a whole percentage up to 50. The only limit on size is that goblins² × rounds × 5 can't
  pass 2^56, so that candy can always be counted. A very long run isn't refused, and shows no
  progress.
- The exit code is 2 for a mistake in a file or an option, and nothing is printed but the message.
  It's 3 if the output, even the help, couldn't all be written.
