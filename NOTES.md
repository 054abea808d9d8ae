# Notes

## Open questions about the spec
- Does "accident" mean that a move is made wrongly, or that it's seen wrongly? Here it's made
  wrongly: the opposite move really happens, is paid for, and is what both goblins remember.
- The spec gives no payoffs. These are Axelrod's: 3 each for sharing, 1 each for cheating, and 5 for
  cheating a sharer, who gets 0.
- Should every command print its settings? Only `run` does. So a class that forgets a file or
  `--seed` when it checks a run is shown another village's match, with nothing to say so.
- Should files in other encodings be read, such as UTF-16 or Windows-1252? Here they're refused by
  the file's name, with no line to mend.
- Should two names that only look alike be refused? `Bob`, and `Bob` with a zero-width space, both
  play, and can't be told apart in the chart.
- Should a very long run be refused, or show its progress? Time grows with goblins², so a few zeros
  too many in `--goblins` mean hours with nothing printed.

## Rules that must always hold
1. The same personalities, settings and seed always give the same history.
2. The fast village gives exactly the history of the plain one, which plays one match at a time with
   the same accidents.
3. Every piece of candy follows from the payoff rules and the moves actually made, and a replay shows
   the very match that was counted.
4. My goblin does what I wrote, unless it has an accident. If what I wrote makes no sense, I'm told
   which line to mend.
5. Every goblin meets every other exactly once in a generation, and accidents favor nobody.
6. Only success spreads: a goblin keeps its personality or copies one who earned more, and the
   village stays the same size.

## Other rules that a user would notice
- Generations, goblins and rounds are numbered from 1. A goblin keeps its number when it copies
  another's personality.
- The first generation is numbered in the order that the personalities were written, and the earliest
  get any goblins left over. Every personality gets at least one, unless `--start` gives it 0, or the
  run is refused.
- `--generations` only says where `run` and `history` stop. The other commands accept it, and play
  up to the generation that they're asked for, even a later one.
- A personality that has died out never returns.
- Accidents depend on the seed, the generation, the two goblins' numbers and the round, and not on
  personalities. The chance is rounded to a multiple of 1 in 2^32.
- Keywords and names ignore case. A name is one word, and no two goblins may share one, even across
  files.
- Files are UTF-8, and `#` begins a comment. A line ends at any of Unicode's line breaks, such as a
  lone CR or a word processor's soft return, and they all count towards a mistake's line number.
  Byte order marks are ignored wherever they are, so files can be joined.
- A rule that could never be used is refused as a mistake, and so is a file with no goblins. Only the
  first mistake is reported. A goblin needs its `otherwise` even if the rules above cover everything.
- Trust counts the moves that were made, accidents included. It's printed as 0.0% or 100.0% only if
  that's exact.
- The chart has 50 columns, each the average of its generations. Anything above zero leaves a mark.
  It has colors only on a terminal, and not under NO_COLOR.
- Turnover is a whole percentage up to 50. The only limit on size is that goblins² × rounds × 5 can't
  pass 2^56, so that candy can always be counted.
- The exit code is 2 for a mistake in a file or an option, and nothing is printed but the message.
  It's 3 if the output couldn't all be written.
