# Notes

## Open questions about the spec
- Does "accident" mean that a move is made wrongly, or that it's seen wrongly? Here it's made
  wrongly: the opposite move really happens, is paid for, and is what both goblins remember.
- The spec gives no payoffs. These are Axelrod's: 3 each for sharing, 1 each for cheating, and 5 for
  cheating a sharer, who gets 0.

## Rules that must always hold
1. The same personalities, settings and seed always give the same history.
2. The fast village gives exactly the history of the plain one, which plays one match at a time with
   the same accidents.
3. Every piece of candy follows from the payoff rules and the moves actually made, and a replay shows
   the very match that was counted.
4. My goblin does what I wrote, unless it has an accident. If what I wrote makes no sense, I'm told
   which line to mend.
5. Every goblin meets every other exactly once in a generation, and accidents favor nobody.
6. Only success spreads: a goblin keeps its personality or copies one who earned more, and the
   village stays the same size.
