# The starter goblins. Change them, or add your own.
#
# In each round, a goblin follows the first of its lines that fits:
#
#   at first: MOVE                in the first round of a match
#   if CLUE: MOVE                 or with more clues, if CLUE and CLUE: MOVE
#   otherwise: MOVE               every goblin ends with this line
#
# A MOVE is share or cheat. A CLUE is one of these, which are about the last round:
#
#   they shared      they cheated      I shared      I cheated
#
# To look further back, add "twice" (in both of the last two rounds) or "two rounds ago".

goblin Sunny  # trusts everyone
  otherwise: share

goblin Grabber  # trusts nobody
  otherwise: cheat

goblin Copycat  # does what you just did
  if they cheated: cheat
  otherwise: share

goblin Patience  # lets one slip go
  if they cheated twice: cheat
  otherwise: share

goblin Grudge  # never forgives
  if they cheated: cheat
  if I cheated: cheat
  otherwise: share

goblin Switcher  # keeps a move that paid well, and drops one that didn't
  if I shared and they cheated: cheat
  if I cheated and they shared: cheat
  otherwise: share

goblin Sneak  # only shares to calm you down
  if they cheated twice and I cheated: share
  otherwise: cheat

goblin Wary  # has to be won over
  if they shared twice: share
  otherwise: cheat

goblin Trickster  # takes turns sharing and cheating, whatever you do
  if I shared: cheat
  otherwise: share
