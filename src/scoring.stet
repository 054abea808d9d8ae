// Who finished ahead of whom in one village of a contest, and the points that they get for it.
import ./village { Census }

// How a personality finished: its goblins in the last generation, and the last generation in which
// it had any.
pub data Finish { goblins: Int, lasted: Size }

pub spec fn is_finish_in(finish: Finish, history: [Census], kind: Size) -> Bool {
  (every census in history { kind < census.counts.size })
    and 1 <= finish.lasted <= history.size
    and finish.goblins == history[history.size - 1].counts[kind]
    and history[finish.lasted - 1].counts[kind] > 0
    and every later in finish.lasted..history.size { history[later].counts[kind] <= 0 }
}

pub fn finish_in(history: [Census], kind: Size) -> Finish {
  require not history.is_empty(), every census in history { kind < census.counts.size }
  claim is_finish_in(result, history, kind)

  last_seen = history.find_last_where(census => census.counts[kind] > 0)
    else panic("only a personality that starts with goblins takes part")
  Finish { goblins: history[history.size - 1].counts[kind], lasted: last_seen + 1 }
}

// These three are the rules of scoring, which the code below is proved to follow.
pub spec fn beats(a: Finish, b: Finish) -> Bool {
  a.goblins > b.goblins or (a.goblins == 0 and b.goblins == 0 and a.lasted > b.lasted)
}

spec fn award(mine: Finish, theirs: Finish) -> Int {
  if beats(mine, theirs) { 2 } else if not beats(theirs, mine) { 1 } else { 0 }
}

pub spec fn earned(finishes: [Finish], entrant: Int) -> Int {
  if not (0 <= entrant < finishes.size) { return 0 }
  finishes.without(entrant).sum(other => award(finishes[entrant], other))
}

fn Finish.is_ahead_of(self, other: Finish) -> Bool {
  claim result == beats(self, other)

  if @goblins == 0 and other.goblins == 0 { return @lasted > other.lasted }
  @goblins > other.goblins
}

fn Finish.points_against(self, other: Finish) -> Int {
  claim result == award(self, other)

  if @is_ahead_of(other) { 2 } else if other.is_ahead_of(self) { 0 } else { 1 }
}

pub fn points(finishes: [Finish], entrant: Size) -> Int {
  claim result == earned(finishes, entrant)

  mine = finishes[entrant]

  // The sum includes a tie with itself, which earns nothing.
  finishes.sum(other => mine.points_against(other)) - 1
}

pub fn is_winner(finishes: [Finish], entrant: Size) -> Bool {
  claim result == every other in finishes { not beats(other, finishes[entrant]) }

  mine = finishes[entrant]
  not finishes.any(other => other.is_ahead_of(mine))
}

pub proof fn a_pair_shares_two_points(a: Finish, b: Finish) {
  claim a.points_against(b) + b.points_against(a) == 2
}

// Whoever didn't finish behind another has at least as many points, whatever the rest did.
pub proof fn not_behind_earns_no_less(finishes: [Finish], a: Int, b: Int) {
  require 0 <= a < finishes.size, 0 <= b < finishes.size, not beats(finishes[b], finishes[a])
  claim earned(finishes, a) >= earned(finishes, b)

  sum_le(finishes, other => award(finishes[b], other), other => award(finishes[a], other))
}
