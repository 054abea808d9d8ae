// Who finished ahead of whom in one village of a contest, and the points that they get for it.
import ./village { Census }

// How a personality finished: its goblins in the last generation, and the last generation in which
// it had any.
pub data Finish { goblins: Int, lasted: Size }

pub fn finish_in(history: [Census], kind: Size) -> Finish {
  require not history.is_empty()

  last_seen = history.find_last_where(census => census.counts[kind] > 0)
    else panic("only a personality that starts with goblins takes part")
  Finish { goblins: history[history.size - 1].counts[kind], lasted: last_seen + 1 }
}

pub fn Finish.is_ahead_of(self, other: Finish) -> Bool {
  if @goblins == 0 and other.goblins == 0 { return @lasted > other.lasted }
  @goblins > other.goblins
}

fn Finish.points_against(self, other: Finish) -> Int {
  if @is_ahead_of(other) { 2 } else if other.is_ahead_of(self) { 0 } else { 1 }
}

pub fn points(finishes: [Finish], entrant: Size) -> Int {
  mine = finishes[entrant]

  // The sum includes a tie with itself, which earns nothing.
  finishes.sum(other => mine.points_against(other)) - 1
}

pub fn is_winner(finishes: [Finish], entrant: Size) -> Bool {
  mine = finishes[entrant]
  not finishes.any(other => other.is_ahead_of(mine))
}
