// The two moves, and the candy that they earn.

pub table Move | past_tense: Str {
  share        | "shared"
  cheat        | "cheated"
}

pub fn Move.opposite(self) -> Move {
  claim result != self

  if self == :share { :cheat } else { :share }
}

// What the two goblins did in one round, as one of them sees it.
pub data Swap { mine: Move, theirs: Move }

// Returns the same round as the other goblin sees it.
pub fn Swap.mirrored(self) -> Swap { Swap { mine: @theirs, theirs: @mine } }

pub const top_payoff = 5

pub type Payoff = Int where 0 <= it <= top_payoff

// The candy that I get for one round.
pub table payoff(mine: Move, theirs: Move) -> Payoff {
  :share | :share => 3
  :share | :cheat => 0
  :cheat | :share => 5
  :cheat | :cheat => 1
}

// It's a real dilemma. Cheating always pays more in one round,
claim every theirs: Move { payoff(:cheat, theirs) > payoff(:share, theirs) }

// but nothing earns a pair as much as sharing does.
claim every a: Move {
  every b: Move {
    if a == :cheat or b == :cheat { payoff(a, b) + payoff(b, a) < 2 * payoff(:share, :share) }
  }
}

expect Move.all.flat_map(mine => Move.all.map(theirs => payoff(mine, theirs))) == [3, 0, 5, 1]
