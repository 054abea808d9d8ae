// Adds up a contest's villages, and places the personalities.
import ./contest { Contest, Outcome }
import ./scoring { beats }

pub data Spread { least: Int, most: Int }

// One line of the league. `entrant` is an index into the contest's entrants.
pub data Row {
  place: Int,
  entrant: Size,
  points: Int,
  wins: Int,
  survived: Int,
  ended: Spread,
  lasted: Spread,
}

fn spread_of(numbers: [Int]) -> Spread {
  (some(least), some(most)) = (numbers.min(), numbers.max()) else panic("a contest has a village")
  Spread { least, most }
}

spec fn earned_in_all(outcomes: [Outcome], entrant: Int) -> Int {
  outcomes.sum(outcome => scoring.earned(outcome.finishes, entrant))
}

fn total_points(outcomes: [Outcome], entrant: Size) -> Int {
  claim result == earned_in_all(outcomes, entrant)

  outcomes.sum(outcome => scoring.points(outcome.finishes, entrant))
}

fn row_of(outcomes: [Outcome], totals: [Int], entrant: Size) -> Row {
  points = totals[entrant]
  Row {
    place: 1 + totals.count(other => other > points),
    entrant,
    points,
    wins: outcomes.count(outcome => scoring.is_winner(outcome.finishes, entrant)),
    survived: outcomes.count(outcome => outcome.finishes[entrant].goblins > 0),
    ended: spread_of(outcomes.map(outcome => outcome.finishes[entrant].goblins)),
    lasted: spread_of(outcomes.map(outcome => outcome.finishes[entrant].lasted)),
  }
}

spec fn is_never_behind(outcomes: [Outcome], a: Size, b: Size) -> Bool {
  every outcome in outcomes {
    max(a, b) < outcome.finishes.size and not beats(outcome.finishes[b], outcome.finishes[a])
  }
}

proof fn never_behind_earns_no_less(outcomes: [Outcome], a: Size, b: Size) {
  require is_never_behind(outcomes, a, b)
  claim earned_in_all(outcomes, a) >= earned_in_all(outcomes, b)

  // It holds of the total because it holds in each village.
  prove every outcome in outcomes {
    scoring.earned(outcome.finishes, b) <= scoring.earned(outcome.finishes, a)
  } by {
    scoring.not_behind_earns_no_less(outcome.finishes, a, b)
  }
}

// Returns the rows with the most points first. Those that share a place keep the entrants' order.
pub fn rows(played: Contest) -> List<Row> {
  claim result.size == played.entrants.size and result.all_distinct(row => row.entrant)
  claim every row in result {
    row.entrant < played.entrants.size
      and row.points == earned_in_all(played.outcomes, row.entrant)
      and row.place == 1 + result.count(other => other.points > row.points)
  }

  claim every at in 1..result.size {
    (above, below) = (result[at - 1], result[at])
    above.points > below.points or (above.points == below.points and above.entrant < below.entrant)
  }

  // One that never finishes behind another is never placed below it.
  claim every a in result {
    every b in result {
      if is_never_behind(played.outcomes, a.entrant, b.entrant) { a.place <= b.place }
    }
  }

  totals = List.filled_by(played.entrants.size, entrant => total_points(played.outcomes, entrant))
  var league = List.filled_by(totals.size, entrant => row_of(played.outcomes, totals, entrant))
  league.sort_by(row => (-row.points, row.entrant))
  prove every a in league {
    every b in league {
      if is_never_behind(played.outcomes, a.entrant, b.entrant) { a.place <= b.place }
    }
  } by {
    if is_never_behind(played.outcomes, a.entrant, b.entrant) {
      never_behind_earns_no_less(played.outcomes, a.entrant, b.entrant)
    }
  }

  league
}
