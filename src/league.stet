// Adds up a contest's villages, and places the personalities.
import ./contest { Contest, Outcome }
import ./scoring

pub data Spread { least: Int, most: Int }

// One line of the league. `entrant` is an index into the contest's entrants.
pub data Row {
  place: Int,
  entrant: Size,
  points: Int,
  wins: Int,
  survived: Int,
  ended: Spread,
  lasted: Spread,
}

fn spread_of(numbers: [Int]) -> Spread {
  (some(least), some(most)) = (numbers.min(), numbers.max()) else panic("a contest has a village")
  Spread { least, most }
}

fn total_points(outcomes: [Outcome], entrant: Size) -> Int {
  outcomes.sum(outcome => scoring.points(outcome.finishes, entrant))
}

fn row_of(outcomes: [Outcome], totals: [Int], entrant: Size) -> Row {
  points = totals[entrant]
  Row {
    place: 1 + totals.count(other => other > points),
    entrant,
    points,
    wins: outcomes.count(outcome => scoring.is_winner(outcome.finishes, entrant)),
    survived: outcomes.count(outcome => outcome.finishes[entrant].goblins > 0),
    ended: spread_of(outcomes.map(outcome => outcome.finishes[entrant].goblins)),
    lasted: spread_of(outcomes.map(outcome => outcome.finishes[entrant].lasted)),
  }
}

// Returns the rows with the most points first. Those that share a place keep the entrants' order.
pub fn rows(played: Contest) -> List<Row> {
  totals = List.filled_by(played.entrants.size, entrant => total_points(played.outcomes, entrant))
  var league = List.filled_by(totals.size, entrant => row_of(played.outcomes, totals, entrant))
  league.sort_by_int(row => row.place)
  league
}
