// The tables that let a class read the exact numbers.
import unicode { Align }
import ./succession
import ./village { Census, Generation, Setup }

// Whether a class that works it out by hand gets this many tenths of a percent. That's the nearest,
// with a half going up, but it's only none or all if that's exact.
spec fn is_rounded(tenths: Int, shares: Int, moves: Int) -> Bool {
  if shares == 0 { return tenths == 0 }
  if shares == moves { return tenths == 1000 }

  1 <= tenths <= 999
    and (tenths == 1 or (2 * tenths - 1) * moves <= 2000 * shares)
    and (tenths == 999 or 2000 * shares < (2 * tenths + 1) * moves)
}

// A percentage with one decimal.
pub fn trust_text(census: Census) -> Text {
  require 0 <= census.shares <= census.moves, census.moves > 0
  claim any tenths in 0..=1000 {
    is_rounded(tenths, census.shares, census.moves) and result == "{tenths / 10}.{tenths % 10}%"
  }

  nearest = 1000.mul_div(census.shares, census.moves, :half_up) else never
  is_mixed = 0 < census.shares < census.moves
  shown = if is_mixed { nearest.clamp(1, 999) } else { nearest }
  "{shown / 10}.{shown % 10}%"
}

pub fn history(setup: Setup, censuses: [Census]) -> Text {
  headings: List<Text> = ["Generation", "Trust", "Candy"]
  var rows: List<List<Text>> = [headings + setup.cast.map(personality => personality.name)]
  for index, census in censuses {
    totals: List<Text> = ["{index + 1}", trust_text(census), "{census.candy}"]
    rows.push(totals + census.counts.map(count => "{count}"))
  }

  unicode.format_table(rows, List.filled(rows[0].size, Align.right))
}

// People number the goblins from 1.
pub fn goblin_name(setup: Setup, generation: Generation, goblin: Size) -> Text {
  "{setup.cast[generation.goblins[goblin]].name} {goblin + 1}"
}

// Lists a generation from the richest to the poorest, with whom each goblin goes on to copy.
pub fn standings(setup: Setup, generation: Generation) -> Text {
  candy = generation.ledger.candy
  ranking = setup.ranking(generation)
  mentors = succession.mentors(candy, ranking, setup.turnover)
  var rows: List<List<Text>> = [["Place", "Goblin", "Candy", "Copies"]]
  for place, goblin in ranking {
    mentor = mentors[goblin]
    copies: Text = if mentor == goblin { "" } else { goblin_name(setup, generation, mentor) }
    rows.push(["{place + 1}", goblin_name(setup, generation, goblin), "{candy[goblin]}", copies])
  }

  unicode.format_table(rows, [:right, :left, :right, :left])
}
