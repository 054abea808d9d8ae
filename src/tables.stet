// The tables that let a class read the exact numbers.
import unicode { Align }
import ./succession
import ./trust
import ./village { Census, Generation, Setup }

pub fn history(setup: Setup, censuses: [Census]) -> Text {
  headings: List<Text> = ["Generation", "Trust", "Candy"]
  var rows: List<List<Text>> = [headings + setup.cast.map(personality => personality.name)]
  for index, census in censuses {
    totals: List<Text> = ["{index + 1}", trust.text(census), "{census.candy}"]
    rows.push(totals + census.counts.map(count => "{count}"))
  }

  unicode.format_table(rows, List.filled(rows[0].size, Align.right))
}

// People number the goblins from 1.
pub fn goblin_name(setup: Setup, generation: Generation, goblin: Size) -> Text {
  "{setup.cast[generation.goblins[goblin]].name} {goblin + 1}"
}

// Lists a generation from the richest to the poorest, with whom each goblin goes on to copy.
pub fn standings(setup: Setup, generation: Generation) -> Text {
  candy = generation.ledger.candy
  ranking = setup.ranking(generation)
  mentors = succession.mentors(candy, ranking, setup.turnover)
  var rows: List<List<Text>> = [["Place", "Goblin", "Candy", "Copies"]]
  for place, goblin in ranking {
    mentor = mentors[goblin]
    copies: Text = if mentor == goblin { "" } else { goblin_name(setup, generation, mentor) }
    rows.push(["{place + 1}", goblin_name(setup, generation, goblin), "{candy[goblin]}", copies])
  }

  unicode.format_table(rows, [:right, :left, :right, :left])
}
