// What a contest prints below its heading.
import unicode
import ./contest { Contest, Entrant, Outcome }
import ./league { Spread }
import ./scoring
import ./trust
import ./village { Setup }

fn name_of(setup: Setup, entrant: Entrant) -> Text { setup.cast[entrant.kind].name }

fn winners(setup: Setup, entrants: [Entrant], outcome: Outcome) -> Text {
  var names = List<Text>()
  for at, entrant in entrants {
    if scoring.is_winner(outcome.finishes, at) { names.push(name_of(setup, entrant)) }
  }

  names.join(", ")
}

fn seed_table(setup: Setup, played: Contest) -> Text {
  var rows: List<List<Text>> = [["Seed", "Trust", "Winner"]]
  for outcome in played.outcomes {
    rows.push([
      "{outcome.seed}",
      trust.text(outcome.last),
      winners(setup, played.entrants, outcome),
    ])
  }

  unicode.format_table(rows, [:right, :right, :left])
}

fn trust_line(outcomes: [Outcome]) -> Text {
  levels = outcomes.map(outcome => trust.printed_level(outcome.last))
  "Trust ended high in {levels.count(level => level == :high)}, "
    + "mixed in {levels.count(level => level == :mixed)} "
    + "and low in {levels.count(level => level == :low)}.\n"
}

fn spread_text(spread: Spread) -> Text {
  if spread.least == spread.most { "{spread.least}" } else { "{spread.least}-{spread.most}" }
}

fn league_table(setup: Setup, played: Contest) -> Text {
  var rows: List<List<Text>> = [
    ["Place", "Personality", "Points", "Wins", "Survived", "Began", "Ended", "Lasted"],
  ]

  for row in league.rows(played) {
    entrant = played.entrants[row.entrant]
    rows.push([
      "{row.place}",
      name_of(setup, entrant),
      "{row.points}",
      "{row.wins}",
      "{row.survived}",
      "{entrant.began}",
      spread_text(row.ended),
      spread_text(row.lasted),
    ])
  }

  unicode.format_table(rows, [:right, :left, :right, :right, :right, :right, :right, :right])
}

// `even_size` is the number of goblins to suggest, if the start was uneven.
pub fn report(setup: Setup, played: Contest, generations: Int, even_size: Int?) -> Text {
  var parts: List<Text> = [
    "{played.outcomes.size.with_noun("village")} of {generations.with_noun("generation")}\n",
    seed_table(setup, played),
    trust_line(played.outcomes),
    league_table(setup, played),
  ]

  if even_size is some(goblins) {
    parts.push("Some began with an extra goblin. For an even start, use --goblins {goblins}.\n")
  }

  parts.join("\n")
}
