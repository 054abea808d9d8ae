// The tables that let a class read the exact numbers.
import unicode { Align }
import ./village { Census, Setup }

// A percentage with one decimal. It's only 0.0% or 100.0% if that's exact.
pub fn trust_text(census: Census) -> Text {
  is_mixed = 0 < census.shares < census.moves
  shown = if is_mixed { census.trust().clamp(0.1, 99.9) } else { census.trust() }
  "{shown.to_fixed(1)}%"
}

pub fn history(setup: Setup, censuses: [Census]) -> Text {
  headings: List<Text> = ["Generation", "Trust", "Candy"]
  var rows: List<List<Text>> = [headings + setup.cast.map(personality => personality.name)]
  for index, census in censuses {
    totals: List<Text> = ["{index + 1}", trust_text(census), "{census.candy}"]
    rows.push(totals + census.counts.map(count => "{count}"))
  }

  unicode.format_table(rows, List.filled(rows[0].size, Align.right))
}
