// Plays matches again with the plain version, so that a class can check the candy by hand.
import unicode
import ./accidents { Pair }
import ./candy { Move, payoff }
import ./cast
import ./personality { Memory, Personality }
import ./plain { Round }
import ./tables { goblin_name }
import ./village { Generation, Setup }

// Returns a match as `me` saw it, whichever of the two was its host.
fn rounds_between(setup: Setup, generation: Generation, me: Size, other: Size) -> List<Round> {
  require me != other

  tournament = setup.tournament(generation.number, generation.goblins)
  rounds = plain.play_match(tournament, Pair { host: min(me, other), guest: max(me, other) })
  if me < other { rounds } else { rounds.map(round => round.mirrored()) }
}

// Lists one goblin's matches, and sets their sum beside what the village counted.
pub fn matches(setup: Setup, generation: Generation, me: Size) -> Text {
  var rows: List<List<Text>> = [["Against", "My candy", "Their candy"]], total = 0
  for other in 0..generation.goblins.size {
    if other == me { continue }
    score = plain.score(rounds_between(setup, generation, me, other))
    rows.push([goblin_name(setup, generation, other), "{score.mine}", "{score.theirs}"])
    total += score.mine
  }

  "Generation {generation.number}: the matches of {goblin_name(setup, generation, me)}\n\n"
    + unicode.format_table(rows, [:left, :right, :right])
    + "\nThese add up to {total}, and the village counted {generation.ledger.candy[me]}.\n"
}

// Returns the cells for the rule that a goblin followed, and the move that came of it.
fn turn_cells(personality: Personality, memory: Memory, meant: Move, made: Move) -> List<Text> {
  why: Text = match personality.rule_for(memory) {
    some(rule) => cast.condition_text(rule.condition)
    none => "otherwise"
  }

  ["{why}: {meant}", if made == meant { made.past_tense } else { "{made.past_tense} (oops!)" }]
}

const payoff_key = "If both share, each gets {payoff(:share, :share)}. "
  + "If both cheat, each gets {payoff(:cheat, :cheat)}.\n"
  + "If only one cheats, it gets {payoff(:cheat, :share)} "
  + "and the other gets {payoff(:share, :cheat)}.\n"
  + "\"oops!\" is an accident, which turns a move into its opposite.\n"

// Lists one match round by round.
pub fn one_match(setup: Setup, generation: Generation, me: Size, other: Size) -> Text {
  my_name = goblin_name(setup, generation, me)
  their_name = goblin_name(setup, generation, other)
  my_rules = setup.cast[generation.goblins[me]]
  their_rules = setup.cast[generation.goblins[other]]
  rounds = rounds_between(setup, generation, me, other)

  var rows: List<List<Text>> = [["Round", "Rule", my_name, "Candy", "Rule", their_name, "Candy"]]
  for index, round in rounds {
    Round { memory, meant, made } = round
    var row: List<Text> = ["{index + 1}"]
    row.append(turn_cells(my_rules, memory, meant.mine, made.mine))
    row.push("{payoff(made.mine, made.theirs)}")
    row.append(turn_cells(their_rules, memory.mirrored(), meant.theirs, made.theirs))
    row.push("{payoff(made.theirs, made.mine)}")
    rows.push(row)
  }

  score = plain.score(rounds)
  rows.push(["Total", "", "", "{score.mine}", "", "", "{score.theirs}"])
  listing = unicode.format_table(rows, [:right, :left, :left, :right, :left, :left, :right])
  "Generation {generation.number}: {my_name} meets {their_name}\n\n{listing}\n{payoff_key}"
}
