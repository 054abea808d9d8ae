// Plays matches again with the plain version, so that a class can check the candy by hand.
import unicode
import ./accidents { Pair }
import ./candy { Move, payoff }
import ./cast
import ./personality { Memory, Personality }
import ./plain { Round, Score }
import ./rulebook { has_slipped, intention, match_candy, swap_seen }
import ./tables { goblin_name }
import ./village { Generation, Setup }

// Returns a match as `me` saw it, whichever of the two was its host.
fn rounds_between(setup: Setup, generation: Generation, me: Size, other: Size) -> List<Round> {
  require me != other, max(me, other) < generation.goblins.size
  spec counted = setup.tournament(generation.number, generation.goblins)
  claim result.size == setup.rounds
  claim every at, round in result { round.made == swap_seen(counted, me, other, at) }

  // It comes to what each of the two was paid for it.
  claim plain.score(result).mine == match_candy(counted, me, other)
  claim plain.score(result).theirs == match_candy(counted, other, me)

  // A rule is shown for what its goblin really remembered, and "oops!" for a real accident.
  claim every at, round in result {
    Round { memory, meant, made } = round
    memory == Memory { last: result.get(at - 1)?.made, before_last: result.get(at - 2)?.made }
      and meant.mine == intention(counted, me, memory)
      and meant.theirs == intention(counted, other, memory.mirrored())
      and (made.mine != meant.mine) == has_slipped(counted, me, other, at)
      and (made.theirs != meant.theirs) == has_slipped(counted, other, me, at)
  }

  tournament = setup.tournament(generation.number, generation.goblins)
  rounds = plain.play_match(tournament, Pair { host: min(me, other), guest: max(me, other) })
  if me < other { rounds } else { rounds.map(round => round.mirrored()) }
}

// Returns each goblin that `me` met, with the score of their match.
fn scores_of(setup: Setup, generation: Generation, me: Size) -> List<(Size, Score)> {
  require me < generation.goblins.size
  proved require setup.has_counted(generation)
  claim result.size == generation.goblins.size - 1
  claim every at, met in result {
    met.0 == if at < me { at } else { at + 1 }
  }

  claim result.sum(met => met.1.mine) == generation.ledger.candy[me]

  spec counted = setup.tournament(generation.number, generation.goblins)
  var scores = List<(Size, Score)>()
  for other in 0..generation.goblins.size {
    invariant scores.size == other - Int(me < other)
    invariant scores.sum(met => met.1.mine)
      == range_list(0, other).sum(earlier => match_candy(counted, me, earlier))

    if other == me { continue }
    scores.push((other, plain.score(rounds_between(setup, generation, me, other))))
  }

  scores
}

// Lists one goblin's matches, and sets their sum beside what the village counted.
pub fn matches(setup: Setup, generation: Generation, me: Size) -> Text {
  proved require setup.has_counted(generation)

  var rows: List<List<Text>> = [["Against", "My candy", "Their candy"]], total = 0
  for (other, score) in scores_of(setup, generation, me) {
    rows.push([goblin_name(setup, generation, other), "{score.mine}", "{score.theirs}"])
    total += score.mine
  }

  "Generation {generation.number}: the matches of {goblin_name(setup, generation, me)}\n\n"
    + unicode.format_table(rows, [:left, :right, :right])
    + "\nThese add up to {total}, and the village counted {generation.ledger.candy[me]}.\n"
}

// Returns the cells for the rule that a goblin followed, and the move that came of it.
fn turn_cells(personality: Personality, memory: Memory, meant: Move, made: Move) -> List<Text> {
  why: Text = match personality.rule_for(memory) {
    some(rule) => cast.condition_text(rule.condition)
    none => "otherwise"
  }

  ["{why}: {meant}", if made == meant { made.past_tense } else { "{made.past_tense} (oops!)" }]
}

const payoff_key = "If both share, each gets {payoff(:share, :share)}. "
  + "If both cheat, each gets {payoff(:cheat, :cheat)}.\n"
  + "If only one cheats, it gets {payoff(:cheat, :share)} "
  + "and the other gets {payoff(:share, :cheat)}.\n"
  + "\"oops!\" is an accident, which turns a move into its opposite.\n"

// Lists one match round by round.
pub fn one_match(setup: Setup, generation: Generation, me: Size, other: Size) -> Text {
  my_name = goblin_name(setup, generation, me)
  their_name = goblin_name(setup, generation, other)
  my_rules = setup.cast[generation.goblins[me]]
  their_rules = setup.cast[generation.goblins[other]]
  rounds = rounds_between(setup, generation, me, other)

  var rows: List<List<Text>> = [["Round", "Rule", my_name, "Candy", "Rule", their_name, "Candy"]]
  for index, round in rounds {
    Round { memory, meant, made } = round
    var row: List<Text> = ["{index + 1}"]
    row.append(turn_cells(my_rules, memory, meant.mine, made.mine))
    row.push("{payoff(made.mine, made.theirs)}")
    row.append(turn_cells(their_rules, memory.mirrored(), meant.theirs, made.theirs))
    row.push("{payoff(made.theirs, made.mine)}")
    rows.push(row)
  }

  score = plain.score(rounds)
  rows.push(["Total", "", "", "{score.mine}", "", "", "{score.theirs}"])
  listing = unicode.format_table(rows, [:right, :left, :left, :right, :left, :left, :right])
  "Generation {generation.number}: {my_name} meets {their_name}\n\n{listing}\n{payoff_key}"
}
