import random
import ./accidents { Luck, chance_of }
import ./candy { Move }
import ./cast
import ./personality { Clue, Memory, Personality, Rule, possible_memories }

// The clues that describe all that a goblin remembers.
fn clues_of(memory: Memory) -> List<Clue> {
  var clues = List<Clue>()
  if memory.last is some(swap) {
    clues.push(Clue { who: :me, move: swap.mine, when: :last_round })
    clues.push(Clue { who: :them, move: swap.theirs, when: :last_round })
  }

  if memory.before_last is some(swap) {
    clues.push(Clue { who: :me, move: swap.mine, when: :two_rounds_ago })
    clues.push(Clue { who: :them, move: swap.theirs, when: :two_rounds_ago })
  }

  clues
}

// Returns a personality that has a random move for each memory, so that no two masks can be mixed
// up unnoticed.
fn random_personality(edit rng: random.Rng) -> Personality {
  var rules = List<Rule>()
  for memory in reverse possible_memories {
    rules.push(Rule { condition: :all_of(clues_of(memory)), move: Move.all[rng.below(2)] })
  }

  Personality { name: "Random", rules, otherwise: :share }
}

fn play(tournament: Tournament, cores: Cores) -> Ledger {
  var arena = Arena.new(tournament.cast, tournament.goblins.size, tournament.rounds, cores)
  arena.play(tournament)
}

fn expect_agreement(size: Size, rounds: Size, luck: Luck, cores: Cores = 3) {
  var rng = random.new(luck.seed), personalities = cast.starters()
  for _ in 0..8 { personalities.push(random_personality(edit rng)) }
  goblins: List<Size> = List.filled_by(size, _ => rng.below(personalities.size))
  tournament = Tournament { cast: personalities, goblins, rounds, luck }
  expected = plain.play(tournament)
  expect play(tournament, cores) == expected

  // This arena is planned for long matches, so that even a small village is split among the cores.
  // Other goblins use it first, with other luck.
  var arena = Arena.new(personalities, size, least_for_a_core, cores)
  others = goblins.reversed()
  other_luck = Luck { seed: 0, generation: 0, chance: 1 << 31 }
  _ = arena.play(Tournament { ..tournament, goblins: others, rounds: 9, luck: other_luck })
  expect arena.play(tournament) == expected
}

type Few = Int where 0 <= it <= 20

test "generated villages earn what they do in the plain version" (
  size: Few,
  rounds: Few,
  luck: Luck,
) {
  expect_agreement(size, rounds, luck)
}

type Cast = List<Personality> where 1 <= it.size <= 4
type Picks = List<u8> where it.size <= 40

test "generated personalities earn what they do in the plain version, on any number of cores" (
  personalities: Cast,
  picks: Picks,
  rounds: Few,
  luck: Luck,
  cores: Cores,
) {
  goblins: List<Size> = picks.map(pick => Int(pick) % personalities.size)
  tournament = Tournament { cast: personalities, goblins, rounds, luck }
  expect play(tournament, cores) == plain.play(tournament)
}

test "villages that end at each edge of a tile" {
  size = each(1, 2, 15, 16, 17, 18, 32, 33, 34, 47, 48, 49, 50, 65, 66)
  expect_agreement(size, 4, Luck { seed: u64(size), generation: 2, chance: chance_of(10.0) })
}

test "a village with more tiles than there are parts" {
  expect_agreement(276, 1, Luck { seed: 5, generation: 0, chance: 1 << 30 }, 16)
}

test "matches that end at each edge of a stretch" {
  chance = chance_of(each(0.0, 0.1, 5.0, 50.0, 100.0))
  rounds = each(119, 120, 121, 126, 127, 128, 240, 241, 254, 255, 300)
  expect_agreement(7, rounds, Luck { seed: 3, generation: 9, chance })
}

test "a roll that's tied to its last digit" {
  // Search for the chance that equals one move's roll, which isn't yet an accident.
  luck = Luck { seed: 4, generation: 0, chance: 0 }
  pair = accidents.Pair { host: 0, guest: 1 }
  var roll = 0
  for digit in reverse 0..32 {
    higher = roll + (1 << digit)
    if not Luck { ..luck, chance: higher }.has_accident(pair, 0, :host) { roll = higher }
  }

  expect_agreement(2, 1, Luck { ..luck, chance: roll + each(0, 1) })
}

test "matches that end at each round of a group that's counted together" {
  expect_agreement(5, each(0..=17), Luck { seed: 6, generation: 1, chance: chance_of(20.0) })
}

test "a tiny village has one part, a lesson has one for each core, and a large village has more" {
  expect [20, 200, 3000].map(goblins => part_count(tiles.count(goblins), 100, 4)) == [1, 4, 8]
}
