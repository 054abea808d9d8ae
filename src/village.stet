// A village over its generations. Nothing is stored between runs, since any generation can be
// reached again from the setup.
part proofs/village

import ./accidents { Chance, Luck }
import ./fast { Arena, Cores }
import ./personality { Personality }
import ./plain
import ./rulebook { Ledger, Tournament, is_the_ledger }
import ./succession { Turnover }

pub type Engine = fast | plain

// All that a history depends on. The engine and the cores only change how long it takes.
pub data Setup {
  cast: List<Personality>,
  founders: List<Size>,  // the first generation's personalities, as indexes into the cast
  rounds: Size,
  chance: Chance,
  turnover: Turnover,
  seed: u64,
  engine: Engine = :fast,
  cores: Cores = 1,
}

// A generation that has played its tournament. The first is number 1.
pub data Generation { number: Size, goblins: List<Size>, ledger: Ledger }

pub fn Setup.tournament(self, number: Size, goblins: [Size]) -> Tournament {
  luck = Luck { seed: @seed, generation: number, chance: @chance }
  Tournament { cast: @cast, goblins, rounds: @rounds, luck }
}

// Whether a generation's ledger is the rulebook's.
pub spec fn Setup.has_counted(self, generation: Generation) -> Bool {
  (every kind in generation.goblins { kind < @cast.size })
    and is_the_ledger(@tournament(generation.number, generation.goblins), generation.ledger)
}

// Whether these goblins are the ones who come after `parents`.
spec fn are_heirs(goblins: [Size], parents: Generation, seed: u64, turnover: Turnover) -> Bool {
  opaque

  candy = parents.ledger.candy
  if goblins.size != parents.goblins.size or goblins.size != candy.size { return false }
  if not (succession.rank(candy, seed, parents.number) returns _) { return false }

  ranking = succession.rank(candy, seed, parents.number)
  succession.pass_on(parents.goblins, candy, ranking, turnover) returns _
    and succession.pass_on(parents.goblins, candy, ranking, turnover) == goblins
}

// Whether this is the village's generation with this number. The engine and the cores play no part.
pub spec fn Setup.has_generation(self, number: Int, generation: Generation) -> Bool {
  decreases number

  generation.number == number
    and generation.goblins.size == @founders.size
    and @has_counted(generation)
    and if number <= 1 {
      generation.goblins == @founders
    } else {
      any parents: Generation {
        @has_generation(number - 1, parents)
          and are_heirs(generation.goblins, parents, @seed, @turnover)
      }
    }
}

pub fn Setup.ranking(self, generation: Generation) -> List<Size> {
  succession.rank(generation.ledger.candy, @seed, generation.number)
}

fn Setup.play(self, edit arena: Arena, number: Size, take goblins: List<Size>) -> Generation
    uses nothing {
  proved require arena.is_for(@cast)
  claim arena.is_for(@cast)
  claim result.number == number and result.goblins == goblins and @has_counted(result)

  // The engines' answers are the same, so no test could tell if the wrong one played.
  claim if @engine == :plain { Arena.play never called } else { plain.play never called }

  tournament = @tournament(number, goblins)
  ledger = match @engine {
    :fast => arena.play(tournament)
    :plain => plain.play(tournament)
  }

  Generation { number, goblins, ledger }
}

fn Setup.after(self, edit arena: Arena, parents: Generation) -> Generation uses nothing {
  proved require arena.is_for(@cast)
  proved require parents.number >= 1 and @has_generation(parents.number, parents)
  claim arena.is_for(@cast) and @has_generation(parents.number + 1, result)

  goblins = succession.pass_on(parents.goblins, parents.ledger.candy, @ranking(parents), @turnover)

  @play(edit arena, parents.number + 1, goblins)
}

// Plays up to the generation with this number and returns it, showing each one to `visit`.
fn Setup.play_through(self, last: Int, visit: fn(Generation)) -> Generation {
  require last >= 1

  var arena = Arena.new(@cast, @founders.size, @rounds, @cores)
  var generation = @play(edit arena, 1, @founders)
  visit(generation)
  while generation.number < last {
    // Each generation comes of the one before, back to the founders.
    invariant @has_generation(generation.number, generation)

    generation = @after(edit arena, generation)
    visit(generation)
  }

  generation
}

pub fn Setup.generation(self, number: Int) -> Generation uses nothing {
  claim @has_generation(number, result)

  @play_through(number, _ => {})
}

// What the history keeps of a generation. `counts` has the number of goblins of each personality.
pub data Census { counts: List<Int>, candy: Int, shares: Int, moves: Int }

spec fn is_census_of(census: Census, generation: Generation, kinds: Int, rounds: Int) -> Bool {
  size = generation.goblins.size
  census.counts.size == kinds
    and (every kind, count in census.counts { count == generation.goblins.count_of(kind) })
    and census.candy == generation.ledger.candy.sum()
    and census.shares == generation.ledger.shares
    and census.moves == size * (size - 1) * rounds
}

spec fn Setup.has_census(self, number: Int, census: Census) -> Bool {
  any generation: Generation {
    @has_generation(number, generation) and is_census_of(census, generation, @cast.size, @rounds)
  }
}

fn Setup.census(self, generation: Generation) -> Census {
  claim is_census_of(result, generation, @cast.size, @rounds)

  var counts = List.filled(@cast.size, 0)
  for kind in generation.goblins { counts[kind] += 1 }
  size = generation.goblins.size
  Census {
    counts,
    candy: generation.ledger.candy.sum(),
    shares: generation.ledger.shares,
    moves: size * (size - 1) * @rounds,
  }
}

pub fn Setup.history(self, generations: Int) -> List<Census> uses nothing {
  claim result.size == generations
  claim every at, census in result { @has_census(at + 1, census) }

  var history = List<Census>()
  _ = @play_through(generations, generation => history.push(@census(generation)))

  history
}

// Whether two setups differ in nothing but their engines and cores.
pub spec fn are_alike(setup: Setup, other: Setup) -> Bool {
  other == Setup { ..setup, engine: other.engine, cores: other.cores }
}

// The same personalities, settings and seed give the same history, on either engine and any number
// of cores.
pub proof fn histories_agree(setup: Setup, other: Setup, generations: Size) {
  require are_alike(setup, other)
  require setup.history(generations) returns _, other.history(generations) returns _
  claim setup.history(generations) == other.history(generations)

  (a, b) = (setup.history(generations), other.history(generations))
  prove every at in 0..generations { a[at] == b[at] } by {
    one_census(setup, other, at + 1, a[at], b[at])
  }
}

// They agree on each goblin's personality and candy too.
pub proof fn generations_agree(setup: Setup, other: Setup, number: Size) {
  require are_alike(setup, other)
  require setup.generation(number) returns _, other.generation(number) returns _
  claim setup.generation(number) == other.generation(number)

  one_generation(setup, other, number, setup.generation(number), other.generation(number))
}

// A generation that's reached again, for its standings or a replay, is the one in the history.
pub proof fn generation_is_in_history(setup: Setup, generations: Size, number: Size) {
  require 1 <= number <= generations
  require setup.history(generations) returns _, setup.generation(number) returns _

  again = setup.generation(number)
  claim is_census_of(setup.history(generations)[number - 1], again, setup.cast.size, setup.rounds)

  prove every first: Generation {
    if setup.has_generation(number, first) { first == again }
  } by {
    one_generation(setup, setup, number, first, again)
  }
}
