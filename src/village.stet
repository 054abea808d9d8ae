// A village over its generations. Nothing is stored between runs, since any generation can be
// reached again from the setup.
import ./accidents { Chance, Luck }
import ./fast { Arena, Cores }
import ./personality { Personality }
import ./plain { Ledger, Tournament }
import ./succession { Turnover }

pub type Engine = fast | plain

// All that a history depends on. The engine and the cores only change how long it takes.
pub data Setup {
  cast: List<Personality>,
  founders: List<Size>,  // the first generation's personalities, as indexes into the cast
  rounds: Size,
  chance: Chance,
  turnover: Turnover,
  seed: u64,
  engine: Engine = :fast,
  cores: Cores = 1,
}

// A generation that has played its tournament. The first is number 1.
pub data Generation { number: Size, goblins: List<Size>, ledger: Ledger }

pub fn Setup.tournament(self, number: Size, goblins: [Size]) -> Tournament {
  luck = Luck { seed: @seed, generation: number, chance: @chance }
  Tournament { cast: @cast, goblins, rounds: @rounds, luck }
}

pub fn Setup.ranking(self, generation: Generation) -> List<Size> {
  succession.rank(generation.ledger.candy, @seed, generation.number)
}

fn Setup.play(self, edit arena: Arena, number: Size, take goblins: List<Size>) -> Generation
    uses nothing {
  proved require arena.is_for(@cast)
  claim arena.is_for(@cast)

  tournament = @tournament(number, goblins)
  ledger = match @engine {
    :fast => arena.play(tournament)
    :plain => plain.play(tournament)
  }

  Generation { number, goblins, ledger }
}

fn Setup.after(self, edit arena: Arena, parents: Generation) -> Generation uses nothing {
  proved require arena.is_for(@cast)
  claim arena.is_for(@cast)

  goblins = succession.pass_on(parents.goblins, parents.ledger.candy, @ranking(parents), @turnover)
  @play(edit arena, parents.number + 1, goblins)
}

// Plays up to the generation with this number and returns it, showing each one to `visit`.
fn Setup.play_through(self, last: Int, visit: fn(Generation)) -> Generation {
  require last >= 1

  var arena = Arena.new(@cast, @founders.size, @rounds, @cores)
  var generation = @play(edit arena, 1, @founders)
  visit(generation)
  while generation.number < last {
    generation = @after(edit arena, generation)
    visit(generation)
  }

  generation
}

pub fn Setup.generation(self, number: Int) -> Generation uses nothing {
  @play_through(number, _ => {})
}

// What the history keeps of a generation. `counts` has the number of goblins of each personality.
pub data Census { counts: List<Int>, candy: Int, shares: Int, moves: Int }

// Trust is the percentage of the moves made that were shares.
pub fn Census.trust(self) -> F64 { 100.0 * F64(@shares) / F64(@moves) }

fn Setup.census(self, generation: Generation) -> Census {
  var counts = List.filled(@cast.size, 0)
  for kind in generation.goblins { counts[kind] += 1 }
  size = generation.goblins.size
  Census {
    counts,
    candy: generation.ledger.candy.sum(),
    shares: generation.ledger.shares,
    moves: size * (size - 1) * @rounds,
  }
}

pub fn Setup.history(self, generations: Int) -> List<Census> uses nothing {
  var history = List<Census>()
  _ = @play_through(generations, generation => history.push(@census(generation)))
  history
}
