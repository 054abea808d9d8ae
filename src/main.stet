// The command line. Only this module reads files or prints.
import cli
import cores
import io
import system
import terminal
import ./accidents
import ./candy
import ./cast
import ./chart
import ./contest
import ./fast
import ./founders { Wish }
import ./personality { Personality }
import ./replay
import ./scoreboard
import ./succession
import ./tables
import ./village { Setup }

// Will a village of goblins learn to share its candy? Each FILE holds personalities, and without
// any the starter goblins play.
data Options {
  goblins: Population = 200,           // how many goblins live in the village
  rounds: Count = 100,                 // rounds in each match
  generations: Count = 100,            // how many generations run, contest and history play
  accidents: accidents.Percent = 5.0,  // percentage of moves that go wrong
  // percentage of goblins who copy a richer one in each generation
  turnover: succession.Turnover = 3,
  seed: u64 = 1,        // another seed gives other accidents
  start: List<Wish>,    // start with N goblins of this personality
  with_starters: Bool,  // let the starter goblins join those of the files, and come first
  plain: Bool,          // play one match at a time, which is slower and gives the same results
  command: Command,
} where is_countable(goblins, rounds), "that many goblins and rounds make too much candy to count"

type Command =
  | run(files: List<cli.File>)  // chart the village's trust over the generations
  // play a village for each seed from --seed on, and say who won. To look into one, give run or
  // history the same files and options, with that village's --seed
  | contest(villages: Villages, files: List<cli.File>)
  | history(files: List<cli.File>)  // list each generation's trust, candy and personalities
  | standings(generation: Count, files: List<cli.File>)  // rank one generation's goblins
  | matches(generation: Count, goblin: Count, files: List<cli.File>)  // list one goblin's matches
  // show one match, round by round
  | replay(generation: Count, goblin: Count, other: Count, files: List<cli.File>)
  | starters  // print the starter goblins, and how to write your own

type Population = Int where it >= 2
type Count = Int where it >= 1

// There are more seeds than an Int can count.
type Villages { count: i128 } where count >= 1

Villages is Shown {
  fn text(self) -> Text { "{@count}" }
}

Villages is FromText {
  // This is also the message for a number that's too long to read, so it has to name --seed.
  misfit = "has to be a whole number, from 1 to as many as there are seeds from --seed on"

  fn read(text: Str) -> Villages? {
    count = i128.parse(text) catch _ { return none }
    if count < 1 { return none }
    Villages { count }
  }
}

Options is cli.Cli {
  accidents as "--accidents PERCENT",
  turnover as "--turnover PERCENT",
  start as "--start NAME=N",
  command as "COMMAND"
}

// Whether all of a generation's candy is sure to fit in a Size.
fn is_countable(goblins: Int, rounds: Int) -> Bool {
  most = goblins.checked_mul(goblins)?.checked_mul(rounds)?.checked_mul(candy.top_payoff)
  most is some(pieces) and Size.of(pieces) is not none
}

// Something that the user has to mend.
type Refused { message: Text }

fn Options.has_starters(self, files: [cli.File]) -> Bool { @with_starters or files.is_empty() }

fn Options.read_cast(self, files: [cli.File]) -> List<Personality> {
  var personalities = if @has_starters(files) { cast.starters() } else { List<Personality>() }
  for file in files {
    bytes = io.read(file.path()) catch e { fail Refused { message: "{e}" } }
    found = cast.parse(cast.decode(bytes), personalities) catch mistake {
      fail Refused { message: "{file.text()}, line {mistake.line}: {mistake.problem.advice}" }
    }

    if found.is_empty() {
      fail Refused { message: "{file.text()} has no goblins in it" }
    }

    personalities.append(found)
  }

  personalities
}

fn Options.setup(self, files: [cli.File]) -> Setup {
  claim if succeeds {
    result.founders.size == @goblins
      and (result.rounds, result.turnover, result.seed) == (@rounds, @turnover, @seed)
      and result.chance == accidents.chance_of(@accidents)
      and (result.engine == :plain) == @plain
  }

  // The starters come first, and don't make up for a file that has no goblins.
  claim if succeeds and @with_starters {
    result.cast.size >= cast.starters().size + files.size
      and result.cast[..cast.starters().size] == cast.starters()
  }

  claim if succeeds and files.is_empty() { result.cast == cast.starters() }

  core_count = if @plain { 1 } else { cores.count() }
  fast.wake_cores(@goblins, @rounds, core_count)

  personalities = @read_cast(files)
  first_goblins = founders.deal(personalities, @goblins, @start) catch refusal {
    fail Refused { message: refusal.advice() }
  }

  Setup {
    cast: personalities,
    founders: first_goblins,
    rounds: @rounds,
    chance: accidents.chance_of(@accidents),
    turnover: @turnover,
    seed: @seed,
    engine: if @plain { :plain } else { :fast },
    cores: core_count,
  }
}

// Turns a goblin's number, which starts at 1, into its index.
fn Options.goblin_index(self, number: Count) -> Size {
  if number > @goblins {
    fail Refused { message: "there's no goblin {number}, since the village has {@goblins}" }
  }

  number - 1
}

// Returns each --start as its goblin's file spells it, in the order of the cast.
fn Options.starts(self, personalities: [Personality]) -> List<Text> {
  wishes = @start.map(wish => {
    kind = founders.kind_named(personalities, wish.name) else panic("the wishes have been met")
    (kind, wish.count)
  })

  wishes.sorted().map(((kind, count)) => "{personalities[kind].name}={count}")
}

const starters_label = "the starters"

// Quotes a file's name if it could pass for another part of a heading.
fn file_label(name: Str) -> Text {
  could_mislead = name == starters_label or name.chars.any(c => c is ',' | ';' | '"')
  if could_mislead { "\"{name.replace(`"`, `""`)}\"" } else { name }
}

// Says where the personalities came from, in the order of the cast.
fn Options.sources_text(self, files: [cli.File]) -> Text {
  var names = files.map(file => file_label(file.text()))
  if @has_starters(files) { names.insert(0, starters_label) }
  names.join(", ")
}

// Says which village this is, so that a class can see that it's checking the one that it ran.
fn Options.heading(self, files: [cli.File], setup: Setup) -> Text {
  var sources = "Personalities: {@sources_text(files)}"
  if not @start.is_empty() {
    sources.add("; starting with {@starts(setup.cast).join(", ")}")
  }

  "{@goblins} goblins, {@rounds.with_noun("round", "rounds")} a match, {@accidents}% accidents, "
    + "{@turnover}% turnover, seed {@seed}\n"
    + "{system.unquoted_line(sources)}\n\n"  // A file's name may hold a line break.
}

// Returns what the command prints.
fn run(options: Options) -> Text {
  match options.command {
    :run(files) => {
      setup = options.setup(files)
      has_color = terminal.palette(:output) is not (:plain | :no_color)
      options.heading(files, setup)
        + chart.draw(setup, setup.history(options.generations), has_color)
    }
    :contest(villages, files) => {
      setup = options.setup(files)
      last_seed = contest.last_seed(setup.seed, villages.count) else fail Refused {
        message: "the last seed would pass {u64.max_value()}, so lower --seed or play fewer villages",
      }

      played = contest.play(setup, last_seed, options.generations)
      even_size = founders.next_even_size(setup.cast, options.goblins, options.start)
      options.heading(files, setup)
        + scoreboard.report(setup, played, options.generations, even_size)
    }
    :history(files) => {
      setup = options.setup(files)
      tables.history(setup, setup.history(options.generations))
    }
    :standings(number, files) => {
      setup = options.setup(files)
      options.heading(files, setup) + tables.standings(setup, setup.generation(number))
    }
    :matches(number, goblin, files) => {
      me = options.goblin_index(goblin)
      setup = options.setup(files)
      options.heading(files, setup) + replay.matches(setup, setup.generation(number), me)
    }
    :replay(number, goblin, other, files) => {
      (me, them) = (options.goblin_index(goblin), options.goblin_index(other))
      if me == them { fail Refused { message: "a goblin doesn't meet itself" } }
      setup = options.setup(files)
      options.heading(files, setup) + replay.one_match(setup, setup.generation(number), me, them)
    }
    :starters => cast.starter_text()
  }
}

// Returns the exit code.
fn print(output: Str) -> u8 {
  io.with_stdout(add => add(output)) catch e {
    return io.report(3, "goblins: the output is incomplete: {e}")
  }

  0
}

fn main() -> u8 {
  // The exit code is main's to choose, and says whether the output was all written.
  claim Exit.quit never called
  claim (result == 0) == io.with_stdout returned _
  claim (result == 3) == io.with_stdout failed _

  options = cli.read<Options>("goblins", prints_help: false) catch e {
    if e.reason == :help { return print(e.help.map(line => "{line}\n").join("")) }
    return cli.report(e)
  }

  output = run(options) catch refused {
    return io.report(2, "goblins: {system.unquoted_line(refused.message)}")
  }

  print(output)
}
