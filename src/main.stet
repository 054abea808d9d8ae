// Carries out the command that was asked for. Only this module prints.
import cli
import cores
import io
import system
import terminal
import ./accidents
import ./cast
import ./cast_files
import ./chart
import ./contest
import ./fast
import ./founders
import ./heading
import ./options { Options, Refused }
import ./replay
import ./scoreboard
import ./tables
import ./village { Setup }

// Reads the files, and returns the village that they and the options describe.
fn setup_for(options: Options, files: [cli.File]) -> Setup {
  claim if succeeds {
    result.founders.size == options.goblins
      and (result.rounds, result.turnover, result.seed)
        == (options.rounds, options.turnover, options.seed)
      and result.chance == accidents.chance_of(options.accidents)
      and (result.engine == :plain) == options.plain
  }

  // The starters come first, and don't make up for a file that has no goblins.
  claim if succeeds and options.with_starters {
    result.cast.size >= cast.starters().size + files.size
      and result.cast[..cast.starters().size] == cast.starters()
  }

  claim if succeeds and files.is_empty() { result.cast == cast.starters() }

  core_count = if options.plain { 1 } else { cores.count() }
  fast.wake_cores(options.goblins, options.rounds, core_count)

  personalities = cast_files.read_cast(options, files)
  first_goblins = founders.deal(personalities, options.goblins, options.start) catch refusal {
    fail Refused { message: refusal.advice() }
  }

  Setup {
    cast: personalities,
    founders: first_goblins,
    rounds: options.rounds,
    chance: accidents.chance_of(options.accidents),
    turnover: options.turnover,
    seed: options.seed,
    engine: if options.plain { :plain } else { :fast },
    cores: core_count,
  }
}

// Returns what the command prints.
fn output_of(options: Options) -> Text {
  match options.command {
    :run(files) => {
      setup = setup_for(options, files)
      has_color = terminal.palette(:output) is not (:plain | :no_color)
      heading.text(options, files, setup)
        + chart.draw(setup, setup.history(options.generations), has_color)
    }
    :contest(villages, files) => {
      setup = setup_for(options, files)
      last_seed = contest.last_seed(setup.seed, villages.count) else fail Refused {
        message: "the last seed would pass {u64.max_value()}, so lower --seed or play fewer villages",
      }

      played = contest.play(setup, last_seed, options.generations)
      even_size = founders.next_even_size(setup.cast, options.goblins, options.start)
      heading.text(options, files, setup)
        + scoreboard.report(setup, played, options.generations, even_size)
    }
    :history(files) => {
      setup = setup_for(options, files)
      tables.history(setup, setup.history(options.generations))
    }
    :standings(number, files) => {
      setup = setup_for(options, files)
      heading.text(options, files, setup) + tables.standings(setup, setup.generation(number))
    }
    :matches(number, goblin, files) => {
      me = options.goblin_index(goblin)
      setup = setup_for(options, files)
      heading.text(options, files, setup) + replay.matches(setup, setup.generation(number), me)
    }
    :replay(number, goblin, other, files) => {
      (me, them) = (options.goblin_index(goblin), options.goblin_index(other))
      if me == them { fail Refused { message: "a goblin doesn't meet itself" } }
      setup = setup_for(options, files)
      heading.text(options, files, setup)
        + replay.one_match(setup, setup.generation(number), me, them)
    }
    :starters => cast.starter_text()
  }
}

// Returns the exit code.
fn print(output: Str) -> u8 {
  io.with_stdout(add => add(output)) catch e {
    return io.report(3, "goblins: the output is incomplete: {e}")
  }

  0
}

fn main() -> u8 {
  // The exit code is main's to choose, and says whether the output was all written.
  claim Exit.quit never called
  claim (result == 0) == io.with_stdout returned _
  claim (result == 3) == io.with_stdout failed _

  options = cli.read<Options>("goblins", prints_help: false) catch e {
    if e.reason == :help { return print(e.help.map(line => "{line}\n").join("")) }
    return cli.report(e)
  }

  output = output_of(options) catch refused {
    return io.report(2, "goblins: {system.unquoted_line(refused.message)}")
  }

  print(output)
}
