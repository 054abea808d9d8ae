import shlex
import server/scenarios { run_command }
import ./cast
import ./helpers { expect_refusal, on_a_machine, printed, write_goblins }

test "settings that make no sense are refused" with scenarios {
  on_a_machine(() => {
    write_goblins("kind", [:kind])
    expect_refusal("history --start Bob=1", "--start names Bob, but there's no such personality")
    for (option, message) in [
      ("--goblins 1", "at least 2"),
      ("--rounds 0", "at least 1"),
      ("--generations 0", "at least 1"),
      ("--accidents 100.5", "from 0 to 100"),
      ("--accidents nan", "--accidents"),
      ("--turnover 51", "from 0 to 50"),
      ("--goblins 4000000000", "too much candy"),
      ("--start Sunny", "as in Sunny=20"),
      ("--start =3", "as in Sunny=20"),
      ("--start Sunny=-1", "as in Sunny=20"),
      ("--start Sunny=few", "as in Sunny=20"),
      ("--start Sunny=1 --start sunny=2", "names sunny twice"),
      ("--start Sunny=201", "more goblins than --goblins allows"),
      ("kind --start Kind=199", "have to add up to --goblins"),
      ("--goblins 8", "aren't enough goblins"),
    ] {
      result = run_command("history {option}")
      expect result.exit_code == 2 and result.stdout == "" and result.stderr.contains(message)
      expect run_command("contest 2 {option}") == run_command("run {option}")
    }
  })
}

test "the number of villages is a whole number, at least 1" with scenarios {
  on_a_machine(() => {
    write_goblins("kind", [:kind])
    expect_refusal(
      "contest {each("0", "-1", "1.5", "few", "kind", "9".repeat(50))}",
      "VILLAGES has to be a whole number, from 1 to as many as there are seeds from --seed on (see --help)",
    )
  })
}

test "--start can't name a goblin twice, in any case" with scenarios {
  on_a_machine(() => {
    expect_refusal("standings 1 --start Sunny=1 --start sunny=2", "--start names sunny twice")
  })
}

test "--start can name a goblin that has = in its name" with scenarios {
  on_a_machine(() => {
    write_goblins("mean", [:mean])
    scenarios.write_file("happy", "goblin Happy=)\n  otherwise: share\n")
    options = "--goblins 4 --rounds 10 --accidents 0 --generations 1"
    expect printed("history happy mean {options} --start Happy=)=3")[1] == "1 75.0% 330 3 1"
  })
}

test "--start can name any goblin that a file can" with scenarios {
  on_a_machine(() => {
    write_goblins("mean", [:mean])
    symbols = List.filled_by(94, at => Char(u8(33 + at))) + "ë小🧌".char_list()
    for symbol in symbols.filter(symbol => symbol != '#') {
      file = "goblin {symbol}a{symbol}\n  otherwise: share\n"
      scenarios.write_file("odd", file)
      start = shlex.join(["--start={cast.parse(file)[0].name}=3"])
      options = "--goblins 4 --rounds 1 --accidents 0 --generations 1"
      expect printed("history odd mean {options} {start}")[1] == "1 75.0% 33 3 1"
    }
  })
}

// Returns the options that a command's help lists.
fn options_of(command: Str) -> Set<Text> {
  lines = printed("{command} --help").filter(line => line.starts_with("-"))
  Set.of(lines.map(line => copy line.cut(' ').0))
}

test "every option of a run is known to the commands that check it" with scenarios {
  on_a_machine(() => {
    expect options_of("run").has("--seed")
    command = each("contest", "history", "standings", "matches", "replay")
    expect options_of(command) == options_of("run")
  })
}

test "the help tells of a contest, and of how to look into one of its villages" with scenarios {
  on_a_machine(() => {
    help = printed(each("--help", "contest --help")).join(" ")
    expect help.contains("VILLAGES [FILES...]") and help.contains("that village's --seed")
  })
}

test "the help tells of --with-starters" with scenarios {
  on_a_machine(() => {
    expect options_of("").has("--with-starters") and options_of("run").has("--with-starters")
  })
}
