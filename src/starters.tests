// The `starters` command, and --with-starters.
import sim
import server/scenarios { CommandResult, run_command }
import ./candy
import ./cast
import ./helpers { expect_output, expect_refusal, on_a_machine, printed, write_goblins }
import ./personality

test "the starters are printed as a file that gives the same history" with scenarios {
  on_a_machine(() => {
    scenarios.write_file("saved", run_command("starters").stdout)
    options = "--goblins 10 --rounds 6 --generations 3"
    expect printed("history saved {options}") == printed("history {options}")
    expect printed("history --seed 2 {options}") != printed("history {options}")
  })
}

test "--with-starters lets my goblin meet the starters" with scenarios {
  on_a_machine(() => {
    write_goblins("mine.txt", [:peacemaker])
    expect_output("history mine.txt --with-starters --generations 5", [
      "Generation  Trust    Candy  Sunny  Grabber  Copycat  Patience  Grudge  Switcher  Sneak  Wary  Trickster  Peacemaker",
      "         1  46.4%  8446255     20       20       20        20      20        20     20    20         20          20",
      "         2  42.9%  8158469     14       26       20        20      20        20     20    20         20          20",
      "         3  39.8%  7894381      8       27       20        20      25        20     20    20         20          20",
      "         4  36.7%  7630394      2       27       20        20      26        20     20    25         20          20",
      "         5  34.7%  7454093      0       27       20        20      26        16     20    31         20          20",
    ])
  })
}

test "the starters come before every file, even one that's named before the option" with scenarios {
  on_a_machine(() => {
    write_goblins("zed.txt", [:zed])
    write_goblins("ann.txt", [:ann])
    command = "history zed.txt --with-starters ann.txt --goblins 21 --rounds 20 --generations 4 --turnover 10 --seed 7 --plain"
    expect_output(command, [
      "Generation  Trust  Candy  Sunny  Grabber  Copycat  Patience  Grudge  Switcher  Sneak  Wary  Trickster  Zed  Ann",
      "         1  46.7%  18048      2        2        2         2       2         2      2     2          2    2    1",
      "         2  33.3%  15591      0        4        2         2       3         2      2     2          2    1    1",
      "         3  26.8%  14133      0        5        2         2       4         1      2     3          1    0    1",
      "         4  26.5%  13640      0        5        2         3       6         0      1     3          0    0    1",
    ])
  })
}

test "with --with-starters, --start can name a starter" with scenarios {
  on_a_machine(() => {
    write_goblins("mine.txt", [:peacemaker])
    command = "history --with-starters mine.txt --start sunny=0 --start Peacemaker=5 --goblins 30 --generations 3"
    expect_output(command, [
      "Generation  Trust   Candy  Sunny  Grabber  Copycat  Patience  Grudge  Switcher  Sneak  Wary  Trickster  Peacemaker",
      "         1  41.0%  174595      0        4        3         3       3         3      3     3          3           5",
      "         2  39.1%  171398      0        4        3         3       3         2      3     4          3           5",
      "         3  37.6%  168281      0        4        3         3       3         1      3     5          3           5",
    ])
  })
}

test "with no files, --with-starters changes nothing" with scenarios {
  on_a_machine(() => {
    expect_output("standings 1 {each("--with-starters", "")} --goblins 9", [
      "9 goblins, 100 rounds a match, 5% accidents, 3% turnover, seed 1",
      "Personalities: the starters",
      "",
      "Place  Goblin       Candy  Copies",
      "    1  Grabber 2     1903",
      "    2  Grudge 5      1805",
      "    3  Wary 8        1749",
      "    4  Sneak 7       1721",
      "    5  Copycat 3     1600",
      "    6  Trickster 9   1573",
      "    7  Switcher 6    1519",
      "    8  Patience 4    1450",
      "    9  Sunny 1       1243  Grabber 2",
    ])
  })
}

test "a starter's name is only taken with --with-starters, even if --start gives it 0"
    with scenarios {
  on_a_machine(() => {
    scenarios.write_file(
      "mine.txt",
      "goblin Mine\n  otherwise: share\n\n# not so sunny\ngoblin SUNNY\n  otherwise: cheat\n",
    )
    expect_refusal(
      "history mine.txt --with-starters --start Sunny=0",
      "mine.txt, line 5: another goblin already has this name",
    )
    expect_output("history mine.txt --goblins 4 --rounds 10 --accidents 0 --generations 3", [
      "Generation  Trust  Candy  Mine  SUNNY",
      "         1  50.0%    280     2      2",
      "         2  25.0%    210     1      3",
      "         3   0.0%    120     0      4",
    ])
  })
}

test "the starters need room too, and don't make up for a file with no goblins" with scenarios {
  on_a_machine(() => {
    write_goblins("mine.txt", [:peacemaker])
    expect_refusal(
      "run mine.txt --with-starters --goblins 9",
      "there aren't enough goblins for every personality to have one, so raise --goblins",
    )

    scenarios.write_file("empty.txt", "# my goblin goes here\n")
    expect_refusal("contest 2 empty.txt --with-starters", "empty.txt has no goblins in it")
  })
}

// Few enough names that some are repeated. The last two are starters'.
table Name  | spelling: Str {
  ann       | "Ann"
  bo        | "Bo"
  cy        | "Cy"
  di        | "Di"
  ed        | "Ed"
  zoe       | "Zoë"
  sunny     | "sUNNY"
  trickster | "Trickster"
}

type Few = Int where 1 <= it <= 5

// Each goblin has a name and one rule.
type GoblinFile = List<(Name, personality.Clue, candy.Move)> where it.size <= 2
type GoblinFiles = List<GoblinFile> where it.size <= 3

// Returns the names of the files.
fn write_goblin_files(contents: GoblinFiles) -> List<Text> {
  var files = List<Text>()
  for at, content in contents {
    goblins = content.map(((name, clue, move)) => {
      "goblin {name.spelling}\n{cast.condition_text(:all_of([clue]))}: {move}\notherwise: share\n"
    })

    files.push("{at}.txt")
    scenarios.write_file(files[at], goblins.join(""))
  }

  files
}

test "--with-starters, wherever it stands, is like naming the saved starters first" (
  contents: GoblinFiles,
  start: (Name, Few)?,
  extra_goblins: Few,
  seed: u32,
  is_plain: Bool,
) with scenarios {
  on_a_machine(() => {
    scenarios.write_file("saved", run_command("starters").stdout)
    files = write_goblin_files(contents)
    command =
      sim.one_of(["run", "contest 2", "history", "standings 2", "matches 2 10", "replay 2 10 1"])

    var options: List<Text> = [
      "--goblins={9 + 2 * extra_goblins}",
      "--rounds=4",
      "--generations=3",
      "--accidents=20",
      "--turnover=20",
      "--seed={seed}",
    ]
    if start is some((name, count)) { options.push("--start={name.spelling}={count - 1}") }
    if is_plain { options.push("--plain") }

    var words = command.words().map(word => copy word) + files + options
    words.insert(Sim.below(words.size + 1), "--with-starters")
    saved = run_command("{command} saved {(files + options).join(" ")}")
    stdout = saved.stdout.replace("Personalities: saved", "Personalities: the starters")
    expect run_command(words.join(" ")) == CommandResult { ..saved, stdout }
  })
}
