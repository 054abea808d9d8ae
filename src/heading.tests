import shlex
import server/scenarios { run_command }
import ./helpers { expect_output, expect_refusal, on_a_machine, printed, write_goblins }

test "the heading names the files in their order, and not --plain or --generations" with scenarios {
  on_a_machine(() => {
    write_goblins("ann.txt", [:kind])
    write_goblins("bo.txt", [:mean, :echo])
    command = "standings 1 bo.txt ann.txt --goblins 3 --rounds 3 --accidents 0 --seed 7"
    expect_output(command + each("", " --plain --generations 5"), [
      "3 goblins, 3 rounds a match, 0% accidents, 3% turnover, seed 7",
      "Personalities: bo.txt, ann.txt",
      "",
      "Place  Goblin  Candy  Copies",
      "    1  Mean 1     22",
      "    2  Echo 2     11",
      "    3  Kind 3      9  Mean 1",
    ])
  })
}

test "the heading says when the starters play" with scenarios {
  on_a_machine(() => {
    command = "matches 1 2 --goblins 9 --rounds 1 --accidents 0 --turnover 0"
    expect_output(command, [
      "9 goblins, 1 round a match, 0% accidents, 0% turnover, seed 1",
      "Personalities: the starters",
      "",
      "Generation 1: the matches of Grabber 2",
      "",
      "Against      My candy  Their candy",
      "Sunny 1             5            0",
      "Copycat 3           5            0",
      "Patience 4          5            0",
      "Grudge 5            5            0",
      "Switcher 6          5            0",
      "Sneak 7             1            1",
      "Wary 8              1            1",
      "Trickster 9         5            0",
      "",
      "These add up to 32, and the village counted 32.",
    ])
  })
}

test "the heading gives each --start as the files spell and order them" with scenarios {
  on_a_machine(() => {
    write_goblins("ann.txt", [:kind])
    write_goblins("bo.txt", [:mean, :echo])
    command = "replay 1 1 4 ann.txt bo.txt --goblins 4 --rounds 2 --accidents 100 --start echo=3 --start KIND=0"
    expect_output(command, [
      "4 goblins, 2 rounds a match, 100% accidents, 3% turnover, seed 1",
      "Personalities: ann.txt, bo.txt; starting with Kind=0, Echo=3",
      "",
      "Generation 1: Mean 1 meets Echo 4",
      "",
      "Round  Rule              Mean 1          Candy  Rule              Echo 4           Candy",
      "    1  otherwise: cheat  shared (oops!)      0  otherwise: share  cheated (oops!)      5",
      "    2  otherwise: cheat  shared (oops!)      0  otherwise: share  cheated (oops!)      5",
      "Total                                        0                                        10",
      "",
      "If both share, each gets 3. If both cheat, each gets 1.",
      "If only one cheats, it gets 5 and the other gets 0.",
      "\"oops!\" is an accident, which turns a move into its opposite.",
    ])
  })
}

test "the chart follows the heading" with scenarios {
  on_a_machine(() => {
    write_goblins("ann.txt", [:kind])
    command = "run ann.txt --goblins 2 --rounds 1 --accidents 0 --generations 2 --start kind=2"
    expect_output(command, [
      "2 goblins, 1 round a match, 0% accidents, 3% turnover, seed 1",
      "Personalities: ann.txt; starting with Kind=2",
      "",
      "Trust (how many of the moves were shares)",
      "      100% │██████████████████████████████████████████████████│",
      "           │██████████████████████████████████████████████████│",
      "       80% │██████████████████████████████████████████████████│",
      "           │██████████████████████████████████████████████████│",
      "       60% │██████████████████████████████████████████████████│",
      "           │██████████████████████████████████████████████████│",
      "       40% │██████████████████████████████████████████████████│",
      "           │██████████████████████████████████████████████████│",
      "       20% │██████████████████████████████████████████████████│",
      "           │██████████████████████████████████████████████████│",
      "        0% └──────────────────────────────────────────────────┘",
      "Generation  1                                                2",
      "",
      "Personalities (how many goblins had each)",
      "      Kind │██████████████████████████████████████████████████│ 2 → 2",
      "",
      "Trust began at 100.0% and ended at 100.0%.",
      "It was lowest in generation 1 (100.0%), and highest in generation 1 (100.0%).",
    ])
  })
}

test "a history has no heading" with scenarios {
  on_a_machine(() => {
    write_goblins("ann.txt", [:kind])
    write_goblins("bo.txt", [:mean, :echo])
    command = "history ann.txt bo.txt --goblins 3 --rounds 3 --accidents 0 --generations 2"
    expect_output(command, [
      "Generation  Trust  Candy  Kind  Mean  Echo",
      "         1  55.6%     42     1     1     1",
      "         2  11.1%     24     0     2     1",
    ])
  })
}

// Returns the heading of a run, which each of the commands that check it has to have too.
fn shared_heading(arguments: [Text]) -> List<Text> {
  options = shlex.join(arguments)
  lines = printed("run --generations 1 {options}")
  expect lines.find("") == 2
  for check in ["standings 1", "matches 1 2", "replay 1 2 1", "contest 2 --generations 1"] {
    expect printed("{check} {options}")[..3] == lines[..3]
  }

  copy lines[..2]
}

test "with --with-starters, the heading names the starters before the files" with scenarios {
  on_a_machine(() => {
    write_goblins("kind", [:kind])
    write_goblins("bo.txt", [:mean, :echo])
    options: List<Text> = ["bo.txt", "--with-starters", "kind", "--goblins=12", "--rounds=1"]
    expect shared_heading(options + ["--start=echo=2", "--start=WARY=0"])[1]
      == "Personalities: the starters, bo.txt, kind; starting with Wary=0, Echo=2"
  })
}

test "leaving out a setting changes the heading" with scenarios {
  on_a_machine(() => {
    given: List<Text> = [
      "--goblins=9", "--rounds=2", "--accidents=5.000001", "--turnover=4", "--seed=7",
    ]
    forgotten = given[each(0..given.size)]
    expect shared_heading(given.filter(option => option != forgotten)) != shared_heading(given)
  })
}

test "leaving out any files and any --start changes the heading" with scenarios {
  on_a_machine(() => {
    write_goblins("kind", [:kind])
    file: Text = each("mine", "the starters", "mine, kind", "mine; starting with Sunny=1", "a\n\nb")
    scenarios.write_file(
      file,
      "goblin Sunny\notherwise: cheat\ngoblin Wary\notherwise: share\ngoblin Rest\notherwise: share",
    )
    optional: List<Text> = [file, "kind", "--start=wary=0", "--start=Sunny=1"]
    var headings = Set<List<Text>>()
    for choice in 0..1 << optional.size {
      var given: List<Text> = ["--goblins=12", "--rounds=1"]
      for at, argument in optional {
        if (choice >> at) & 1 == 1 { given.push(argument) }
      }

      // With only Kind in the village, either --start would be refused.
      if given.has("kind") and not given.has(file) and given.size > 3 { continue }
      expect headings.add(shared_heading(given))
    }
  })
}

test "leaving out --with-starters or a file changes the heading" with scenarios {
  on_a_machine(() => {
    file: Text = each("mine", "the starters", "the starters, mine")
    write_goblins(file, [:peacemaker])
    choices: List<List<Text>> = [[file, "--with-starters"], [file], ["--with-starters"]]
    headings = choices.map(given => shared_heading(given + ["--goblins=10", "--rounds=1"]))
    expect Set.of(headings).size == choices.size
  })
}

test "a file is named as it was typed, unless that would mislead" with scenarios {
  on_a_machine(() => {
    (typed, shown) = each(
      ("./Zoë's goblin v2.txt", "./Zoë's goblin v2.txt"),
      ("\{a\\b}", "\{a\\b}"),
      ("./Zoë's goblin, v2.txt", `"./Zoë's goblin, v2.txt"`),
      (`{"a\b"}`, `"{""a\b""}"`),
      ("a, b", `"a, b"`),
      ("a; starting with A=2", `"a; starting with A=2"`),
      ("the starters", "\"the starters\""),
      ("a\n\u{1b}[2J", "a\\x0a\\x1b[2J"),
      ("a,\nb", `"a,\x0ab"`),
    )

    write_goblins(typed.trim_prefix("./"), [:kind])
    expect printed("standings 1 --goblins 2 {shlex.join([typed])}")[1] == "Personalities: {shown}"
  })
}

test "one file can't pass for the starters and another file" with scenarios {
  on_a_machine(() => {
    write_goblins("the starters, a", [:kind, :mean])
    expect_output("standings 1 'the starters, a' --goblins 2 --rounds 3 --accidents 0", [
      "2 goblins, 3 rounds a match, 0% accidents, 3% turnover, seed 1",
      `Personalities: "the starters, a"`,
      "",
      "Place  Goblin  Candy  Copies",
      "    1  Mean 2     15",
      "    2  Kind 1      0  Mean 2",
    ])
  })
}

test "only the names that need it are quoted, and only in the heading" with scenarios {
  on_a_machine(() => {
    write_goblins("mean", [:mean])
    files: List<Text> = ["a;b.txt", `my "best".txt`, "Bo's goblin.txt"]
    write_goblins(files[0], [:kind])
    write_goblins(files[1], [:mean])
    write_goblins(files[2], [:echo])
    options = "--goblins 3 --rounds 3 --accidents 0 --start echo=1"
    expect_output("standings 1 {shlex.join(files)} {options}", [
      "3 goblins, 3 rounds a match, 0% accidents, 3% turnover, seed 1",
      `Personalities: "a;b.txt", "my ""best"".txt", Bo's goblin.txt; starting with Echo=1`,
      "",
      "Place  Goblin  Candy  Copies",
      "    1  Mean 2     22",
      "    2  Echo 3     11",
      "    3  Kind 1      9  Mean 2",
    ])
    expect_refusal(
      "standings 1 mean {shlex.join(files)}",
      `my "best".txt, line 1: another goblin already has this name`,
    )
  })
}

data Sources { has_starters: Bool = false, files: List<Text> = [], starts: Text? = none }

// Returns the name that `text` begins with, less any quotes, and what follows it.
fn cut_name(text: Str) -> (Text, Str) {
  if not text.starts_with(`"`) {
    end = min(text.find_or_end(','), text.find_or_end(';'))
    return (text[..end], text[end..])
  }

  var pieces = List<Text>(), rest = text
  while rest.strip_prefix(`"`) is some(inside) {
    (piece, after) = inside.cut('"')
    pieces.push(piece)
    rest = after else ""
  }

  (pieces.join(`"`), rest)
}

// Reads a heading's second line as a class would.
fn sources_in(line: Str) -> Sources {
  var sources = Sources {}, next = line.strip_prefix("Personalities: ")
  while next is some(text) {
    (name, rest) = cut_name(text)
    if name == "the starters" and not text.starts_with(`"`) {
      sources.has_starters = true
    } else {
      sources.files.push(name)
    }

    sources.starts = rest.strip_prefix("; starting with ").map(starts => copy starts)
    next = rest.strip_prefix(", ")
  }

  sources
}

// All that a heading is made of, so that a name can imitate any part of one.
table NamePart | spelling: Str {
  word         | "a"
  starters     | "the starters"
  next_file    | ", "
  start        | "; starting with G0=1"
  quote        | `"`
  comma        | ","
  semicolon    | ";"
  space        | " "
  backslash    | `\`
}

type FileName = List<NamePart> where 1 <= it.size <= 4
type FileNames = List<FileName> where 1 <= it.size <= 3

test "whatever the files are called, the heading reads back as what was asked for" (
  names: FileNames,
  has_starters: Bool,
  has_start: Bool,
) with scenarios {
  files = Set.of(names.map(parts => parts.map(part => part.spelling).join(""))).keys()
  count = if files.size == 1 and not has_starters { 12 } else { 1 }  // Alone, it has to have all.
  on_a_machine(() => {
    for at, file in files {
      scenarios.write_file(file, "goblin G{at}\n  otherwise: share\n")
    }

    var command = "standings 1 --goblins 12 --rounds 1 {shlex.join(files)}"
    if has_starters { command.add(" --with-starters") }
    if has_start { command.add(" --start G0={count}") }

    expect sources_in(run_command(command).stdout.lines()[1])
      == Sources { has_starters, files, starts: if has_start { "G0={count}" } else { none } }
  })
}
