import server/scenarios { run_command }
import ./helpers {
  below_heading, expect_output, expect_refusal, on_a_machine, printed, write_goblins,
}
import ./succession

test "a contest gives each seed's trust and winner" with scenarios {
  on_a_machine(() => {
    write_goblins("ann.txt", [:kind])
    write_goblins("bo.txt", [:mean, :echo])
    options = "--goblins 3 --rounds 3 --generations 3 --accidents 0 --seed 9"
    expect below_heading("contest 2 ann.txt bo.txt {options}")[..7] == [
      "2 villages of 3 generations",
      "",
      "Seed Trust Winner",
      "9 0.0% Mean",
      "10 0.0% Mean",
      "",
      "Trust ended high in 0, mixed in 0 and low in 2.",
    ]
  })
}

test "a contest refuses what a run does, in its words, even if the seeds run out" with scenarios {
  on_a_machine(() => {
    write_goblins("kind", [:kind])
    scenarios.write_file("blank", "# to do\n")
    write_goblins("typo", [:typo])
    mistake = each("lost", "kind blank", "kind kind", "kind typo", "--start Bob=1", "--sead 1")
    options = "{mistake} --seed {each(1, u64.max_value())}"
    refusal = run_command("run {options}")
    expect refusal.exit_code == 2 and run_command("contest 2 {options}") == refusal
  })
}

test "a contest is refused if its seeds would run out" with scenarios {
  on_a_machine(() => {
    arguments = each(
      "3 --seed 18446744073709551614",
      "2 --seed 18446744073709551615",
      "18446744073709551615 --seed 2",
      "18446744073709551617 --seed 0",
      "{i128.max_value()} --seed 2",
    )

    expect_refusal(
      "contest {arguments}",
      "the last seed would pass 18446744073709551615, so lower --seed or play fewer villages",
    )
  })
}

test "in the league, dying out later is worth more" with scenarios {
  on_a_machine(() => {
    write_goblins("class.txt", [:kind, :mean, :echo])
    command = "contest 2 class.txt --goblins 3 --rounds 3 --generations 3 --accidents 0"
    expect_output(command, [
      "3 goblins, 3 rounds a match, 0% accidents, 3% turnover, seed 1",
      "Personalities: class.txt",
      "",
      "2 villages of 3 generations",
      "",
      "Seed  Trust  Winner",
      "   1   0.0%  Mean",
      "   2   0.0%  Mean",
      "",
      "Trust ended high in 0, mixed in 0 and low in 2.",
      "",
      "Place  Personality  Points  Wins  Survived  Began  Ended  Lasted",
      "    1  Mean              8     2         2      1      3       3",
      "    2  Echo              4     0         0      1      0       2",
      "    3  Kind              0     0         0      1      0       1",
    ])
  })
}

test "joint winners and equal points come in the order written" with scenarios {
  on_a_machine(() => {
    write_goblins("class.txt", [:sweet, :mean, :kind, :grim, :echo])
    command = "contest 1 class.txt --goblins 5 --rounds 1 --generations 1 --accidents 0"
    expect_output(command, [
      "5 goblins, 1 round a match, 0% accidents, 3% turnover, seed 1",
      "Personalities: class.txt",
      "",
      "1 village of 1 generation",
      "",
      "Seed  Trust  Winner",
      "   1  60.0%  Sweet, Mean, Kind, Grim, Echo",
      "",
      "Trust ended high in 1, mixed in 0 and low in 0.",
      "",
      "Place  Personality  Points  Wins  Survived  Began  Ended  Lasted",
      "    1  Sweet             4     1         1      1      1       1",
      "    1  Mean              4     1         1      1      1       1",
      "    1  Kind              4     1         1      1      1       1",
      "    1  Grim              4     1         1      1      1       1",
      "    1  Echo              4     1         1      1      1       1",
    ])
  })
}

test "a contest may end on the last seed, and a shared place uses up the next" with scenarios {
  on_a_machine(() => {
    write_goblins("class.txt", [:sweet, :mean, :kind, :grim])
    command = "contest 2 class.txt --goblins 10 --rounds 2 --generations 2 --accidents 0 --turnover 0 --seed 18446744073709551614 --start Mean=3 --start Grim=3"
    expect_output(command, [
      "10 goblins, 2 rounds a match, 0% accidents, 0% turnover, seed 18446744073709551614",
      "Personalities: class.txt; starting with Mean=3, Grim=3",
      "",
      "2 villages of 2 generations",
      "",
      "                Seed  Trust  Winner",
      "18446744073709551614  40.0%  Mean, Grim",
      "18446744073709551615  40.0%  Mean, Grim",
      "",
      "Trust ended high in 0, mixed in 2 and low in 0.",
      "",
      "Place  Personality  Points  Wins  Survived  Began  Ended  Lasted",
      "    1  Mean             10     2         2      3      3       2",
      "    1  Grim             10     2         2      3      3       2",
      "    3  Sweet             2     0         2      2      2       2",
      "    3  Kind              2     0         2      2      2       2",
    ])
  })
}

test "a personality that's alone wins, and trust that's printed as 60.0% is high" with scenarios {
  on_a_machine(() => {
    write_goblins("class.txt", [:kind])
    command =
      "contest 1 class.txt --goblins 2 --rounds 1001 --generations 1 --accidents 40 --seed 19"
    expect_output(command, [
      "2 goblins, 1,001 rounds a match, 40% accidents, 3% turnover, seed 19",
      "Personalities: class.txt",
      "",
      "1 village of 1 generation",
      "",
      "Seed  Trust  Winner",
      "  19  60.0%  Kind",
      "",
      "Trust ended high in 1, mixed in 0 and low in 0.",
      "",
      "Place  Personality  Points  Wins  Survived  Began  Ended  Lasted",
      "    1  Kind              0     1         1      2      2       1",
    ])
  })
}

test "a contest's size has commas, and its other numbers have none" with scenarios {
  on_a_machine(() => {
    write_goblins("kind", [:kind])
    write_goblins("mean", [:mean])
    options = "kind mean --goblins 2 --rounds 1 --accidents 0 --turnover 0 --plain"
    many = below_heading("contest 1000 {options} --generations 1")
    expect many[0] == "1,000 villages of 1 generation"
    expect many[1002..] == [
      "1000 50.0% Kind, Mean",
      "",
      "Trust ended high in 0, mixed in 1000 and low in 0.",
      "",
      "Place Personality Points Wins Survived Began Ended Lasted",
      "1 Kind 1000 1000 1000 1 1 1",
      "1 Mean 1000 1000 1000 1 1 1",
    ]

    long = below_heading("contest 1 {options} --generations 1000")
    expect long[0] == "1 village of 1,000 generations" and long.last() == "1 Mean 1 1 1 1 1 1000"
  })
}

test "--start can keep a personality out of a contest, and counts towards an even start"
    with scenarios {
  on_a_machine(() => {
    write_goblins("class.txt", [:sweet, :mean, :kind, :grim, :echo])
    command = "contest 4 class.txt --goblins 12 --rounds 6 --generations 5 --accidents 20 --turnover 10 --seed 8 --start sweet=0 --start ECHO=5 --plain"
    expect_output(command, [
      "12 goblins, 6 rounds a match, 20% accidents, 10% turnover, seed 8",
      "Personalities: class.txt; starting with Sweet=0, Echo=5",
      "",
      "4 villages of 5 generations",
      "",
      "Seed  Trust  Winner",
      "   8  19.8%  Mean",
      "   9  21.7%  Mean, Grim",
      "  10  18.1%  Mean",
      "  11  17.3%  Mean, Grim",
      "",
      "Trust ended high in 0, mixed in 0 and low in 4.",
      "",
      "Place  Personality  Points  Wins  Survived  Began  Ended  Lasted",
      "    1  Mean             22     4         4      3   5-10       5",
      "    2  Grim             18     2         4      2    2-6       5",
      "    3  Echo              8     0         1      5    0-2     4-5",
      "    4  Kind              0     0         0      2      0     1-2",
      "",
      "Some began with an extra goblin. For an even start, use --goblins 14.",
    ])
  })
}

// What a class could work out by hand from a village's `history`. `counts` has each starter's
// column, from the first generation to the last.
type Worksheet { seed: Int, trust: Text, counts: Map<Text, List<Int>> }

fn number_in(word: Str) -> Int { word.to_int() else panic("{word} isn't a number") }

fn worksheet(options: Str, seed: Int) -> Worksheet {
  lines =
    printed("history {options} --seed {seed}").map(line => line.words().map(word => copy word))
  var counts = Map<Text, List<Int>>()
  for column in 3..lines[0].size {
    numbers = lines[1..].map(line => number_in(line[column]))
    if numbers[0] > 0 { counts[lines[0][column]] = numbers }
  }

  Worksheet { seed, trust: lines[lines.size - 1][1], counts }
}

// Its goblins at the end, and its generations alive. Of two such pairs, the greater is ahead.
fn Worksheet.merit(self, name: Str) -> (Int, Int) {
  column = @counts.get(name) else panic("{name} takes part in every village")
  (column[column.size - 1], column.count(goblins => goblins > 0))
}

fn Worksheet.winners(self) -> List<Text> {
  best = @counts.keys().map(name => @merit(name)).max()
  @counts.keys().filter(name => @merit(name) == best)
}

fn Worksheet.points(self, name: Str) -> Int {
  others = @counts.keys().filter(other => other != name).map(other => @merit(other))
  2 * others.count(merit => merit < @merit(name)) + others.count(merit => merit == @merit(name))
}

fn range_of(numbers: [Int]) -> Text {
  var ends: List<Text> = [0, numbers.size - 1][..].map(at => "{numbers.sorted()[at]}")
  ends.dedup()
  ends.join("-")
}

fn league_by_hand(sheets: [Worksheet]) -> List<Text> {
  totals = Map.of(sheets[0].counts.keys(), name => (name, sheets.sum(sheet => sheet.points(name))))
  var lines = List<Text>()
  for place in 1..=totals.size {
    for name, points in totals {
      if totals.count((_, other) => other > points) != place - 1 { continue }
      ended = sheets.map(sheet => sheet.merit(name).0)
      lasted = sheets.map(sheet => sheet.merit(name).1)
      wins = sheets.count(sheet => sheet.winners().has(name))
      began = (sheets[0].counts.get(name) else panic("it takes part"))[0]
      lines.push(
        "{place} {name} {points} {wins} {ended.count(goblins => goblins > 0)} {began} "
          + "{range_of(ended)} {range_of(lasted)}"
      )
    }
  }

  lines
}

type Few = Int where 1 <= it <= 5

test "a contest is what a class would work out from each seed's history" (
  villages: Few,
  generations: Few,
  extra_goblins: Few,
  turnover: succession.Turnover,
  first_seed: u32,
  is_plain: Bool,
) with scenarios {
  on_a_machine(() => {
    options = "--goblins {9 + extra_goblins} --rounds 4 --accidents 20 --turnover {turnover} "
      + "--generations {generations} --start Grabber=0 --start Wary=2"
    sheets = List.filled_by(villages, at => worksheet(options, first_seed + at))
    engine = if is_plain { "--plain" } else { "" }
    lines = below_heading("contest {villages} {options} --seed {first_seed} {engine}")
    parts = lines.split_where(line => line.is_empty()).map(part => copy part)

    expect parts[1][1..]
      == sheets.map(sheet => "{sheet.seed} {sheet.trust} {sheet.winners().join(", ")}")

    tenths = sheets.map(sheet => number_in(sheet.trust.replace(".", "").trim_suffix("%")))
    (high, low) = (tenths.count(trust => trust >= 600), tenths.count(trust => trust < 400))
    expect parts[2]
      == ["Trust ended high in {high}, mixed in {villages - high - low} and low in {low}."]
    expect parts[3][1..] == league_by_hand(sheets)
  })
}
