fn village(chance: accidents.Chance, seed: u64, rounds: Size) -> Setup {
  founders: List<Size> = List.filled_by(9, goblin => goblin)
  Setup { cast: cast.starters(), founders, rounds, chance, turnover: 20, seed }
}

test "a replay shows each goblin's rule, move and candy" {
  setup = village(1 << 32, 1, 3)
  expect one_match(setup, setup.generation(1), 2, 0).lines() == [
    "Generation 1: Copycat 3 meets Sunny 1",
    "",
    "Round  Rule                    Copycat 3        Candy  Rule              Sunny 1          Candy",
    "    1  otherwise: share        cheated (oops!)      1  otherwise: share  cheated (oops!)      1",
    "    2  if they cheated: cheat  shared (oops!)       0  otherwise: share  cheated (oops!)      5",
    "    3  if they cheated: cheat  shared (oops!)       0  otherwise: share  cheated (oops!)      5",
    "Total                                               1                                        11",
    "",
    "If both share, each gets 3. If both cheat, each gets 1.",
    "If only one cheats, it gets 5 and the other gets 0.",
    "\"oops!\" is an accident, which turns a move into its opposite.",
  ]
}

// Returns the cells of a table's rows, without the headings above them.
fn cells(page: Str, row_count: Size) -> List<List<Text>> {
  page.lines()[3..3 + row_count].map(line => {
    line.split_text("  ").filter(cell => not cell.is_blank()).map(cell => copy cell.trim())
  })
}

// Does what a class would: reads the printed moves of one side, and works out the candy.
fn checked_candy(rows: [List<Text>], mine: Size, theirs: Size) -> Int {
  rows.sum(row => {
    i_cheated = row[mine].starts_with("cheated")
    expect (row[mine - 1].ends_with("cheat") != i_cheated) == row[mine].ends_with("(oops!)")
    they_cheated = row[theirs].starts_with("cheated")
    earned = if they_cheated { Int(i_cheated) } else if i_cheated { 5 } else { 3 }
    expect row[mine + 1] == "{earned}"
    earned
  })
}

type Goblin = Int where 0 <= it < 9

test "the printed moves account for all of a goblin's candy" (
  chance: accidents.Chance,
  seed: u64,
  me: Goblin,
) {
  setup = village(chance, seed, 6)
  generation = setup.generation(3)
  listing = matches(setup, generation, me)
  var total = 0
  for index, listed in cells(listing, 8) {
    other = if index < me { index } else { index + 1 }
    rows = cells(one_match(setup, generation, me, other), 6)
    mine = checked_candy(rows, 2, 5)
    expect listed
      == [goblin_name(setup, generation, other), "{mine}", "{checked_candy(rows, 5, 2)}"]
    total += mine
  }

  expect total == generation.ledger.candy[me]
  expect listing.ends_with("These add up to {total}, and the village counted {total}.\n")
}

test "a match is printed with the same rules and moves from either side" (
  seed: u64,
  me: Goblin,
  other: Goblin,
) {
  if me == other { return }
  setup = village(1 << 30, seed, 6)
  generation = setup.generation(2)
  theirs = cells(one_match(setup, generation, other, me), 6)
  expect cells(one_match(setup, generation, me, other), 6)
    == theirs.map(row => row[..1] + row[4..] + row[1..4])
}
