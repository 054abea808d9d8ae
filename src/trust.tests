import server/scenarios
import ./helpers { expect_output, on_a_machine, printed, write_goblins }

test "trust is only printed as none or all if that's exact" {
  shown = [0, 1, 5000, 9999, 10_000].map(shares => {
    text(Census { counts: [], candy: 0, shares, moves: 10_000 })
  })

  expect shown == ["0.0%", "0.1%", "50.0%", "99.9%", "100.0%"]
}

test "trust is high or low by its printed figure" {
  (shares, figure, expected) = each(
    (0, "0.0%", Level.low),
    (3994, "39.9%", Level.low),
    (3995, "40.0%", Level.mixed),
    (3996, "40.0%", Level.mixed),
    (5994, "59.9%", Level.mixed),
    (5995, "60.0%", Level.high),
    (5996, "60.0%", Level.high),
    (10_000, "100.0%", Level.high),
  )

  census = Census { counts: [], candy: 0, shares, moves: 10_000 }
  expect text(census) == figure and printed_level(census) == expected
}

test "trust that's exactly halfway is rounded up, and just under that down" with scenarios {
  on_a_machine(() => {
    write_goblins("two.txt", [:kind, :once])
    options = "two.txt --goblins 2 --accidents 0"
    expect_output("history {options} --rounds 1000 --generations 2", [
      "Generation  Trust  Candy  Kind  Once",
      "         1  50.1%   5001     1     1",
      "         2   0.1%   2004     0     2",
    ])
    expect_output("history {options} --rounds 1001 --generations 1", [
      "Generation  Trust  Candy  Kind  Once",
      "         1  50.0%   5006     1     1",
    ])
    expect printed("run {options} --rounds 1000 --generations 2").last_items(2) == [
      "Trust began at 50.1% and ended at 0.1%.",
      "It was lowest in generation 2 (0.1%), and highest in generation 1 (50.1%).",
    ]
  })
}

// Seed 25 has 58.95% and seed 28 has 59.05%.
test "a contest rounds trust that's exactly halfway up" with scenarios {
  on_a_machine(() => {
    write_goblins("kind.txt", [:kind])
    command =
      "contest 4 kind.txt --goblins 2 --rounds 1000 --accidents 40 --generations 1 --seed 25"
    expect_output(command, [
      "2 goblins, 1,000 rounds a match, 40% accidents, 3% turnover, seed 25",
      "Personalities: kind.txt",
      "",
      "4 villages of 1 generation",
      "",
      "Seed  Trust  Winner",
      "  25  59.0%  Kind",
      "  26  60.4%  Kind",
      "  27  60.1%  Kind",
      "  28  59.1%  Kind",
      "",
      "Trust ended high in 2, mixed in 2 and low in 0.",
      "",
      "Place  Personality  Points  Wins  Survived  Began  Ended  Lasted",
      "    1  Kind              0     4         4      2      2       1",
    ])
  })
}

test "in a contest, trust that's printed as 40.0% isn't low" with scenarios {
  on_a_machine(() => {
    write_goblins("mean.txt", [:mean])
    command =
      "contest 2 mean.txt --goblins 2 --rounds 1000 --accidents 40 --generations 1 --seed 789"
    expect_output(command, [
      "2 goblins, 1,000 rounds a match, 40% accidents, 3% turnover, seed 789",
      "Personalities: mean.txt",
      "",
      "2 villages of 1 generation",
      "",
      "Seed  Trust  Winner",
      " 789  40.0%  Mean",
      " 790  39.5%  Mean",
      "",
      "Trust ended high in 0, mixed in 1 and low in 1.",
      "",
      "Place  Personality  Points  Wins  Survived  Began  Ended  Lasted",
      "    1  Mean              0     2         2      2      2       1",
    ])
  })
}
