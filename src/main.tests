// The commands that play one village. Other tests of whole commands are with their subjects, such
// as heading.tests and contest.tests, and helpers.tests has what they all share.
import server/scenarios
import ./helpers {
  below_heading, expect_output, expect_refusal, on_a_machine, printed, write_goblins,
}

test "cheating spreads through a village that never answers it" with scenarios {
  on_a_machine(() => {
    write_goblins("kind", [:kind])
    write_goblins("mean", [:mean])
    options = "--goblins 4 --rounds 10 --accidents 0 --start Mean=1 --generations 4"
    expect printed("history kind mean {options} {each("", "--plain")}") == [
      "Generation Trust Candy Kind Mean",
      "1 75.0% 330 3 1",
      "2 50.0% 280 2 2",
      "3 25.0% 210 1 3",
      "4 0.0% 120 0 4",
    ]
  })
}

test "run draws the chart, with no color codes in a pipe" with scenarios {
  on_a_machine(() => {
    write_goblins("kind", [:kind])
    write_goblins("mean", [:mean])
    lines = printed("run kind mean --goblins 4 --rounds 10 --accidents 0 --start Mean=1")
    expect lines[0] == "4 goblins, 10 rounds a match, 0% accidents, 3% turnover, seed 1"
    expect lines.has("Mean │▃▇{"█".repeat(48)}│ 1 → 4")
    expect lines.has("Trust began at 75.0% and ended at 0.0%.")
  })
}

test "the chart shows one cheat taking over" with scenarios {
  on_a_machine(() => {
    write_goblins("two.txt", [:kind, :mean])
    command = "run two.txt --goblins 20 --rounds 1 --accidents 0 --start Mean=1"
    expect_output(command, [
      "20 goblins, 1 round a match, 0% accidents, 3% turnover, seed 1",
      "Personalities: two.txt; starting with Mean=1",
      "",
      "Trust (how many of the moves were shares)",
      "      100% │▂                                                 │",
      "           │█▂                                                │",
      "       80% │██▂                                               │",
      "           │███▂                                              │",
      "       60% │████▂                                             │",
      "           │█████▂                                            │",
      "       40% │██████▂                                           │",
      "           │███████▂                                          │",
      "       20% │████████▂                                         │",
      "           │█████████▂                                        │",
      "        0% └──────────────────────────────────────────────────┘",
      "Generation  1                                              100",
      "",
      "Personalities (how many goblins had each)",
      "      Kind │▇▇▆▅▄▃▃▂▁▁                                        │ 19 →  0",
      "      Mean │▁▁▂▃▄▅▅▆▇█████████████████████████████████████████│  1 → 20",
      "",
      "Trust began at 95.0% and ended at 0.0%.",
      "It was lowest in generation 20 (0.0%), and highest in generation 1 (95.0%).",
    ])
  })
}

test "the standings show who copies whom, and the next generation follows them" with scenarios {
  on_a_machine(() => {
    write_goblins("kind", [:kind])
    write_goblins("mean", [:mean])
    options = "kind mean --goblins 2 --rounds 10 --accidents 0"
    expect below_heading("standings 1 {options}")
      == ["Place Goblin Candy Copies", "1 Mean 2 50", "2 Kind 1 0 Mean 2"]
    expect below_heading("standings 2 {options}")[1..].map(line => line[2..]).sorted()
      == ["Mean 1 10", "Mean 2 10"]
  })
}

test "goblins are numbered from 1, and either may be named first" with scenarios {
  on_a_machine(() => {
    write_goblins("kind", [:kind])
    write_goblins("mean", [:mean])
    options = "kind mean --goblins 3 --rounds 2 --accidents 0"
    expect below_heading("matches 1 3 {options}")[3..5] == ["Kind 1 10 0", "Kind 2 10 0"]
    expect printed("replay 1 1 3 {options}").has("Total 0 10")
    expect printed("replay 1 3 1 {options}").has("Total 10 0")
    expect_refusal("matches 1 4 {options}", "there's no goblin 4, since the village has 3")
    expect_refusal("replay 1 1 4 {options}", "there's no goblin 4, since the village has 3")
    expect_refusal("replay 1 2 2 {options}", "a goblin doesn't meet itself")
    expect_refusal("replay 1 2 2 --seed 7", "a goblin doesn't meet itself")
  })
}

test "a replay gives each round's rule and accident, as the goblin named first saw it"
    with scenarios {
  on_a_machine(() => {
    write_goblins("two.txt", [:peacemaker, :sly])
    command = "replay 1 2 1 two.txt --goblins 2 --rounds 8 --accidents 10 --seed 1"
    expect_output(command, [
      "2 goblins, 8 rounds a match, 10% accidents, 3% turnover, seed 1",
      "Personalities: two.txt",
      "",
      "Generation 1: Sly 2 meets Peacemaker 1",
      "",
      "Round  Rule                         Sly 2    Candy  Rule                                                 Peacemaker 1    Candy",
      "    1  at first: cheat              cheated      5  at first: share                                      shared              0",
      "    2  otherwise: share             shared       0  if they cheated: cheat                               cheated             5",
      "    3  if they cheated: cheat       cheated      5  otherwise: share                                     shared              0",
      "    4  otherwise: share             shared       3  if I cheated two rounds ago and they cheated: share  shared              3",
      "    5  if they shared twice: cheat  cheated      5  otherwise: share                                     shared              0",
      "    6  if they shared twice: cheat  cheated      5  if they cheated: cheat                               shared (oops!)      0",
      "    7  if they shared twice: cheat  cheated      1  if they cheated: cheat                               cheated             1",
      "    8  if they cheated: cheat       cheated      1  if they cheated: cheat                               cheated             1",
      "Total                                           25                                                                          10",
      "",
      "If both share, each gets 3. If both cheat, each gets 1.",
      "If only one cheats, it gets 5 and the other gets 0.",
      "\"oops!\" is an accident, which turns a move into its opposite.",
    ])
  })
}

test "a goblin that isn't in the village is refused before any file is read" with scenarios {
  on_a_machine(() => {
    expect_refusal(
      "matches 1 4 lost.txt --goblins 3",
      "there's no goblin 4, since the village has 3",
    )
  })
}

test "a run can be checked with its own options, --generations included" with scenarios {
  on_a_machine(() => {
    write_goblins("kind", [:kind])
    write_goblins("mean", [:mean])
    command = each("standings 2", "matches 2 1", "replay 2 1 3")
    options = "kind mean --goblins 3 --rounds 2"
    expect printed("{command} {options} --generations {each(1, 2, 50)}")
      == printed("{command} {options}")
  })
}
