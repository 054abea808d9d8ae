// The commands that play one village. Other tests of whole commands are with their subjects, such
// as heading.tests and contest.tests, and helpers.tests has what they all share.
import server/scenarios
import ./helpers { below_heading, expect_refusal, on_a_machine, printed, write_goblins }

test "cheating spreads through a village that never answers it" with scenarios {
  on_a_machine(() => {
    write_goblins("kind", [:kind])
    write_goblins("mean", [:mean])
    options = "--goblins 4 --rounds 10 --accidents 0 --start Mean=1 --generations 4"
    expect printed("history kind mean {options} {each("", "--plain")}") == [
      "Generation Trust Candy Kind Mean",
      "1 75.0% 330 3 1",
      "2 50.0% 280 2 2",
      "3 25.0% 210 1 3",
      "4 0.0% 120 0 4",
    ]
  })
}

test "run draws the chart, with no color codes in a pipe" with scenarios {
  on_a_machine(() => {
    write_goblins("kind", [:kind])
    write_goblins("mean", [:mean])
    lines = printed("run kind mean --goblins 4 --rounds 10 --accidents 0 --start Mean=1")
    expect lines[0] == "4 goblins, 10 rounds a match, 0% accidents, 3% turnover, seed 1"
    expect lines.has("Mean │▃▇{"█".repeat(48)}│ 1 → 4")
    expect lines.has("Trust began at 75.0% and ended at 0.0%.")
  })
}

test "the standings show who copies whom, and the next generation follows them" with scenarios {
  on_a_machine(() => {
    write_goblins("kind", [:kind])
    write_goblins("mean", [:mean])
    options = "kind mean --goblins 2 --rounds 10 --accidents 0"
    expect below_heading("standings 1 {options}")
      == ["Place Goblin Candy Copies", "1 Mean 2 50", "2 Kind 1 0 Mean 2"]
    expect below_heading("standings 2 {options}")[1..].map(line => line[2..]).sorted()
      == ["Mean 1 10", "Mean 2 10"]
  })
}

test "goblins are numbered from 1, and either may be named first" with scenarios {
  on_a_machine(() => {
    write_goblins("kind", [:kind])
    write_goblins("mean", [:mean])
    options = "kind mean --goblins 3 --rounds 2 --accidents 0"
    expect below_heading("matches 1 3 {options}")[3..5] == ["Kind 1 10 0", "Kind 2 10 0"]
    expect printed("replay 1 1 3 {options}").has("Total 0 10")
    expect printed("replay 1 3 1 {options}").has("Total 10 0")
    expect_refusal("matches 1 4 {options}", "there's no goblin 4, since the village has 3")
    expect_refusal("replay 1 1 4 {options}", "there's no goblin 4, since the village has 3")
    expect_refusal("replay 1 2 2 {options}", "a goblin doesn't meet itself")
    expect_refusal("replay 1 2 2 --seed 7", "a goblin doesn't meet itself")
  })
}

test "a run can be checked with its own options, --generations included" with scenarios {
  on_a_machine(() => {
    write_goblins("kind", [:kind])
    write_goblins("mean", [:mean])
    command = each("standings 2", "matches 2 1", "replay 2 1 3")
    options = "kind mean --goblins 3 --rounds 2"
    expect printed("{command} {options} --generations {each(1, 2, 50)}")
      == printed("{command} {options}")
  })
}
