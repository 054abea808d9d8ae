import ./cast

// A history of Sunny and Grabber, in which trust is Sunny's share of 100 goblins.
fn history_of(percents: [Int]) -> List<Census> {
  percents.map(n => Census { counts: [n, 100 - n], candy: 0, shares: n, moves: 100 })
}

fn drawing(percents: [Int], has_color: Bool = false) -> List<Text> {
  founders: List<Size> = List.filled(100, 0)
  pair = copy cast.starters()[..2]
  setup = Setup { cast: pair, founders, rounds: 1, chance: 0, turnover: 0, seed: 1 }
  draw(setup, history_of(percents), has_color).lines().map(line => copy line)
}

test "a short history is stretched to fill the chart" {
  expect drawing([25, 100, 60, 1, 0]) == [
    "Trust (how many of the moves were shares)",
    "      100% │          ██████████                              │",
    "           │          ██████████                              │",
    "       80% │          ██████████                              │",
    "           │          ██████████                              │",
    "       60% │          ████████████████████                    │",
    "           │          ████████████████████                    │",
    "       40% │          ████████████████████                    │",
    "           │▄▄▄▄▄▄▄▄▄▄████████████████████                    │",
    "       20% │██████████████████████████████                    │",
    "           │██████████████████████████████▁▁▁▁▁▁▁▁▁▁          │",
    "        0% └──────────────────────────────────────────────────┘",
    "Generation  1                                                5",
    "",
    "Personalities (how many goblins had each)",
    "     Sunny │▂▂▂▂▂▂▂▂▂▂██████████▅▅▅▅▅▅▅▅▅▅▁▁▁▁▁▁▁▁▁▁          │  25 →   0",
    "   Grabber │▆▆▆▆▆▆▆▆▆▆          ▃▃▃▃▃▃▃▃▃▃████████████████████│  75 → 100",
    "",
    "Trust began at 25.0% and ended at 0.0%.",
    "It was lowest in generation 5 (0.0%), and highest in generation 2 (100.0%).",
  ]
}

test "a long history is averaged" {
  history = history_of(List.filled_by(100, n => n))
  expect columns(history, trust.unrounded) == List.filled_by(50, n => 2.0 * F64(n) + 0.5)
}

test "no generation is left out, however many there are" (extra: u8, place: u8) {
  size = Int(extra) + 1
  history = history_of(List.filled_by(size, n => Int(n == Int(place) % size)))
  expect columns(history, trust.unrounded).any(percent => percent > 0.0)
}

test "high trust is green, and low trust is red" {
  bottom = drawing([90, 10], has_color: true)[10]
  expect bottom.contains("│\u{1b}[32m█") and bottom.ends_with("\u{1b}[31m█\u{1b}[0m│")
}

test "a column's color goes by its unrounded average" {
  (shares, color) = each((3996, Color.red), (5996, Color.yellow))
  history = [Census { counts: [], candy: 0, shares, moves: 10_000 }]
  bottom = trust_chart(history, 10, has_color: true).lines()[height]
  expect bottom.count(paint("█", color)) == width
}

test trust_color {
  39.9 => :red
  40.0 => :yellow
  59.9 => :yellow
  60.0 => :green
}
