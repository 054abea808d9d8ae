// Draws a history: trust as a tall chart, and below it a line for each personality's numbers.
import unicode
import ./trust
import ./village { Census, Setup }

// With the labels on both sides, this fits in 80 columns.
const width = 50
const height = 10

const blocks: [Str; 9] = [" ", "▁", "▂", "▃", "▄", "▅", "▆", "▇", "█"]

// Each has its ANSI code.
table Color | code: Int {
  red       | 31
  green     | 32
  yellow    | 33
  cyan      | 36
}

fn paint(text: Str, color: Color) -> Text { "\u{1b}[{color.code}m{text}\u{1b}[0m" }

// Returns a value for each column: the average of its generations. If there are fewer generations
// than columns, each is repeated.
fn columns(history: [Census], value: fn(Census) -> F64) -> List<F64> {
  List.filled_by(width, column => {
    first = column * history.size / width
    end = max((column + 1) * history.size / width, first + 1)
    history[first..end].sum(census => value(census)) / F64(end - first)
  })
}

// Returns the height of a bar in eighths of a line. Only nothing at all is drawn as nothing.
fn eighths(percent: F64, lines: Int) -> Int {
  rounded = (percent / 100.0 * F64(lines * 8)).round().to_int() else panic("a percentage is finite")
  if percent > 0.0 { max(rounded, 1) } else { 0 }
}

// Returns one line of a chart that's `lines` tall. Line 0 is at the bottom.
fn bars(
  percents: [F64],
  line: Int,
  lines: Int,
  has_color: Bool,
  color_of: fn(F64) -> Color,
) -> Text {
  var text = ""
  for percent in percents {
    block = blocks[(eighths(percent, lines) - line * 8).clamp(0, 8)]
    if has_color { text.add(paint(block, color_of(percent))) } else { text.add(block) }
  }

  text
}

// A column has no printed figure, so its color goes by its unrounded average.
fn trust_color(percent: F64) -> Color {
  match trust.level(percent) {
    :high => :green
    :mixed => :yellow
    :low => :red
  }
}

fn trust_chart(history: [Census], margin: Int, has_color: Bool) -> Text {
  percents = columns(history, trust.unrounded)
  var text = "Trust (how many of the moves were shares)\n"
  for line in reverse 0..height {
    label = if line % 2 == 1 { "{(line + 1) * 100 / height}%" } else { "" }
    text.add("{label.pad_start(margin)} │{bars(percents, line, height, has_color, trust_color)}│\n")
  }

  text.add("{"0%".pad_start(margin)} └{"─".repeat(width)}┘\n")
  text + "{"Generation".pad_start(margin)}  1{"{history.size}".pad_start(width - 1)}\n"
}

fn personality_lines(setup: Setup, history: [Census], margin: Int, has_color: Bool) -> Text {
  size = F64(setup.founders.size)
  digits = "{setup.founders.size}".size
  var text = "Personalities (how many goblins had each)\n"
  for kind, personality in setup.cast {
    shares = columns(history, census => 100.0 * F64(census.counts[kind]) / size)
    line = bars(shares, 0, 1, has_color, _ => :cyan)
    first = "{history[0].counts[kind]}".pad_start(digits)
    last = "{history[history.size - 1].counts[kind]}".pad_start(digits)
    text.add("{unicode.pad_start(personality.name, margin)} │{line}│ {first} → {last}\n")
  }

  text
}

fn summary(history: [Census]) -> Text {
  lowest = history.find_min_by(trust.unrounded) else panic("a history isn't empty")
  highest = history.find_max_by(trust.unrounded) else panic("a history isn't empty")
  "Trust began at {trust.text(history[0])} and ended at {trust.text(history[history.size - 1])}.\n"
    + "It was lowest in generation {lowest + 1} ({trust.text(history[lowest])}), "
    + "and highest in generation {highest + 1} ({trust.text(history[highest])}).\n"
}

pub fn draw(setup: Setup, history: [Census], has_color: Bool) -> Text {
  require not history.is_empty()

  var margin = "Generation".size
  for personality in setup.cast {
    margin = max(margin, unicode.display_width(personality.name))
  }

  top = trust_chart(history, margin, has_color)
  "{top}\n{personality_lines(setup, history, margin, has_color)}\n{summary(history)}"
}
