import sim

test "the starters can be read" {
  expect starters().map(goblin => goblin.name).join(" ")
    == "Sunny Grabber Copycat Patience Grudge Switcher Sneak Wary Trickster"
}

test "case, spacing, comments and a Windows editor make no difference" {
  text = "\u{feff}GOBLIN Zoë: # hi\r\n\r\nAt First : Cheat\r\n"
    + "\tif  i shared\u{a0}AND they cheated two rounds ago:cheat#ha\r\notherwise: share"
  clues: List<Clue> = [
    Clue { who: :me, move: :share, when: :last_round },
    Clue { who: :them, move: :cheat, when: :two_rounds_ago },
  ]

  rules: List<Rule> = [
    Rule { condition: :at_first, move: :cheat },
    Rule { condition: :all_of(clues), move: :cheat },
  ]

  expect parse(text) == [Personality { name: "Zoë", rules, otherwise: :share }]
}

test "a comment ends with its line, whichever character ends that" {
  ending = each("\u{2028}", "\r")
  copycat = "goblin Copycat # does what you did{ending}if they cheated: cheat\notherwise: share"
  expect parse(copycat) == [starters()[2]]

  two = "goblin A\notherwise: share # nice{ending}goblin B{ending}otherwise: cheat"
  expect parse(two).map(goblin => goblin.name) == ["A", "B"]
}

test "files from a Windows editor can be joined into one" {
  first = "\u{feff}goblin A\r\notherwise: share\r\n"
  second = "\u{feff}goblin B\r\notherwise: cheat\r\n"
  expect parse(first + second) == parse(first) + parse(second)
}

test "each mistake names its line" {
  (text, line, problem): (Str, Int, Problem) = each(
    ("otherwise: share", 1, :no_goblin),
    ("goblin", 1, :bad_name),
    ("goblin :", 1, :bad_name),
    ("goblin Big Bob", 1, :bad_name),
    ("goblin \u{1b}[2J", 1, :bad_name),
    ("goblin #1", 1, :bad_name),
    ("goblin#1", 1, :bad_name),
    ("goblin C# # sharp", 1, :hash_in_name),
    ("goblin C:#1", 1, :hash_in_name),
    ("goblin Big Bob#1", 1, :hash_in_name),
    ("goblin A\notherwise: share\ngoblin A#2", 3, :hash_in_name),
    ("goblin A\notherwise: share\ngoblin a", 3, :name_taken),
    ("goblin A\nshare", 2, :bad_rule),
    ("goblin A\nwhen they shared: share", 2, :bad_rule),
    ("goblin A\notherwise: steal", 2, :bad_move),
    ("goblin A\nif: share", 2, :bad_clue),
    ("goblin A\nif they cheat: share", 2, :bad_clue),
    ("goblin A\nif we cheated: share", 2, :bad_clue),
    ("goblin A\nif they cheated and: share", 2, :bad_clue),
    ("goblin A\nif they cheated or I cheated: share", 2, :bad_clue),
    ("goblin A\nif I cheated and I shared twice: share", 2, :impossible_rule),
    ("goblin A\nif they cheated: cheat\nif they cheated twice: share", 3, :hidden_rule),
    ("goblin A\nat first: cheat\nat first: share", 3, :hidden_rule),
    ("goblin A\nif I shared: cheat\nif I cheated: share\nif they shared: share", 4, :hidden_rule),
    ("goblin A\notherwise: share\n\nat first: cheat", 4, :after_otherwise),
    ("\ngoblin A\nat first: cheat", 2, :no_otherwise),
    ("goblin A\ngoblin B\notherwise: share", 1, :no_otherwise),
    ("goblin A\ngoblin B#", 1, :no_otherwise),
  )

  expect parse(text) fails Mistake { line, problem }
}

test "a name can't be taken from an earlier file" {
  expect parse("goblin sunny\notherwise: share", starters()) fails Mistake {
    line: 1,
    problem: :name_taken,
  }
}

// Any letter may be drawn, but the two signs that mean something in a file are drawn most.
type NamePart = letter(Char) | hash | colon

fn NamePart.char(self) -> Char {
  match self {
    :letter(letter) => letter
    :hash => '#'
    :colon => ':'
  }
}

test "a goblin has the whole name that was written, or its line is refused" (
  parts: List<NamePart>,
) {
  letters = parts.map(part => part.char()).filter(c => not c.is_space() and c != '\u{feff}')
  word = letters.map(letter => "{letter}").join("")
  comment = sim.one_of(["", " # mine", "\t#2", "\u{a0}#"])
  text = "\n{sim.one_of(["goblin ", " GOBLIN\t"])}{word}{comment}\notherwise: share"

  name = word.trim_suffix(":")
  goblins = parse(text) catch mistake {
    expect mistake.line == 2
    expect name.is_empty() or name.chars.any(c => c == '#' or c.is_unsafe_to_print())
    return
  }

  expect goblins.map(goblin => goblin.name) == [name]
}

test "a rule that's written out reads back the same" (first: Clue, second: Clue?, move: Move) {
  var clues: List<Clue> = [first]
  if second is some(clue) { clues.push(clue) }
  rule = Rule { condition: :all_of(clues), move }
  text = "goblin A\n{condition_text(rule.condition)}: {move}\notherwise: share"
  if possible_memories.any(memory => rule.condition.fits(memory)) {
    expect parse(text)[0].rules == [rule]
  } else {
    expect parse(text) fails Mistake { line: 2, problem: :impossible_rule }
  }
}

// Returns a goblin that has those of these rules which it could ever use.
fn goblin_with(name: Str, rules: [(Clues, Move)], otherwise: Move) -> Personality {
  var goblin = Personality { name, rules: [], otherwise }
  for (clues, move) in rules {
    condition: Condition = if clues.is_empty() { :at_first } else { :all_of(clues) }
    if possible_memories.any(memory => condition.fits(memory) and goblin.rule_for(memory) is none) {
      goblin.rules.push(Rule { condition, move })
    }
  }

  goblin
}

// Writes a file in an untidy hand. Before each line that counts is a blank line or a comment, and
// any line may end in a comment.
fn lines_for(goblins: [Personality]) -> List<Text> {
  var lines = List<Text>()
  for goblin in goblins {
    lines.push("{sim.one_of(["goblin", "Goblin"])} {goblin.name}{sim.one_of(["", ":"])}")
    for rule in goblin.rules {
      line = "{condition_text(rule.condition)}: {rule.move}"
      lines.push(sim.one_of([line, line.upper_ascii(), line.replace(" ", " \t")]))
    }

    lines.push("  otherwise: {goblin.otherwise}")
  }

  lines.flat_map(line => {
    [sim.one_of(["", " ", "# goblin Ghost"]), "{line}{sim.one_of(["", " # at first: cheat"])}"]
  })
}

// All that Unicode says must end a line (UAX #14, rules LB4 and LB5).
const mandatory_breaks: List<Text> = [
  "\n",
  "\r\n",
  "\r",
  "\u{b}",
  "\u{c}",
  "\u{85}",
  "\u{2028}",
  "\u{2029}",
]

// Ends each line in its own way, as in a file that was pasted together. The last may just stop.
fn file_of(lines: [Text]) -> Text {
  var text = ""
  for at, line in lines {
    // An empty line's LF would make one ending with a CR before it.
    text.add(if line.is_empty() and text.ends_with("\r") { " " } else { line })
    if at < lines.size - 1 or Sim.below(2) == 0 { text.add(sim.one_of(mandatory_breaks)) }
  }

  text
}

type Clues = List<Clue> where it.size <= 4
type Class = List<(List<(Clues, Move)>, Move)> where 1 <= it.size <= 4

fn goblins_of(class: Class) -> List<Personality> {
  List.filled_by(class.size, at => goblin_with("Gob{at}", class[at].0, class[at].1))
}

test "a whole file reads back as it was written, and a typo is found on its line" (class: Class) {
  goblins = goblins_of(class)
  var lines = lines_for(goblins)
  expect parse(file_of(lines)) == goblins

  line = 2 * (1 + Sim.below(lines.size / 2))
  lines[line - 1] = "{lines[line - 1].cut('#').0} oops"
  problem: Problem = if lines[line - 1].contains("oblin") { :bad_name } else { :bad_move }
  expect parse(file_of(lines)) fails Mistake { line, problem }
}

test "files that are joined give the goblins of each" (class: Class) {
  goblins = goblins_of(class)
  var joined = ""
  for goblin in goblins {
    joined.add(sim.one_of(["", "\u{feff}"]))
    joined.add(file_of(lines_for([goblin])) + sim.one_of(mandatory_breaks))
  }

  expect parse(joined) == goblins
}

test "a rule keeps all four of its clues" {
  asked = "if I shared and they cheated and I cheated two rounds ago and they shared two rounds ago"
  goblins = parse("goblin A\n{asked}: cheat\notherwise: share")
  expect condition_text(goblins[0].rules[0].condition) == asked
}

test "a damaged file is read or refused at one of its lines" (position: u16, byte: u8?) {
  var bytes = copy starter_bytes
  at = Int(position) % bytes.size
  if byte is some(new) { bytes[at] = new } else { bytes.truncate(at) }
  text = bytes.utf8_lossy()
  added_lines = Int(byte is some('\r' | 0x0b | 0x0c))
  _ = parse(text) catch mistake { expect 1 <= mistake.line <= text.lines().size + added_lines }
}
