test "the starters can be read" {
  expect starters().map(goblin => goblin.name).join(" ")
    == "Sunny Grabber Copycat Patience Grudge Switcher Sneak Wary Trickster"
}

test "case, spacing, comments and a Windows editor make no difference" {
  text = "\u{feff}GOBLIN Zoë: # hi\r\n\r\nAt First : Cheat\r\n"
    + "\tif  i shared\u{a0}AND they cheated two rounds ago:cheat#ha\r\notherwise: share"
  clues: List<Clue> = [
    Clue { who: :me, move: :share, when: :last_round },
    Clue { who: :them, move: :cheat, when: :two_rounds_ago },
  ]

  rules: List<Rule> = [
    Rule { condition: :at_first, move: :cheat },
    Rule { condition: :all_of(clues), move: :cheat },
  ]

  expect parse(text) == [Personality { name: "Zoë", rules, otherwise: :share }]
}

test "each mistake names its line" {
  (text, line, problem): (Str, Int, Problem) = each(
    ("otherwise: share", 1, :no_goblin),
    ("goblin", 1, :bad_name),
    ("goblin :", 1, :bad_name),
    ("goblin Big Bob", 1, :bad_name),
    ("goblin \u{1b}[2J", 1, :bad_name),
    ("goblin A\notherwise: share\ngoblin a", 3, :name_taken),
    ("goblin A\nshare", 2, :bad_rule),
    ("goblin A\nwhen they shared: share", 2, :bad_rule),
    ("goblin A\notherwise: steal", 2, :bad_move),
    ("goblin A\nif: share", 2, :bad_clue),
    ("goblin A\nif they cheat: share", 2, :bad_clue),
    ("goblin A\nif they cheated and: share", 2, :bad_clue),
    ("goblin A\nif they cheated or I cheated: share", 2, :bad_clue),
    ("goblin A\nif I cheated and I shared twice: share", 2, :impossible_rule),
    ("goblin A\nif they cheated: cheat\nif they cheated twice: share", 3, :hidden_rule),
    ("goblin A\notherwise: share\n\nat first: cheat", 4, :after_otherwise),
    ("\ngoblin A\nat first: cheat", 2, :no_otherwise),
    ("goblin A\ngoblin B\notherwise: share", 1, :no_otherwise),
  )

  expect parse(text) fails Mistake { line, problem }
}

test "a name can't be taken from an earlier file" {
  expect parse("goblin sunny\notherwise: share", starters()) fails Mistake {
    line: 1,
    problem: :name_taken,
  }
}

test "a rule that's written out reads back the same" (first: Clue, second: Clue?, move: Move) {
  var clues: List<Clue> = [first]
  if second is some(clue) { clues.push(clue) }
  rule = Rule { condition: :all_of(clues), move }
  text = "goblin A\n{condition_text(rule.condition)}: {move}\notherwise: share"
  if possible_memories.any(memory => rule.condition.fits(memory)) {
    expect parse(text)[0].rules == [rule]
  } else {
    expect parse(text) fails Mistake { line: 2, problem: :impossible_rule }
  }
}

test "a damaged file is read or refused at one of its lines" (position: u16, byte: u8?) {
  var bytes = copy starter_bytes
  at = Int(position) % bytes.size
  if byte is some(new) { bytes[at] = new } else { bytes.truncate(at) }
  text = bytes.utf8_lossy()
  _ = parse(text) catch mistake { expect 1 <= mistake.line <= text.lines().size }
}
