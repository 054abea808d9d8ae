// Reads the personalities that a class has written. starters.txt explains the format.
must only panic explicitly

import unicode
import ./candy { Move }
import ./personality { Clue, Condition, Memory, Personality, Rule, When, Who, possible_memories }

const starter_bytes: [u8] = embed "starters.txt"

pub fn starter_text() -> Str { starter_bytes.utf8() else panic("the starters are text") }

pub fn starters() -> List<Personality> {
  parse(starter_text()) catch _ { panic("the starters have no mistakes") }
}

pub table Problem | advice: Str {
  not_utf8        | "this isn't UTF-8 text, so save the file as UTF-8"
  no_goblin       | "begin with a line like \"goblin Snik\""
  bad_name        | "a goblin's name is one word, as in \"goblin Snik\""
  hash_in_name    | "a name can't have \"#\" in it, so leave it out, or put a space before it to begin a comment"
  name_taken      | "another goblin already has this name"
  bad_rule        | "a rule looks like \"at first: share\", \"if they cheated: cheat\" or \"otherwise: share\""
  bad_move        | "the move after the colon has to be \"share\" or \"cheat\""
  bad_clue        | "a clue is \"I\" or \"they\", then \"shared\" or \"cheated\", then maybe \"twice\" or \"two rounds ago\""
  impossible_rule | "these clues can't all be true at once"
  hidden_rule     | "this rule would never be used, because a rule above it always fits first"
  after_otherwise | "nothing can follow \"otherwise\", so move this rule up or begin a new goblin"
  no_otherwise    | "this goblin has to end with \"otherwise: share\" or \"otherwise: cheat\""
}

pub data Mistake { line: Int, problem: Problem }

// A goblin whose `otherwise` hasn't been read yet.
type Draft { line: Int, name: Text, rules: List<Rule> = [] }

// Returns a file's bytes as text. If they aren't UTF-8, the mistake is on the first such line.
pub fn decode(bytes: [u8]) -> Str {
  if bytes.find_invalid_utf8() is some(at) {
    before = bytes[..at].utf8() else panic("all is valid before the first invalid byte")
    fail Mistake { line: tidied(before).count("\n") + 1, problem: :not_utf8 }
  }

  bytes.utf8() else panic("no byte is invalid")
}

// Returns the personalities in `text`. None may share a name with one in `earlier`.
pub fn parse(text: Str, earlier: [Personality] = []) -> List<Personality> {
  var names = Set.of(earlier.map(goblin => unicode.name_key(goblin.name)))
  var goblins = List<Personality>(), draft: Draft? = none
  for index, whole_line in tidied(text).lines() {
    line = index + 1
    (code, comment) = whole_line.cut('#')
    words = unicode.words(code)
    [first_word, ..] = words else continue

    if first_word.equals_no_case_ascii("goblin") {
      require_finished(draft)  // The goblin above comes first, since its line is earlier.
      name = parse_goblin_line(code, words, comment is not none, edit names) catch problem {
        fail Mistake { line, problem }
      }

      draft = Draft { line, name }
      continue
    }

    var goblin = draft.take() else fail Mistake {
      line,
      problem: if goblins.is_empty() { :no_goblin } else { :after_otherwise },
    }

    (condition, move) = parse_rule(code, goblin.rules) catch problem {
      fail Mistake { line, problem }
    }

    if condition is some(asked) {
      goblin.rules.push(Rule { condition: asked, move })
      draft = goblin
    } else {
      goblins.push(Personality { name: goblin.name, rules: goblin.rules, otherwise: move })
    }
  }

  require_finished(draft)
  goblins
}

// Old editors and word processors end lines in these ways too. CR LF has to come before CR.
const line_endings: [Str; 7] = ["\r\n", "\r", "\u{b}", "\u{c}", "\u{85}", "\u{2028}", "\u{2029}"]

// Ends every line with LF, so that a comment stops where its writer saw it stop. It also drops all
// byte order marks, since files that were joined may each have begun with one.
fn tidied(text: Str) -> Text {
  var tidy: Text = text
  for ending in line_endings { tidy = tidy.replace(ending, "\n") }
  tidy.replace("\u{feff}", "")
}

fn require_finished(draft: Draft?) {
  if draft is some(goblin) { fail Mistake { line: goblin.line, problem: :no_otherwise } }
}

// After the word `goblin`, a line holds a name of one word, then maybe a colon, and then maybe a
// space and a comment. `code` and its `words` stop at any #. This returns the name, and adds it to
// those that are taken. If the line has several faults, the first one below is reported.
fn parse_goblin_line(code: Str, words: [Str], has_hash: Bool, edit taken: Set<Text>) -> Text {
  // A # that touches the name may be meant as part of it, so it can't begin a comment.
  ends_in_name = words is [_, .., last] and code.ends_with(last)
  if ends_in_name and has_hash { fail Problem.hash_in_name }

  [_, word] = words else fail Problem.bad_name

  // Every rule has a colon, so a student may well put one after the name too.
  name = word.trim_suffix(":")
  if name.is_empty() { fail Problem.bad_name }

  // Names are printed as they are, so they can't hold anything that a terminal would act on.
  if name.chars.any(c => c.is_unsafe_to_print()) { fail Problem.bad_name }

  if not taken.add(unicode.name_key(name)) { fail Problem.name_taken }
  name
}

// The condition is none for `otherwise`.
fn parse_rule(code: Str, above: [Rule]) -> (Condition?, Move) {
  lower = code.lower_ascii()
  (question, some(answer)) = lower.cut(':') else fail Problem.bad_rule
  words = unicode.words(question)
  condition: Condition? = match words {
    ["otherwise"] => none
    ["at", "first"] => :at_first
    ["if", ..] => :all_of(parse_clues(words[1..]))
    else => fail Problem.bad_rule
  }

  move = Move.from_name(unicode.trim(answer)) else fail Problem.bad_move
  if condition is some(asked) { require_useful(asked, above) }
  (condition, move)
}

// How each clue is written, in lower case and with single spaces.
spec fn wording(clue: Clue) -> [u8] {
  subject = match clue.who {
    :me => "i"
    :them => "they"
  }

  verb = match clue.move {
    :share => "shared"
    :cheat => "cheated"
  }

  match clue.when {
    :last_round => "{subject} {verb}"
    :two_rounds_ago => "{subject} {verb} two rounds ago"
    :twice => "{subject} {verb} twice"
  }
}

fn parse_clues(words: [Str]) -> List<Clue> {
  words.join(" ").split_text(" and ").map(clue => parse_clue(clue) else fail Problem.bad_clue)
}

fn parse_clue(text: Str) -> Clue? {
  claim every clue: Clue { (result == clue) == (text == wording(clue)) }

  (subject, rest) = text.cut(' ')
  (verb, ending) = (try rest).cut(' ')
  who: Who = match subject {
    "i" => :me
    "they" => :them
    else => return none
  }

  move = try Move.all.first_where(move => move.past_tense == verb)
  when: When = match ending {
    none => :last_round
    some("twice") => :twice
    some("two rounds ago") => :two_rounds_ago
    else => return none
  }

  Clue { who, move, when }
}

// Whether a rule with this condition is the first that fits.
spec fn decides(condition: Condition, above: [Rule], memory: Memory) -> Bool {
  condition.fits(memory) and every rule in above { not rule.condition.fits(memory) }
}

// A rule that can never decide a move isn't what its writer meant, so it counts as a mistake.
fn require_useful(condition: Condition, above: [Rule]) {
  claim succeeds == any memory in possible_memories { decides(condition, above, memory) }

  fitting = possible_memories.filter(memory => condition.fits(memory))
  if fitting.is_empty() { fail Problem.impossible_rule }
  if fitting.all(memory => above.any(rule => rule.condition.fits(memory))) {
    fail Problem.hidden_rule
  }
}

fn clue_text(clue: Clue) -> Text {
  subject = if clue.who == :me { "I" } else { "they" }
  ending = match clue.when {
    :last_round => ""
    :twice => " twice"
    :two_rounds_ago => " two rounds ago"
  }

  "{subject} {clue.move.past_tense}{ending}"
}

// Returns the condition as a student would write it.
pub fn condition_text(condition: Condition) -> Text {
  match condition {
    :at_first => "at first"
    :all_of(clues) => "if {clues.map(clue => clue_text(clue)).join(" and ")}"
  }
}
