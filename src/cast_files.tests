import sim
import server/scenarios
import ./helpers { expect_output, expect_refusal, on_a_machine, printed, write_goblins }

test "a file that can't be used is named" with scenarios {
  on_a_machine(() => {
    write_goblins("kind", [:kind])
    scenarios.write_file("blank", "# to do\n")
    write_goblins("typo", [:typo])
    expect_refusal("history lost", "\"lost\": no such file or folder")
    expect_refusal("history kind blank", "blank has no goblins in it")
    expect_refusal("history kind kind", "kind, line 1: another goblin already has this name")
    expect_refusal(
      "history kind typo",
      "typo, line 2: the move after the colon has to be \"share\" or \"cheat\"",
    )
  })
}

test "a rule that would never be used is refused at its line" with scenarios {
  on_a_machine(() => {
    rules = "  if they cheated: cheat\n  if they cheated twice: share\n  otherwise: share\n"
    scenarios.write_file("mine.txt", "goblin Mine\n{rules}")
    expect_refusal(
      "run mine.txt",
      "mine.txt, line 3: this rule would never be used, because a rule above it always fits first",
    )
  })
}

test "an unfinished goblin is refused before the next one's name" with scenarios {
  on_a_machine(() => {
    ann = "# two goblins\ngoblin Ann\n  at first: cheat\n"
    scenarios.write_file("mine.txt", "{ann}goblin Bo#2\n  otherwise: share\n")
    expect_refusal(
      "history mine.txt",
      `mine.txt, line 2: this goblin has to end with "otherwise: share" or "otherwise: cheat"`,
    )
  })
}

const no_hash =
  "a name can't have \"#\" in it, so leave it out, or put a space before it to begin a comment"

test "a # that touches a name is refused at its line" with scenarios {
  on_a_machine(() => {
    scenarios.write_file(
      "bots.txt",
      "goblin Bot#1\n  otherwise: share\ngoblin Bot#2\n  otherwise: cheat\n",
    )
    expect_refusal("history bots.txt", "bots.txt, line 1: {no_hash}")

    scenarios.write_file(
      "mine.txt",
      "# My two goblins\ngoblin Kind\n  otherwise: share\n\nGOBLIN Sunny#\n  otherwise: cheat\n",
    )
    expect_refusal("contest 2 mine.txt --with-starters", "mine.txt, line 5: {no_hash}")
  })
}

test "any other # begins a comment" with scenarios {
  on_a_machine(() => {
    scenarios.write_file(
      "mine.txt",
      "#goblin Old#1\ngoblin Kind #1\n  otherwise: share# always\ngoblin Mean\t#2\n  otherwise: cheat#never\n",
    )
    expect_output("history mine.txt --goblins 2 --rounds 2 --accidents 0 --generations 2", [
      "Generation  Trust  Candy  Kind  Mean",
      "         1  50.0%     10     1     1",
      "         2   0.0%      4     0     2",
    ])
  })
}

test "an untidy file from a Windows editor plays under its goblins' names" with scenarios {
  on_a_machine(() => {
    zoe = "\u{feff}GOBLIN Zoë: # mine\r\n  Otherwise : Share\r\n"
    scenarios.write_file("win.txt", "{zoe}\r\ngoblin Happy=)\r\n\totherwise:cheat")
    command =
      "history win.txt --goblins 4 --rounds 10 --accidents 0 --generations 3 --start HAPPY=)=1"
    expect_output(command, [
      "Generation  Trust  Candy  Zoë  Happy=)",
      "         1  75.0%    330    3        1",
      "         2  50.0%    280    2        2",
      "         3  25.0%    210    1        3",
    ])
  })
}

test "a comment can have any UTF-8 in it" with scenarios {
  on_a_machine(() => {
    scenarios.write_file("mine.txt", "goblin Mine  # it’s Zoë’s\n  otherwise: share\n")
    expect printed("history mine.txt --goblins 2 --rounds 1 --accidents 0 --generations 1")
      == ["Generation Trust Candy Mine", "1 100.0% 6 2"]
  })
}

const save_as_utf8 = "this isn't UTF-8 text, so save the file as UTF-8"

test "a file in another encoding is refused with the line to mend" with scenarios {
  on_a_machine(() => {
    zoe = "goblin Zoe\n  at first: share\n  otherwise: cheat # it"
    scenarios.write_file("w.txt", concat([zoe, [0x92], "s mine\n"]))
    expect_refusal("run w.txt", "w.txt, line 3: {save_as_utf8}")

    var utf16 = List<u8>()
    is_big_endian = each(false, true)
    for letter in "\u{feff}{zoe}’s mine\n".chars {
      if is_big_endian {
        utf16.put_be16(u16(Int(letter)))
      } else {
        utf16.put_le16(u16(Int(letter)))
      }
    }

    scenarios.write_file("wide.txt", utf16)
    expect_refusal("run wide.txt", "wide.txt, line 1: {save_as_utf8}")
  })
}

test "a wrong encoding comes before its own file's other mistakes, and no others" with scenarios {
  on_a_machine(() => {
    write_goblins("kind", [:kind])
    scenarios.write_file("blank", "# to do\n")
    write_goblins("typo", [:typo])
    scenarios.write_file("both", concat(["goblin Big Bob\r\n\r", [0xe9], "\n", [0xe9]]))
    expect_refusal("run kind both typo", "both, line 3: {save_as_utf8}")
    expect_refusal("run blank both", "blank has no goblins in it")
  })
}

const line_breaks = "\n\r\u{b}\u{c}\u{85}\u{2028}\u{2029}"

// Reads a character at a time. Returns the line that it got to, and whether that was the file's
// end.
fn read_while_utf8(bytes: [u8]) -> (Int, Bool) {
  var at = 0, line = 1
  while bytes.decode_char(at) is some((letter, size)) {
    if line_breaks.char_list().has(letter) and not bytes[at..].starts_with("\r\n") { line += 1 }
    at += size
  }

  (line, at == bytes.size)
}

type Scrap = goblin(u8) | words | line_end | letter(Char) | byte(u8) | half_a_letter

fn Scrap.bytes(self) -> List<u8> {
  match self {
    :goblin(number) => concat(["goblin G{number}\notherwise: share # "])
    :words => concat([sim.one_of(["goblin A", "at first: share", "otherwise: cheat", "\u{feff}"])])
    :line_end => concat([sim.one_of(line_breaks.char_list().map(end => "{end}") + ["\r\n"])])
    :letter(letter) => concat(["{letter}"])
    :byte(byte) => [byte]
    :half_a_letter => copy "🧌".bytes[..2]
  }
}

test "whatever bytes a file holds, a refusal names the line to mend" (scraps: List<Scrap>)
    with scenarios {
  bytes = scraps.flat_map(scrap => scrap.bytes())
  (last_line, is_text) = read_while_utf8(bytes)
  on_a_machine(() => {
    write_goblins("kind", [:kind])
    scenarios.write_file("odd", bytes)
    command = "history kind odd --rounds 1 --generations 1 --goblins {scraps.size + 2}"
    if not is_text {
      return expect_refusal(command, "odd, line {last_line}: {save_as_utf8}")
    }

    text = bytes.utf8_lossy()
    goblins = cast.parse(text) catch mistake {
      expect 1 <= mistake.line <= last_line
      return expect_refusal(command, "odd, line {mistake.line}: {mistake.problem.advice}")
    }

    if goblins.is_empty() { return expect_refusal(command, "odd has no goblins in it") }
    expect printed(command).size == 2
  })
}
