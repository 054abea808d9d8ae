import ./accidents { Chance, Luck }
import ./cast

// Returns the moves of two starters, as in "scc/ccs", with a letter for each round.
fn moves(host: Str, guest: Str, chance: Chance = 0) -> Text {
  starters = cast.starters()
  goblins: List<Size> = [host, guest].map(name => {
    starters.find_where(goblin => goblin.name == name) else panic("there's no such starter")
  })

  luck = Luck { seed: 1, generation: 0, chance }
  tournament = Tournament { cast: starters, goblins, rounds: 6, luck }
  rounds = play_match(tournament, Pair { host: 0, guest: 1 })
  mine = rounds.map(round => round.made.mine.name.first_bytes(1)).join("")
  theirs = rounds.map(round => round.made.theirs.name.first_bytes(1)).join("")
  "{mine}/{theirs}"
}

test "matches that were worked out by hand" {
  expect moves("Copycat", "Grabber") == "sccccc/cccccc"
  expect moves("Grabber", "Patience") == "cccccc/sscccc"
  expect moves("Switcher", "Grabber") == "scscsc/cccccc"
  expect moves("Sunny", "Wary") == "ssssss/ccssss"
  expect moves("Sneak", "Copycat") == "cccscc/scccsc"
  expect moves("Grudge", "Sneak") == "sccccc/cccscs"
}

test "goblins remember what happened, and not what was meant" {
  expect moves("Sunny", "Copycat", chance: 1 << 32) == "cccccc/csssss"
}

test "a village of three, worked out by hand" {
  luck = Luck { seed: 1, generation: 0, chance: 0 }
  ledger = play(Tournament { cast: cast.starters(), goblins: [0, 1, 2], rounds: 10, luck })

  // These are Sunny, Grabber and Copycat.
  expect ledger == Ledger { candy: [0 + 30, 50 + 14, 30 + 9], shares: 10 + 20 + 1 }
}
