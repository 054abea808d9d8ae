fn remembering(swaps: [(Move, Move)]) -> Memory {
  var memory = Memory {}
  for (mine, theirs) in swaps { memory = memory.after(Swap { mine, theirs }) }
  memory
}

test "a clue looks at the right goblin in the right round" {
  memory = remembering([(:cheat, :cheat), (:share, :cheat), (:cheat, :cheat)])
  expect Clue { who: :me, move: :cheat, when: :last_round }.fits(memory)
  expect Clue { who: :me, move: :share, when: :two_rounds_ago }.fits(memory)
  expect Clue { who: :them, move: :cheat, when: :twice }.fits(memory)
  expect not Clue { who: :me, move: each(Move.all), when: :twice }.fits(memory)
  expect not Clue { who: :them, move: :share, when: each(When.all) }.fits(memory)
}

test "a clue about a round that hasn't been played is false" (clue: Clue, swap: Swap) {
  expect not clue.fits(Memory {})
  if clue.when != :last_round { expect not clue.fits(Memory {}.after(swap)) }
}

test "the first rule that fits decides" {
  rules: List<Rule> = [
    Rule { condition: :at_first, move: :cheat },
    Rule { condition: :all_of([Clue { who: :me, move: :cheat, when: :last_round }]), move: :share },
    Rule { condition: :all_of([Clue { who: :them, move: :cheat, when: :twice }]), move: :cheat },
  ]

  goblin = Personality { name: "Test", rules, otherwise: :share }
  expect goblin.choose(Memory {}) == :cheat
  expect goblin.choose(remembering([(:share, :cheat)])) == :share
  expect goblin.choose(remembering([(:share, :cheat), (:share, :cheat)])) == :cheat
  expect goblin.choose(remembering([(:share, :cheat), (:cheat, :cheat)])) == :share
}

test "every memory is among the possible ones" (swaps: List<(Move, Move)>) {
  expect possible_memories.size == 21
  expect possible_memories.has(remembering(swaps))
}
