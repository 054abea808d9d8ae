import ./accidents { Luck, Pair, chance_of, strip_size }

// Returns the accidents of one move in the host's first strip, as the plain version finds them.
fn plain_accidents(luck: Luck, host: Size, round: Size, side: Side) -> u32 {
  var word: u32 = 0
  for place in 0..strip_size {
    word |= u32(luck.has_accident(Pair { host, guest: host + 1 + place }, round, side)) << place
  }

  word
}

// Rolls a tile in which the first `hosts` hosts' strips are repeated.
fn expect_plain_accidents(edit dice: Dice, luck: Luck, hosts: Size, start: Size, rounds: Size) {
  keys = Keys {
    low: lanes_of(k => low_half(luck.strip_key(k % hosts, 0))),
    high: lanes_of(k => high_half(luck.strip_key(k % hosts, 0))),
  }

  playing = lanes_of(k => ~(u32(1) << k))
  var board = Board {}
  dice.roll(keys, playing, luck.chance, start, rounds, edit board)
  for round in 0..rounds {
    for side in Side.all {
      words = List.filled_by(hosts, host => plain_accidents(luck, host, start + round, side))
      expect board.get(round, side) == lanes_of(k => words[k % hosts] & playing[k])
    }
  }
}

test "dice that are rolled again and again give the plain version's accidents" {
  var dice = Dice.new()
  for percent in [5.0, 100.0, 0.01, 0.0, 50.0, 99.9] {
    luck = Luck { seed: 2, generation: 1, chance: chance_of(percent) }
    for (start, rounds) in [(0, 1), (0, 6), (120, 6), (0, 3)] {
      expect_plain_accidents(edit dice, luck, tile_strips, start, rounds)
    }
  }
}

// When the strips are all alike, their ties come 16 at a time. Seed 15 just fills the queue, and
// with 17, 25 and 31 among others it has to be emptied before the stretch ends.
test "ties that come in bursts, and fill the queue" {
  var dice = Dice.new()
  luck = Luck { seed: u64(each(0..32)), generation: 1, chance: chance_of(20.0) }
  expect_plain_accidents(edit dice, luck, 1, 0, stretch_rounds)
}
