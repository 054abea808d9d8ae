// Makes all 32 digits of a roll, where the program stops as soon as it can.
fn whole_roll(luck: Luck, pair: Pair, round: Size, side: Side) -> Int {
  distance = pair.guest - pair.host - 1
  var roll = 0
  for digit in 0..32 {
    salted = luck.strip_key(pair.host, distance / 32) ^ move_salt(round, side) ^ digit_salt(digit)
    word = digit_word(low_half(salted), high_half(salted))
    roll += Int((word >> (distance % 32)) & 1) << digit
  }

  roll
}

test "a move goes wrong exactly when its roll is below the chance" (
  luck: Luck,
  pair: Pair,
  round: u32,
  side: Side,
) {
  roll = whole_roll(luck, pair, round, side)
  expect luck.has_accident(pair, round, side) == (roll < luck.chance)
  expect not Luck { ..luck, chance: roll }.has_accident(pair, round, side)
  expect Luck { ..luck, chance: roll + 1 }.has_accident(pair, round, side)
}

expect [chance_of(0.0), chance_of(25.0), chance_of(100.0)] == [0, 1 << 30, 1 << 32]

// Whether `count` is within four standard deviations of what's expected.
fn is_likely(count: Int, tries: Int, probability: F64) -> Bool {
  mean = F64(tries) * probability
  (F64(count) - mean).abs() <= 4.0 * (mean * (1.0 - probability)).sqrt()
}

test "every place in a strip, on each side, has its fair share of accidents" {
  luck = Luck { seed: 1, generation: 0, chance: chance_of(5.0) }
  for side in Side.all {
    for guest in 1..=40 {
      var count = 0
      for round in 0..4000 {
        count += Int(luck.has_accident(Pair { host: 0, guest }, round, side))
      }

      expect is_likely(count, 4000, 0.05)
    }
  }
}

test "an accident says nothing about a move nearby" {
  luck = Luck { seed: 7, generation: 3, chance: chance_of(30.0) }
  pair = Pair { host: 2, guest: 5 }
  (other_luck, other_pair, delay, side): (Luck, Pair, Size, Side) = each(
    (luck, pair, 0, :guest),
    (luck, pair, 1, :host),
    (luck, Pair { host: 2, guest: 6 }, 0, :host),
    (luck, Pair { host: 2, guest: 21 }, 0, :host),
    (luck, Pair { host: 2, guest: 37 }, 0, :host),
    (luck, Pair { host: 3, guest: 6 }, 0, :host),
    (Luck { ..luck, generation: 4 }, pair, 0, :host),
    (Luck { ..luck, seed: 8 }, pair, 0, :host),
    (Luck { ..luck, seed: 3, generation: 7 }, pair, 0, :host),
  )

  var both = 0
  for round in 0..20_000 {
    is_first = luck.has_accident(pair, round, :host)
    both += Int(is_first and other_luck.has_accident(other_pair, round + delay, side))
  }

  expect is_likely(both, 20_000, 0.09)
}
