// What the dice's proof keeps track of. A *place* here is a word of the board, and a *lane* is one
// of that word's bits.
part of dice

// All that a stretch's accidents depend on.
spec data Job { keys: Keys, playing: Lanes, salts: [Salt; stretch_moves + 1], chance: Chance }

spec fn is_place(place: Int) -> Bool { 0 <= place < stretch_moves * tile_strips }

// The halves of the key of the move at this place.
spec fn Job.low(self, place: Int) -> u32 {
  require is_place(place)

  @keys.low[place % tile_strips] ^ @salts[place / tile_strips].low
}

spec fn Job.high(self, place: Int) -> u32 {
  require is_place(place)

  @keys.high[place % tile_strips] ^ @salts[place / tile_strips].high
}

spec fn Job.move_keys(self, move: Int) -> Keys {
  require 0 <= move < stretch_moves
  claim every k in 0..tile_strips {
    result.low[k] == @low(move * tile_strips + k)
      and result.high[k] == @high(move * tile_strips + k)
  }

  @keys.salted(@salts[move])
}

// The lanes that are below the chance once this many more digits have been rolled.
spec fn outcome(below: u32, tied: u32, low: u32, high: u32, chance: Chance, digits: Int) -> u32 {
  require digits <= roll_digits
  decreases digits
  claim if tied == 0 { result == below }

  if digits <= 0 { return below }
  rolled = rolled_digits(low, high, digits - 1)
  if (chance >> (digits - 1)) & 1 == 1 {
    outcome(below | (tied & ~(tied & rolled)), tied & rolled, low, high, chance, digits - 1)
  } else {
    outcome(below, tied & ~rolled, low, high, chance, digits - 1)
  }
}

proof fn lanes_roll_alone(
  below: u32,
  tied: u32,
  low: u32,
  high: u32,
  chance: Chance,
  digits: Int,
  lane: Int,
) {
  require digits <= roll_digits, 0 <= lane < strip_size

  decreases digits

  claim has_bit32(outcome(below, tied, low, high, chance, digits), lane)
    == (has_bit32(below, lane)
      or (has_bit32(tied, lane) and is_below(low, high, lane, chance, digits)))

  if digits > 0 {
    rolled = rolled_digits(low, high, digits - 1)
    lanes_roll_alone(
      below | (tied & ~(tied & rolled)),
      tied & rolled,
      low,
      high,
      chance,
      digits - 1,
      lane,
    )
    lanes_roll_alone(below, tied & ~rolled, low, high, chance, digits - 1, lane)
  }
}

proof fn ties_only_add(below: u32, tied: u32, low: u32, high: u32, chance: Chance, digits: Int) {
  require digits <= roll_digits
  claim outcome(below, tied, low, high, chance, digits)
    == below | outcome(0, tied, low, high, chance, digits)

  whole = outcome(below, tied, low, high, chance, digits)
  added = outcome(0, tied, low, high, chance, digits)
  prove every lane in 0..strip_size {
    has_bit32(whole, lane) == has_bit32(below | added, lane)
  } by {
    lanes_roll_alone(below, tied, low, high, chance, digits, lane)
    lanes_roll_alone(0, tied, low, high, chance, digits, lane)
  }
}

spec fn Job.accidents(self, place: Int) -> u32 {
  require is_place(place)

  outcome(0, @playing[place % tile_strips], @low(place), @high(place), @chance, roll_digits)
}

// Whether the accidents at this place are those in `below`, and those in `tied` that the last
// digits will find.
spec fn Job.awaits(self, place: Int, below: u32, tied: u32) -> Bool {
  require is_place(place)

  outcome(below, tied, @low(place), @high(place), @chance, last_digits) == @accidents(place)
}

spec fn Rolls.outcome(self, k: Int, move_keys: Keys, chance: Chance, digits: Int) -> u32 {
  require 0 <= k < tile_strips, digits <= roll_digits

  outcome(@below[k], @tied[k], move_keys.low[k], move_keys.high[k], chance, digits)
}

// Whether these rolls are the `earlier` ones after this digit.
spec fn Rolls.follows(self, earlier: Rolls, move_keys: Keys, chance: Chance, digit: Int) -> Bool {
  require digit < roll_digits

  @keys == earlier.keys and every k in 0..tile_strips {
    @outcome(k, move_keys, chance, digit) == earlier.outcome(k, move_keys, chance, digit + 1)
  }
}

// Whether `keys` and `salts` together are the moves' keys and this digit's salt.
spec fn are_mixed(keys: Keys, salts: Keys, move_keys: Keys, digit: Int) -> Bool {
  require 0 <= digit < roll_digits

  every k in 0..tile_strips {
    keys.low[k] ^ salts.low[k] == move_keys.low[k] ^ low_half(accidents.digit_salt(digit))
      and keys.high[k] ^ salts.high[k] == move_keys.high[k] ^ high_half(accidents.digit_salt(digit))
  }
}

// Whether each of the board's first `places` has all its accidents, or is in the queue for the
// rest.
spec fn Job.is_queued(self, dice: Dice, queued: Int, board: Board, places: Int) -> Bool {
  0 <= queued <= queue_room
    and 0 <= places <= board.words.size
    and (every at in 0..queued {
      place = dice.queued_places[at]
      place < places
        and dice.queued_lows[at] == @low(place)
        and dice.queued_highs[at] == @high(place)
        and @awaits(place, board.words[place], dice.queued_lanes[at])
    })
    and every place in 0..places {
      @awaits(place, board.words[place], 0) or dice.has_queued(place, 0, queued)
    }
}

spec fn Dice.has_queued(self, place: Int, from: Int, to: Int) -> Bool {
  require 0 <= from, to <= queue_room

  any at in from..to { @queued_places[at] == place }
}

// Whether this batch has had its first digits, and its ties are waiting to be queued.
spec fn Job.is_held(
  self,
  last_ties: [u32; batch_strips],
  ties: u64,
  board: Board,
  batch: Int,
) -> Bool {
  0 <= batch < stretch_moves / batch_moves
    and every place in batch * batch_strips..(batch + 1) * batch_strips {
      @awaits(place, board.words[place], last_ties[place % batch_strips])
        and has_bit(ties, place % batch_strips) == (last_ties[place % batch_strips] != 0)
    }
}

proof fn clearing_a_bit_leaves_one_fewer(mask: u64) {
  claim masks.clear_first_set_bit(mask).count_ones() == max(mask.count_ones() - 1, 0) by bits
  claim (mask.count_ones() == 0) == (mask == 0) by bits
}

// Whether the queue is as it should be, once all of a batch but the strips in `left` are in it.
spec fn Job.is_queuing(self, dice: Dice, queued: Int, board: Board, batch: Int, left: u64) -> Bool {
  require 0 <= batch < stretch_moves / batch_moves

  0 <= queued <= queue_room
    and (every at in 0..queued {
      place = dice.queued_places[at]
      place < (batch + 1) * batch_strips
        and dice.queued_lows[at] == @low(place)
        and dice.queued_highs[at] == @high(place)
        and @awaits(place, board.words[place], dice.queued_lanes[at])
    })
    and every place in 0..(batch + 1) * batch_strips {
      @awaits(place, board.words[place], 0)
        or dice.has_queued(place, 0, queued)
        or has_bit(left, place - batch * batch_strips)
    }
}

// Whether these rolls, with this many digits to go, will end as `queued` would.
spec fn Rolls.stands_for(self, queued: Rolls, chance: Chance, digits: Int) -> Bool {
  require digits <= roll_digits

  @keys == queued.keys and every k in 0..tile_strips {
    @outcome(k, queued.keys, chance, digits) == queued.outcome(k, queued.keys, chance, last_digits)
  }
}

proof fn winners_settle(job: Job, place: Int, below: u32, tied: u32, winners: u32) {
  require is_place(place), job.awaits(place, below, tied)
  require winners == outcome(0, tied, job.low(place), job.high(place), job.chance, last_digits)
  claim job.awaits(place, below | winners, 0)
  claim every other: u32 {
    if job.awaits(place, below, other) { job.awaits(place, below | winners, other) }
  } by {
    ties_only_add(below, other, job.low(place), job.high(place), job.chance, last_digits)
    ties_only_add(below | winners, other, job.low(place), job.high(place), job.chance, last_digits)
    adding_again(
      below,
      winners,
      outcome(0, other, job.low(place), job.high(place), job.chance, last_digits),
    )
  }

  ties_only_add(below, tied, job.low(place), job.high(place), job.chance, last_digits)
}

proof fn adding_again(a: u32, b: u32, c: u32) {
  claim if a | b == a | c { (a | b) | c == a | b } by bits
}

proof fn salts_mix(keys: Keys, salt: Salt, salts: Keys, move_keys: Keys, digit: Int) {
  require 0 <= digit < roll_digits
  require every k in 0..tile_strips {
    salts.low[k] == salt.low
      and move_keys.low[k] == keys.low[k] ^ salt.low
      and salts.high[k] == salt.high
      and move_keys.high[k] == keys.high[k] ^ salt.high
  }

  claim are_mixed(salts, keys.salted(salt_of(accidents.digit_salt(digit))), move_keys, digit)

  mixed_in = salt_of(accidents.digit_salt(digit))
  prove every k in 0..tile_strips {
    salts.low[k] ^ keys.salted(mixed_in).low[k] == move_keys.low[k] ^ mixed_in.low
      and salts.high[k] ^ keys.salted(mixed_in).high[k] == move_keys.high[k] ^ mixed_in.high
  } by {
    xor_in_any_order(keys.low[k], salt.low, mixed_in.low)
    xor_in_any_order(keys.high[k], salt.high, mixed_in.high)
  }
}

spec fn Rolls.is_from_queue(
  self,
  lanes: [u32; queue_room],
  lows: [u32; queue_room],
  highs: [u32; queue_room],
  at: Int,
) -> Bool {
  require 0 <= at, at + tile_strips <= queue_room

  every k in 0..tile_strips {
    @tied[k] == lanes[at + k] and @keys.low[k] == lows[at + k] and @keys.high[k] == highs[at + k]
  }
}

proof fn xor_in_any_order(a: u32, b: u32, c: u32) { claim b ^ (a ^ c) == (a ^ b) ^ c by bits }

proof fn job_is_done(job: Job, board: Board, start: Int, rounds: Int) {
  require 0 < job.chance < 1 << roll_digits, are_move_salts(job.salts, start, rounds)
  require every place in 0..2 * rounds * tile_strips { board.words[place] == job.accidents(place) }
  claim has_accidents(board, job.keys, job.playing, job.chance, start, rounds)

  prove every round in 0..rounds {
    every k in 0..tile_strips {
      every lane in 0..strip_size {
        every side: Side {
          has_bit32(board.word(round, side, k), lane)
            == (has_bit32(job.playing[k], lane)
              and slips(job.keys.low[k], job.keys.high[k], lane, job.chance, start + round, side))
        }
      }
    }
  } by {
    place = (2 * round + Int(side)) * tile_strips + k
    lanes_roll_alone(
      0,
      job.playing[k],
      job.low(place),
      job.high(place),
      job.chance,
      roll_digits,
      lane,
    )
  }
}
