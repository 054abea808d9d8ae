// Rolls a tile's accidents, which is most of the fast version's work.
//
// Each digit settles half of the rolls that are still tied with the chance, so the last few would
// keep a whole vector busy for little. So all strips get the same few digits. Those that still have
// a tie are then queued, and finished side by side with others from other moves.
part proofs/dice

import masks
import ./accidents {
  Chance, Side, digit_word, high_half, is_below, low_half, roll_digits, rolled_digits, slips,
  strip_size,
}
import ./board { Board, stretch_moves, stretch_rounds }
import ./lanes { Lanes, lanes_of, load, no_lanes, store, tile_strips }

// After this many digits, one strip in 16 still has a tie.
const first_digits = 9
const last_digits = roll_digits - first_digits

// Some tie usually outlasts this many, so until then it isn't worth looking for an early end.
const unchecked_digits = 17

// A *batch* is as many moves as have a u64's worth of strips.
const batch_strips = 64
const batch_moves = batch_strips / tile_strips

// Few batches have more ties than this.
const usual_ties = 7

// The queue is emptied once it's longer than this, which is about what a stretch puts in it.
const queue_limit = 256
const queue_room = queue_limit + 2 * batch_strips

// Keys and salts are kept in the halves that `digit_word` takes, since splitting them as they're
// used takes several vector instructions.
type Salt { low: u32 = 0, high: u32 = 0 }
pub data Keys { low: Lanes, high: Lanes }

inline fn salt_of(whole: u64) -> Salt { Salt { low: low_half(whole), high: high_half(whole) } }

type DigitSalts { salts: [Salt; roll_digits] }
  claim every digit, salt in @salts { salt == salt_of(accidents.digit_salt(digit)) }

fn DigitSalts.new() -> DigitSalts {
  var salts = [Salt {}; roll_digits]
  for digit in 0..roll_digits { salts[digit] = salt_of(accidents.digit_salt(digit)) }
  DigitSalts { salts }
}

const by_digit: DigitSalts = DigitSalts.new()

inline fn digit_salt(digit: Size) -> Salt {
  require digit < roll_digits
  claim result == salt_of(accidents.digit_salt(digit))

  by_digit.salts[digit]
}

inline fn Salt.for_all_strips(self) -> Keys {
  claim every k in 0..tile_strips { result.low[k] == @low and result.high[k] == @high }

  Keys { low: lanes_of(_ => @low), high: lanes_of(_ => @high) }
}

inline fn Keys.salted(self, salt: Salt) -> Keys {
  claim every k in 0..tile_strips {
    result.low[k] == @low[k] ^ salt.low and result.high[k] == @high[k] ^ salt.high
  }

  Keys { low: lanes_of(k => @low[k] ^ salt.low), high: lanes_of(k => @high[k] ^ salt.high) }
}

pub type Dice {
  // The lanes that are still tied in the last batch.
  last_ties: [u32; batch_strips] = [0; batch_strips],
  // For each strip in the queue: its tied lanes, its move's key, and its place on the board.
  queued_lanes: [u32; queue_room] = [0; queue_room],
  queued_lows: [u32; queue_room] = [0; queue_room],
  queued_highs: [u32; queue_room] = [0; queue_room],
  queued_places: [u16; queue_room] = [0; queue_room],
  // The salts of the stretch in `salted`, with room for `queue_ties` to read past the last.
  move_salts: [Salt; stretch_moves + 1] = [Salt {}; stretch_moves + 1],
  salted: (Size, Size) = (0, 0),
}
  claim are_move_salts(@move_salts, @salted.0, @salted.1)

spec fn are_move_salts(salts: [Salt; stretch_moves + 1], start: Int, rounds: Int) -> Bool {
  0 <= start
    and start + rounds <= Size.largest()
    and rounds <= stretch_rounds
    and every round in 0..rounds {
      salts[2 * round] == salt_of(accidents.move_salt(start + round, :host))
        and salts[2 * round + 1] == salt_of(accidents.move_salt(start + round, :guest))
    }
}

pub inline fn Dice.new() -> Dice { Dice {} }

// Fills the board with the accidents of the stretch that begins at round `start`. Only the lanes in
// `playing` have any.
pub simd fn Dice.roll(
  edit self,
  keys: Keys,
  playing: Lanes,
  chance: Chance,
  start: Size,
  rounds: Size,
  edit board: Board,
) {
  require 1 <= rounds <= stretch_rounds
  proved require start + rounds <= Size.largest()
  claim has_accidents(board, keys, playing, chance, start, rounds)

  if chance == 0 or chance == 1 << roll_digits {
    all = if chance == 0 { no_lanes } else { playing }
    for move in 0..2 * rounds {
      invariant every place in 0..move * tile_strips {
        board.words[place] == all[place % tile_strips]
      }

      store(edit board.words, move * tile_strips, all)
    }

    return
  }

  if @salted != (start, rounds) {
    @salted = (start, rounds)
    for round in 0..rounds {
      invariant are_move_salts(@move_salts, start, round)

      @move_salts[2 * round] = salt_of(accidents.move_salt(start + round, :host))
      @move_salts[2 * round + 1] = salt_of(accidents.move_salt(start + round, :guest))
    }
  }

  var digit_keys = [keys; first_digits]
  for step in 0..first_digits {
    digit_keys[step] = keys.salted(digit_salt(roll_digits - 1 - step))
  }

  spec job = Job { keys, playing, salts: @move_salts, chance }
  batches = (2 * rounds).ceil_div(batch_moves)
  var queued: Size = 0, ties: u64 = 0
  for batch in 0..batches {
    // The last batch's ties are only held so far, and those of the batches before it are queued.
    invariant job.is_queued(self, queued, board, max(batch - 1, 0) * batch_strips)
    invariant batch == 0 or job.is_held(@last_ties, ties, board, batch - 1)

    rolls = @roll_first_digits(digit_keys, playing, chance, batch, proof_only(job))

    // Queuing runs a batch behind, so that it overlaps the vector work instead of waiting for it.
    if batch > 0 {
      queued = @queue_ties(keys, queued, batch - 1, ties, proof_only(job), proof_only(board))
    }

    ties = hold(rolls, batch, edit @last_ties, edit board)
    if queued > queue_limit {
      @settle_queue(queued, chance, edit board, proof_only(job), proof_only(batch * batch_strips))
      queued = 0
    }
  }

  queued = @queue_ties(keys, queued, batches - 1, ties, proof_only(job), proof_only(board))
  @settle_queue(queued, chance, edit board, proof_only(job), proof_only(batches * batch_strips))
  proof job_is_done(job, board, start, rounds)
}

// Whether the board has the accidents of these rounds.
pub spec fn has_accidents(
  board: Board,
  keys: Keys,
  playing: Lanes,
  chance: Chance,
  start: Int,
  rounds: Int,
) -> Bool {
  require rounds <= stretch_rounds

  every round in 0..rounds {
    every k in 0..tile_strips {
      every lane in 0..strip_size {
        every side: Side {
          has_bit32(board.word(round, side, k), lane)
            == (has_bit32(playing[k], lane)
              and slips(keys.low[k], keys.high[k], lane, chance, start + round, side))
        }
      }
    }
  }
}

// How the lanes' rolls compare with the chance, going by the digits so far.
type Rolls { keys: Keys, tied: Lanes, below: Lanes = no_lanes }

inline fn Dice.roll_first_digits(
  self,
  digit_keys: [Keys; first_digits],
  playing: Lanes,
  chance: Chance,
  batch: Size,
  job: ProofOnly<Job>,
) -> [Rolls; batch_moves] {
  require batch < stretch_moves / batch_moves
  proved require job.playing == playing and job.chance == chance and job.salts == @move_salts
  proved require every step in 0..first_digits {
    digit_keys[step] == job.keys.salted(digit_salt(roll_digits - 1 - step))
  }

  claim every row in 0..batch_moves {
    every k in 0..tile_strips {
      place = (batch * batch_moves + row) * tile_strips + k
      job.awaits(place, result[row].below[k], result[row].tied[k])
    }
  }

  first = batch * batch_moves
  var rolls = [Rolls { keys: digit_keys[0], tied: playing }; batch_moves]
  for row in 0..batch_moves {
    invariant every done in 0..row { rolls[done].keys == job.salts[first + done].for_all_strips() }

    rolls[row].keys = @move_salts[first + row].for_all_strips()
  }

  spec move_keys: [Keys; batch_moves] = [
    job.move_keys(first),
    job.move_keys(first + 1),
    job.move_keys(first + 2),
    job.move_keys(first + 3),
  ]
  for step in 0..first_digits {
    invariant every row in 0..batch_moves {
      every k in 0..tile_strips {
        rolls[row].keys.low[k] == job.salts[first + row].low
          and rolls[row].keys.high[k] == job.salts[first + row].high
          and rolls[row].outcome(k, move_keys[row], chance, roll_digits - step)
            == job.accidents((first + row) * tile_strips + k)
      }
    }

    prove every row in 0..batch_moves {
      are_mixed(rolls[row].keys, digit_keys[step], move_keys[row], roll_digits - 1 - step)
    } by {
      salts_mix(
        job.keys,
        job.salts[first + row],
        rolls[row].keys,
        move_keys[row],
        roll_digits - 1 - step,
      )
    }

    compare(edit rolls, digit_keys[step], chance, roll_digits - 1 - step, proof_only(move_keys))
  }

  rolls
}

// Rolls one more digit. A strip's key, its move's salt and the digit's are mixed in any order, so
// `salts` has whichever of them aren't in the rolls' own keys.
inline fn compare<n>(
  edit rolls: [Rolls; n],
  salts: Keys,
  chance: Chance,
  digit: Size,
  move_keys: ProofOnly<[Keys; n]>,
) {
  require digit < roll_digits
  proved require every row in 0..n { are_mixed(rolls[row].keys, salts, move_keys[row], digit) }
  claim every row in 0..n {
    rolls[row].follows((old rolls)[row], move_keys[row], chance, digit)
  }

  if (chance >> digit) & 1 == 1 {
    for row in 0..n {
      invariant every done in 0..row {
        rolls[done].follows((old rolls)[done], move_keys[done], chance, digit)
      }

      invariant every later in row..n { rolls[later] == (old rolls)[later] }

      rolled = rolls[row].keys.digits(salts)
      still_tied = lanes_of(k => rolls[row].tied[k] & rolled[k])
      rolls[row].below = lanes_of(k => rolls[row].below[k] | (rolls[row].tied[k] & ~still_tied[k]))
      rolls[row].tied = still_tied
    }
  } else {
    for row in 0..n {
      invariant every done in 0..row {
        rolls[done].follows((old rolls)[done], move_keys[done], chance, digit)
      }

      invariant every later in row..n { rolls[later] == (old rolls)[later] }

      rolled = rolls[row].keys.digits(salts)
      rolls[row].tied = lanes_of(k => rolls[row].tied[k] & ~rolled[k])
    }
  }
}

inline fn Keys.digits(self, salts: Keys) -> Lanes {
  lanes_of(k => digit_word(@low[k] ^ salts.low[k], @high[k] ^ salts.high[k]))
}

// Puts a batch's accidents so far on the board, and returns a bit for each strip that has a tie.
inline fn hold(
  rolls: [Rolls; batch_moves],
  batch: Size,
  edit last_ties: [u32; batch_strips],
  edit board: Board,
) -> u64 {
  require batch < stretch_moves / batch_moves
  claim is_stored(rolls, batch_moves, batch, last_ties, result, board, old board)

  var ties: u64 = 0
  for row in 0..batch_moves {
    store(edit board.words, (batch * batch_moves + row) * tile_strips, rolls[row].below)
    store(edit last_ties, row * tile_strips, rolls[row].tied)
    ties |= u64(masks.bitmask_x16(k => rolls[row].tied[k] != 0)) << (row * tile_strips)
  }

  ties
}

spec fn is_stored(
  rolls: [Rolls; batch_moves],
  rows: Int,
  batch: Int,
  last_ties: [u32; batch_strips],
  ties: u64,
  board: Board,
  before: Board,
) -> Bool {
  require 0 <= rows <= batch_moves, 0 <= batch < stretch_moves / batch_moves

  (every place in 0..batch * batch_strips { board.words[place] == before.words[place] })
    and (every strip in 0..rows * tile_strips {
      board.words[batch * batch_strips + strip]
          == rolls[strip / tile_strips].below[strip % tile_strips]
        and last_ties[strip] == rolls[strip / tile_strips].tied[strip % tile_strips]
    })
    and every strip in 0..batch_strips {
      has_bit(ties, strip) == (strip < rows * tile_strips and last_ties[strip] != 0)
    }
}

// Queues the strips of a batch that have a bit in `ties`, and returns the queue's new length.
inline fn Dice.queue_ties(
  edit self,
  keys: Keys,
  queued: Size,
  batch: Size,
  ties: u64,
  job: ProofOnly<Job>,
  board: ProofOnly<Board>,
) -> Size {
  require queued <= queue_limit, batch < stretch_moves / batch_moves
  proved require job.keys == keys and job.salts == @move_salts
  proved require job.is_queued(self, queued, board, batch * batch_strips)
    and job.is_held(@last_ties, ties, board, batch)
  claim result <= queue_limit + batch_strips
    and job.is_queued(self, result, board, (batch + 1) * batch_strips)
  claim @move_salts == old @move_salts and @salted == old @salted

  // The first loop has no branch to mispredict. What it writes past the end is never used.
  var left = ties
  for extra in 0..usual_ties {
    invariant left.count_ones() == max(ties.count_ones() - extra, 0)
    invariant job.is_queuing(self, queued + min(extra, ties.count_ones()), board, batch, left)

    proof clearing_a_bit_leaves_one_fewer(left)
    @queue_strip(keys, queued + extra, batch * batch_strips + masks.first_set_bit(left))
    left = masks.clear_first_set_bit(left)
  }

  for extra in usual_ties..ties.count_ones() {
    invariant left.count_ones() == max(ties.count_ones() - extra, 0)
    invariant job.is_queuing(self, queued + min(extra, ties.count_ones()), board, batch, left)

    proof clearing_a_bit_leaves_one_fewer(left)
    @queue_strip(keys, queued + extra, batch * batch_strips + masks.first_set_bit(left))
    left = masks.clear_first_set_bit(left)
  }

  proof clearing_a_bit_leaves_one_fewer(left)
  queued + ties.count_ones()
}

inline fn Dice.queue_strip(edit self, keys: Keys, at: Size, place: Size) {
  require at < queue_room, place <= stretch_moves * tile_strips

  @queued_lanes[at] = @last_ties[place % batch_strips]
  @queued_lows[at] = keys.low[place % tile_strips] ^ @move_salts[place / tile_strips].low
  @queued_highs[at] = keys.high[place % tile_strips] ^ @move_salts[place / tile_strips].high
  @queued_places[at] = u16(place)
}

// Rolls the rest of the digits for the queued strips, and adds their accidents to the board.
inline fn Dice.settle_queue(
  edit self,
  queued: Size,
  chance: Chance,
  edit board: Board,
  job: ProofOnly<Job>,
  places: ProofOnly<Int>,
) {
  require queued <= queue_limit + batch_strips
  proved require job.chance == chance and job.is_queued(self, queued, board, places)
  claim job.is_queued(self, 0, board, places)
  claim every place in places..board.words.size { board.words[place] == (old board).words[place] }
  claim @move_salts == old @move_salts and @salted == old @salted and @last_ties == old @last_ties

  for row in 0..2 {
    store(edit @queued_lanes, queued + row * tile_strips, no_lanes)
  }

  for first in 0..queued by 2 * tile_strips {
    invariant every at in 0..queued {
      if at < first {
        @queued_lanes[at] == outcome(
          0,
          (old @queued_lanes)[at],
          @queued_lows[at],
          @queued_highs[at],
          chance,
          last_digits,
        )
      } else {
        @queued_lanes[at] == (old @queued_lanes)[at]
      }
    }

    break_ties(edit @queued_lanes, @queued_lows, @queued_highs, first, chance)
  }

  for at in 0..queued {
    invariant every later in at..queued {
      job.awaits(
        @queued_places[later],
        board.words[@queued_places[later]],
        (old @queued_lanes)[later],
      )
    }

    invariant every place in 0..places {
      job.awaits(place, board.words[place], 0) or @has_queued(place, at, queued)
    }

    proof winners_settle(
      job,
      @queued_places[at],
      board.words[@queued_places[at]],
      (old @queued_lanes)[at],
      @queued_lanes[at],
    )
    board.words[@queued_places[at]] |= @queued_lanes[at]
  }
}

// For two tiles' worth of the queue, keeps only the tied lanes that turn out to be accidents.
inline fn break_ties(
  edit lanes: [u32; queue_room],
  lows: [u32; queue_room],
  highs: [u32; queue_room],
  first: Size,
  chance: Chance,
) {
  require first + 2 * tile_strips <= queue_room
  claim every at in 0..queue_room {
    if first <= at < first + 2 * tile_strips {
      lanes[at] == outcome(0, (old lanes)[at], lows[at], highs[at], chance, last_digits)
    } else {
      lanes[at] == (old lanes)[at]
    }
  }

  var rolls = [Rolls { keys: Keys { low: no_lanes, high: no_lanes }, tied: no_lanes }; 2]
  for row in 0..2 {
    invariant every done in 0..row {
      rolls[done].is_from_queue(lanes, lows, highs, first + done * tile_strips)
    }

    invariant every each in 0..2 { rolls[each].below == no_lanes }

    at = first + row * tile_strips
    rolls[row].keys = Keys { low: load(lows, at), high: load(highs, at) }
    rolls[row].tied = load(lanes, at)
  }

  spec move_keys: [Keys; 2] = [rolls[0].keys, rolls[1].keys]
  spec at_first = rolls
  for digit in reverse 0..last_digits {
    invariant every row in 0..2 { rolls[row].stands_for(at_first[row], chance, digit) }

    compare(edit rolls, digit_salt(digit).for_all_strips(), chance, digit, proof_only(move_keys))
    prove every row in 0..2 { rolls[row].stands_for(at_first[row], chance, digit) }
    if digit >= roll_digits - unchecked_digits { continue }
    if masks.bitmask_x16(k => rolls[0].tied[k] | rolls[1].tied[k] != 0) == 0 {
      prove every k in 0..tile_strips { rolls[0].tied[k] == 0 and rolls[1].tied[k] == 0 }
      break
    }
  }

  prove every row in 0..2 { rolls[row].stands_for(at_first[row], chance, 0) }
  prove every row in 0..2 {
    every k in 0..tile_strips {
      at = first + row * tile_strips + k
      rolls[row].below[k] == outcome(0, lanes[at], lows[at], highs[at], chance, last_digits)
    }
  }

  for row in 0..2 {
    invariant every at in 0..queue_room {
      lanes[at]
        == if first <= at < first + row * tile_strips {
          rolls[(at - first) / tile_strips].below[(at - first) % tile_strips]
        } else {
          (old lanes)[at]
        }
    }

    store(edit lanes, first + row * tile_strips, rolls[row].below)
  }
}
