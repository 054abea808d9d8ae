// Rolls a tile's accidents, which is most of the fast version's work.
//
// Each digit settles half of the rolls that are still tied with the chance, so the last few would
// keep a whole vector busy for little. So all strips get the same few digits. Those that still have
// a tie are then queued, and finished side by side with others from other moves.
import masks
import ./accidents { Chance, Side, digit_word, high_half, low_half, roll_digits }
import ./board { Board, stretch_moves, stretch_rounds }
import ./lanes { Lanes, lanes_of, load, no_lanes, store, tile_strips }

// After this many digits, one strip in 16 still has a tie.
const first_digits = 9

// Some tie usually outlasts this many, so until then it isn't worth looking for an early end.
const unchecked_digits = 17

// A *batch* is as many moves as have a u64's worth of strips.
const batch_strips = 64
const batch_moves = batch_strips / tile_strips

// Few batches have more ties than this.
const usual_ties = 7

// The queue is emptied once it's longer than this, which is about what a stretch puts in it.
const queue_limit = 256
const queue_room = queue_limit + 2 * batch_strips

// Keys and salts are kept in the halves that `digit_word` takes, since splitting them as they're
// used takes several vector instructions.
type Salt { low: u32 = 0, high: u32 = 0 }
pub data Keys { low: Lanes, high: Lanes }

inline fn salt_of(whole: u64) -> Salt { Salt { low: low_half(whole), high: high_half(whole) } }

const digit_salts: List<Salt> =
  List.filled_by(roll_digits, digit => salt_of(accidents.digit_salt(digit)))

inline fn Salt.for_all_strips(self) -> Keys {
  Keys { low: lanes_of(_ => @low), high: lanes_of(_ => @high) }
}

inline fn Keys.salted(self, salt: Salt) -> Keys {
  Keys { low: lanes_of(k => @low[k] ^ salt.low), high: lanes_of(k => @high[k] ^ salt.high) }
}

pub type Dice {
  // The lanes that are still tied in the last batch.
  last_ties: [u32; batch_strips] = [0; batch_strips],
  // For each strip in the queue: its tied lanes, its move's key, and its place on the board.
  queued_lanes: [u32; queue_room] = [0; queue_room],
  queued_lows: [u32; queue_room] = [0; queue_room],
  queued_highs: [u32; queue_room] = [0; queue_room],
  queued_places: [u16; queue_room] = [0; queue_room],
  // The salts of the stretch in `salted`, with room for `queue_ties` to read past the last.
  move_salts: [Salt; stretch_moves + 1] = [Salt {}; stretch_moves + 1],
  salted: (Size, Size) = (0, 0),
}

pub inline fn Dice.new() -> Dice { Dice {} }

// Fills the board with the accidents of the stretch that begins at round `start`. Only the lanes in
// `playing` have any.
pub simd fn Dice.roll(
  edit self,
  keys: Keys,
  playing: Lanes,
  chance: Chance,
  start: Size,
  rounds: Size,
  edit board: Board,
) {
  require 1 <= rounds <= stretch_rounds

  if chance == 0 or chance == 1 << roll_digits {
    slips = if chance == 0 { no_lanes } else { playing }
    for move in 0..2 * rounds { store(edit board.words, move * tile_strips, slips) }
    return
  }

  if @salted != (start, rounds) {
    @salted = (start, rounds)
    for round in 0..rounds {
      @move_salts[2 * round] = salt_of(accidents.move_salt(start + round, :host))
      @move_salts[2 * round + 1] = salt_of(accidents.move_salt(start + round, :guest))
    }
  }

  var digit_keys = [keys; first_digits]
  for step in 0..first_digits {
    digit_keys[step] = keys.salted(digit_salts[roll_digits - 1 - step])
  }

  batches = (2 * rounds).ceil_div(batch_moves)
  var queued: Size = 0, ties: u64 = 0
  for batch in 0..batches {
    first = batch * batch_moves
    var rolls = [Rolls { keys, tied: playing }; batch_moves]
    for row in 0..batch_moves { rolls[row].keys = @move_salts[first + row].for_all_strips() }
    for step in 0..first_digits {
      compare(edit rolls, digit_keys[step], chance, roll_digits - 1 - step)
    }

    // Queuing runs a batch behind, so that it overlaps the vector work instead of waiting for it.
    if batch > 0 { queued = @queue_ties(keys, queued, batch - 1, ties) }
    ties = 0
    for row in 0..batch_moves {
      store(edit board.words, (first + row) * tile_strips, rolls[row].below)
      store(edit @last_ties, row * tile_strips, rolls[row].tied)
      ties |= u64(masks.bitmask_x16(k => rolls[row].tied[k] != 0)) << (row * tile_strips)
    }

    if queued > queue_limit {
      @settle_queue(queued, chance, edit board)
      queued = 0
    }
  }

  @settle_queue(@queue_ties(keys, queued, batches - 1, ties), chance, edit board)
}

// How the lanes' rolls compare with the chance, going by the digits so far.
type Rolls { keys: Keys, tied: Lanes, below: Lanes = no_lanes }

// Rolls one more digit. A strip's key, its move's salt and the digit's are mixed in any order, so
// `salts` has whichever of them aren't in the rolls' own keys.
inline fn compare<n>(edit rolls: [Rolls; n], salts: Keys, chance: Chance, digit: Size) {
  require digit < roll_digits

  if (chance >> digit) & 1 == 1 {
    for row in 0..n {
      rolled = rolls[row].keys.digits(salts)
      still_tied = lanes_of(k => rolls[row].tied[k] & rolled[k])
      rolls[row].below = lanes_of(k => rolls[row].below[k] | (rolls[row].tied[k] & ~still_tied[k]))
      rolls[row].tied = still_tied
    }
  } else {
    for row in 0..n {
      rolled = rolls[row].keys.digits(salts)
      rolls[row].tied = lanes_of(k => rolls[row].tied[k] & ~rolled[k])
    }
  }
}

inline fn Keys.digits(self, salts: Keys) -> Lanes {
  lanes_of(k => digit_word(@low[k] ^ salts.low[k], @high[k] ^ salts.high[k]))
}

// Queues the strips of a batch that have a bit in `ties`, and returns the queue's new length.
inline fn Dice.queue_ties(edit self, keys: Keys, queued: Size, batch: Size, ties: u64) -> Size {
  require queued <= queue_limit, batch < stretch_moves / batch_moves

  // The first loop has no branch to mispredict. What it writes past the end is never used.
  var left = ties
  for extra in 0..usual_ties {
    @queue_strip(keys, queued + extra, batch * batch_strips + masks.first_set_bit(left))
    left = masks.clear_first_set_bit(left)
  }

  for extra in usual_ties..ties.count_ones() {
    @queue_strip(keys, queued + extra, batch * batch_strips + masks.first_set_bit(left))
    left = masks.clear_first_set_bit(left)
  }

  queued + ties.count_ones()
}

inline fn Dice.queue_strip(edit self, keys: Keys, at: Size, place: Size) {
  require at < queue_room, place <= stretch_moves * tile_strips

  @queued_lanes[at] = @last_ties[place % batch_strips]
  @queued_lows[at] = keys.low[place % tile_strips] ^ @move_salts[place / tile_strips].low
  @queued_highs[at] = keys.high[place % tile_strips] ^ @move_salts[place / tile_strips].high
  @queued_places[at] = u16(place)
}

// Rolls the rest of the digits for the queued strips, and adds their accidents to the board.
inline fn Dice.settle_queue(edit self, queued: Size, chance: Chance, edit board: Board) {
  require queued <= queue_limit + batch_strips

  for row in 0..2 {
    store(edit @queued_lanes, queued + row * tile_strips, no_lanes)
  }

  for first in 0..queued by 2 * tile_strips {
    var rolls = [Rolls { keys: Keys { low: no_lanes, high: no_lanes }, tied: no_lanes }; 2]
    for row in 0..2 {
      at = first + row * tile_strips
      rolls[row].keys = Keys { low: load(@queued_lows, at), high: load(@queued_highs, at) }
      rolls[row].tied = load(@queued_lanes, at)
    }

    for digit in reverse 0..roll_digits - first_digits {
      compare(edit rolls, digit_salts[digit].for_all_strips(), chance, digit)
      if digit >= roll_digits - unchecked_digits { continue }
      if masks.bitmask_x16(k => rolls[0].tied[k] | rolls[1].tied[k] != 0) == 0 { break }
    }

    for row in 0..2 {
      store(edit @queued_lanes, first + row * tile_strips, rolls[row].below)
    }
  }

  for at in 0..queued { board.words[@queued_places[at]] |= @queued_lanes[at] }
}
