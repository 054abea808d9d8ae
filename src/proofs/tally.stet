// Why the counts are right, and why nothing spills between the two numbers in a word.
part of tally

spec fn bit(word: u32, place: Int) -> Int { Int(has_bit32(word, place)) }

spec fn Cheater.is_in(self, swap: Swap) -> Bool {
  match self {
    :host => swap.mine == :cheat
    :guest => swap.theirs == :cheat
    :both => swap.mine == :cheat and swap.theirs == :cheat
  }
}

// In how many of its first rounds a match had this cheater.
spec fn times(board: Board, cheater: Cheater, rounds: Int, k: Int, place: Int) -> Int {
  require 0 <= rounds <= stretch_rounds, 0 <= k < tile_strips
  decreases rounds
  claim 0 <= result <= rounds

  if rounds == 0 { return 0 }
  times(board, cheater, rounds - 1, k, place) + Int(cheater.is_in(board.swap(rounds - 1, k, place)))
}

// The number whose binary digits are at this place in the rows.
spec fn number_in(rows: [Lanes; 8], k: Int, place: Int) -> Int {
  require 0 <= k < tile_strips

  bit(rows[0][k], place)
    + 2 * bit(rows[1][k], place)
    + 4 * bit(rows[2][k], place)
    + 8 * bit(rows[3][k], place)
    + 16 * bit(rows[4][k], place)
    + 32 * bit(rows[5][k], place)
    + 64 * bit(rows[6][k], place)
    + 128 * bit(rows[7][k], place)
}

spec fn byte_in(word: u32, byte: Int) -> Int {
  require 0 <= byte < 4

  (word >> (8 * byte)) & 0xff
}

spec fn count_at(counts: Counts, k: Int, place: Int) -> Int {
  require 0 <= k < tile_strips, 0 <= place < strip_size

  byte_in(counts[place % 8][k], place / 8)
}

proof fn byte_has_its_bits(word: u32, byte: Int) {
  require 0 <= byte < 4

  at = 8 * byte
  claim byte_in(word, byte)
    == bit(word, at)
      + 2 * bit(word, at + 1)
      + 4 * bit(word, at + 2)
      + 8 * bit(word, at + 3)
      + 16 * bit(word, at + 4)
      + 32 * bit(word, at + 5)
      + 64 * bit(word, at + 6)
      + 128 * bit(word, at + 7) by bits
}

// Whether `swapped` has the bits of `rows`, with this binary digit of each one's row and place
// exchanged.
spec fn is_swapped(swapped: Lanes, rows: [Lanes; 8], row: Int, gap: Int) -> Bool {
  require 0 <= row < 8, gap == 1 or gap == 2 or gap == 4

  every k in 0..tile_strips {
    every place in 0..strip_size {
      has_bit32(swapped[k], place)
        == has_bit32(rows[row_before(row, place, gap)][k], place_before(row, place, gap))
    }
  }
}

spec fn total_in(twos: [Lanes; 4], k: Int, place: Int) -> Int {
  require 0 <= k < tile_strips

  bit(twos[0][k], place) + bit(twos[1][k], place) + bit(twos[2][k], place) + bit(twos[3][k], place)
}

spec fn is_step(gap: Int, upper_bits: u32) -> Bool {
  (gap == 4 and upper_bits == 0xf0f0_f0f0)
    or (gap == 2 and upper_bits == 0xcccc_cccc)
    or (gap == 1 and upper_bits == 0xaaaa_aaaa)
}

proof fn shifts_trade_places(word: u32, row: Int, place: Int, gap: Int, upper_bits: u32) {
  require is_step(gap, upper_bits), 0 <= row < 8, 0 <= place < strip_size
  claim has_bit32(upper_bits, place) == (place & gap != 0) by bits
  claim ((row & gap) == (place & gap)) == ((row & gap == 0) == (place & gap == 0)) by bits
  claim has_bit32(if place & gap == 0 { word >> gap } else { word <<% gap }, place)
    == has_bit32(word, place ^ gap) by bits
}

proof fn three_swaps_transpose(
  rows: [Lanes; 8],
  first: [Lanes; 8],
  second: [Lanes; 8],
  counts: Counts,
) {
  require every row in 0..8 { is_swapped(first[row], rows, row, 4) }
  require every row in 0..8 { is_swapped(second[row], first, row, 2) }
  require every row in 0..8 { is_swapped(counts[row], second, row, 1) }
  claim every k in 0..tile_strips {
    every place in 0..strip_size { count_at(counts, k, place) == number_in(rows, k, place) }
  } by {
    prove every digit in 0..8 {
      has_bit32(counts[place % 8][k], place / 8 * 8 + digit) == has_bit32(rows[digit][k], place)
    } by {
      three_swaps_move(place % 8, place / 8 * 8 + digit)
    }

    byte_has_its_bits(counts[place % 8][k], place / 8)
  }
}

// The row and the place that a bit had before one step.
spec fn row_before(row: Int, place: Int, gap: Int) -> Int {
  if (row & gap) == (place & gap) { row } else { row ^ gap }
}

spec fn place_before(row: Int, place: Int, gap: Int) -> Int {
  if (row & gap) == (place & gap) { place } else { place ^ gap }
}

proof fn three_swaps_move(row: Int, place: Int) {
  require 0 <= row < 8, 0 <= place < strip_size

  (row_2, place_2) = (row_before(row, place, 1), place_before(row, place, 1))
  (row_1, place_1) = (row_before(row_2, place_2, 2), place_before(row_2, place_2, 2))
  claim 0 <= row_2 < 8
    and 0 <= row_1 < 8
    and 0 <= place_2 < strip_size
    and 0 <= place_1 < strip_size by bits
  claim row_before(row_1, place_1, 4) == place % 8
    and place_before(row_1, place_1, 4) == place / 8 * 8 + row by bits
}
