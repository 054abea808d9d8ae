// Why the counts are right, and why nothing spills between the two numbers in a word.
part of tally

spec fn bit(word: u32, place: Int) -> Int { Int(has_bit32(word, place)) }

spec fn Cheater.is_in(self, swap: Swap) -> Bool {
  match self {
    :host => swap.mine == :cheat
    :guest => swap.theirs == :cheat
    :both => swap.mine == :cheat and swap.theirs == :cheat
  }
}

// In how many of its first rounds a match had this cheater.
spec fn times(board: Board, cheater: Cheater, rounds: Int, k: Int, place: Int) -> Int {
  require 0 <= rounds <= stretch_rounds, 0 <= k < tile_strips
  decreases rounds
  claim 0 <= result <= rounds

  if rounds == 0 { return 0 }
  times(board, cheater, rounds - 1, k, place) + Int(cheater.is_in(board.swap(rounds - 1, k, place)))
}

// The number whose binary digits are at this place in the rows.
spec fn number_in(rows: [Lanes; 8], k: Int, place: Int) -> Int {
  require 0 <= k < tile_strips

  bit(rows[0][k], place)
    + 2 * bit(rows[1][k], place)
    + 4 * bit(rows[2][k], place)
    + 8 * bit(rows[3][k], place)
    + 16 * bit(rows[4][k], place)
    + 32 * bit(rows[5][k], place)
    + 64 * bit(rows[6][k], place)
    + 128 * bit(rows[7][k], place)
}

spec fn byte_in(word: u32, byte: Int) -> Int {
  require 0 <= byte < 4

  (word >> (8 * byte)) & 0xff
}

spec fn count_at(counts: Counts, k: Int, place: Int) -> Int {
  require 0 <= k < tile_strips, 0 <= place < strip_size

  byte_in(counts[place % 8][k], place / 8)
}

proof fn byte_has_its_bits(word: u32, byte: Int) {
  require 0 <= byte < 4

  at = 8 * byte
  claim byte_in(word, byte)
    == bit(word, at)
      + 2 * bit(word, at + 1)
      + 4 * bit(word, at + 2)
      + 8 * bit(word, at + 3)
      + 16 * bit(word, at + 4)
      + 32 * bit(word, at + 5)
      + 64 * bit(word, at + 6)
      + 128 * bit(word, at + 7) by bits
}

// Whether `swapped` has the bits of `rows`, with this binary digit of each one's row and place
// exchanged.
spec fn is_swapped(swapped: Lanes, rows: [Lanes; 8], row: Int, gap: Int) -> Bool {
  require 0 <= row < 8, gap == 1 or gap == 2 or gap == 4

  every k in 0..tile_strips {
    every place in 0..strip_size {
      has_bit32(swapped[k], place)
        == has_bit32(rows[row_before(row, place, gap)][k], place_before(row, place, gap))
    }
  }
}

spec fn total_in(twos: [Lanes; 4], k: Int, place: Int) -> Int {
  require 0 <= k < tile_strips

  bit(twos[0][k], place) + bit(twos[1][k], place) + bit(twos[2][k], place) + bit(twos[3][k], place)
}

spec fn is_step(gap: Int, upper_bits: u32) -> Bool {
  (gap == 4 and upper_bits == 0xf0f0_f0f0)
    or (gap == 2 and upper_bits == 0xcccc_cccc)
    or (gap == 1 and upper_bits == 0xaaaa_aaaa)
}

proof fn shifts_trade_places(word: u32, row: Int, place: Int, gap: Int, upper_bits: u32) {
  require is_step(gap, upper_bits), 0 <= row < 8, 0 <= place < strip_size
  claim has_bit32(upper_bits, place) == (place & gap != 0) by bits
  claim ((row & gap) == (place & gap)) == ((row & gap == 0) == (place & gap == 0)) by bits
  claim has_bit32(if place & gap == 0 { word >> gap } else { word <<% gap }, place)
    == has_bit32(word, place ^ gap) by bits
}

proof fn three_swaps_transpose(
  rows: [Lanes; 8],
  first: [Lanes; 8],
  second: [Lanes; 8],
  counts: Counts,
) {
  require every row in 0..8 { is_swapped(first[row], rows, row, 4) }
  require every row in 0..8 { is_swapped(second[row], first, row, 2) }
  require every row in 0..8 { is_swapped(counts[row], second, row, 1) }
  claim every k in 0..tile_strips {
    every place in 0..strip_size { count_at(counts, k, place) == number_in(rows, k, place) }
  } by {
    prove every digit in 0..8 {
      has_bit32(counts[place % 8][k], place / 8 * 8 + digit) == has_bit32(rows[digit][k], place)
    } by {
      three_swaps_move(place % 8, place / 8 * 8 + digit)
    }

    byte_has_its_bits(counts[place % 8][k], place / 8)
  }
}

// The row and the place that a bit had before one step.
spec fn row_before(row: Int, place: Int, gap: Int) -> Int {
  if (row & gap) == (place & gap) { row } else { row ^ gap }
}

spec fn place_before(row: Int, place: Int, gap: Int) -> Int {
  if (row & gap) == (place & gap) { place } else { place ^ gap }
}

proof fn three_swaps_move(row: Int, place: Int) {
  require 0 <= row < 8, 0 <= place < strip_size

  (row_2, place_2) = (row_before(row, place, 1), place_before(row, place, 1))
  (row_1, place_1) = (row_before(row_2, place_2, 2), place_before(row_2, place_2, 2))
  claim 0 <= row_2 < 8
    and 0 <= row_1 < 8
    and 0 <= place_2 < strip_size
    and 0 <= place_1 < strip_size by bits
  claim row_before(row_1, place_1, 4) == place % 8
    and place_before(row_1, place_1, 4) == place / 8 * 8 + row by bits
}

spec fn packed(first: Int, second: Int) -> Int { first + 0x1_0000 * second }

const most_in_a_pair = stretch_rounds * 0x1_0001

proof fn two_bits_make_a_pair(word: u32, place: Int) {
  require 0 <= place < half_strip
  claim (word >> place) & 0x0001_0001
    == packed(bit(word, place), bit(word, place + half_strip)) by bits
}

spec fn is_clear(board: Board, from: Int, to: Int) -> Bool {
  require 0 <= from, to <= stretch_rounds

  every round in from..to {
    every k in 0..tile_strips {
      board.word(round, :host, k) == 0 and board.word(round, :guest, k) == 0
    }
  }
}

proof fn clear_rounds_add_nothing(
  cleared: Board,
  board: Board,
  rounds: Int,
  cheater: Cheater,
  counted: Int,
  k: Int,
  place: Int,
) {
  require 0 <= rounds <= stretch_rounds, 0 <= counted <= stretch_rounds, 0 <= k < tile_strips
  require have_same_rounds(cleared, board, rounds), is_clear(cleared, rounds, counted)
  decreases counted
  claim times(cleared, cheater, counted, k, place)
    == times(board, cheater, min(counted, rounds), k, place)

  if counted > 0 {
    clear_rounds_add_nothing(cleared, board, rounds, cheater, counted - 1, k, place)
  }
}

spec fn Played.times(self, cheater: Cheater, k: Int, place: Int) -> Int {
  require 0 <= k < tile_strips

  if has_bit32(@playing[k], place) { times(@board, cheater, @rounds, k, place) } else { 0 }
}

spec fn Cheats.are_those_of(self, played: Played) -> Bool {
  every k in 0..tile_strips {
    every place in 0..strip_size {
      count_at(@host, k, place) == played.times(:host, k, place)
        and count_at(@guest, k, place) == played.times(:guest, k, place)
        and count_at(@both, k, place) == played.times(:both, k, place)
    }
  }
}

// What some rounds come to, given how many of them had each cheater.
spec fn Stake.worth(self, rounds: Int, host: Int, guest: Int, both: Int) -> Int {
  (rounds - host - guest + both) * @in_round(Swap { mine: :share, theirs: :share })
    + (host - both) * @in_round(Swap { mine: :cheat, theirs: :share })
    + (guest - both) * @in_round(Swap { mine: :share, theirs: :cheat })
    + both * @in_round(Swap { mine: :cheat, theirs: :cheat })
}

proof fn counts_give_sum(board: Board, stake: Stake, rounds: Int, k: Int, place: Int) {
  require 0 <= rounds <= stretch_rounds, 0 <= k < tile_strips
  decreases rounds
  claim range_list(0, rounds).sum(round => stake.in_round(board.swap(round, k, place)))
    == stake.worth(
      rounds,
      times(board, :host, rounds, k, place),
      times(board, :guest, rounds, k, place),
      times(board, :both, rounds, k, place),
    )

  if rounds > 0 { counts_give_sum(board, stake, rounds - 1, k, place) }
}

spec fn Played.worth(self, stake: Stake, k: Int, place: Int) -> Int {
  require 0 <= k < tile_strips

  rounds = if has_bit32(@playing[k], place) { @rounds } else { 0 }
  stake.worth(rounds, @times(:host, k, place), @times(:guest, k, place), @times(:both, k, place))
}

proof fn counts_give_value(played: Played, k: Int, place: Int) {
  require 0 <= k < tile_strips
  claim every stake: Stake {
    played.value(stake, k, place) == played.worth(stake, k, place)
  } by {
    counts_give_sum(played.board, stake, played.rounds, k, place)
  }
}

// An outcome is the guest's, so its `theirs` is the host's cheating.
spec fn Outcome.worth(self, stake: Stake, k: Int) -> Int {
  require 0 <= k < tile_strips

  stake.worth(@rounds[k], @theirs[k], @mine[k], @both[k])
}

spec fn Outcome.is_at_most(self, k: Int, most: Int) -> Bool {
  require 0 <= k < tile_strips

  @rounds[k] <= most and @mine[k] <= most and @theirs[k] <= most and @both[k] <= most
}

spec fn Played.pair(self, stake: Stake, k: Int, place: Int) -> Int {
  packed(@value(stake, k, place), @value(stake, k, place + half_strip))
}

spec fn Outcome.is_for_place(self, played: Played, k: Int, place: Int) -> Bool {
  require 0 <= k < tile_strips

  @is_at_most(k, most_in_a_pair)
    and @worth(:host, k) == played.pair(:host, k, place)
    and @worth(:guest, k) == played.pair(:guest, k, place)
    and @worth(:shares, k) == played.pair(:shares, k, place)
}

// These two are the sums over the first `places` of each half of a strip.
spec fn Played.host_pair(self, stake: Stake, k: Int, places: Int) -> Int {
  packed(@hosted(stake, k, 0, places), @hosted(stake, k, half_strip, half_strip + places))
}

spec fn Played.guest_pair(self, guest: Int, places: Int) -> Int {
  packed(@visited(guest, 0, places), @visited(guest + half_strip, half_strip, half_strip + places))
}

spec fn Outcome.is_total(self, played: Played, k: Int, places: Int) -> Bool {
  require 0 <= k < tile_strips

  @is_at_most(k, places * most_in_a_pair)
    and @worth(:host, k) == played.host_pair(:host, k, places)
    and @worth(:shares, k) == played.host_pair(:shares, k, places)
}

spec fn are_guests_totals(near: Lanes, far: Lanes, played: Played, places: Int) -> Bool {
  every k in 0..tile_strips {
    near[k] == played.guest_pair(k, places) and far[k] == played.guest_pair(k + tile_strips, places)
  }
}

proof fn one_more_place(played: Played, guest: Int, place: Int) {
  require 0 <= place < half_strip
  claim played.guest_pair(guest, place + 1)
    == played.guest_pair(guest, place) + played.pair(:guest, guest - place, place)
  claim 0 <= played.guest_pair(guest, place + 1) <= u32.max_value()
}

proof fn halves_come_apart(first: Int, second: Int) {
  require 0 <= first <= 0xffff, 0 <= second <= 0xffff
  claim first_of(u32(packed(first, second))) == first
    and second_of(u32(packed(first, second))) == second
}

proof fn halves_add_up(played: Played, stake: Stake, k: Int) {
  pair = played.host_pair(stake, k, half_strip)
  claim 0 <= pair <= u32.max_value()
    and first_of(u32(pair)) + second_of(u32(pair)) == played.hosted(stake, k, 0, strip_size)

  halves_come_apart(
    played.hosted(stake, k, 0, half_strip),
    played.hosted(stake, k, half_strip, strip_size),
  )
}

proof fn guest_is_paid(near: Lanes, far: Lanes, played: Played, guest: Int) {
  require are_guests_totals(near, far, played, half_strip)
  claim played.visited(guest, 0, strip_size)
    == if 0 <= guest < 16 {
      first_of(near[guest])
    } else if 16 <= guest < 32 {
      first_of(far[guest - 16]) + second_of(near[guest - 16])
    } else if 32 <= guest < 48 {
      second_of(far[guest - 32])
    } else {
      0
    }

  halves_come_apart(
    played.visited(guest, 0, half_strip),
    played.visited(guest + half_strip, half_strip, strip_size),
  )
  halves_come_apart(
    played.visited(guest - half_strip, 0, half_strip),
    played.visited(guest, half_strip, strip_size),
  )
}
