// Counts the cheating in a tile's matches, and turns that into candy.
part proofs/tally

import ./accidents { strip_size }
import ./board { Board, stretch_rounds }
import ./candy { Swap, payoff, top_payoff }
import ./lanes { Lanes, in_both, lanes_of, no_lanes, select, tile_strips }
import ./rulebook { candy_for, shares_in }
import ./tiles { Band }

// Rounds are counted this many at a time, so that most carries don't have far to go.
const group_rounds = 8

// A count for each match. Byte b of row r is for the match at place 8b + r of each strip.
type Counts = [Lanes; 8]

// As it's being counted, it has a row for each of these binary digits instead.
const count_digits = 7

expect stretch_rounds < 1 << count_digits and stretch_rounds % group_rounds == 0

type Cheater = host | guest | both

inline fn Cheater.lanes(self, board: Board, round: Size) -> Lanes {
  require round < stretch_rounds
  claim every k in 0..tile_strips {
    every place in 0..strip_size {
      has_bit32(result[k], place) == @is_in(board.swap(round, k, place))
    }
  }

  match self {
    :host => board.get(round, :host)
    :guest => board.get(round, :guest)
    :both => in_both(board.get(round, :host), board.get(round, :guest))
  }
}

// Counts the rounds that had this cheater, for each lane in `playing`.
inline fn count(board: Board, cheater: Cheater, groups: Size, playing: Lanes) -> Counts {
  require groups * group_rounds <= stretch_rounds
  claim every k in 0..tile_strips {
    every place in 0..strip_size {
      count_at(result, k, place)
        == if has_bit32(playing[k], place) {
          times(board, cheater, groups * group_rounds, k, place)
        } else {
          0
        }
    }
  }

  var rows = [no_lanes; 8]
  for group in 0..groups {
    invariant rows[count_digits] == no_lanes
    invariant every k in 0..tile_strips {
      every place in 0..strip_size {
        number_in(rows, k, place) == times(board, cheater, group * group_rounds, k, place)
      }
    }

    var twos = [no_lanes; 4]
    spec before = rows
    for at in 0..4 {
      invariant every digit in 1..8 { rows[digit] == before[digit] }
      invariant every later in at..4 { twos[later] == no_lanes }
      invariant every k in 0..tile_strips {
        every place in 0..strip_size {
          number_in(rows, k, place) + 2 * total_in(twos, k, place)
            == times(board, cheater, group * group_rounds + 2 * at, k, place)
        }
      }

      round = group * group_rounds + 2 * at
      (a, b) = (cheater.lanes(board, round), cheater.lanes(board, round + 1))
      prove every k in 0..tile_strips {
        every place in 0..strip_size {
          times(board, cheater, round + 2, k, place)
            == times(board, cheater, round, k, place) + bit(a[k], place) + bit(b[k], place)
        }
      } by {
        unfold times(board, cheater, round + 2, k, place) 2
      }

      twos[at] = add_two(edit rows[0], a, b)
    }

    add_twos(edit rows, twos)
  }

  spec unmasked = rows
  for digit in 0..count_digits {
    invariant every row in 0..8 {
      every k in 0..tile_strips {
        rows[row][k] == if row < digit { unmasked[row][k] & playing[k] } else { unmasked[row][k] }
      }
    }

    rows[digit] = in_both(rows[digit], playing)
  }

  transpose(rows)
}

// Adds four carries from the lowest digit to the digits above it.
inline fn add_twos(edit rows: [Lanes; 8], twos: [Lanes; 4]) {
  proved require rows[count_digits] == no_lanes
  claim rows[count_digits] == no_lanes
  claim every k in 0..tile_strips {
    every place in 0..strip_size {
      sum = number_in(old rows, k, place) + 2 * total_in(twos, k, place)
      if sum < 1 << count_digits { number_in(rows, k, place) == sum }
    }
  }

  first_fours = add_two(edit rows[1], twos[0], twos[1])
  second_fours = add_two(edit rows[1], twos[2], twos[3])
  var carry = add_two(edit rows[2], first_fours, second_fours)
  for digit in 3..count_digits {
    // What isn't in the rows yet is in the carry.
    invariant every k in 0..tile_strips {
      every place in 0..strip_size {
        number_in(rows, k, place) + (if has_bit32(carry[k], place) { 1 << digit } else { 0 })
          == number_in(old rows, k, place) + 2 * total_in(twos, k, place)
      }
    }

    carry = add_two(edit rows[digit], carry, no_lanes)
  }
}

// Adds two bits to a digit, and returns the carry.
inline fn add_two(edit digit: Lanes, a: Lanes, b: Lanes) -> Lanes {
  claim every k in 0..tile_strips {
    every place in 0..strip_size {
      bit(digit[k], place) + 2 * bit(result[k], place)
        == bit((old digit)[k], place) + bit(a[k], place) + bit(b[k], place)
    }
  }

  carry = lanes_of(k => (a[k] & b[k]) | (digit[k] & (a[k] | b[k])))
  digit = lanes_of(k => digit[k] ^ a[k] ^ b[k])
  carry
}

// Turns rows of binary digits into a byte for each match.
inline fn transpose(rows: [Lanes; 8]) -> Counts {
  claim every k in 0..tile_strips {
    every place in 0..strip_size { count_at(result, k, place) == number_in(rows, k, place) }
  }

  first = swap_bits(rows, 4, 0xf0f0_f0f0)
  second = swap_bits(first, 2, 0xcccc_cccc)
  counts = swap_bits(second, 1, 0xaaaa_aaaa)
  proof three_swaps_transpose(rows, first, second, counts)
  counts
}

// One step of transposing 8 by 8 bits. Rows that are `gap` apart trade bits that are as far apart.
inline fn swap_bits(rows: [Lanes; 8], gap: Size, upper_bits: u32) -> [Lanes; 8] {
  proved require is_step(gap, upper_bits)
  claim every row in 0..8 { is_swapped(result[row], rows, row, gap) }

  upper = lanes_of(_ => upper_bits)
  var swapped = [no_lanes; 8]
  for row in 0..8 {
    invariant every done in 0..row { is_swapped(swapped[done], rows, done, gap) }

    other = rows[row ^ gap]
    swapped[row] = if row & gap == 0 {
      select(upper, rows[row], lanes_of(k => other[k] <<% gap))
    } else {
      select(upper, lanes_of(k => other[k] >> gap), rows[row])
    }

    prove is_swapped(swapped[row], rows, row, gap) by {
      prove every k in 0..tile_strips {
        every place in 0..strip_size {
          has_bit32(swapped[row][k], place)
            == if (row & gap) == (place & gap) {
              has_bit32(rows[row][k], place)
            } else {
              has_bit32(other[k], place ^ gap)
            }
        }
      } by {
        shifts_trade_places(other[k], row, place, gap, upper_bits)
      }
    }
  }

  swapped
}

// From here on, a word holds two 16-bit numbers, for two matches that are half a strip apart. None
// is more than the candy for 16 matches' stretches, so one never spills into the other.
const half_strip = strip_size / 2

inline fn first_of(pair: u32) -> u32 { pair & 0xffff }
inline fn second_of(pair: u32) -> u32 { pair >> 16 }

inline fn pair_at(counts: Counts, place: Size) -> Lanes {
  require place < half_strip
  claim every k in 0..tile_strips {
    result[k] == packed(count_at(counts, k, place), count_at(counts, k, place + half_strip))
  }

  lanes_of(k => (counts[place % 8][k] >> (place / 8 * 8)) & 0x00ff_00ff)
}

// How many rounds were played, and in how many of them I cheated, they did, and we both did.
type Outcome {
  rounds: Lanes = no_lanes,
  mine: Lanes = no_lanes,
  theirs: Lanes = no_lanes,
  both: Lanes = no_lanes,
}

inline fn Outcome.add(edit self, other: Outcome) {
  proved require every k in 0..tile_strips {
    @is_at_most(k, 15 * most_in_a_pair) and other.is_at_most(k, most_in_a_pair)
  }

  claim every k in 0..tile_strips {
    @rounds[k] == (old self).rounds[k] + other.rounds[k]
      and @mine[k] == (old self).mine[k] + other.mine[k]
      and @theirs[k] == (old self).theirs[k] + other.theirs[k]
      and @both[k] == (old self).both[k] + other.both[k]
  }

  for k in 0..tile_strips {
    @rounds[k] +%= other.rounds[k]
    @mine[k] +%= other.mine[k]
    @theirs[k] +%= other.theirs[k]
    @both[k] +%= other.both[k]
  }
}

// This starts from the candy for sharing in every round, and allows for each kind of cheating. Some
// of those terms are negative, so they wrap, but their sum doesn't.
inline fn Outcome.earnings(self) -> Lanes {
  claim every k in 0..tile_strips {
    if 0 <= @worth(:guest, k) <= u32.max_value() { result[k] == @worth(:guest, k) }
  }

  sharing = payoff(:share, :share)
  for_mine = payoff(:cheat, :share) - sharing
  for_theirs = payoff(:share, :cheat) - sharing
  for_both = payoff(:cheat, :cheat) - sharing - for_mine - for_theirs
  lanes_of(k => {
    @rounds[k] *% u32(sharing)
      +% @mine[k] *% u32.wrap(for_mine)
      +% @theirs[k] *% u32.wrap(for_theirs)
      +% @both[k] *% u32.wrap(for_both)
  })
}

inline fn Outcome.shares(self) -> Lanes {
  claim every k in 0..tile_strips {
    if 0 <= @worth(:shares, k) <= u32.max_value() { result[k] == @worth(:shares, k) }
  }

  lanes_of(k => @rounds[k] +% @rounds[k] -% @mine[k] -% @theirs[k])
}

// What a match adds to: its host's candy, its guest's, or the count of shares.
pub spec type Stake = host | guest | shares

pub spec fn Stake.in_round(self, swap: Swap) -> Int {
  match self {
    :host => candy_for(swap)
    :guest => candy_for(swap.mirrored())
    :shares => shares_in(swap)
  }
}

const most_in_a_match = top_payoff * stretch_rounds

// The matches that are to be paid for.
pub spec data Played { board: Board, rounds: Int, playing: Lanes }
  where 0 <= rounds <= stretch_rounds

// What the match at this place in strip k comes to, if there is one.
pub spec fn Played.value(self, stake: Stake, k: Int, place: Int) -> Int {
  opaque

  claim 0 <= result <= most_in_a_match
  claim 0 <= k < tile_strips or result == 0

  if not (0 <= k < tile_strips and has_bit32(@playing[k], place)) { return 0 }
  range_list(0, @rounds).sum(round => stake.in_round(@board.swap(round, k, place)))
}

// What some of the matches of the band's host number k come to.
pub spec fn Played.hosted(self, stake: Stake, k: Int, from: Int, to: Int) -> Int {
  range_list(from, to).sum(place => @value(stake, k, place))
}

// What the band's guest number `guest` earns. It has a different place in each strip.
pub spec fn Played.visited(self, guest: Int, from: Int, to: Int) -> Int {
  range_list(from, to).sum(place => @value(:guest, guest - place, place))
}

// Pays a band's seats for the matches in `playing`, and returns how many of their moves were
// shares. It clears some of the board's rounds that weren't played.
pub inline fn pay(
  edit board: Board,
  rounds: Size,
  band: Band,
  playing: Lanes,
  edit candy: [Int],
) -> Int {
  require rounds <= stretch_rounds
  spec played = Played { board: old board, rounds, playing }
  claim candy.size == old candy.size
  claim every seat in 0..candy.size {
    candy[seat]
      == (old candy)[seat]
        + played.hosted(:host, seat - band.first_host, 0, strip_size)
        + played.visited(seat - band.first_guest(), 0, strip_size)
  }

  claim result == range_list(0, tile_strips).sum(k => played.hosted(:shares, k, 0, strip_size))
  claim have_same_rounds(board, old board, rounds)

  cheats = count_cheats(edit board, rounds, playing)
  sums = add_up(cheats, rounds, playing, proof_only(played))
  hosts = Outcome { ..sums.total, mine: sums.total.theirs, theirs: sums.total.mine }.earnings()
  shared = sums.total.shares()
  prove every k in 0..tile_strips {
    first_of(hosts[k]) + second_of(hosts[k]) == played.hosted(:host, k, 0, strip_size)
      and first_of(shared[k]) + second_of(shared[k]) == played.hosted(:shares, k, 0, strip_size)
  } by {
    halves_add_up(played, :host, k)
  }

  pay_hosts(
    edit candy,
    band.first_host,
    lanes_of(k => first_of(hosts[k]) + second_of(hosts[k])),
    proof_only(played),
  )
  pay_guests(edit candy, band.first_guest(), sums.near, sums.far, proof_only(played))

  var shares: u32 = 0
  for k in 0..tile_strips { shares += first_of(shared[k]) + second_of(shared[k]) }

  shares
}

pub spec fn have_same_rounds(a: Board, b: Board, rounds: Int) -> Bool {
  require rounds <= stretch_rounds

  every round in 0..rounds {
    every k in 0..tile_strips {
      a.word(round, :host, k) == b.word(round, :host, k)
        and a.word(round, :guest, k) == b.word(round, :guest, k)
    }
  }
}

type Cheats { host: Counts, guest: Counts, both: Counts }

inline fn count_cheats(edit board: Board, rounds: Size, playing: Lanes) -> Cheats {
  require rounds <= stretch_rounds
  claim result.are_those_of(Played { board: old board, rounds, playing })
  claim have_same_rounds(board, old board, rounds)

  groups = rounds.ceil_div(group_rounds)
  for unplayed in rounds..groups * group_rounds {
    board.set(unplayed, :host, no_lanes)
    board.set(unplayed, :guest, no_lanes)
  }

  prove every cheater: Cheater {
    every k in 0..tile_strips {
      every place in 0..strip_size {
        times(board, cheater, groups * group_rounds, k, place)
          == times(old board, cheater, rounds, k, place)
      }
    }
  } by {
    clear_rounds_add_nothing(board, old board, rounds, cheater, groups * group_rounds, k, place)
  }

  Cheats {
    host: count(board, :host, groups, playing),
    guest: count(board, :guest, groups, playing),
    both: count(board, :both, groups, playing),
  }
}

// The guests' outcomes at this place in each strip, and half a strip further on.
inline fn Cheats.outcome_at(
  self,
  place: Size,
  rounds: Size,
  playing: Lanes,
  played: ProofOnly<Played>,
) -> Outcome {
  require place < half_strip, rounds <= stretch_rounds
  proved require @are_those_of(played) and played.rounds == rounds and played.playing == playing
  claim every k in 0..tile_strips { result.is_for_place(played, k, place) } by {
    two_bits_make_a_pair(playing[k], place)
    counts_give_value(played, k, place)
    counts_give_value(played, k, place + half_strip)
  }

  Outcome {
    rounds: lanes_of(k => ((playing[k] >> place) & 0x0001_0001) * u32(rounds)),
    mine: pair_at(@guest, place),
    theirs: pair_at(@host, place),
    both: pair_at(@both, place),
  }
}

// The guests' outcomes in each strip, and each guest's candy. Strip k's guest is number k + place,
// which is in `near` if that's below 16, or else in `far`.
type Sums { total: Outcome, near: Lanes, far: Lanes }

inline fn add_up(cheats: Cheats, rounds: Size, playing: Lanes, played: ProofOnly<Played>) -> Sums {
  require rounds <= stretch_rounds
  proved require cheats.are_those_of(played)
    and played.rounds == rounds
    and played.playing == playing
  claim every k in 0..tile_strips { result.total.is_total(played, k, half_strip) }
  claim are_guests_totals(result.near, result.far, played, half_strip)

  var total = Outcome {}, near = no_lanes, far = no_lanes
  for place in 0..half_strip {
    invariant every k in 0..tile_strips { total.is_total(played, k, place) }
    invariant are_guests_totals(near, far, played, place)

    guest = cheats.outcome_at(place, rounds, playing, played)
    total.add(guest)
    prove every k in 0..tile_strips { total.is_total(played, k, place + 1) }
    add_guests(edit near, edit far, guest.earnings(), place, played)
  }

  Sums { total, near, far }
}

inline fn add_guests(
  edit near: Lanes,
  edit far: Lanes,
  earned: Lanes,
  place: Size,
  played: ProofOnly<Played>,
) {
  require place < half_strip
  proved require are_guests_totals(near, far, played, place)
  proved require every k in 0..tile_strips { earned[k] == played.pair(:guest, k, place) }
  claim are_guests_totals(near, far, played, place + 1)

  moved = lanes_of(k => earned[(k + tile_strips - place) % tile_strips])

  near = lanes_of(k => near[k] +% (if k >= place { moved[k] } else { 0 }))
  far = lanes_of(k => far[k] +% (if k < place { moved[k] } else { 0 }))
  prove every k in 0..tile_strips {
    near[k] == played.guest_pair(k, place + 1)
      and far[k] == played.guest_pair(k + tile_strips, place + 1)
  } by {
    one_more_place(played, k, place)
    one_more_place(played, k + tile_strips, place)
  }
}

inline fn pay_hosts(edit candy: [Int], first: Size, earned: Lanes, played: ProofOnly<Played>) {
  proved require every k in 0..tile_strips { earned[k] == played.hosted(:host, k, 0, strip_size) }
  claim candy.size == old candy.size
  claim every seat in 0..candy.size {
    candy[seat] == (old candy)[seat] + played.hosted(:host, seat - first, 0, strip_size)
  }

  award(edit candy, first, earned)
}

inline fn pay_guests(
  edit candy: [Int],
  first: Size,
  near: Lanes,
  far: Lanes,
  played: ProofOnly<Played>,
) {
  proved require are_guests_totals(near, far, played, half_strip)
  claim candy.size == old candy.size
  claim every seat in 0..candy.size {
    candy[seat] == (old candy)[seat] + played.visited(seat - first, 0, strip_size)
  } by {
    guest_is_paid(near, far, played, seat - first)
  }

  award(edit candy, first, lanes_of(k => first_of(near[k])))
  award(edit candy, first + half_strip, lanes_of(k => first_of(far[k]) + second_of(near[k])))
  award(edit candy, first + strip_size, lanes_of(k => second_of(far[k])))
}

inline fn award(edit candy: [Int], first: Size, earned: Lanes) {
  require first + tile_strips <= candy.size
  claim candy.size == old candy.size
  claim every seat in 0..candy.size {
    candy[seat]
      == (old candy)[seat]
        + if first <= seat < first + tile_strips { earned[seat - first] } else { 0 }
  }

  for k in 0..tile_strips { candy[first + k] += earned[k] }
}
