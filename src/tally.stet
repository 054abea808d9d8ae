// Counts the cheating in a tile's matches, and turns that into candy.
part proofs/tally

import ./accidents { strip_size }
import ./board { Board, stretch_rounds }
import ./candy { Swap, payoff }
import ./lanes { Lanes, in_both, lanes_of, no_lanes, select, tile_strips }
import ./tiles { Band }

// Rounds are counted this many at a time, so that most carries don't have far to go.
const group_rounds = 8

// A count for each match. Byte b of row r is for the match at place 8b + r of each strip.
type Counts = [Lanes; 8]

// As it's being counted, it has a row for each of these binary digits instead.
const count_digits = 7

expect stretch_rounds < 1 << count_digits and stretch_rounds % group_rounds == 0

type Cheater = host | guest | both

inline fn Cheater.lanes(self, board: Board, round: Size) -> Lanes {
  require round < stretch_rounds
  claim every k in 0..tile_strips {
    every place in 0..strip_size {
      has_bit32(result[k], place) == @is_in(board.swap(round, k, place))
    }
  }

  match self {
    :host => board.get(round, :host)
    :guest => board.get(round, :guest)
    :both => in_both(board.get(round, :host), board.get(round, :guest))
  }
}

// Counts the rounds that had this cheater, for each lane in `playing`.
inline fn count(board: Board, cheater: Cheater, groups: Size, playing: Lanes) -> Counts {
  require groups * group_rounds <= stretch_rounds
  claim every k in 0..tile_strips {
    every place in 0..strip_size {
      count_at(result, k, place)
        == if has_bit32(playing[k], place) {
          times(board, cheater, groups * group_rounds, k, place)
        } else {
          0
        }
    }
  }

  var rows = [no_lanes; 8]
  for group in 0..groups {
    invariant rows[count_digits] == no_lanes
    invariant every k in 0..tile_strips {
      every place in 0..strip_size {
        number_in(rows, k, place) == times(board, cheater, group * group_rounds, k, place)
      }
    }

    var twos = [no_lanes; 4]
    spec before = rows
    for at in 0..4 {
      invariant every digit in 1..8 { rows[digit] == before[digit] }
      invariant every later in at..4 { twos[later] == no_lanes }
      invariant every k in 0..tile_strips {
        every place in 0..strip_size {
          number_in(rows, k, place) + 2 * total_in(twos, k, place)
            == times(board, cheater, group * group_rounds + 2 * at, k, place)
        }
      }

      round = group * group_rounds + 2 * at
      (a, b) = (cheater.lanes(board, round), cheater.lanes(board, round + 1))
      prove every k in 0..tile_strips {
        every place in 0..strip_size {
          times(board, cheater, round + 2, k, place)
            == times(board, cheater, round, k, place) + bit(a[k], place) + bit(b[k], place)
        }
      } by {
        unfold times(board, cheater, round + 2, k, place) 2
      }

      twos[at] = add_two(edit rows[0], a, b)
    }

    add_twos(edit rows, twos)
  }

  spec unmasked = rows
  for digit in 0..count_digits {
    invariant every row in 0..8 {
      every k in 0..tile_strips {
        rows[row][k] == if row < digit { unmasked[row][k] & playing[k] } else { unmasked[row][k] }
      }
    }

    rows[digit] = in_both(rows[digit], playing)
  }

  transpose(rows)
}

// Adds four carries from the lowest digit to the digits above it.
inline fn add_twos(edit rows: [Lanes; 8], twos: [Lanes; 4]) {
  proved require rows[count_digits] == no_lanes
  claim rows[count_digits] == no_lanes
  claim every k in 0..tile_strips {
    every place in 0..strip_size {
      sum = number_in(old rows, k, place) + 2 * total_in(twos, k, place)
      if sum < 1 << count_digits { number_in(rows, k, place) == sum }
    }
  }

  first_fours = add_two(edit rows[1], twos[0], twos[1])
  second_fours = add_two(edit rows[1], twos[2], twos[3])
  var carry = add_two(edit rows[2], first_fours, second_fours)
  for digit in 3..count_digits {
    invariant rows[count_digits] == no_lanes
    invariant every k in 0..tile_strips {
      every place in 0..strip_size {
        number_in(rows, k, place) + (if has_bit32(carry[k], place) { 1 << digit } else { 0 })
          == number_in(old rows, k, place) + 2 * total_in(twos, k, place)
      }
    }

    carry = add_two(edit rows[digit], carry, no_lanes)
  }
}

// Adds two bits to a digit, and returns the carry.
inline fn add_two(edit digit: Lanes, a: Lanes, b: Lanes) -> Lanes {
  claim every k in 0..tile_strips {
    every place in 0..strip_size {
      bit(digit[k], place) + 2 * bit(result[k], place)
        == bit((old digit)[k], place) + bit(a[k], place) + bit(b[k], place)
    }
  }

  carry = lanes_of(k => (a[k] & b[k]) | (digit[k] & (a[k] | b[k])))
  digit = lanes_of(k => digit[k] ^ a[k] ^ b[k])
  carry
}

// Turns rows of binary digits into a byte for each match.
inline fn transpose(rows: [Lanes; 8]) -> Counts {
  claim every k in 0..tile_strips {
    every place in 0..strip_size { count_at(result, k, place) == number_in(rows, k, place) }
  }

  first = swap_bits(rows, 4, 0xf0f0_f0f0)
  second = swap_bits(first, 2, 0xcccc_cccc)
  counts = swap_bits(second, 1, 0xaaaa_aaaa)
  proof three_swaps_transpose(rows, first, second, counts)
  counts
}

// One step of transposing 8 by 8 bits. Rows that are `gap` apart trade bits that are as far apart.
inline fn swap_bits(rows: [Lanes; 8], gap: Size, upper_bits: u32) -> [Lanes; 8] {
  proved require is_step(gap, upper_bits)
  claim every row in 0..8 { is_swapped(result[row], rows, row, gap) }

  upper = lanes_of(_ => upper_bits)
  var swapped = [no_lanes; 8]
  for row in 0..8 {
    invariant every done in 0..row { is_swapped(swapped[done], rows, done, gap) }

    other = rows[row ^ gap]
    swapped[row] = if row & gap == 0 {
      select(upper, rows[row], lanes_of(k => other[k] <<% gap))
    } else {
      select(upper, lanes_of(k => other[k] >> gap), rows[row])
    }

    prove is_swapped(swapped[row], rows, row, gap) by {
      prove every k in 0..tile_strips {
        every place in 0..strip_size {
          has_bit32(swapped[row][k], place)
            == if (row & gap) == (place & gap) {
              has_bit32(rows[row][k], place)
            } else {
              has_bit32(other[k], place ^ gap)
            }
        }
      } by {
        shifts_trade_places(other[k], row, place, gap, upper_bits)
      }
    }
  }

  swapped
}

// From here on, a word holds two 16-bit numbers, for two matches that are half a strip apart. None
// is more than the candy for 16 matches' stretches, so one never spills into the other.
const half_strip = strip_size / 2

inline fn first_of(pair: u32) -> u32 { pair & 0xffff }
inline fn second_of(pair: u32) -> u32 { pair >> 16 }

inline fn pair_at(counts: Counts, place: Size) -> Lanes {
  lanes_of(k => (counts[place % 8][k] >> (place / 8 * 8)) & 0x00ff_00ff)
}

// How many rounds were played, and in how many of them I cheated, they did, and we both did.
type Outcome {
  rounds: Lanes = no_lanes,
  mine: Lanes = no_lanes,
  theirs: Lanes = no_lanes,
  both: Lanes = no_lanes,
}

inline fn Outcome.add(edit self, other: Outcome) {
  for k in 0..tile_strips {
    @rounds[k] +%= other.rounds[k]
    @mine[k] +%= other.mine[k]
    @theirs[k] +%= other.theirs[k]
    @both[k] +%= other.both[k]
  }
}

// This starts from the candy for sharing in every round, and allows for each kind of cheating. Some
// of those terms are negative, so they wrap, but their sum doesn't.
inline fn Outcome.earnings(self) -> Lanes {
  sharing = payoff(:share, :share)
  for_mine = payoff(:cheat, :share) - sharing
  for_theirs = payoff(:share, :cheat) - sharing
  for_both = payoff(:cheat, :cheat) - sharing - for_mine - for_theirs
  lanes_of(k => {
    @rounds[k] *% u32(sharing)
      +% @mine[k] *% u32.wrap(for_mine)
      +% @theirs[k] *% u32.wrap(for_theirs)
      +% @both[k] *% u32.wrap(for_both)
  })
}

inline fn Outcome.shares(self) -> Lanes {
  lanes_of(k => @rounds[k] +% @rounds[k] -% @mine[k] -% @theirs[k])
}

// Pays a band's seats for the matches in `playing`, and returns how many of their moves were
// shares. It clears some of the board's rounds that weren't played.
pub inline fn pay(
  edit board: Board,
  rounds: Size,
  band: Band,
  playing: Lanes,
  edit candy: [Int],
) -> Int {
  require rounds <= stretch_rounds

  groups = rounds.ceil_div(group_rounds)
  for unplayed in rounds..groups * group_rounds {
    board.set(unplayed, :host, no_lanes)
    board.set(unplayed, :guest, no_lanes)
  }

  host_cheats = count(board, :host, groups, playing)
  guest_cheats = count(board, :guest, groups, playing)
  both_cheats = count(board, :both, groups, playing)

  var total = Outcome {}, near = no_lanes, far = no_lanes
  for place in 0..half_strip {
    guest = Outcome {
      rounds: lanes_of(k => ((playing[k] >> place) & 0x0001_0001) * u32(rounds)),
      mine: pair_at(guest_cheats, place),
      theirs: pair_at(host_cheats, place),
      both: pair_at(both_cheats, place),
    }

    total.add(guest)

    // Strip k's guest is number k + place, which is in `near` if that's below 16, or else in `far`.
    earned = guest.earnings()
    moved = lanes_of(k => earned[(k + tile_strips - place) % tile_strips])
    near = lanes_of(k => near[k] +% (if k >= place { moved[k] } else { 0 }))
    far = lanes_of(k => far[k] +% (if k < place { moved[k] } else { 0 }))
  }

  hosts = Outcome { ..total, mine: total.theirs, theirs: total.mine }.earnings()
  first_guest = band.first_guest()
  award(edit candy, band.first_host, lanes_of(k => first_of(hosts[k]) + second_of(hosts[k])))
  award(edit candy, first_guest, lanes_of(k => first_of(near[k])))
  award(edit candy, first_guest + half_strip, lanes_of(k => first_of(far[k]) + second_of(near[k])))
  award(edit candy, first_guest + strip_size, lanes_of(k => second_of(far[k])))

  shared = total.shares()
  var shares: u32 = 0
  for k in 0..tile_strips { shares += first_of(shared[k]) + second_of(shared[k]) }
  shares
}

inline fn award(edit candy: [Int], first: Size, earned: Lanes) {
  require first + tile_strips <= candy.size

  for k in 0..tile_strips { candy[first + k] += earned[k] }
}
