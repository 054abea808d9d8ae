// Plays a tile's rounds, where 1 means "cheat". A personality becomes 21 bits, one for each memory
// that it could have, and the lanes' remembered moves are the masks that select among them.
import ./board { Board, stretch_rounds }
import ./lanes { Lanes, in_both, lanes_of, no_lanes, select, tile_strips }

pub const memory_count = 21

// A choice for each of `possible_memories`, in that order.
pub type Choices = [Lanes; memory_count]

// The moves of one round.
type Moves { host: Lanes = no_lanes, guest: Lanes = no_lanes }

pub data Memories { last: Moves = Moves {}, before_last: Moves = Moves {} }

// Turns the board's accidents into the moves that are made. Rounds are played two at a time, so a
// match may get one too many, which isn't counted.
pub simd fn play_stretch(
  hosts: Choices,
  guests: Choices,
  is_first: Bool,
  rounds: Size,
  edit memories: Memories,
  edit board: Board,
) {
  require rounds <= stretch_rounds

  var even = memories.before_last, odd = memories.last
  if is_first {
    even = carry_out(Moves { host: hosts[0], guest: guests[0] }, 0, edit board)
    meant = Moves {
      host: select_by_round(hosts, 1, even.host, even.guest),
      guest: select_by_round(guests, 1, even.guest, even.host),
    }

    odd = carry_out(meant, 1, edit board)
  }

  for pair in Int(is_first)..rounds.ceil_div(2) {
    even = carry_out(choose_moves(hosts, guests, odd, even), 2 * pair, edit board)
    odd = carry_out(choose_moves(hosts, guests, even, odd), 2 * pair + 1, edit board)
  }

  // If these were copied whole, they'd be stored in every round and not kept in registers.
  for k in 0..tile_strips {
    (memories.last.host[k], memories.last.guest[k]) = (odd.host[k], odd.guest[k])
    (memories.before_last.host[k], memories.before_last.guest[k]) = (even.host[k], even.guest[k])
  }
}

inline fn carry_out(meant: Moves, round: Size, edit board: Board) -> Moves {
  require round < stretch_rounds

  slips = Moves { host: board.get(round, :host), guest: board.get(round, :guest) }
  made = Moves {
    host: lanes_of(k => meant.host[k] ^ slips.host[k]),
    guest: lanes_of(k => meant.guest[k] ^ slips.guest[k]),
  }

  board.set(round, :host, made.host)
  board.set(round, :guest, made.guest)
  made
}

inline fn choose_moves(hosts: Choices, guests: Choices, last: Moves, before: Moves) -> Moves {
  Moves {
    host: choose(hosts, last.host, last.guest, before.host, before.guest),
    guest: choose(guests, last.guest, last.host, before.guest, before.host),
  }
}

// The older round selects first, since that needn't wait for the last round's moves.
inline fn choose(
  choices: Choices,
  mine: Lanes,
  theirs: Lanes,
  mine_before: Lanes,
  theirs_before: Lanes,
) -> Lanes {
  var left = [no_lanes; 4]
  for swap in 0..4 {
    left[swap] = select_by_round(choices, 5 + swap, mine_before, theirs_before, 4)
  }

  select(mine, select(theirs, left[0], left[1]), select(theirs, left[2], left[3]))
}

// Selects among four choices from `at` on, by the moves of one round.
inline fn select_by_round(
  choices: Choices,
  at: Size,
  mine: Lanes,
  theirs: Lanes,
  step: Size = 1,
) -> Lanes {
  require at + 3 * step < memory_count

  chosen = select(mine, select(theirs, choices[at], choices[at + step]), choices[at + 2 * step])
  select(in_both(mine, theirs), chosen, choices[at + 3 * step])
}
