// Plays a tile's rounds, where 1 means "cheat". A personality becomes 21 bits, one for each memory
// that it could have, and the lanes' remembered moves are the masks that select among them.
import ./accidents { strip_size }
import ./board { Board, move_at, stretch_rounds }
import ./candy { Move, Swap }
import ./lanes { Lanes, in_both, lanes_of, no_lanes, select, tile_strips }
import ./personality { Memory, swap_number }

pub const memory_count = 21

// A choice for each of `possible_memories`, in that order.
pub type Choices = [Lanes; memory_count]

// The moves of one round.
type Moves { host: Lanes = no_lanes, guest: Lanes = no_lanes }

pub data Memories { last: Moves = Moves {}, before_last: Moves = Moves {} }

// The rest of these spec functions are about one match, at this place in strip k.
spec fn Moves.swap(self, k: Int, place: Int) -> Swap {
  require 0 <= k < tile_strips

  swap_of(@host, @guest, k, place)
}

spec fn swap_of(mine: Lanes, theirs: Lanes, k: Int, place: Int) -> Swap {
  require 0 <= k < tile_strips

  Swap { mine: move_at(mine[k], place), theirs: move_at(theirs[k], place) }
}

pub spec fn Memories.memory(self, k: Int, place: Int) -> Memory {
  require 0 <= k < tile_strips

  Memory { last: @last.swap(k, place), before_last: @before_last.swap(k, place) }
}

pub spec fn choice(choices: Choices, memory: Memory, k: Int, place: Int) -> Move {
  require 0 <= k < tile_strips

  move_at(choices[memory.number()][k], place)
}

// What comes of a round in which the goblins mean to do this.
pub spec fn carried_out(meant: Swap, slips: Board, round: Int, k: Int, place: Int) -> Swap {
  require 0 <= round < stretch_rounds, 0 <= k < tile_strips

  Swap {
    mine: if has_bit32(slips.word(round, :host, k), place) {
      meant.mine.opposite()
    } else {
      meant.mine
    },
    theirs: if has_bit32(slips.word(round, :guest, k), place) {
      meant.theirs.opposite()
    } else {
      meant.theirs
    },
  }
}

// All that a stretch's moves depend on.
pub spec data Stretch {
  hosts: Choices,
  guests: Choices,
  is_first: Bool,
  memories: Memories,
  slips: Board,
}

// What the host remembers after this many of the stretch's rounds.
pub spec fn Stretch.memory(self, rounds: Int, k: Int, place: Int) -> Memory {
  require 0 <= rounds <= stretch_rounds, 0 <= k < tile_strips
  decreases rounds

  if rounds == 0 {
    return if @is_first { Memory {} } else { @memories.memory(k, place) }
  }

  memory = @memory(rounds - 1, k, place)
  meant = Swap {
    mine: choice(@hosts, memory, k, place),
    theirs: choice(@guests, memory.mirrored(), k, place),
  }

  memory.after(carried_out(meant, @slips, rounds - 1, k, place))
}

// Whether the board has the moves of this many rounds, and still has the accidents of the rest.
pub spec fn Stretch.is_played(self, board: Board, rounds: Int) -> Bool {
  every round in 0..stretch_rounds {
    every k in 0..tile_strips {
      if round < rounds {
        every place in 0..strip_size {
          @memory(round + 1, k, place).last == board.swap(round, k, place)
        }
      } else {
        board.word(round, :host, k) == @slips.word(round, :host, k)
          and board.word(round, :guest, k) == @slips.word(round, :guest, k)
      }
    }
  }
}

pub spec fn Stretch.is_remembered(self, memories: Memories, rounds: Int) -> Bool {
  require 0 <= rounds <= stretch_rounds

  every k in 0..tile_strips {
    every place in 0..strip_size { memories.memory(k, place) == @memory(rounds, k, place) }
  }
}

// Turns the board's accidents into the moves that are made. Rounds are played two at a time, so a
// match may get one too many, which isn't counted.
pub simd fn play_stretch(
  hosts: Choices,
  guests: Choices,
  is_first: Bool,
  rounds: Size,
  edit memories: Memories,
  edit board: Board,
) {
  require rounds <= stretch_rounds
  proved require rounds >= 1
  spec stretch = Stretch { hosts, guests, is_first, memories: old memories, slips: old board }
  claim stretch.is_played(board, rounds + rounds % 2)
  claim stretch.is_remembered(memories, rounds + rounds % 2)

  var even = memories.before_last, odd = memories.last
  if is_first {
    even = carry_out(Moves { host: hosts[0], guest: guests[0] }, 0, edit board)
    meant = Moves {
      host: select_by_round(hosts, 1, even.host, even.guest),
      guest: select_by_round(guests, 1, even.guest, even.host),
    }

    odd = carry_out(meant, 1, edit board)
  }

  for pair in Int(is_first)..rounds.ceil_div(2) {
    invariant stretch.is_played(board, 2 * pair)
    invariant stretch.is_remembered(Memories { last: odd, before_last: even }, 2 * pair)

    even = carry_out(choose_moves(hosts, guests, odd, even), 2 * pair, edit board)
    prove stretch.is_remembered(Memories { last: even, before_last: odd }, 2 * pair + 1)
    prove stretch.is_played(board, 2 * pair + 1)
    odd = carry_out(choose_moves(hosts, guests, even, odd), 2 * pair + 1, edit board)
    prove every k in 0..tile_strips {
      every place in 0..strip_size {
        stretch.memory(2 * pair + 2, k, place).last == odd.swap(k, place)
      }
    } by {
      unfold stretch.memory(2 * pair + 2, k, place) 1
    }
  }

  // If these were copied whole, they'd be stored in every round and not kept in registers.
  for k in 0..tile_strips {
    (memories.last.host[k], memories.last.guest[k]) = (odd.host[k], odd.guest[k])
    (memories.before_last.host[k], memories.before_last.guest[k]) = (even.host[k], even.guest[k])
  }
}

inline fn carry_out(meant: Moves, round: Size, edit board: Board) -> Moves {
  require round < stretch_rounds
  claim every k in 0..tile_strips {
    every place in 0..strip_size {
      result.swap(k, place) == carried_out(meant.swap(k, place), old board, round, k, place)
    }
  }

  claim every other in 0..stretch_rounds {
    every k in 0..tile_strips {
      board.word(other, :host, k)
          == (if other == round { result.host[k] } else { (old board).word(other, :host, k) })
        and board.word(other, :guest, k)
          == (if other == round { result.guest[k] } else { (old board).word(other, :guest, k) })
    }
  }

  slips = Moves { host: board.get(round, :host), guest: board.get(round, :guest) }
  made = Moves {
    host: lanes_of(k => meant.host[k] ^ slips.host[k]),
    guest: lanes_of(k => meant.guest[k] ^ slips.guest[k]),
  }

  board.set(round, :host, made.host)
  board.set(round, :guest, made.guest)
  made
}

inline fn choose_moves(hosts: Choices, guests: Choices, last: Moves, before: Moves) -> Moves {
  claim every k in 0..tile_strips {
    every place in 0..strip_size {
      memory = Memory { last: last.swap(k, place), before_last: before.swap(k, place) }
      result.swap(k, place) == Swap {
        mine: choice(hosts, memory, k, place),
        theirs: choice(guests, memory.mirrored(), k, place),
      }
    }
  }

  Moves {
    host: choose(hosts, last.host, last.guest, before.host, before.guest),
    guest: choose(guests, last.guest, last.host, before.guest, before.host),
  }
}

// The older round selects first, since that needn't wait for the last round's moves.
inline fn choose(
  choices: Choices,
  mine: Lanes,
  theirs: Lanes,
  mine_before: Lanes,
  theirs_before: Lanes,
) -> Lanes {
  claim every k in 0..tile_strips {
    every place in 0..strip_size {
      memory = Memory {
        last: swap_of(mine, theirs, k, place),
        before_last: swap_of(mine_before, theirs_before, k, place),
      }

      move_at(result[k], place) == choice(choices, memory, k, place)
    }
  }

  var left = [no_lanes; 4]
  for swap in 0..4 {
    left[swap] = select_by_round(choices, 5 + swap, mine_before, theirs_before, 4)
  }

  select(mine, select(theirs, left[0], left[1]), select(theirs, left[2], left[3]))
}

// Selects among four choices from `at` on, by the moves of one round.
inline fn select_by_round(
  choices: Choices,
  at: Size,
  mine: Lanes,
  theirs: Lanes,
  step: Size = 1,
) -> Lanes {
  require at + 3 * step < memory_count
  claim every k in 0..tile_strips {
    every place in 0..strip_size {
      selected = choices[at + step * swap_number(swap_of(mine, theirs, k, place))]
      has_bit32(result[k], place) == has_bit32(selected[k], place)
    }
  }

  chosen = select(mine, select(theirs, choices[at], choices[at + step]), choices[at + 2 * step])
  select(in_both(mine, theirs), chosen, choices[at + 3 * step])
}
