// A bit for each move of a tile's matches. It's first set where the move goes wrong, and then
// flipped where the goblin means to cheat, which leaves it set where the goblin does cheat.
import ./accidents { Side }
import ./candy { Move, Swap }
import ./lanes { Lanes, load, store, tile_strips }

// A long match is played in stretches of this many rounds, so that a board fits in the cache.
pub const stretch_rounds = 120
pub const stretch_moves = 2 * stretch_rounds

// There's a word for each strip of each move. A round has the host's move, and then the guest's.
pub data Board { words: [u32; stretch_moves * tile_strips] = [0; stretch_moves * tile_strips] }

pub spec fn move_at(word: u32, place: Int) -> Move {
  if has_bit32(word, place) { :cheat } else { :share }
}

// In all of these, the round counts from the start of the stretch.
pub spec fn Board.word(self, round: Int, side: Side, k: Int) -> u32 {
  require 0 <= round < stretch_rounds, 0 <= k < tile_strips

  @words[(2 * round + Int(side)) * tile_strips + k]
}

// A round of the match at this place in strip k, as its host sees it.
pub spec fn Board.swap(self, round: Int, k: Int, place: Int) -> Swap {
  require 0 <= round < stretch_rounds, 0 <= k < tile_strips

  Swap {
    mine: move_at(@word(round, :host, k), place),
    theirs: move_at(@word(round, :guest, k), place),
  }
}

pub inline fn Board.get(self, round: Size, side: Side) -> Lanes {
  require round < stretch_rounds
  claim every k in 0..tile_strips { result[k] == @word(round, side, k) }

  load(@words, (2 * round + Int(side)) * tile_strips)
}

pub inline fn Board.set(edit self, round: Size, side: Side, lanes: Lanes) {
  require round < stretch_rounds
  claim every k in 0..tile_strips { @word(round, side, k) == lanes[k] }
  claim every other in 0..stretch_rounds {
    every k in 0..tile_strips {
      ((other == round and side == :host)
          or @word(other, :host, k) == (old self).word(other, :host, k))
        and ((other == round and side == :guest)
          or @word(other, :guest, k) == (old self).word(other, :guest, k))
    }
  }

  store(edit @words, (2 * round + Int(side)) * tile_strips, lanes)
}
