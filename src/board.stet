// A bit for each move of a tile's matches. It's first set where the move goes wrong, and then
// flipped where the goblin means to cheat, which leaves it set where the goblin does cheat.
import ./accidents { Side }
import ./lanes { Lanes, load, store, tile_strips }

// A long match is played in stretches of this many rounds, so that a board fits in the cache.
pub const stretch_rounds = 120
pub const stretch_moves = 2 * stretch_rounds

// There's a word for each strip of each move. A round has the host's move, and then the guest's.
pub data Board { words: [u32; stretch_moves * tile_strips] = [0; stretch_moves * tile_strips] }

// In these two, the round counts from the start of the stretch.
pub inline fn Board.get(self, round: Size, side: Side) -> Lanes {
  require round < stretch_rounds

  load(@words, (2 * round + Int(side)) * tile_strips)
}

pub inline fn Board.set(edit self, round: Size, side: Side, lanes: Lanes) {
  require round < stretch_rounds

  store(edit @words, (2 * round + Int(side)) * tile_strips, lanes)
}
