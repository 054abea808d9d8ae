// The vectors that the fast version works on. A *tile* is 16 strips, which is 512 matches, and each
// match is a one-bit lane. A loop over a tile's strips becomes a single vector instruction.

pub const tile_strips = 16

// A word for each strip of a tile, and so a bit for each match.
pub type Lanes = [u32; tile_strips]

pub const no_lanes: Lanes = [0; tile_strips]

pub inline fn lanes_of(word: fn(Size) -> u32) -> Lanes {
  var lanes = no_lanes
  for k in 0..tile_strips { lanes[k] = word(k) }
  lanes
}

pub inline fn in_both(a: Lanes, b: Lanes) -> Lanes { lanes_of(k => a[k] & b[k]) }

pub inline fn select(mask: Lanes, if_clear: Lanes, if_set: Lanes) -> Lanes {
  lanes_of(k => (if_clear[k] & ~mask[k]) | (if_set[k] & mask[k]))
}

pub inline fn load(words: [u32], at: Size) -> Lanes {
  require at + tile_strips <= words.size

  lanes_of(k => words[at + k])
}

pub inline fn store(edit words: [u32], at: Size, lanes: Lanes) {
  require at + tile_strips <= words.size

  for k in 0..tile_strips { words[at + k] = lanes[k] }
}
