// The vectors that the fast version works on. A *tile* is 16 strips, which is 512 matches, and each
// match is a one-bit lane. A loop over a tile's strips becomes a single vector instruction.

pub const tile_strips = 16

// A word for each strip of a tile, and so a bit for each match.
pub type Lanes = [u32; tile_strips]

pub const no_lanes: Lanes = [0; tile_strips]

pub inline fn lanes_of(word: fn(Size) -> u32) -> Lanes {
  claim every k in 0..tile_strips { result[k] == word(k) }

  var lanes = no_lanes
  for k in 0..tile_strips { lanes[k] = word(k) }
  lanes
}

pub inline fn in_both(a: Lanes, b: Lanes) -> Lanes {
  claim every k in 0..tile_strips { result[k] == a[k] & b[k] }

  lanes_of(k => a[k] & b[k])
}

pub inline fn select(mask: Lanes, if_clear: Lanes, if_set: Lanes) -> Lanes {
  claim every k in 0..tile_strips {
    every place in 0..32 {
      has_bit32(result[k], place)
        == has_bit32(if has_bit32(mask[k], place) { if_set[k] } else { if_clear[k] }, place)
    }
  }

  claim every k in 0..tile_strips { mask[k] != 0 or result[k] == if_clear[k] }

  lanes_of(k => (if_clear[k] & ~mask[k]) | (if_set[k] & mask[k]))
}

pub inline fn load(words: [u32], at: Size) -> Lanes {
  require at + tile_strips <= words.size
  claim every k in 0..tile_strips { result[k] == words[at + k] }

  lanes_of(k => words[at + k])
}

pub inline fn store(edit words: [u32], at: Size, lanes: Lanes) {
  require at + tile_strips <= words.size
  claim words.size == old words.size
  claim every i, word in words {
    word == if at <= i < at + tile_strips { lanes[i - at] } else { (old words)[i] }
  }

  for k in 0..tile_strips { words[at + k] = lanes[k] }
}
