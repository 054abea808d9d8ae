// Every goblin's choice for every memory, laid out so that a tile's take a few shifts to get.
import masks
import ./accidents { strip_size }
import ./board { move_at }
import ./lanes { Lanes, lanes_of, no_lanes, tile_strips }
import ./moves { memory_count }
import ./personality { Memory, Personality, no_memory_is_left_out, possible_memories }
import ./tiles { empty_seats, seat_count }

// A personality's choices. Bit m is set if it cheats with memory m of `possible_memories`.
pub type Habits = u32

pub spec fn are_habits_of(habits: [Habits], cast: [Personality]) -> Bool {
  habits.size == cast.size
    and every kind, personality in cast { is_habits_of(habits[kind], personality) }
}

pub spec fn is_habits_of(habits: Habits, personality: Personality) -> Bool {
  every memory: Memory {
    if memory.is_possible() {
      move_at(habits, memory.number()) == personality.choose(memory)
    }
  }
}

pub fn habits_of(cast: [Personality]) -> List<Habits> {
  claim are_habits_of(result, cast)

  cast.map(personality => pack_choices(personality))
}

fn pack_choices(personality: Personality) -> Habits {
  claim is_habits_of(result, personality)

  var habits: Habits = 0
  for at, memory in possible_memories {
    invariant every bit in 0..32 {
      has_bit32(habits, bit) == (bit < at and personality.choose(possible_memories[bit]) == :cheat)
    }

    habits |= u32(personality.choose(memory) == :cheat) << at
  }

  prove every memory: Memory {
    if memory.is_possible() {
      move_at(habits, memory.number()) == personality.choose(memory)
    }
  } by {
    no_memory_is_left_out(memory)
  }

  habits
}

// The habits of whoever is in this seat. An empty one always shares.
pub spec fn habits_in(seat: Int, habits: [Habits], goblins: [Size]) -> Habits {
  kind = goblins.get(seat - empty_seats) else return 0
  habits.get(kind) else 0
}

// Page p has a word for each memory, whose bit j is the choice made in seat 16p + j. So each page
// overlaps the next by half.
pub type Playbook {
  pages: List<[u32; memory_count]>,
  pub readonly habits: ProofOnly<List<Habits>>,
  pub readonly goblins: ProofOnly<List<Size>>,
}
  claim every number, page in @pages { is_page(page, number, @habits, @goblins) }

spec fn is_page(page: [u32; memory_count], number: Int, habits: [Habits], goblins: [Size]) -> Bool {
  every memory in 0..memory_count {
    every j in 0..32 {
      has_bit32(page[memory], j)
        == has_bit32(habits_in(number * tile_strips + j, habits, goblins), memory)
    }
  }
}

// Whether the goblin in this seat cheats with this memory.
pub spec fn Playbook.cheats(self, seat: Int, memory: Int) -> Bool {
  0 <= memory < memory_count and has_bit32(habits_in(seat, @habits, @goblins), memory)
}

pub simd fn Playbook.new(habits: [Habits], goblins: [Size]) -> Playbook {
  claim result.habits == habits and result.goblins == goblins

  var pages = List.filled(seat_count(goblins.size).ceil_div(tile_strips), [u32(0); memory_count])
  var seated = List.filled((pages.size + 1) * tile_strips, u32(0))
  for goblin, kind in goblins { seated[empty_seats + goblin] = habits[kind] }
  prove every seat, word in seated { word == habits_in(seat, habits, goblins) }
  for number, edit page in pages {
    invariant every done in 0..number { is_page(pages[done], done, habits, goblins) }

    neighbors = seated[number * tile_strips..][..32]
    for memory in 0..memory_count {
      page[memory] = masks.bitmask_x32(j => neighbors[j] & (u32(1) << memory) != 0)
    }
  }

  Playbook { pages, habits: proof_only(habits), goblins: proof_only(goblins) }
}

// Returns the choices for one memory. Bit j of word k is the one made in seat `first + k + j`.
pub inline fn Playbook.look_up(self, first: Size, memory: Size) -> Lanes {
  require memory < memory_count
  claim every k in 0..tile_strips {
    every j in 0..strip_size { has_bit32(result[k], j) == @cheats(first + k + j, memory) }
  }

  near = @pages[first / tile_strips][memory]
  far = @pages[first / tile_strips + 2][memory]
  lanes_of(k => bits_from(near, far, u32(first % tile_strips + k) & 31))
}

// Returns 32 of the 64 bits in these two words, after the first `skipped`.
inline fn bits_from(low: u32, high: u32, skipped: u32) -> u32 {
  require skipped < 32
  claim every j in 0..32 {
    has_bit32(result, j)
      == if skipped + j < 32 {
        has_bit32(low, skipped + j)
      } else {
        has_bit32(high, skipped + j - 32)
      }
  }

  // `high` has to move by 32 - skipped, which may be 32, and a u32 can only be shifted by up to 31.
  // Two shifts get there without a branch.
  (low >> skipped) | ((high <<% 1) <<% (31 - skipped))
}
