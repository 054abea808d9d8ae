// Every goblin's choice for every memory, laid out so that a tile's take a few shifts to get.
import masks
import ./lanes { Lanes, lanes_of, no_lanes, tile_strips }
import ./moves { memory_count }
import ./personality { Personality, possible_memories }
import ./tiles { empty_seats, seat_count }

// A personality's choices. Bit m is set if it cheats with memory m of `possible_memories`.
pub type Habits = u32

pub fn habits_of(cast: [Personality]) -> List<Habits> {
  cast.map(personality => {
    var habits: Habits = 0
    for at, memory in possible_memories {
      habits |= u32(personality.choose(memory) == :cheat) << at
    }

    habits
  })
}

// Page p has a word for each memory, whose bit j is the choice made in seat 16p + j. So each page
// overlaps the next by half.
pub type Playbook { pages: List<[u32; memory_count]> }

pub simd fn Playbook.new(habits: [Habits], goblins: [Size]) -> Playbook {
  var pages = List.filled(seat_count(goblins.size).ceil_div(tile_strips), [u32(0); memory_count])
  var seated = List.filled((pages.size + 1) * tile_strips, u32(0))
  for goblin, kind in goblins { seated[empty_seats + goblin] = habits[kind] }
  for number, edit page in pages {
    neighbors = seated[number * tile_strips..][..32]
    for memory in 0..memory_count {
      page[memory] = masks.bitmask_x32(j => neighbors[j] & (u32(1) << memory) != 0)
    }
  }

  Playbook { pages }
}

// Gives `use` each memory's choices. Bit j of word k is the one made in seat `first + k + j`.
pub inline fn Playbook.look_up(self, first: Size, use: fn(Size, Lanes)) {
  near = @pages[first / tile_strips]
  far = @pages[first / tile_strips + 2]
  skipped = lanes_of(k => u32(first % tile_strips + k))
  for memory in 0..memory_count {
    low = near[memory]
    high = far[memory] <<% 1
    use(memory, lanes_of(k => (low >> (skipped[k] & 31)) | (high <<% (31 - (skipped[k] & 31)))))
  }
}
