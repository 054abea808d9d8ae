// Plays 512 matches at once. Each match is a one-bit lane of a vector, where 1 means "cheat".
//
// A *tile* is 16 hosts in a row, each with one strip of 32 guests. A personality becomes 21 bits,
// one for each memory that it could have, and the lanes' remembered moves are the masks that select
// among them. Accidents and the counts of moves are worked out across the lanes too, so a round has
// no step for any single match.
import parallel
import ./accidents { high_half, low_half, strip_size }
import ./board { Board, stretch_rounds }
import ./dice { Dice, Keys }
import ./lanes { lanes_of, no_lanes, tile_strips }
import ./moves { Memories, memory_count }
import ./personality { possible_memories }
import ./plain { Ledger, Tournament }
import ./tally { guest_span }

// The hosts are split into this many parts for the cores, each with a ledger of its own.
const parts = 16

pub fn play(tournament: Tournament) -> Ledger {
  tested claim same as plain.play

  size = tournament.goblins.size
  windows = choice_windows(tournament)
  var total = parallel.fold(
    size.ceil_div(tile_strips),
    parts,
    Ledger { candy: List.filled(size + guest_span, 0) },
    (edit ledger, band) => {
      var dice = Dice.new(), board = Board {}
      first_host = band * tile_strips
      for strip in 0..(size - first_host - 1).ceil_div(strip_size) {
        play_tile(tournament, windows, first_host, strip, edit dice, edit board, edit ledger)
      }
    },
    (edit ledger, take part) => {
      for goblin, earned in part.candy { ledger.candy[goblin] += earned }
      ledger.shares += part.shares
    },
  )

  total.candy.truncate(size)
  total
}

// Returns a list for each memory, in which bit j of item g is the choice of goblin g + j. So any
// strip's guests are one word, and a tile's are 16 words in a row. The lists have room for a tile
// that overhangs the end of the village.
fn choice_windows(tournament: Tournament) -> List<List<u32>> {
  possible_memories().map(memory => {
    cheats = tournament.cast.map(personality => u32(personality.choose(memory) == :cheat))
    var windows = List.filled(tournament.goblins.size + tile_strips, u32(0)), window: u32 = 0
    for goblin, kind in reverse tournament.goblins {
      window = (window <<% 1) | cheats[kind]
      windows[goblin] = window
    }

    windows
  })
}

simd fn play_tile(
  tournament: Tournament,
  windows: [List<u32>],
  first_host: Size,
  strip: Size,
  edit dice: Dice,
  edit board: Board,
  edit ledger: Ledger,
) {
  first_guest = first_host + 1 + strip * strip_size
  var host_choices = [no_lanes; memory_count], guest_choices = [no_lanes; memory_count]
  for memory in 0..memory_count {
    hosts = windows[memory][first_host..first_host + tile_strips]
    guests = windows[memory][first_guest..first_guest + tile_strips]
    for k in 0..tile_strips { host_choices[memory][k] = 0 -% (hosts[k] & 1) }
    for k in 0..tile_strips { guest_choices[memory][k] = guests[k] }
  }

  keys = Keys {
    low: lanes_of(k => low_half(tournament.luck.strip_key(first_host + k, strip))),
    high: lanes_of(k => high_half(tournament.luck.strip_key(first_host + k, strip))),
  }

  playing = lanes_of(k => {
    guests = (tournament.goblins.size - first_guest - k).clamp(0, strip_size)
    u32((1 << guests) - 1)
  })

  var memories = Memories {}
  for start in 0..tournament.rounds by stretch_rounds {
    rounds = min(stretch_rounds, tournament.rounds - start)
    dice.roll(keys, playing, tournament.luck.chance, start, rounds, edit board)
    moves.play_stretch(host_choices, guest_choices, start == 0, rounds, edit memories, edit board)
    ledger.shares += tally.pay(
      edit board,
      rounds,
      playing,
      first_host,
      first_guest,
      edit ledger.candy,
    )
  }
}
