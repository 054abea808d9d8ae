// Plays a tournament a tile of 512 matches at a time, on all cores. A tile's accidents are rolled
// onto a board, its moves are played there, and then they're counted and paid for. None of that has
// a step for any single match.
import ./accidents { Luck, high_half, low_half }
import ./board { Board, stretch_rounds }
import ./dice { Dice, Keys }
import ./lanes { Lanes, lanes_of, no_lanes, select, tile_strips }
import ./moves { Choices, Memories, memory_count }
import ./personality { Personality }
import ./plain { Ledger, Tournament }
import ./playbook { Habits, Playbook }
import ./tally
import ./tiles { Band, Cursor, empty_seats }

pub type Cores = Int where it >= 1

// Plays a single tournament. A village does the same, but keeps its arena for the next.
pub fn play(tournament: Tournament, cores: Cores) -> Ledger {
  tested claim same as plain.play

  var arena = Arena.new(tournament.cast, tournament.goblins.size, tournament.rounds, cores)
  arena.play(tournament)
}

// The cores take a part of the tournament at a time. More parts share the work more evenly, but
// each has to be handed over and added up, which takes about as long as playing a tile.
fn part_count(tile_count: Size, rounds: Size, cores: Cores) -> Size {
  work = tile_count * (rounds + setup_rounds)
  busy_cores = (work / least_for_a_core).clamp(1, cores)
  parts_each = (work / busy_cores / least_for_an_extra_part).clamp(1, most_parts_for_a_core)
  min(busy_cores * parts_each, tile_count)
}

// Work is measured in a tile's rounds. Setting a tile up and paying for it count as some more.
const setup_rounds = 10
const least_for_a_core = 250
const least_for_an_extra_part = 2500
const most_parts_for_a_core = 2

// Starts the threads that such a village will use, so that they get ready while other work is done.
pub fn wake_cores(goblins: Size, rounds: Size, cores: Cores) {
  var woken = List.filled(part_count(tiles.count(goblins), rounds, cores), false)
  woken.parallel_each((_, edit is_awake) => { is_awake = true })
}

// Some tiles in a row, and what they came to. Its ledger has candy for every seat.
type Part { start: Cursor, tile_count: Size, ledger: Ledger, scratch: Box<Scratch>? = none }

// What stays the same in all of a village's tournaments.
pub type Arena { habits: List<Habits>, goblins: Size, parts: List<Part> }

pub fn Arena.new(cast: [Personality], goblins: Size, rounds: Size, cores: Cores) -> Arena {
  var parts = List<Part>(), start = Cursor.new(goblins), tiles_left = tiles.count(goblins)
  for parts_left in reverse 1..=part_count(tiles_left, rounds, cores) {
    tile_count = tiles_left.ceil_div(parts_left)
    ledger = Ledger { candy: List.filled(tiles.seat_count(goblins), 0) }
    parts.push(Part { start, tile_count, ledger })
    start.skip(tile_count)
    tiles_left -= tile_count
  }

  Arena { habits: playbook.habits_of(cast), goblins, parts }
}

// The tournament has to have the cast that the arena was made for.
pub fn Arena.play(edit self, tournament: Tournament) -> Ledger {
  require tournament.goblins.size == @goblins, tournament.cast.size == @habits.size

  book = Playbook.new(@habits, tournament.goblins)
  @parts.parallel_each((_, edit part) => {
    // The scratch space is made here, so that it starts in the cache of the core that uses it.
    var scratch = part.scratch.take() else Box.of(Scratch {})
    part.play(tournament, book, edit scratch.tile, edit scratch.dice, edit scratch.board)
    part.scratch = scratch
  })

  @add_up()
}

type Scratch { board: Board = Board {}, tile: Tile = Tile {}, dice: Dice = Dice.new() }

simd fn Arena.add_up(self) -> Ledger {
  var candy = List.filled(@goblins, 0), shares = 0
  for part in @parts {
    earned = part.ledger.candy[empty_seats..empty_seats + @goblins]
    for goblin in 0..@goblins { candy[goblin] += earned[goblin] }
    shares += part.ledger.shares
  }

  Ledger { candy, shares }
}

// What a tile's lanes need to know about their matches.
type Tile {
  playing: Lanes = no_lanes,
  keys: Keys = Keys { low: no_lanes, high: no_lanes },
  hosts: Choices = [no_lanes; memory_count],
  guests: Choices = [no_lanes; memory_count],
}

simd fn Part.play(
  edit self,
  tournament: Tournament,
  book: Playbook,
  edit tile: Tile,
  edit dice: Dice,
  edit board: Board,
) {
  @ledger.candy.fill(0)
  size = tournament.goblins.size
  var shares = 0, cursor = copy @start
  for _ in 0..@tile_count {
    tile.playing = no_lanes
    for at in 0..cursor.band_count() {
      band = cursor.band(at)
      tile.add(band, band.playing(size), book, tournament.luck)
    }

    var memories = Memories {}
    for start in 0..tournament.rounds by stretch_rounds {
      rounds = min(stretch_rounds, tournament.rounds - start)
      dice.roll(tile.keys, tile.playing, tournament.luck.chance, start, rounds, edit board)
      moves.play_stretch(tile.hosts, tile.guests, start == 0, rounds, edit memories, edit board)
      for at in 0..cursor.band_count() {
        band = cursor.band(at)
        shares += tally.pay(edit board, rounds, band, band.playing(size), edit @ledger.candy)
      }
    }

    cursor.skip(1)
  }

  @ledger.shares = shares
}

inline fn Tile.add(edit self, band: Band, playing: Lanes, book: Playbook, luck: Luck) {
  @playing = lanes_of(k => @playing[k] | playing[k])

  // An empty seat gets the first host's key, which it doesn't use.
  var keys = [u64(0); tile_strips]
  for k in 0..tile_strips {
    keys[k] = luck.strip_key(max(band.first_host + k - empty_seats, 0), band.strip)
  }

  @keys.low = lanes_of(k => if playing[k] == 0 { @keys.low[k] } else { low_half(keys[k]) })
  @keys.high = lanes_of(k => if playing[k] == 0 { @keys.high[k] } else { high_half(keys[k]) })

  for memory in 0..memory_count {
    choices = book.look_up(band.first_host, memory)
    @hosts[memory] = select(playing, @hosts[memory], lanes_of(k => 0 -% (choices[k] & 1)))
  }

  for memory in 0..memory_count {
    @guests[memory] = select(playing, @guests[memory], book.look_up(band.first_guest(), memory))
  }
}
