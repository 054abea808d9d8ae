// Plays a tournament a tile of 512 matches at a time, on all cores. A tile's accidents are rolled
// onto a board, its moves are played there, and then they're counted and paid for. None of that has
// a step for any single match.
part proofs/fast, proofs/totals

import ./accidents { high_half, low_half, strip_size }
import ./board { Board, stretch_rounds }
import ./dice { Dice, Keys, has_accidents }
import ./lanes { Lanes, lanes_of, no_lanes, select, tile_strips }
import ./moves { Choices, Memories, Stretch, choice, memory_count }
import ./personality { Memory, Personality }
import ./plain  // This is only for the claim that the two versions agree.
import ./playbook { Habits, Playbook, are_habits_of }
import ./rulebook {
  Ledger, Tournament, hosted_shares, intention, is_match, is_the_ledger, match_candy, match_shares,
  swap_in, total_candy, total_shares,
}
import ./tally { Played, Stake, have_same_rounds }
import ./tiles { Band, Cursor, empty_seats, line_size, strips_are_in_order, strips_before }

pub type Cores = Int where it >= 1

// The cores take a part of the tournament at a time. More parts share the work more evenly, but
// each has to be handed over and added up, which takes about as long as playing a tile.
fn part_count(tile_count: Size, rounds: Size, cores: Cores) -> Size {
  claim result >= 1 or tile_count == 0

  work = tile_count * (rounds + setup_rounds)
  busy_cores = (work / least_for_a_core).clamp(1, cores)
  parts_each = (work / busy_cores / least_for_an_extra_part).clamp(1, most_parts_for_a_core)
  min(busy_cores * parts_each, tile_count)
}

// Work is measured in a tile's rounds. Setting a tile up and paying for it count as some more.
const setup_rounds = 10
const least_for_a_core = 250
const least_for_an_extra_part = 2500
const most_parts_for_a_core = 2

// Starts the threads that such a village will use, so that they get ready while other work is done.
pub fn wake_cores(goblins: Size, rounds: Size, cores: Cores) {
  var woken = List.filled(part_count(tiles.count(goblins), rounds, cores), false)
  woken.parallel_each((_, edit is_awake) => { is_awake = true })
}

// Some tiles in a row, and what they came to. Its ledger has candy for every seat.
type Part { start: Cursor, tile_count: Size, ledger: Ledger, scratch: Box<Scratch>? = none }

// What stays the same in all of a village's tournaments.
pub type Arena { habits: List<Habits>, goblins: Size, parts: List<Part> }
  // Its parts share out the whole line of strips, with no gap or overlap.
  claim follow_on(@parts, @goblins) and end_of(@parts, @parts.size) >= line_size(@goblins)

pub fn Arena.new(cast: [Personality], goblins: Size, rounds: Size, cores: Cores) -> Arena {
  claim result.is_for(cast)

  var parts = List<Part>(), start = Cursor.new(goblins), tiles_left = tiles.count(goblins)
  for parts_left in reverse 1..part_count(tiles_left, rounds, cores) + 1 {
    invariant follow_on(parts, goblins) and start.goblins == goblins
    invariant start.position() == end_of(parts, parts.size)
    invariant start.position() + tiles_left * tile_strips >= line_size(goblins)
    invariant parts_left > 1 or tiles_left == 0

    tile_count = tiles_left.ceil_div(parts_left)
    ledger = Ledger { candy: List.filled(tiles.seat_count(goblins), 0) }
    parts.push(Part { start, tile_count, ledger })
    start.skip(tile_count)
    tiles_left -= tile_count
  }

  Arena { habits: playbook.habits_of(cast), goblins, parts }
}

// Whether the arena was made for this cast.
pub spec fn Arena.is_for(self, cast: [Personality]) -> Bool { are_habits_of(@habits, cast) }

// Whatever earlier tournaments have left in the arena, this gives what the plain version does.
pub fn Arena.play(edit self, tournament: Tournament) -> Ledger {
  require tournament.goblins.size == @goblins, tournament.cast.size == @habits.size
  proved require @is_for(tournament.cast)
  claim @is_for(tournament.cast)
  claim is_the_ledger(tournament, result)
  claim result == plain.play(tournament)

  book = Playbook.new(@habits, tournament.goblins)
  @parts.parallel_each((at, edit part) => {
    invariant every done in 0..at { @parts[done].is_played(tournament) }

    // The scratch space is made here, so that it starts in the cache of the core that uses it.
    var scratch = part.scratch.take() else Box.of(Scratch {})
    part.play(tournament, book, edit scratch.tile, edit scratch.dice, edit scratch.board)
    part.scratch = scratch
  })

  @add_up(proof_only(tournament))
}

type Scratch { board: Board = Board {}, tile: Tile = Tile {}, dice: Dice = Dice.new() }

simd fn Arena.add_up(self, tournament: ProofOnly<Tournament>) -> Ledger {
  proved require tournament.goblins.size == @goblins
  proved require every part in @parts { part.is_played(tournament) }
  claim is_the_ledger(tournament, result)

  var candy = List.filled(@goblins, 0), shares = 0
  for at, part in @parts {
    invariant every goblin in 0..@goblins {
      candy[goblin] == Account.candy(goblin).between(tournament, 0, end_of(@parts, at))
    }

    invariant shares == Account.shares.between(tournament, 0, end_of(@parts, at))

    earned = part.ledger.candy[empty_seats..empty_seats + @goblins]
    for goblin in 0..@goblins { candy[goblin] += earned[goblin] }
    shares += part.ledger.shares
  }

  proof line_has_every_match(:shares, tournament, end_of(@parts, @parts.size))

  // The parts cover the whole line, and that has each of a goblin's matches once.
  prove every goblin in 0..@goblins { candy[goblin] == total_candy(tournament, goblin) } by {
    line_has_every_match(:candy(goblin), tournament, end_of(@parts, @parts.size))
  }

  Ledger { candy, shares }
}

// What a tile's lanes need to know about their matches.
type Tile {
  playing: Lanes = no_lanes,
  keys: Keys = Keys { low: no_lanes, high: no_lanes },
  hosts: Choices = [no_lanes; memory_count],
  guests: Choices = [no_lanes; memory_count],
}

simd fn Part.play(
  edit self,
  tournament: Tournament,
  book: Playbook,
  edit tile: Tile,
  edit dice: Dice,
  edit board: Board,
) {
  proved require is_book_for(book, tournament) and @start.goblins == tournament.goblins.size
  claim @start == old @start and @tile_count == old @tile_count and @is_played(tournament)

  @ledger.candy.fill(0)
  var shares = 0, cursor = copy @start
  for _done in 0..@tile_count {
    invariant cursor.position() == @start.position() + _done * tile_strips
    invariant every account: Account {
      if account.exists(@ledger.candy.size - empty_seats) {
        account.balance(@ledger.candy, shares)
          == account.between(tournament, @start.position(), cursor.position())
      }
    }

    prove every account: Account {
      account.between(tournament, cursor.position(), cursor.position() + tile_strips)
        == account.tile_credit(tournament, cursor, cursor.bands(), tournament.rounds)
    } by {
      tile_moves_the_line_on(account, tournament, cursor)
    }

    shares += tile.play(tournament, book, cursor, edit dice, edit board, edit @ledger.candy)
    cursor.skip(1)
  }

  @ledger.shares = shares
}

// Plays the tile that begins at the cursor, pays its seats, and returns its count of shares.
inline fn Tile.play(
  edit self,
  tournament: Tournament,
  book: Playbook,
  cursor: Cursor,
  edit dice: Dice,
  edit board: Board,
  edit candy: [Int],
) -> Int {
  proved require is_book_for(book, tournament) and cursor.goblins == tournament.goblins.size
  claim candy.size == old candy.size
  claim every account: Account {
    if account.exists(candy.size - empty_seats) {
      account.balance(candy, result)
        == account.balance(old candy, 0)
          + account.tile_credit(tournament, cursor, cursor.bands(), tournament.rounds)
    }
  }

  @set_up(tournament, book, cursor)
  var memories = Memories {}, shares = 0
  spec var played = 0
  for start in 0..tournament.rounds by stretch_rounds {
    // `start` can overshoot the end of the match, so `played` counts its rounds.
    invariant played == min(start, tournament.rounds) and candy.size == old candy.size

    // Memories carry over from one stretch to the next.
    invariant start == 0 or start >= tournament.rounds or every band: Band {
      if cursor.is_band(band) { remember(memories, tournament, band, start) }
    }

    // Just the rounds so far have been paid for.
    invariant every account: Account {
      if account.exists(candy.size - empty_seats) {
        account.balance(candy, shares)
          == account.balance(old candy, 0)
            + account.tile_credit(tournament, cursor, cursor.bands(), played)
      }
    }

    rounds = min(stretch_rounds, tournament.rounds - start)
    @play_rounds(
      tournament,
      start,
      rounds,
      edit dice,
      edit memories,
      edit board,
      proof_only(book),
      proof_only(cursor),
    )
    shares += pay_tile(tournament, cursor, rounds, edit board, edit candy, proof_only(start))
    spec played += rounds
  }

  shares
}

// Pays for the stretch that's on the board, and returns its count of shares.
inline fn pay_tile(
  tournament: Tournament,
  cursor: Cursor,
  rounds: Size,
  edit board: Board,
  edit candy: [Int],
  start: ProofOnly<Size>,
) -> Int {
  require rounds <= stretch_rounds
  proved require every band: Band {
    if cursor.is_band(band) { shows(board, tournament, band, start, rounds) }
  }

  claim candy.size == old candy.size
  claim every account: Account {
    if account.exists(candy.size - empty_seats) {
      account.balance(candy, result) - account.balance(old candy, 0)
        == account.tile_credit(tournament, cursor, cursor.bands(), start + rounds)
          - account.tile_credit(tournament, cursor, cursor.bands(), start)
    }
  }

  var shares = 0
  for at in 0..cursor.band_count() {
    invariant have_same_rounds(board, old board, rounds) and candy.size == old candy.size

    shares += pay_band(tournament, cursor.band(at), rounds, edit board, edit candy, start)
  }

  shares
}

inline fn pay_band(
  tournament: Tournament,
  band: Band,
  rounds: Size,
  edit board: Board,
  edit candy: [Int],
  start: ProofOnly<Size>,
) -> Int {
  require rounds <= stretch_rounds
  proved require shows(board, tournament, band, start, rounds)
  claim have_same_rounds(board, old board, rounds) and candy.size == old candy.size
  claim every account: Account {
    if account.exists(candy.size - empty_seats) {
      account.balance(candy, result) - account.balance(old candy, 0)
        == account.band_credit(tournament, band.strip, band.host(0), start + rounds)
          - account.band_credit(tournament, band.strip, band.host(0), start)
    }
  }

  playing = band.playing(tournament.goblins.size)
  spec played = Played { board, rounds, playing }
  prove every account: Account {
    account.payment(played, band)
      == account.band_credit(tournament, band.strip, band.host(0), start + rounds)
        - account.band_credit(tournament, band.strip, band.host(0), start)
  } by {
    band_is_paid(account, played, tournament, band, start)
  }

  shares = tally.pay(edit board, rounds, band, playing, edit candy)

  shares
}

// Puts a stretch of the tile's matches on the board.
inline fn Tile.play_rounds(
  self,
  tournament: Tournament,
  start: Size,
  rounds: Size,
  edit dice: Dice,
  edit memories: Memories,
  edit board: Board,
  book: ProofOnly<Playbook>,
  cursor: ProofOnly<Cursor>,
) {
  require 1 <= rounds <= stretch_rounds
  proved require is_book_for(book, tournament) and start + rounds <= tournament.rounds
  proved require every band: Band {
    if cursor.is_band(band) {
      @has_band(tournament, book, band)
        and (start == 0 or remember(memories, tournament, band, start))
    }
  }

  claim every band: Band {
    if cursor.is_band(band) {
      shows(board, tournament, band, start, rounds)
        and (rounds < stretch_rounds or remember(memories, tournament, band, start + rounds))
    }
  }

  dice.roll(@keys, @playing, tournament.luck.chance, start, rounds, edit board)
  spec stretch = Stretch {
    hosts: @hosts,
    guests: @guests,
    is_first: start == 0,
    memories,
    slips: board,
  }

  moves.play_stretch(@hosts, @guests, start == 0, rounds, edit memories, edit board)
  prove every band: Band {
    if cursor.is_band(band) {
      shows(board, tournament, band, start, rounds)
        and (rounds < stretch_rounds or remember(memories, tournament, band, start + rounds))
    }
  } by {
    band_plays_its_matches(stretch, self, tournament, book, band, start, rounds, board, memories)
  }
}

// Sets the lanes up for the tile that begins at the cursor.
inline fn Tile.set_up(edit self, tournament: Tournament, book: Playbook, cursor: Cursor) {
  claim every band: Band {
    if cursor.is_band(band) { @has_band(tournament, book, band) }
  }

  proved require cursor.goblins == tournament.goblins.size

  @playing = no_lanes
  for at in 0..cursor.band_count() {
    invariant every band: Band {
      if cursor.is_band(band) and band.strip < cursor.strip + at {
        @has_band(tournament, book, band)
      }
    }

    next = cursor.band(at)
    @add(next, next.playing(tournament.goblins.size), book, tournament)
  }
}

inline fn Tile.add(edit self, band: Band, playing: Lanes, book: Playbook, tournament: Tournament) {
  proved require are_playing(playing, band, tournament.goblins.size)
  claim @has_band(tournament, book, band)
  claim every k in 0..tile_strips { playing[k] != 0 or @has_same_strip(old self, k) }

  @playing = lanes_of(k => @playing[k] | playing[k])

  // An empty seat gets the first host's key, which it doesn't use.
  var keys = [u64(0); tile_strips]
  for k in 0..tile_strips {
    keys[k] = tournament.luck.strip_key(max(band.first_host + k - empty_seats, 0), band.strip)
  }

  @keys.low = lanes_of(k => if playing[k] == 0 { @keys.low[k] } else { low_half(keys[k]) })
  @keys.high = lanes_of(k => if playing[k] == 0 { @keys.high[k] } else { high_half(keys[k]) })
  seat_hosts(edit @hosts, playing, book, band.first_host)
  seat_guests(edit @guests, playing, book, band.first_guest())
}

// All of a strip's lanes have the same host.
inline fn seat_hosts(edit hosts: Choices, playing: Lanes, book: Playbook, first: Size) {
  claim every memory in 0..memory_count {
    are_seated(hosts[memory], (old hosts)[memory], playing, book, memory, first, 0)
  }

  for memory in 0..memory_count {
    choices = book.look_up(first, memory)
    hosts[memory] = select(playing, hosts[memory], lanes_of(k => spread_lowest_bit(choices[k])))
  }
}

inline fn spread_lowest_bit(word: u32) -> u32 {
  claim every place in 0..strip_size { has_bit32(result, place) == has_bit32(word, 0) }

  0 -% (word & 1)
}

inline fn seat_guests(edit guests: Choices, playing: Lanes, book: Playbook, first: Size) {
  claim every memory in 0..memory_count {
    are_seated(guests[memory], (old guests)[memory], playing, book, memory, first, 1)
  }

  for memory in 0..memory_count {
    guests[memory] = select(playing, guests[memory], book.look_up(first, memory))
  }
}
