// Why each lane of a tile plays its pair's match, as the rulebook has it.
part of fast

// What the host remembers after this many rounds.
spec fn memory_in(tournament: Tournament, host: Int, guest: Int, rounds: Int) -> Memory {
  require is_match(tournament, host, guest)

  Memory {
    last: if rounds >= 1 { swap_in(tournament, host, guest, rounds - 1) } else { none },
    before_last: if rounds >= 2 { swap_in(tournament, host, guest, rounds - 2) } else { none },
  }
}

spec fn is_book_for(book: Playbook, tournament: Tournament) -> Bool {
  book.goblins == tournament.goblins and are_habits_of(book.habits, tournament.cast)
}

// Whether the lane at this place in strip k is set up for this band's match there.
spec fn Tile.has_match(
  self,
  tournament: Tournament,
  book: Playbook,
  band: Band,
  k: Int,
  place: Int,
) -> Bool {
  require band.has_match(tournament.goblins.size, k, place)

  key = tournament.luck.strip_key(band.host(k), band.strip)
  has_bit32(@playing[k], place)
    and @keys.low[k] == low_half(key)
    and @keys.high[k] == high_half(key)
    and every memory in 0..memory_count {
      has_bit32(@hosts[memory][k], place) == book.cheats(empty_seats + band.host(k), memory)
        and has_bit32(@guests[memory][k], place)
          == book.cheats(empty_seats + band.guest(k, place), memory)
    }
}

spec fn Tile.has_band(self, tournament: Tournament, book: Playbook, band: Band) -> Bool {
  every k in 0..tile_strips {
    every place in 0..strip_size {
      if band.has_match(tournament.goblins.size, k, place) {
        @has_match(tournament, book, band, k, place)
      }
    }
  }
}

spec fn Tile.has_same_strip(self, other: Tile, k: Int) -> Bool {
  require 0 <= k < tile_strips

  @playing[k] == other.playing[k]
    and @keys.low[k] == other.keys.low[k]
    and @keys.high[k] == other.keys.high[k]
    and every memory in 0..memory_count {
      @hosts[memory][k] == other.hosts[memory][k] and @guests[memory][k] == other.guests[memory][k]
    }
}

spec fn are_playing(playing: Lanes, band: Band, goblins: Int) -> Bool {
  every k in 0..tile_strips {
    (playing[k] != 0) == band.has_match(goblins, k, 0) and every place in 0..strip_size {
      has_bit32(playing[k], place) == band.has_match(goblins, k, place)
    }
  }
}

// Whether the band's lanes remember this many rounds of their matches.
spec fn remember(memories: Memories, tournament: Tournament, band: Band, rounds: Int) -> Bool {
  every k in 0..tile_strips {
    every place in 0..strip_size {
      if band.has_match(tournament.goblins.size, k, place) {
        memories.memory(k, place)
          == memory_in(tournament, band.host(k), band.guest(k, place), rounds)
      }
    }
  }
}

// Whether the board has these rounds of the band's matches.
spec fn shows(board: Board, tournament: Tournament, band: Band, start: Int, rounds: Int) -> Bool {
  require rounds <= stretch_rounds

  every k in 0..tile_strips {
    every place in 0..strip_size {
      if band.has_match(tournament.goblins.size, k, place) {
        every round in 0..rounds {
          board.swap(round, k, place)
            == swap_in(tournament, band.host(k), band.guest(k, place), start + round)
        }
      }
    }
  }
}

// Whether this lane of the stretch has all that this pair's match has from round `start`.
spec fn is_lane_for(
  stretch: Stretch,
  k: Int,
  place: Int,
  tournament: Tournament,
  host: Int,
  guest: Int,
  start: Int,
  rounds: Int,
) -> Bool {
  require 0 <= k < tile_strips, is_match(tournament, host, guest), rounds <= stretch_rounds

  stretch.memory(0, k, place) == memory_in(tournament, host, guest, start)
    and (every memory: Memory {
      if memory.is_possible() {
        choice(stretch.hosts, memory, k, place) == intention(tournament, host, memory)
          and choice(stretch.guests, memory, k, place) == intention(tournament, guest, memory)
      }
    })
    and every round in 0..rounds {
      has_bit32(stretch.slips.word(round, :host, k), place)
          == tournament.luck.goes_wrong(host, guest, start + round, :host)
        and has_bit32(stretch.slips.word(round, :guest, k), place)
          == tournament.luck.goes_wrong(host, guest, start + round, :guest)
    }
}

proof fn lane_plays_the_match(
  stretch: Stretch,
  k: Int,
  place: Int,
  tournament: Tournament,
  host: Int,
  guest: Int,
  start: Int,
  rounds: Int,
  played: Int,
) {
  require 0 <= k < tile_strips,
    is_match(tournament, host, guest),
    0 <= start,
    0 <= played <= rounds <= stretch_rounds
  require is_lane_for(stretch, k, place, tournament, host, guest, start, rounds)
  decreases played
  claim stretch.memory(played, k, place) == memory_in(tournament, host, guest, start + played)

  if played > 0 {
    lane_plays_the_match(stretch, k, place, tournament, host, guest, start, rounds, played - 1)
  }
}

spec fn is_stretch_for(
  stretch: Stretch,
  tile: Tile,
  tournament: Tournament,
  band: Band,
  start: Int,
  rounds: Int,
) -> Bool {
  0 <= start
    and 1 <= rounds <= stretch_rounds
    and stretch.hosts == tile.hosts
    and stretch.guests == tile.guests
    and stretch.is_first == (start == 0)
    and has_accidents(stretch.slips, tile.keys, tile.playing, tournament.luck.chance, start, rounds)
    and (start == 0 or remember(stretch.memories, tournament, band, start))
}

proof fn lane_is_set_up(
  stretch: Stretch,
  tile: Tile,
  tournament: Tournament,
  book: Playbook,
  band: Band,
  start: Int,
  rounds: Int,
  k: Int,
  place: Int,
) {
  require is_book_for(book, tournament),
    is_stretch_for(stretch, tile, tournament, band, start, rounds)
  require band.has_match(tournament.goblins.size, k, place),
    tile.has_match(tournament, book, band, k, place)
  claim is_lane_for(
    stretch,
    k,
    place,
    tournament,
    band.host(k),
    band.guest(k, place),
    start,
    rounds,
  )

  distance = band.guest(k, place) - band.host(k) - 1
  prove distance / strip_size == band.strip and distance % strip_size == place
}

proof fn band_plays_its_matches(
  stretch: Stretch,
  tile: Tile,
  tournament: Tournament,
  book: Playbook,
  band: Band,
  start: Int,
  rounds: Int,
  board: Board,
  memories: Memories,
) {
  require is_book_for(book, tournament),
    is_stretch_for(stretch, tile, tournament, band, start, rounds)
  require tile.has_band(tournament, book, band)
  require stretch.is_played(board, rounds + rounds % 2),
    stretch.is_remembered(memories, rounds + rounds % 2)
  claim shows(board, tournament, band, start, rounds)
  claim if rounds == stretch_rounds { remember(memories, tournament, band, start + rounds) }

  prove every k in 0..tile_strips {
    every place in 0..strip_size {
      every played in 0..rounds + 1 {
        if band.has_match(tournament.goblins.size, k, place) {
          stretch.memory(played, k, place)
            == memory_in(tournament, band.host(k), band.guest(k, place), start + played)
        }
      }
    }
  } by {
    lane_is_set_up(stretch, tile, tournament, book, band, start, rounds, k, place)
    lane_plays_the_match(
      stretch,
      k,
      place,
      tournament,
      band.host(k),
      band.guest(k, place),
      start,
      rounds,
      played,
    )
  }
}

// Whether the lanes in `playing` now have their seats' choices, and the other strips are as they
// were. Each place in a strip is `step` seats further on.
spec fn are_seated(
  choices: Lanes,
  before: Lanes,
  playing: Lanes,
  book: Playbook,
  memory: Int,
  first: Int,
  step: Int,
) -> Bool {
  every k in 0..tile_strips {
    (playing[k] != 0 or choices[k] == before[k]) and every place in 0..strip_size {
      if has_bit32(playing[k], place) {
        has_bit32(choices[k], place) == book.cheats(first + k + step * place, memory)
      }
    }
  }
}
