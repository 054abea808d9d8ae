// Plays 512 matches at once. Each match is a one-bit lane of a vector, where 1 means "cheat".
//
// A *tile* is 16 hosts in a row, each with one strip of 32 guests. A personality becomes 21 bits,
// one for each memory that it could have, and the lanes' remembered moves are the masks that select
// among them. Accidents and the counts of moves are worked out across the lanes too, so a round has
// no step for any single match.
import parallel
import ./accidents { high_half, low_half, strip_size }
import ./candy { payoff }
import ./dice { Dice, Keys, stretch_rounds }
import ./lanes { Lanes, lanes_of, no_lanes, select, tile_strips }
import ./personality { possible_memories }
import ./plain { Ledger, Tournament }

const memory_count = 21

// A choice for each of `possible_memories`, in that order.
type Choices = [Lanes; memory_count]

// A small number for each match, with its lowest binary digit first. A long match is played in
// stretches, so that the counts fit.
const count_digits = 7
type Counts = [Lanes; count_digits]

// How many rounds of a stretch the host cheated in, the guest did, and both did.
type Cheats { host: Counts, guest: Counts, both: Counts }

// The moves of one round.
type Moves { host: Lanes, guest: Lanes }

// The hosts are split into this many parts for the cores, each with a ledger of its own.
const parts = 16

pub fn play(tournament: Tournament) -> Ledger {
  tested claim same as plain.play

  size = tournament.goblins.size
  windows = choice_windows(tournament)
  parallel.fold(
    size.ceil_div(tile_strips),
    parts,
    Ledger { candy: List.filled(size, 0) },
    (edit ledger, band) => {
      var dice = Dice.new()
      first_host = band * tile_strips
      for strip in 0..(size - first_host - 1).ceil_div(strip_size) {
        play_tile(tournament, windows, first_host, strip, edit dice, edit ledger)
      }
    },
    (edit ledger, take part) => {
      for goblin, earned in part.candy { ledger.candy[goblin] += earned }
      ledger.shares += part.shares
    },
  )
}

// Returns a list for each memory, in which bit j of item g is the choice of goblin g + j. So any
// strip's guests are one word, and a tile's are 16 words in a row. The lists have room for a tile
// that overhangs the end of the village.
fn choice_windows(tournament: Tournament) -> List<List<u32>> {
  possible_memories().map(memory => {
    cheats = tournament.cast.map(personality => u32(personality.choose(memory) == :cheat))
    var windows = List.filled(tournament.goblins.size + tile_strips, u32(0)), window: u32 = 0
    for goblin, kind in reverse tournament.goblins {
      window = (window <<% 1) | cheats[kind]
      windows[goblin] = window
    }

    windows
  })
}

simd fn play_tile(
  tournament: Tournament,
  windows: [List<u32>],
  first_host: Size,
  strip: Size,
  edit dice: Dice,
  edit ledger: Ledger,
) {
  first_guest = first_host + 1 + strip * strip_size
  var host_choices = [no_lanes; memory_count], guest_choices = [no_lanes; memory_count]
  for memory in 0..memory_count {
    hosts = windows[memory][first_host..first_host + tile_strips]
    guests = windows[memory][first_guest..first_guest + tile_strips]
    for k in 0..tile_strips { host_choices[memory][k] = 0 -% (hosts[k] & 1) }
    for k in 0..tile_strips { guest_choices[memory][k] = guests[k] }
  }

  keys = Keys {
    low: lanes_of(k => low_half(tournament.luck.strip_key(first_host + k, strip))),
    high: lanes_of(k => high_half(tournament.luck.strip_key(first_host + k, strip))),
  }

  var last = Moves { host: no_lanes, guest: no_lanes }, before = last
  for start in 0..tournament.rounds by stretch_rounds {
    end = min(start + stretch_rounds, tournament.rounds)
    dice.roll(keys, lanes_of(_ => 0xffff_ffff), tournament.luck.chance, start, end - start)
    zeros = [no_lanes; count_digits]
    var cheats = Cheats { host: zeros, guest: zeros, both: zeros }
    for round in start..end {
      host_slips = dice.accidents(round - start, :host)
      guest_slips = dice.accidents(round - start, :guest)
      host_meant = choose(host_choices, round, last.host, last.guest, before.host, before.guest)
      guest_meant = choose(guest_choices, round, last.guest, last.host, before.guest, before.host)
      before = last

      var both = no_lanes
      for k in 0..tile_strips {
        last.host[k] = host_meant[k] ^ host_slips[k]
        last.guest[k] = guest_meant[k] ^ guest_slips[k]
        both[k] = last.host[k] & last.guest[k]
      }

      count(edit cheats.host, last.host)
      count(edit cheats.guest, last.guest)
      count(edit cheats.both, both)
    }

    pay(cheats, u32(end - start), first_host, first_guest, edit ledger)
  }
}

// Selects among the four choices from `at` on, by the moves of one round.
inline fn select_by_round(choices: Choices, at: Size, mine: Lanes, theirs: Lanes) -> Lanes {
  require at + 4 <= memory_count

  select(
    mine,
    select(theirs, choices[at], choices[at + 1]),
    select(theirs, choices[at + 2], choices[at + 3]),
  )
}

inline fn choose(
  choices: Choices,
  round: Size,
  mine: Lanes,
  theirs: Lanes,
  mine_before: Lanes,
  theirs_before: Lanes,
) -> Lanes {
  if round == 0 { return choices[0] }
  if round == 1 { return select_by_round(choices, 1, mine, theirs) }

  select(
    mine_before,
    select(
      theirs_before,
      select_by_round(choices, 5, mine, theirs),
      select_by_round(choices, 9, mine, theirs),
    ),
    select(
      theirs_before,
      select_by_round(choices, 13, mine, theirs),
      select_by_round(choices, 17, mine, theirs),
    ),
  )
}

// Adds 1 to the counts of these lanes.
inline fn count(edit counts: Counts, lanes: Lanes) {
  var carry = lanes
  for digit in 0..count_digits {
    for k in 0..tile_strips {
      (counts[digit][k], carry[k]) = (counts[digit][k] ^ carry[k], counts[digit][k] & carry[k])
    }
  }
}

// Returns the count of each host's match with the guest at this place in its strip.
inline fn counts_at(counts: Counts, place: Size) -> [u32; tile_strips] {
  require place < strip_size

  var numbers = no_lanes
  for digit in 0..count_digits {
    for k in 0..tile_strips { numbers[k] |= ((counts[digit][k] >> place) & 1) << digit }
  }

  numbers
}

// The candy for a stretch, from how often I cheated, they did, and we both did. No count is above
// `rounds`, so nothing here wraps.
inline fn earnings(rounds: u32, mine: u32, theirs: u32, both: u32) -> u32 {
  u32(payoff(:share, :share)) *% (rounds +% both -% mine -% theirs)
    +% u32(payoff(:share, :cheat)) *% (theirs -% both)
    +% u32(payoff(:cheat, :share)) *% (mine -% both)
    +% u32(payoff(:cheat, :cheat)) *% both
}

// Adds a stretch to the ledger, leaving out the lanes whose guest is past the end of the village.
inline fn pay(
  cheats: Cheats,
  rounds: u32,
  first_host: Size,
  first_guest: Size,
  edit ledger: Ledger,
) {
  guest_count = min(ledger.candy.size - first_guest, tile_strips + strip_size - 1)
  var host_candy = no_lanes, shares = no_lanes, guest_candy = [u32(0); tile_strips + strip_size]
  for place in 0..strip_size {
    host = counts_at(cheats.host, place)
    guest = counts_at(cheats.guest, place)
    both = counts_at(cheats.both, place)
    for k in 0..tile_strips {
      is_real = u32(place + k) < u32(guest_count)
      host_candy[k] +%= if is_real { earnings(rounds, host[k], guest[k], both[k]) } else { 0 }
      shares[k] +%= if is_real { rounds +% rounds -% host[k] -% guest[k] } else { 0 }
    }

    for k in 0..tile_strips {
      guest_candy[place + k] +%= earnings(rounds, guest[k], host[k], both[k])
    }
  }

  for k in 0..min(guest_count, tile_strips) {
    ledger.candy[first_host + k] += host_candy[k]
    ledger.shares += shares[k]
  }

  for k in 0..guest_count { ledger.candy[first_guest + k] += guest_candy[k] }
}
