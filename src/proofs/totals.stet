// Why the fast version's sums are the rulebook's. A tile adds what its strips come to, and the
// whole line of strips comes to every match once.
part of fast

// One of the numbers in a ledger: a goblin's candy, or the count of shares.
spec type Account = candy(Int) | shares

spec fn Account.exists(self, goblins: Int) -> Bool {
  match self {
    :candy(goblin) => 0 <= goblin < goblins
    :shares => true
  }
}

// Here `candy` is by seat.
spec fn Account.balance(self, candy: [Int], shares: Int) -> Int {
  match self {
    :candy(goblin) => candy.get(empty_seats + goblin) else 0
    :shares => shares
  }
}

// What a match's first rounds come to, if these two have one.
spec fn match_value(
  tournament: Tournament,
  stake: Stake,
  host: Int,
  guest: Int,
  rounds: Int,
) -> Int {
  opaque

  claim (is_match(tournament, host, guest) and rounds > 0) or result == 0

  if not is_match(tournament, host, guest) { return 0 }
  range_list(0, rounds).sum(round => stake.in_round(swap_in(tournament, host, guest, round)))
}

// The same for a host's strip,
spec fn strip_value(
  tournament: Tournament,
  stake: Stake,
  strip: Int,
  host: Int,
  rounds: Int,
) -> Int {
  range_list(0, strip_size).sum(
    place => match_value(tournament, stake, host, host + 1 + strip * strip_size + place, rounds)
  )
}

// and for what a guest earns from the first `hosts` hosts' strips that have this number.
spec fn guest_value(
  tournament: Tournament,
  strip: Int,
  guest: Int,
  hosts: Int,
  rounds: Int,
) -> Int {
  range_list(0, strip_size).sum(place => {
    host = guest - 1 - strip * strip_size - place
    if host < hosts { match_value(tournament, :guest, host, guest, rounds) } else { 0 }
  })
}

spec fn strips_shares(tournament: Tournament, strip: Int, from: Int, to: Int, rounds: Int) -> Int {
  range_list(from, to).sum(host => strip_value(tournament, :shares, strip, host, rounds))
}

// What the first `hosts` hosts' strips that have this number add to an account.
spec fn Account.credit(self, tournament: Tournament, strip: Int, hosts: Int, rounds: Int) -> Int {
  opaque

  match self {
    :candy(goblin) => guest_value(tournament, strip, goblin, hosts, rounds)
      + if goblin < hosts { strip_value(tournament, :host, strip, goblin, rounds) } else { 0 }
    :shares => strips_shares(tournament, strip, 0, hosts, rounds)
  }
}

spec fn Account.band_credit(
  self,
  tournament: Tournament,
  strip: Int,
  first: Int,
  rounds: Int,
) -> Int {
  @credit(tournament, strip, first + tile_strips, rounds)
    - @credit(tournament, strip, first, rounds)
}

// What the first `bands` of the tile at the cursor add.
spec fn Account.tile_credit(
  self,
  tournament: Tournament,
  cursor: Cursor,
  bands: Int,
  rounds: Int,
) -> Int {
  (if bands >= 1 {
    @band_credit(tournament, cursor.strip, cursor.first_host(0), rounds)
  } else {
    0
  })
    + if bands >= 2 {
      @band_credit(tournament, cursor.strip + 1, cursor.first_host(1), rounds)
    } else {
      0
    }
}

proof fn no_rounds_add_nothing(account: Account, tournament: Tournament, strip: Int, hosts: Int) {
  about account.credit(tournament, strip, hosts, 0)
  claim account.credit(tournament, strip, hosts, 0) == 0
}

// Whether `played` has the band's matches, from round `start`.
spec fn is_of_band(played: Played, tournament: Tournament, band: Band, start: Int) -> Bool {
  start >= 0
    and are_playing(played.playing, band, tournament.goblins.size)
    and shows(played.board, tournament, band, start, played.rounds)
}

proof fn lane_is_paid(
  played: Played,
  tournament: Tournament,
  band: Band,
  start: Int,
  stake: Stake,
  k: Int,
  place: Int,
) {
  require is_of_band(played, tournament, band, start), 0 <= place < strip_size

  (host, guest) = (band.host(k), band.guest(k, place))
  claim played.value(stake, k, place)
    == if 0 <= k < tile_strips {
      match_value(tournament, stake, host, guest, start + played.rounds)
        - match_value(tournament, stake, host, guest, start)
    } else {
      0
    }

  unfold played.value(stake, k, place)
  if band.has_match(tournament.goblins.size, k, place) {
    prove every rounds in 0..played.rounds + 1 {
      range_list(0, rounds).sum(round => stake.in_round(played.board.swap(round, k, place)))
        == range_list(start, start + rounds)
          .sum(round => stake.in_round(swap_in(tournament, host, guest, round)))
    }

    unfold match_value(tournament, stake, host, guest, start + played.rounds)
    unfold match_value(tournament, stake, host, guest, start)
  }
}

proof fn host_is_paid(
  played: Played,
  tournament: Tournament,
  band: Band,
  start: Int,
  stake: Stake,
  k: Int,
) {
  require is_of_band(played, tournament, band, start)
  claim played.hosted(stake, k, 0, strip_size)
    == if 0 <= k < tile_strips {
      strip_value(tournament, stake, band.strip, band.host(k), start + played.rounds)
        - strip_value(tournament, stake, band.strip, band.host(k), start)
    } else {
      0
    }

  host = band.host(k)
  if 0 <= k < tile_strips {
    prove every place in 0..strip_size {
      guest = host + 1 + band.strip * strip_size + place
      played.value(stake, k, place)
        == match_value(tournament, stake, host, guest, start + played.rounds)
          - match_value(tournament, stake, host, guest, start)
    } by {
      lane_is_paid(played, tournament, band, start, stake, k, place)
    }
  }
}

proof fn guest_is_paid(played: Played, tournament: Tournament, band: Band, start: Int, guest: Int) {
  require is_of_band(played, tournament, band, start)

  (first, end) = (band.host(0), start + played.rounds)
  number = guest - band.guest(0, 0)
  claim played.visited(number, 0, strip_size)
    == guest_value(tournament, band.strip, guest, first + tile_strips, end)
      - guest_value(tournament, band.strip, guest, first, end)
      - guest_value(tournament, band.strip, guest, first + tile_strips, start)
      + guest_value(tournament, band.strip, guest, first, start)

  prove every place in 0..strip_size {
    host = guest - 1 - band.strip * strip_size - place
    played.value(:guest, number - place, place)
      == if first <= host < first + tile_strips {
        match_value(tournament, :guest, host, guest, end)
          - match_value(tournament, :guest, host, guest, start)
      } else {
        0
      }
  } by {
    lane_is_paid(played, tournament, band, start, :guest, number - place, place)
  }
}

proof fn shares_are_counted(
  played: Played,
  tournament: Tournament,
  band: Band,
  start: Int,
  strips: Int,
) {
  require is_of_band(played, tournament, band, start), 0 <= strips <= tile_strips
  decreases strips

  (first, end) = (band.host(0), start + played.rounds)
  claim range_list(0, strips).sum(k => played.hosted(:shares, k, 0, strip_size))
    == strips_shares(tournament, band.strip, 0, first + strips, end)
      - strips_shares(tournament, band.strip, 0, first, end)
      - strips_shares(tournament, band.strip, 0, first + strips, start)
      + strips_shares(tournament, band.strip, 0, first, start)

  if strips > 0 {
    shares_are_counted(played, tournament, band, start, strips - 1)
    host_is_paid(played, tournament, band, start, :shares, strips - 1)
    one_more_host(tournament, band.strip, first + strips - 1, start)
    one_more_host(tournament, band.strip, first + strips - 1, end)
  }
}

proof fn one_more_host(tournament: Tournament, strip: Int, host: Int, rounds: Int) {
  claim strips_shares(tournament, strip, 0, host + 1, rounds)
    == strips_shares(tournament, strip, 0, host, rounds)
      + strip_value(tournament, :shares, strip, host, rounds)
}

// What `tally.pay` adds to an account.
spec fn Account.payment(self, played: Played, band: Band) -> Int {
  match self {
    :candy(goblin) => played.hosted(:host, goblin - band.host(0), 0, strip_size)
      + played.visited(goblin - band.guest(0, 0), 0, strip_size)
    :shares => range_list(0, tile_strips).sum(k => played.hosted(:shares, k, 0, strip_size))
  }
}

proof fn band_is_paid(
  account: Account,
  played: Played,
  tournament: Tournament,
  band: Band,
  start: Int,
) {
  require is_of_band(played, tournament, band, start)

  (first, end) = (band.host(0), start + played.rounds)
  claim account.payment(played, band)
    == account.band_credit(tournament, band.strip, first, end)
      - account.band_credit(tournament, band.strip, first, start)

  if account is :candy(goblin) {
    host_is_paid(played, tournament, band, start, :host, goblin - first)
    guest_is_paid(played, tournament, band, start, goblin)
  } else {
    shares_are_counted(played, tournament, band, start, tile_strips)
  }
}

// What the line adds up to this position, counting only the strips numbered below `strips`.
spec fn Account.line_credit(self, tournament: Tournament, strips: Int, position: Int) -> Int {
  decreases strips

  if strips <= 0 { return 0 }
  hosts = position - strips_before(strips - 1, tournament.goblins.size)
  @line_credit(tournament, strips - 1, position)
    + @credit(tournament, strips - 1, hosts, tournament.rounds)
}

// What all of the line adds, up to this position.
spec fn Account.up_to(self, tournament: Tournament, position: Int) -> Int {
  opaque

  @line_credit(tournament, tournament.goblins.size.ceil_div(strip_size), position)
}

spec fn Account.between(self, tournament: Tournament, from: Int, to: Int) -> Int {
  @up_to(tournament, to) - @up_to(tournament, from)
}

proof fn absent_hosts_add_nothing(
  account: Account,
  tournament: Tournament,
  strip: Int,
  hosts: Int,
) {
  require strip >= 0

  (size, rounds) = (tournament.goblins.size, tournament.rounds)
  claim if hosts <= 0 or size - 1 <= strip * strip_size {
    account.credit(tournament, strip, hosts, rounds) == 0
  }

  claim if hosts >= size - 1 - strip * strip_size {
    account.credit(tournament, strip, hosts, rounds)
      == account.credit(tournament, strip, size, rounds)
  }

  if account is :shares { later_hosts_add_no_shares(tournament, strip, hosts) }
}

proof fn empty_strip_is_worthless(tournament: Tournament, stake: Stake, strip: Int, host: Int) {
  claim 0 <= host < tournament.goblins.size - 1 - strip * strip_size
    or strip_value(tournament, stake, strip, host, tournament.rounds) == 0
}

proof fn later_hosts_add_no_shares(tournament: Tournament, strip: Int, hosts: Int) {
  decreases hosts
  claim strips_shares(tournament, strip, 0, hosts, tournament.rounds) == strips_shares(
    tournament,
    strip,
    0,
    min(hosts, tournament.goblins.size - 1 - strip * strip_size),
    tournament.rounds,
  )

  if hosts > 0 {
    later_hosts_add_no_shares(tournament, strip, hosts - 1)
    empty_strip_is_worthless(tournament, :shares, strip, hosts - 1)
  }
}

proof fn tile_adds_its_strips(
  account: Account,
  tournament: Tournament,
  cursor: Cursor,
  strips: Int,
) {
  require cursor.goblins == tournament.goblins.size, strips >= 0
  decreases strips
  claim account.line_credit(tournament, strips, cursor.position() + tile_strips)
      - account.line_credit(tournament, strips, cursor.position())
    == account.tile_credit(
      tournament,
      cursor,
      min(strips - cursor.strip, cursor.bands()),
      tournament.rounds,
    )

  if strips > 0 {
    (strip, size) = (strips - 1, cursor.goblins)
    hosts = cursor.position() - strips_before(strip, size)
    tile_adds_its_strips(account, tournament, cursor, strip)
    absent_hosts_add_nothing(account, tournament, strip, hosts)
    absent_hosts_add_nothing(account, tournament, strip, hosts + tile_strips)
    strips_are_in_order(strips, cursor.strip, size)
    strips_are_in_order(cursor.strip + 2, strip, size)
  }
}

proof fn tile_moves_the_line_on(account: Account, tournament: Tournament, cursor: Cursor) {
  require cursor.goblins == tournament.goblins.size
  claim account.up_to(tournament, cursor.position() + tile_strips)
      - account.up_to(tournament, cursor.position())
    == account.tile_credit(tournament, cursor, cursor.bands(), tournament.rounds)

  tile_adds_its_strips(account, tournament, cursor, cursor.goblins.ceil_div(strip_size))
  absent_hosts_add_nothing(account, tournament, cursor.strip, cursor.host)
  absent_hosts_add_nothing(account, tournament, cursor.strip, cursor.host + tile_strips)
}

proof fn line_starts_empty(account: Account, tournament: Tournament, strips: Int) {
  decreases strips
  claim account.line_credit(tournament, strips, 0) == 0

  if strips > 0 { line_starts_empty(account, tournament, strips - 1) }
}

// The rulebook's numbers, for just the matches between goblins who are at most `reach` apart.
spec fn candy_within(tournament: Tournament, goblin: Int, reach: Int) -> Int {
  range_list(goblin - reach, goblin + reach + 1)
    .sum(other => match_candy(tournament, goblin, other))
}

spec fn shares_within(tournament: Tournament, host: Int, reach: Int) -> Int {
  range_list(host + 1, host + reach + 1).sum(guest => match_shares(tournament, host, guest))
}

spec fn Account.within(self, tournament: Tournament, reach: Int) -> Int {
  match self {
    :candy(goblin) => candy_within(tournament, goblin, reach)
    :shares =>
      range_list(0, tournament.goblins.size).sum(host => shares_within(tournament, host, reach))
  }
}

proof fn values_are_the_rulebooks(tournament: Tournament, host: Int, guest: Int) {
  require host < guest
  claim match_value(tournament, :host, host, guest, tournament.rounds)
    == match_candy(tournament, host, guest)
  claim match_value(tournament, :guest, host, guest, tournament.rounds)
    == match_candy(tournament, guest, host)
  claim match_value(tournament, :shares, host, guest, tournament.rounds)
    == match_shares(tournament, host, guest)

  unfold match_value(tournament, :host, host, guest, tournament.rounds)
  unfold match_value(tournament, :guest, host, guest, tournament.rounds)
  unfold match_value(tournament, :shares, host, guest, tournament.rounds)
}

// Each place in a goblin's strips reaches one goblin further, on either side.
proof fn places_reach_further(tournament: Tournament, goblin: Int, strip: Int, places: Int) {
  require strip >= 0, places >= 0
  decreases places

  (reach, rounds) = (strip * strip_size, tournament.rounds)
  claim candy_within(tournament, goblin, reach + places) - candy_within(tournament, goblin, reach)
    == range_list(0, places)
        .sum(place => match_value(tournament, :host, goblin, goblin + 1 + reach + place, rounds))
      + range_list(0, places)
        .sum(place => match_value(tournament, :guest, goblin - 1 - reach - place, goblin, rounds))
  claim shares_within(tournament, goblin, reach + places) - shares_within(tournament, goblin, reach)
    == range_list(0, places)
      .sum(place => match_value(tournament, :shares, goblin, goblin + 1 + reach + place, rounds))

  if places > 0 {
    places_reach_further(tournament, goblin, strip, places - 1)
    values_are_the_rulebooks(tournament, goblin, goblin + reach + places)
    values_are_the_rulebooks(tournament, goblin - reach - places, goblin)
  }
}

proof fn strips_reach_further(account: Account, tournament: Tournament, strip: Int) {
  require account.exists(tournament.goblins.size), strip >= 0

  (size, reach) = (tournament.goblins.size, strip * strip_size)
  claim account.credit(tournament, strip, size, tournament.rounds)
    == account.within(tournament, reach + strip_size) - account.within(tournament, reach)

  if account is :candy(goblin) {
    places_reach_further(tournament, goblin, strip, strip_size)
  } else {
    prove every host in 0..size {
      strip_value(tournament, :shares, strip, host, tournament.rounds)
        == shares_within(tournament, host, reach + strip_size)
          - shares_within(tournament, host, reach)
    } by {
      places_reach_further(tournament, host, strip, strip_size)
    }
  }
}

proof fn whole_strips_reach(account: Account, tournament: Tournament, strips: Int, position: Int) {
  require account.exists(tournament.goblins.size),
    strips >= 0,
    position >= strips_before(strips, tournament.goblins.size)
  decreases strips
  claim account.line_credit(tournament, strips, position)
    == account.within(tournament, strips * strip_size)

  if strips > 0 {
    whole_strips_reach(account, tournament, strips - 1, position)
    absent_hosts_add_nothing(
      account,
      tournament,
      strips - 1,
      position - strips_before(strips - 1, tournament.goblins.size),
    )
    strips_reach_further(account, tournament, strips - 1)
  }
}

proof fn whole_village_is_within(tournament: Tournament, goblin: Int, reach: Int) {
  require 0 <= goblin < tournament.goblins.size <= reach
  claim candy_within(tournament, goblin, reach) == total_candy(tournament, goblin)
  claim shares_within(tournament, goblin, reach) == hosted_shares(tournament, goblin)
}

spec fn Account.total(self, tournament: Tournament) -> Int {
  match self {
    :candy(goblin) => total_candy(tournament, goblin)
    :shares => total_shares(tournament)
  }
}

proof fn line_has_every_match(account: Account, tournament: Tournament, end: Int) {
  require account.exists(tournament.goblins.size), end >= line_size(tournament.goblins.size)
  claim account.up_to(tournament, end) - account.up_to(tournament, 0) == account.total(tournament)

  strips = tournament.goblins.size.ceil_div(strip_size)
  line_starts_empty(account, tournament, strips)
  whole_strips_reach(account, tournament, strips, end)
  if account is :candy(goblin) {
    whole_village_is_within(tournament, goblin, strips * strip_size)
  } else {
    prove every host in 0..tournament.goblins.size {
      shares_within(tournament, host, strips * strip_size) == hosted_shares(tournament, host)
    } by {
      whole_village_is_within(tournament, host, strips * strip_size)
    }
  }
}

// Where the line has got to after this many parts.
spec fn end_of(parts: [Part], count: Int) -> Int {
  part = parts.get(count - 1) else return 0
  part.start.position() + part.tile_count * tile_strips
}

spec fn follow_on(parts: [Part], goblins: Int) -> Bool {
  every at, part in parts {
    part.start.goblins == goblins and part.start.position() == end_of(parts, at)
  }
}

// Whether the part's ledger has what its tiles come to.
spec fn Part.is_played(self, tournament: Tournament) -> Bool {
  every account: Account {
    if account.exists(@ledger.candy.size - empty_seats) {
      account.balance(@ledger.candy, @ledger.shares)
        == account.up_to(tournament, @start.position() + @tile_count * tile_strips)
          - account.up_to(tournament, @start.position())
    }
  }
}
