// Why the fast version's sums are the rulebook's. A tile adds what its strips come to, and the
// whole line of strips comes to every match once.
part of fast

// One of the numbers in a ledger: a goblin's candy, or the count of shares.
spec type Account = candy(Int) | shares

spec fn Account.exists(self, goblins: Int) -> Bool {
  match self {
    :candy(goblin) => 0 <= goblin < goblins
    :shares => true
  }
}

// Here `candy` is by seat.
spec fn Account.balance(self, candy: [Int], shares: Int) -> Int {
  match self {
    :candy(goblin) => candy.get(empty_seats + goblin) else 0
    :shares => shares
  }
}

// What a match's first rounds come to, if these two have one.
spec fn match_value(
  tournament: Tournament,
  stake: Stake,
  host: Int,
  guest: Int,
  rounds: Int,
) -> Int {
  opaque

  claim (is_match(tournament, host, guest) and rounds > 0) or result == 0

  if not is_match(tournament, host, guest) { return 0 }
  range_list(0, rounds).sum(round => stake.in_round(swap_in(tournament, host, guest, round)))
}

// The same for a host's strip,
spec fn strip_value(
  tournament: Tournament,
  stake: Stake,
  strip: Int,
  host: Int,
  rounds: Int,
) -> Int {
  range_list(0, strip_size).sum(
    place => match_value(tournament, stake, host, host + 1 + strip * strip_size + place, rounds)
  )
}

// and for what a guest earns from the first `hosts` hosts' strips that have this number.
spec fn guest_value(
  tournament: Tournament,
  strip: Int,
  guest: Int,
  hosts: Int,
  rounds: Int,
) -> Int {
  range_list(0, strip_size).sum(place => {
    host = guest - 1 - strip * strip_size - place
    if host < hosts { match_value(tournament, :guest, host, guest, rounds) } else { 0 }
  })
}

spec fn strips_shares(tournament: Tournament, strip: Int, from: Int, to: Int, rounds: Int) -> Int {
  range_list(from, to).sum(host => strip_value(tournament, :shares, strip, host, rounds))
}

// What the first `hosts` hosts' strips that have this number add to an account.
spec fn Account.credit(self, tournament: Tournament, strip: Int, hosts: Int, rounds: Int) -> Int {
  opaque

  match self {
    :candy(goblin) => guest_value(tournament, strip, goblin, hosts, rounds)
      + if goblin < hosts { strip_value(tournament, :host, strip, goblin, rounds) } else { 0 }
    :shares => strips_shares(tournament, strip, 0, hosts, rounds)
  }
}

spec fn Account.band_credit(
  self,
  tournament: Tournament,
  strip: Int,
  first: Int,
  rounds: Int,
) -> Int {
  @credit(tournament, strip, first + tile_strips, rounds)
    - @credit(tournament, strip, first, rounds)
}

// What the first `bands` of the tile at the cursor add.
spec fn Account.tile_credit(
  self,
  tournament: Tournament,
  cursor: Cursor,
  bands: Int,
  rounds: Int,
) -> Int {
  (if bands >= 1 {
    @band_credit(tournament, cursor.strip, cursor.first_host(0), rounds)
  } else {
    0
  })
    + if bands >= 2 {
      @band_credit(tournament, cursor.strip + 1, cursor.first_host(1), rounds)
    } else {
      0
    }
}

proof fn no_rounds_add_nothing(account: Account, tournament: Tournament, strip: Int, hosts: Int) {
  about account.credit(tournament, strip, hosts, 0)
  claim account.credit(tournament, strip, hosts, 0) == 0

  unfold account.credit(tournament, strip, hosts, 0)
}

// Whether `played` has the band's matches, from round `start`.
spec fn is_of_band(played: Played, tournament: Tournament, band: Band, start: Int) -> Bool {
  start >= 0
    and are_playing(played.playing, band, tournament.goblins.size)
    and shows(played.board, tournament, band, start, played.rounds)
}

proof fn lane_is_paid(
  played: Played,
  tournament: Tournament,
  band: Band,
  start: Int,
  stake: Stake,
  k: Int,
  place: Int,
) {
  require is_of_band(played, tournament, band, start), 0 <= place < strip_size

  (host, guest) = (band.host(k), band.guest(k, place))
  claim played.value(stake, k, place)
    == if 0 <= k < tile_strips {
      match_value(tournament, stake, host, guest, start + played.rounds)
        - match_value(tournament, stake, host, guest, start)
    } else {
      0
    }

  unfold played.value(stake, k, place)
  if band.has_match(tournament.goblins.size, k, place) {
    prove every rounds in 0..played.rounds + 1 {
      range_list(0, rounds).sum(round => stake.in_round(played.board.swap(round, k, place)))
        == range_list(start, start + rounds)
          .sum(round => stake.in_round(swap_in(tournament, host, guest, round)))
    }

    unfold match_value(tournament, stake, host, guest, start + played.rounds)
    unfold match_value(tournament, stake, host, guest, start)
  }
}

proof fn host_is_paid(
  played: Played,
  tournament: Tournament,
  band: Band,
  start: Int,
  stake: Stake,
  k: Int,
) {
  require is_of_band(played, tournament, band, start)
  claim played.hosted(stake, k, 0, strip_size)
    == if 0 <= k < tile_strips {
      strip_value(tournament, stake, band.strip, band.host(k), start + played.rounds)
        - strip_value(tournament, stake, band.strip, band.host(k), start)
    } else {
      0
    }

  host = band.host(k)
  if 0 <= k < tile_strips {
    prove every place in 0..strip_size {
      guest = host + 1 + band.strip * strip_size + place
      played.value(stake, k, place)
        == match_value(tournament, stake, host, guest, start + played.rounds)
          - match_value(tournament, stake, host, guest, start)
    } by {
      lane_is_paid(played, tournament, band, start, stake, k, place)
    }
  }
}

proof fn guest_is_paid(played: Played, tournament: Tournament, band: Band, start: Int, guest: Int) {
  require is_of_band(played, tournament, band, start)

  (first, end) = (band.host(0), start + played.rounds)
  number = guest - band.guest(0, 0)
  claim played.visited(number, 0, strip_size)
    == guest_value(tournament, band.strip, guest, first + tile_strips, end)
      - guest_value(tournament, band.strip, guest, first, end)
      - guest_value(tournament, band.strip, guest, first + tile_strips, start)
      + guest_value(tournament, band.strip, guest, first, start)

  prove every place in 0..strip_size {
    host = guest - 1 - band.strip * strip_size - place
    played.value(:guest, number - place, place)
      == if first <= host < first + tile_strips {
        match_value(tournament, :guest, host, guest, end)
          - match_value(tournament, :guest, host, guest, start)
      } else {
        0
      }
  } by {
    lane_is_paid(played, tournament, band, start, :guest, number - place, place)
  }
}

proof fn shares_are_counted(
  played: Played,
  tournament: Tournament,
  band: Band,
  start: Int,
  strips: Int,
) {
  require is_of_band(played, tournament, band, start), 0 <= strips <= tile_strips
  decreases strips

  (first, end) = (band.host(0), start + played.rounds)
  claim range_list(0, strips).sum(k => played.hosted(:shares, k, 0, strip_size))
    == strips_shares(tournament, band.strip, 0, first + strips, end)
      - strips_shares(tournament, band.strip, 0, first, end)
      - strips_shares(tournament, band.strip, 0, first + strips, start)
      + strips_shares(tournament, band.strip, 0, first, start)

  if strips > 0 {
    shares_are_counted(played, tournament, band, start, strips - 1)
    host_is_paid(played, tournament, band, start, :shares, strips - 1)
    one_more_host(tournament, band.strip, first + strips - 1, start)
    one_more_host(tournament, band.strip, first + strips - 1, end)
  }
}

proof fn one_more_host(tournament: Tournament, strip: Int, host: Int, rounds: Int) {
  claim strips_shares(tournament, strip, 0, host + 1, rounds)
    == strips_shares(tournament, strip, 0, host, rounds)
      + strip_value(tournament, :shares, strip, host, rounds)

  prove host >= 0 or strip_value(tournament, :shares, strip, host, rounds) == 0
}

// What `tally.pay` adds to an account.
spec fn Account.payment(self, played: Played, band: Band) -> Int {
  match self {
    :candy(goblin) => played.hosted(:host, goblin - band.host(0), 0, strip_size)
      + played.visited(goblin - band.guest(0, 0), 0, strip_size)
    :shares => range_list(0, tile_strips).sum(k => played.hosted(:shares, k, 0, strip_size))
  }
}

proof fn band_is_paid(
  account: Account,
  played: Played,
  tournament: Tournament,
  band: Band,
  start: Int,
) {
  require is_of_band(played, tournament, band, start)

  (first, end) = (band.host(0), start + played.rounds)
  claim account.payment(played, band)
    == account.band_credit(tournament, band.strip, first, end)
      - account.band_credit(tournament, band.strip, first, start)

  unfold account.credit(tournament, band.strip, first, start)
  unfold account.credit(tournament, band.strip, first, end)
  unfold account.credit(tournament, band.strip, first + tile_strips, start)
  unfold account.credit(tournament, band.strip, first + tile_strips, end)
  if account is :candy(goblin) {
    host_is_paid(played, tournament, band, start, :host, goblin - first)
    guest_is_paid(played, tournament, band, start, goblin)
  } else {
    shares_are_counted(played, tournament, band, start, tile_strips)
  }
}
