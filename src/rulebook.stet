// What a tournament comes to, by the rules. The plain version, the fast one and a replay are each
// proved to agree with it. They share its two types, but none of its functions ever runs.
import ./accidents { Luck }
import ./candy { Move, Swap, payoff }
import ./personality { Memory, Personality }

// One generation's matches. Every goblin meets every other once.
pub data Tournament {
  cast: [Personality],
  goblins: [Size],  // each goblin's personality, as an index into the cast
  rounds: Size,
  luck: Luck,
} where every kind in goblins { kind < cast.size }

// What a tournament came to: each goblin's candy, and how many of all the moves were shares.
pub data Ledger { candy: List<Int>, shares: Int = 0 }

// Whether these two meet, with the first as the host.
pub spec fn is_match(tournament: Tournament, host: Int, guest: Int) -> Bool {
  0 <= host < guest < tournament.goblins.size
}

// What a goblin with this memory means to do.
pub spec fn intention(tournament: Tournament, goblin: Int, memory: Memory) -> Move {
  require 0 <= goblin < tournament.goblins.size

  tournament.cast[tournament.goblins[goblin]].choose(memory)
}

// The moves made in one round of a match, as its host sees them. Each goblin goes by the last two
// rounds, and does the opposite of what it means if it has an accident.
pub spec fn swap_in(tournament: Tournament, host: Int, guest: Int, round: Int) -> Swap {
  require is_match(tournament, host, guest)
  decreases max(round, 0)

  memory = Memory {
    last: if round >= 1 { swap_in(tournament, host, guest, round - 1) } else { none },
    before_last: if round >= 2 { swap_in(tournament, host, guest, round - 2) } else { none },
  }

  mine = intention(tournament, host, memory)
  theirs = intention(tournament, guest, memory.mirrored())
  Swap {
    mine: if tournament.luck.goes_wrong(host, guest, round, :host) {
      mine.opposite()
    } else {
      mine
    },
    theirs: if tournament.luck.goes_wrong(host, guest, round, :guest) {
      theirs.opposite()
    } else {
      theirs
    },
  }
}

// The same round, as `me` sees it, whichever of the two is the host.
pub spec fn swap_seen(tournament: Tournament, me: Int, other: Int, round: Int) -> Swap {
  require is_match(tournament, min(me, other), max(me, other))

  if me < other {
    swap_in(tournament, me, other, round)
  } else {
    swap_in(tournament, other, me, round).mirrored()
  }
}

// Whether `me` has an accident in this round of its match with `other`.
pub spec fn has_slipped(tournament: Tournament, me: Int, other: Int, round: Int) -> Bool {
  require is_match(tournament, min(me, other), max(me, other))

  if me < other {
    tournament.luck.goes_wrong(me, other, round, :host)
  } else {
    tournament.luck.goes_wrong(other, me, round, :guest)
  }
}

pub spec fn candy_for(swap: Swap) -> Int { payoff(swap.mine, swap.theirs) }
pub spec fn shares_in(swap: Swap) -> Int { Int(swap.mine == :share) + Int(swap.theirs == :share) }

// What `me` earns in its match with `other`.
pub spec fn match_candy(tournament: Tournament, me: Int, other: Int) -> Int {
  if not is_match(tournament, min(me, other), max(me, other)) { return 0 }
  range_list(0, tournament.rounds).sum(round => candy_for(swap_seen(tournament, me, other, round)))
}

// How many of a match's moves are shares.
pub spec fn match_shares(tournament: Tournament, host: Int, guest: Int) -> Int {
  if not is_match(tournament, host, guest) { return 0 }
  range_list(0, tournament.rounds).sum(round => shares_in(swap_in(tournament, host, guest, round)))
}

// A goblin is paid for one match with each other goblin.
pub spec fn total_candy(tournament: Tournament, me: Int) -> Int {
  range_list(0, tournament.goblins.size).sum(other => match_candy(tournament, me, other))
}

pub spec fn hosted_shares(tournament: Tournament, host: Int) -> Int {
  range_list(0, tournament.goblins.size).sum(guest => match_shares(tournament, host, guest))
}

pub spec fn total_shares(tournament: Tournament) -> Int {
  range_list(0, tournament.goblins.size).sum(host => hosted_shares(tournament, host))
}

pub spec fn is_the_ledger(tournament: Tournament, ledger: Ledger) -> Bool {
  ledger.candy.size == tournament.goblins.size
    and (every goblin, earned in ledger.candy { earned == total_candy(tournament, goblin) })
    and ledger.shares == total_shares(tournament)
}
