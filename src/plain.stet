// The plain version, which plays one match at a time and reads each goblin's rules in every round.
import ./accidents { Pair }
import ./candy { Move, Swap, payoff }
import ./personality { Memory }
import ./rulebook {
  Ledger, Tournament, hosted_shares, is_the_ledger, match_candy, match_shares, shares_in, swap_in,
}

// One round of a match, as one of its goblins sees it.
pub data Round { memory: Memory, meant: Swap, made: Swap }

pub fn Round.mirrored(self) -> Round {
  Round { memory: @memory.mirrored(), meant: @meant.mirrored(), made: @made.mirrored() }
}

// Returns the rounds of one match, as its host sees them.
pub fn play_match(tournament: Tournament, pair: Pair) -> List<Round> {
  require pair.guest < tournament.goblins.size
  claim result.size == tournament.rounds
  claim every at in 0..result.size { is_by_the_rules(tournament, pair, result, at) }
  claim every at, round in result { round.made == swap_in(tournament, pair.host, pair.guest, at) }

  host = tournament.cast[tournament.goblins[pair.host]]
  guest = tournament.cast[tournament.goblins[pair.guest]]
  var rounds = List<Round>(), memory = Memory {}
  for at in 0..tournament.rounds {
    invariant if at >= 1 { memory.last == rounds[at - 1].made } else { memory.last is none }
    invariant if at >= 2 {
      memory.before_last == rounds[at - 2].made
    } else {
      memory.before_last is none
    }

    meant = Swap { mine: host.choose(memory), theirs: guest.choose(memory.mirrored()) }
    made = Swap {
      mine: carry_out(meant.mine, tournament.luck.has_accident(pair, at, :host)),
      theirs: carry_out(meant.theirs, tournament.luck.has_accident(pair, at, :guest)),
    }

    rounds.push(Round { memory, meant, made })
    memory = memory.after(made)
  }

  rounds
}

fn carry_out(meant: Move, has_accident: Bool) -> Move {
  if has_accident { meant.opposite() } else { meant }
}

// Each goblin remembers the moves that were made, chooses as its personality says, and does what it
// chose unless it has an accident.
spec fn is_by_the_rules(tournament: Tournament, pair: Pair, rounds: [Round], at: Int) -> Bool {
  require pair.guest < tournament.goblins.size, 0 <= at < rounds.size, at < tournament.rounds

  host = tournament.cast[tournament.goblins[pair.host]]
  guest = tournament.cast[tournament.goblins[pair.guest]]
  Round { memory, meant, made } = rounds[at]
  (if at >= 1 { memory.last == rounds[at - 1].made } else { memory.last is none })
    and (if at >= 2 {
      memory.before_last == rounds[at - 2].made
    } else {
      memory.before_last is none
    })
    and meant.mine == host.choose(memory)
    and meant.theirs == guest.choose(memory.mirrored())
    and (made.mine != meant.mine) == tournament.luck.has_accident(pair, at, :host)
    and (made.theirs != meant.theirs) == tournament.luck.has_accident(pair, at, :guest)
}

// What a match came to, as one of its goblins sees it. `shares` counts both goblins' moves.
pub data Score { mine: Int = 0, theirs: Int = 0, shares: Int = 0 }

pub fn score(rounds: [Round]) -> Score {
  claim result.mine == rounds.sum(round => payoff(round.made.mine, round.made.theirs))
  claim result.theirs == rounds.sum(round => payoff(round.made.theirs, round.made.mine))
  claim result.shares == rounds.sum(round => shares_in(round.made))

  var total = Score {}
  for round in rounds {
    total.mine += payoff(round.made.mine, round.made.theirs)
    total.theirs += payoff(round.made.theirs, round.made.mine)
    total.shares += Int(round.made.mine == :share) + Int(round.made.theirs == :share)
  }

  total
}

fn score_match(tournament: Tournament, pair: Pair) -> Score {
  require pair.guest < tournament.goblins.size
  claim result.mine == match_candy(tournament, pair.host, pair.guest)
  claim result.theirs == match_candy(tournament, pair.guest, pair.host)
  claim result.shares == match_shares(tournament, pair.host, pair.guest)

  score(play_match(tournament, pair))
}

spec fn candy_from(tournament: Tournament, me: Int, others: Int) -> Int {
  range_list(0, others).sum(other => match_candy(tournament, me, other))
}

pub fn play(tournament: Tournament) -> Ledger {
  claim is_the_ledger(tournament, result)

  spec size = tournament.goblins.size
  var ledger = Ledger { candy: List.filled(tournament.goblins.size, 0) }
  for host in 0..tournament.goblins.size {
    invariant every me in 0..size {
      ledger.candy[me] == candy_from(tournament, me, if me < host { size } else { host })
    }

    invariant ledger.shares
      == range_list(0, host).sum(earlier => hosted_shares(tournament, earlier))

    spec shares_before = ledger.shares
    for guest in host + 1..tournament.goblins.size {
      invariant every me in 0..size {
        met = if me < host { size } else if me == host { guest } else { host + Int(me < guest) }
        ledger.candy[me] == candy_from(tournament, me, met)
      }

      invariant ledger.shares
        == shares_before + range_list(0, guest).sum(other => match_shares(tournament, host, other))

      earned = score_match(tournament, Pair { host, guest })
      ledger.candy[host] += earned.mine
      ledger.candy[guest] += earned.theirs
      ledger.shares += earned.shares
    }
  }

  ledger
}
