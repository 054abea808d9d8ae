// Plays the same village with one seed after another.
import ./scoring { Finish }
import ./village { Census, Setup }

// A personality that takes part: its place in the cast, and its goblins in generation 1.
pub data Entrant { kind: Size, began: Size }

// How one village ended. It has a finish for each entrant, in their order.
pub data Outcome { seed: u64, last: Census, finishes: List<Finish> }

pub data Contest { entrants: List<Entrant>, outcomes: List<Outcome> }

// Returns the seed of the last village, or none if the seeds would run out.
pub fn last_seed(first_seed: u64, villages: i128) -> u64? {
  require villages >= 1
  claim (result is none) == (first_seed + villages - 1 > u64.max_value())
  claim if result is some(last) { last - first_seed + 1 == villages }

  u64.of(try (villages - 1).checked_add(first_seed))
}

// Whether these are just the personalities that start with goblins, in the order written.
spec fn are_entrants(entrants: [Entrant], founders: [Size], kinds: Int) -> Bool {
  (every at, entrant in entrants {
    entrant.kind < kinds
      and entrant.began == founders.count_of(entrant.kind)
      and entrant.began > 0
      and (at == 0 or entrants[at - 1].kind < entrant.kind)
  })
    and every kind in 0..kinds {
      founders.count_of(kind) == 0 or any entrant in entrants { entrant.kind == kind }
    }
}

fn entrants_of(founders: [Size], kinds: Size) -> List<Entrant> {
  claim are_entrants(result, founders, kinds)

  var entrants = List<Entrant>()
  for kind in 0..kinds {
    began = founders.count(founder => founder == kind)
    if began > 0 { entrants.push(Entrant { kind, began }) }
  }

  entrants
}

spec fn sums_up(outcome: Outcome, history: [Census], entrants: [Entrant]) -> Bool {
  history.last() == outcome.last
    and outcome.finishes.size == entrants.size
    and every at, entrant in entrants {
      scoring.is_finish_in(outcome.finishes[at], history, entrant.kind)
    }
}

// Whether an outcome is that of the history that the setup has with the outcome's seed.
spec fn is_outcome_of(
  outcome: Outcome,
  setup: Setup,
  entrants: [Entrant],
  generations: Int,
) -> Bool {
  alone = Setup { ..setup, seed: outcome.seed }
  alone.history(generations) returns _ and sums_up(outcome, alone.history(generations), entrants)
}

fn play_one(setup: Setup, entrants: [Entrant], generations: Int) -> Outcome {
  claim result.seed == setup.seed and is_outcome_of(result, setup, entrants, generations)

  history = setup.history(generations)
  Outcome {
    seed: setup.seed,
    last: history[generations - 1],
    finishes: entrants.map(entrant => scoring.finish_in(history, entrant.kind)),
  }
}

// Plays a village for each seed from the setup's own to `last`.
pub fn play(setup: Setup, last: u64, generations: Int) -> Contest uses nothing {
  require setup.seed <= last
  claim result.entrants == entrants_of(setup.founders, setup.cast.size)
  claim result.outcomes.size == last - setup.seed + 1
  claim every at, outcome in result.outcomes {
    outcome.seed == setup.seed + at and is_outcome_of(outcome, setup, result.entrants, generations)
  }

  entrants = entrants_of(setup.founders, setup.cast.size)
  var outcomes = List<Outcome>(), reseeded = copy setup
  for seed in setup.seed..=last {
    reseeded.seed = seed
    outcomes.push(play_one(reseeded, entrants, generations))
  }

  Contest { entrants, outcomes }
}

// A contest comes out the same on either engine and any number of cores.
pub proof fn contests_agree(setup: Setup, other: Setup, last: u64, generations: Size) {
  require village.are_alike(setup, other), setup.seed <= last
  require play(setup, last, generations) returns _, play(other, last, generations) returns _
  claim play(setup, last, generations) == play(other, last, generations)

  (a, b) = (play(setup, last, generations), play(other, last, generations))
  prove every at in 0..a.outcomes.size { a.outcomes[at] == b.outcomes[at] } by {
    seed = a.outcomes[at].seed
    village.histories_agree(Setup { ..setup, seed }, Setup { ..other, seed }, generations)
  }
}
