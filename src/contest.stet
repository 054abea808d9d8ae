// Plays the same village with one seed after another.
import ./scoring { Finish }
import ./village { Census, Setup }

// A personality that takes part: its place in the cast, and its goblins in generation 1.
pub data Entrant { kind: Size, began: Size }

// How one village ended. It has a finish for each entrant, in their order.
pub data Outcome { seed: u64, last: Census, finishes: List<Finish> }

pub data Contest { entrants: List<Entrant>, outcomes: List<Outcome> }

// Returns the seed of the last village, or none if the seeds would run out.
pub fn last_seed(first_seed: u64, villages: i128) -> u64? {
  require villages >= 1

  u64.of(try (villages - 1).checked_add(first_seed))
}

fn entrants_of(setup: Setup) -> List<Entrant> {
  var entrants = List<Entrant>()
  for kind in 0..setup.cast.size {
    began = setup.founders.count(founder => founder == kind)
    if began > 0 { entrants.push(Entrant { kind, began }) }
  }

  entrants
}

fn play_one(setup: Setup, entrants: [Entrant], generations: Int) -> Outcome {
  history = setup.history(generations)
  Outcome {
    seed: setup.seed,
    last: history[generations - 1],
    finishes: entrants.map(entrant => scoring.finish_in(history, entrant.kind)),
  }
}

// Plays a village for each seed from the setup's own to `last`.
pub fn play(setup: Setup, last: u64, generations: Int) -> Contest uses nothing {
  require setup.seed <= last

  entrants = entrants_of(setup)
  var outcomes = List<Outcome>(), reseeded = copy setup
  for seed in setup.seed..=last {
    reseeded.seed = seed
    outcomes.push(play_one(reseeded, entrants, generations))
  }

  Contest { entrants, outcomes }
}
