// How personalities are passed on. After each tournament the poorest goblin copies the richest, the
// second poorest copies the second richest, and so on, for a set share of the village.
import random

// The percentage of the village that may copy someone.
pub type Turnover = Int where 0 <= it <= 50, "has to be a percentage from 0 to 50"

spec fn lists_each_once(ranking: [Size]) -> Bool {
  (every goblin in 0..ranking.size {
    any listed in ranking { listed == goblin }
  }) and ranking.all_distinct(goblin => goblin)
}

// Returns the goblins from the richest to the poorest. Ties are settled by lot, so that it doesn't
// help to be written first.
pub fn rank(candy: [Int], seed: u64, generation: Size) -> List<Size> {
  claim result.size == candy.size
  claim every goblin in result { goblin < candy.size }
  claim lists_each_once(result)
  claim every place in 1..result.size { candy[result[place - 1]] >= candy[result[place]] }

  var ranking: List<Size> = List.filled_by(candy.size, goblin => goblin)
  var lots = random.stream(seed, generation)
  lots.shuffle(edit ranking)

  // The sort is stable, so ties keep the lots' order. `~n` is -n - 1, which puts the richest first
  // as `-n` would, but can't overflow.
  ranking.sort_by_int(goblin => ~candy[goblin])
  ranking
}

// Returns whose personality each goblin has in the next generation, which is mostly its own.
pub fn mentors(candy: [Int], ranking: [Size], turnover: Turnover) -> List<Size> {
  require ranking.size == candy.size, every goblin in ranking { goblin < candy.size }
  proved require lists_each_once(ranking)
  claim result.size == candy.size
  claim every goblin, mentor in result {
    mentor < candy.size and (mentor == goblin or candy[mentor] > candy[goblin])
  }

  // Each of the poorest copies the goblin as far from the top, if that one earned more. Nobody else
  // copies anyone.
  claim every place in 0..candy.size {
    (rich, poor) = (ranking[place], ranking[candy.size - 1 - place])
    is_copying = place * 100 < candy.size * turnover and candy[rich] > candy[poor]
    result[poor] == if is_copying { rich } else { poor }
  }

  var chosen: List<Size> = List.filled_by(candy.size, goblin => goblin)
  for place in 0..(candy.size * turnover).ceil_div(100) {
    invariant every at in 0..candy.size {
      (richer, poorer) = (ranking[at], ranking[candy.size - 1 - at])
      chosen[poorer] == if at < place and candy[richer] > candy[poorer] { richer } else { poorer }
    }

    rich = ranking[place]
    poor = ranking[ranking.size - 1 - place]
    if candy[rich] > candy[poor] { chosen[poor] = rich }
  }

  chosen
}

// Returns the next generation's personalities.
pub fn pass_on(goblins: [Size], candy: [Int], ranking: [Size], turnover: Turnover) -> List<Size> {
  require goblins.size == candy.size, ranking.size == candy.size
  require every goblin in ranking { goblin < candy.size }
  proved require lists_each_once(ranking)
  claim result.size == goblins.size
  claim every goblin, mentor in mentors(candy, ranking, turnover) {
    result[goblin] == goblins[mentor]
  }

  claim every goblin, kind in result {
    kind == goblins[goblin]
      or any other in 0..goblins.size { kind == goblins[other] and candy[other] > candy[goblin] }
  }

  mentors(candy, ranking, turnover).map(mentor => goblins[mentor])
}
