fn next(candy: [Int], turnover: Turnover, seed: u64 = 1) -> List<Size> {
  goblins: List<Size> = List.filled_by(candy.size, goblin => goblin)
  pass_on(goblins, candy, rank(candy, seed, 1), turnover)
}

test "the poorest copy the richest, and their number is rounded up" {
  candy = [30, 10, 50, 20, 40]
  expect next(candy, 0) == [0, 1, 2, 3, 4]
  expect next(candy, each(1, 20)) == [0, 2, 2, 3, 4]
  expect next(candy, each(21, 40, 50)) == [0, 2, 2, 4, 4]
}

test "nobody copies an equal" {
  expect next([7, 7, 7, 7], 50) == [0, 1, 2, 3]
  expect next([], 50) == []
}

test "a tie favors no place in the village" {
  var copied = [0; 3], replaced = [0; 3]
  for seed in 0..900 {
    copied[next([9, 9, 9, 0], 1, u64(seed))[3]] += 1
    loser = next([0, 0, 0, 9], 1, u64(seed)).find(3) else panic("someone has that personality")
    replaced[loser] += 1
  }

  expect copied.all(times => 250 <= times <= 350) and replaced.all(times => 250 <= times <= 350)
}

test "a ranking has every goblin once" (candy: List<Int>, seed: u64) {
  expect rank(candy, seed, 1).sorted() == List.filled_by(candy.size, goblin => goblin)
}
