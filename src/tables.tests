import ./cast
import ./succession { Turnover }

type Starter = Int where 0 <= it < 9
type Founders = List<Starter> where 2 <= it.size <= 12

// With no accidents many goblins tie, so the standings have to draw the village's own lots.
test "the standings give each goblin's candy, and its next personality" (
  starters: Founders,
  turnover: Turnover,
  seed: u64,
) {
  founders: List<Size> = starters.map(kind => kind)
  setup = Setup { cast: cast.starters(), founders, rounds: 2, chance: 0, turnover, seed }
  (parents, heirs) = (setup.generation(2), setup.generation(3))
  var listed = List<Int>()
  for place, line in standings(setup, parents).lines()[1..] {
    words = line.words().list()
    goblin = (words[2].to_int() else panic("a goblin has a number")) - 1
    expect words[0] == "{place + 1}" and words[1] == setup.cast[parents.goblins[goblin]].name
    expect words[3] == "{parents.ledger.candy[goblin]}"
    expect (words.get(4) else words[1]) == setup.cast[heirs.goblins[goblin]].name
    listed.push(goblin)
  }

  expect listed.sorted() == List.filled_by(founders.size, goblin => goblin)
  expect listed.reversed().map(goblin => parents.ledger.candy[goblin]).is_sorted()
}
