import ./accidents { Pair, chance_of }
import ./cast

// A model of the whole village, written from README.md. It has its own starters and payoffs, and
// only takes the accidents and the lots from the program. A move is true for "cheat".

fn model_move(name: Str, mine: [Bool], theirs: [Bool]) -> Bool {
  i_cheated = mine.last() == true
  they_cheated = theirs.last() == true
  they_cheated_twice = theirs.last_items(2) == [true, true]
  match name {
    "Sunny" => false
    "Grabber" => true
    "Copycat" => they_cheated
    "Patience" => they_cheated_twice
    "Grudge" => i_cheated or they_cheated
    "Switcher" => i_cheated != they_cheated
    "Sneak" => not (they_cheated_twice and i_cheated)
    "Wary" => theirs.last_items(2) != [false, false]
    "Trickster" => mine.last() == false
    else => panic("the model doesn't know {name}")
  }
}

fn model_candy(i_cheat: Bool, they_cheat: Bool) -> Int {
  if they_cheat { Int(i_cheat) } else if i_cheat { 5 } else { 3 }
}

fn model_history(setup: Setup, generations: Size) -> List<Census> {
  var names = setup.founders.map(kind => setup.cast[kind].name), history = List<Census>()
  for generation in 1..=generations {
    luck = Luck { seed: setup.seed, generation, chance: setup.chance }
    var candy = List.filled(names.size, 0), moves = List<Bool>()
    for guest in 0..names.size {
      for host in 0..guest {
        var hosts = List<Bool>(), guests = List<Bool>()
        for round in 0..setup.rounds {
          pair = Pair { host, guest }
          a = model_move(names[host], hosts, guests) != luck.has_accident(pair, round, :host)
          b = model_move(names[guest], guests, hosts) != luck.has_accident(pair, round, :guest)
          hosts.push(a)
          guests.push(b)
          candy[host] += model_candy(a, b)
          candy[guest] += model_candy(b, a)
        }

        moves += hosts + guests
      }
    }

    counts = setup.cast.map(personality => names.count(name => name == personality.name))
    shares = moves.count(is_cheat => not is_cheat)
    history.push(Census { counts, candy: candy.sum(), shares, moves: moves.size })

    ranking = succession.rank(candy, setup.seed, generation)
    parents = copy names
    for place, poor in ranking.reversed() {
      if place * 100 < names.size * setup.turnover and candy[ranking[place]] > candy[poor] {
        names[poor] = parents[ranking[place]]
      }
    }
  }

  history
}

type Starter = Int where 0 <= it < 9
type Founders = List<Starter> where it.size <= 12
type Few = Int where 1 <= it <= 8

test "both engines give the model's history" (
  founders: Founders,
  rounds: Few,
  chance: Chance,
  turnover: Turnover,
  seed: u64,
  engine: Engine,
) {
  kinds: List<Size> = founders.map(kind => kind)
  setup = Setup { cast: cast.starters(), founders: kinds, rounds, chance, turnover, seed, engine }
  expect setup.history(3) == model_history(setup, 3)
}

fn small_village() -> Setup {
  founders: List<Size> = List.filled_by(36, goblin => goblin % 9)
  Setup {
    cast: cast.starters(),
    founders,
    rounds: 8,
    chance: chance_of(5.0),
    turnover: 20,
    seed: 1,
  }
}

test "a village of several tiles has the model's history" {
  expect small_village().history(6) == model_history(small_village(), 6)
}

test "a generation that's reached again is the one in the history" {
  setup = small_village()
  expect setup.census(setup.generation(3)) == setup.history(4)[2]
}

test "another seed gives another history" {
  expect small_village().history(1) != Setup { ..small_village(), seed: 2 }.history(1)
}
