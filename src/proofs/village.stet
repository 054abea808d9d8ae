// Why a setup has only one history.
part of village

proof fn one_generation(setup: Setup, other: Setup, number: Int, a: Generation, b: Generation) {
  require are_alike(setup, other), setup.has_generation(number, a), other.has_generation(number, b)
  decreases number
  claim a == b

  if number > 1 {
    prove every x: Generation {
      every y: Generation {
        if setup.has_generation(number - 1, x) and other.has_generation(number - 1, y) { x == y }
      }
    } by {
      one_generation(setup, other, number - 1, x, y)
    }
  }
}

proof fn one_census(setup: Setup, other: Setup, number: Int, a: Census, b: Census) {
  require are_alike(setup, other), setup.has_census(number, a), other.has_census(number, b)
  claim a == b

  prove every x: Generation {
    every y: Generation {
      if setup.has_generation(number, x) and other.has_generation(number, y) { x == y }
    }
  } by {
    one_generation(setup, other, number, x, y)
  }
}
