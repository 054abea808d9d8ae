import ./cast

fn three() -> List<Personality> { copy cast.starters()[..3] }

fn wish(name: Str, count: Size) -> Wish { Wish { name, count } }

test "goblins are dealt evenly, after any wishes" {
  expect deal(three(), 8, []) == [0, 0, 0, 1, 1, 1, 2, 2]
  expect deal(three(), 6, [wish("grabber", 3)]) == [0, 0, 1, 1, 1, 2]
  expect deal(three(), 2, [wish("Sunny", 0)]) == [1, 2]
  expect deal(three(), 3, [wish("Copycat", 1), wish("Sunny", 2), wish("Grabber", 0)]) == [0, 0, 2]
}

test "wishes that can't be met are refused" {
  expect deal(three(), 8, [wish("Bob", 1)]) fails :unknown("Bob")
  expect deal(three(), 8, [wish("Sunny", 1), wish("sunny", 1)]) fails :repeated("sunny")
  expect deal(three(), 8, [wish("Sunny", 5), wish("Grabber", 4)]) fails :too_many
  expect deal(three(), 8, [wish("Sunny", 1), wish("Grabber", 1), wish("Copycat", 1)]) fails :too_few
  expect deal(three(), 2, []) fails :no_room
  expect deal(three(), 8, [wish("Sunny", 7)]) fails :no_room
}

test "the village is full, and nobody's goblin is left out" (others: u8, grabbers: u8) {
  size = Int(others) + 2 + grabbers
  goblins = deal(three(), size, [wish("Grabber", grabbers)])
  expect goblins.size == size and goblins.count(kind => kind == 1) == grabbers
  expect goblins.has(0) and goblins.has(2)
}

test "the next even size is the first at which those who weren't wished for are dealt the same" {
  starters = copy cast.starters()[..5]
  wishes: List<Wish> = starters[..each(0..5)].map(starter => wish(starter.name, 3))
  size = 5 + 2 * wishes.size + each(0..12)
  var even = size
  loop {
    goblins = deal(starters, even, wishes)
    if goblins.count(kind => kind == wishes.size) == goblins.count(kind => kind == 4) { break }
    even += 1
  }

  expect next_even_size(starters, size, wishes) == if even == size { none } else { even }
}

test "no goblins are left over if every personality is wished for" {
  expect next_even_size(three(), 3, [wish("Copycat", 1), wish("Sunny", 2), wish("Grabber", 0)])
    is none
}
