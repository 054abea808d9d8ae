// Decides who lives in the village at first.
import unicode
import ./personality { Personality }

// What one --start asks for.
pub data Wish { name: Text, count: Size }

pub Wish is Shown {
  fn text(self) -> Text { "{@name}={@count}" }
}

pub Wish is FromText {
  misfit = "takes a name and a number of goblins, as in Sunny=20"

  // A name may have = in it, so the count follows the last one.
  fn read(text: Str) -> Wish? {
    (name, some(digits)) = text.cut_last('=') else return none
    if name.is_empty() { return none }
    Wish { name, count: try Size.of(try digits.to_int()) }
  }
}

pub type Refusal = unknown(Text) | repeated(Text) | too_many | too_few | no_room

pub fn Refusal.advice(self) -> Text {
  match self {
    :unknown(name) => "--start names {name}, but there's no such personality"
    :repeated(name) => "--start names {name} twice"
    :too_many => "--start asks for more goblins than --goblins allows"
    :too_few => "--start names every personality, so its numbers have to add up to --goblins"
    :no_room => "there aren't enough goblins for every personality to have one, so raise --goblins"
  }
}

// Returns the place in the cast of the personality that has this name.
pub fn kind_named(cast: [Personality], name: Str) -> Size? {
  cast.find_where(other => unicode.name_key(other.name) == unicode.name_key(name))
}

spec fn is_wished(cast: [Personality], wishes: [Wish], kind: Int) -> Bool {
  any wish in wishes { kind_named(cast, wish.name) == kind }
}

// Returns each goblin's personality, in the cast's order. Those named in `wishes` get that many
// goblins, and the others share the rest evenly, with any left over going to the earliest.
pub fn deal(cast: [Personality], size: Size, wishes: [Wish]) -> List<Size> {
  claim if succeeds { result.size == size and is_in_order(result, cast.size) }
  claim if succeeds {
    every wish in wishes {
      kind_named(cast, wish.name) is some(kind) and result.count_of(kind) == wish.count
    }
  }

  claim if succeeds {
    every kind in 0..cast.size {
      if not is_wished(cast, wishes, kind) {
        result.count_of(kind) >= 1 and every earlier in 0..kind {
          is_wished(cast, wishes, earlier)
            or 0 <= result.count_of(earlier) - result.count_of(kind) <= 1
        }
      }
    }
  }

  // It's only refused if the wishes can't be met.
  spec left = size - wishes.sum(wish => wish.count)
  spec others = cast.size - wishes.size
  claim succeeds
    == (are_distinct_kinds(cast, wishes) and others <= left and (others > 0 or left == 0))

  share_out(wished_counts(cast, size, wishes), size)
}

// Whether each wish names a personality, and no two name the same one.
spec fn are_distinct_kinds(cast: [Personality], wishes: [Wish]) -> Bool {
  every at, wish in wishes {
    kind_named(cast, wish.name) is not none and every earlier in 0..at {
      kind_named(cast, wishes[earlier].name) != kind_named(cast, wish.name)
    }
  }
}

spec fn is_in_order(goblins: [Size], kinds: Int) -> Bool {
  every at, kind in goblins { kind < kinds and (at == 0 or goblins[at - 1] <= kind) }
}

spec fn total_wished(wished: [Size?]) -> Int { wished.sum(asked => asked else 0) }
spec fn unwished_count(wished: [Size?]) -> Int { wished.count(asked => asked is none) }

// Returns how many goblins of each personality are asked for.
fn wished_counts(cast: [Personality], size: Size, wishes: [Wish]) -> List<Size?> {
  claim succeeds == (are_distinct_kinds(cast, wishes) and wishes.sum(wish => wish.count) <= size)
  claim if succeeds { holds_wishes(result, cast, wishes) }

  var wished = List<Size?>.filled(cast.size, none), left = size
  for at, Wish { name, count } in wishes {
    invariant are_distinct_kinds(cast, wishes[..at]) and holds_wishes(wished, cast, wishes[..at])
    invariant left == size - total_wished(wished)

    kind = kind_named(cast, name) else fail Refusal.unknown(name)
    if wished[kind] is not none { fail Refusal.repeated(name) }
    if count > left { fail Refusal.too_many }
    wished[kind] = count
    left -= count
  }

  wished
}

spec fn holds_wishes(wished: [Size?], cast: [Personality], wishes: [Wish]) -> Bool {
  wished.size == cast.size
    and total_wished(wished) == wishes.sum(wish => wish.count)
    and unwished_count(wished) == cast.size - wishes.size
    and (every wish in wishes {
      kind_named(cast, wish.name) is some(kind)
        and kind < wished.size
        and wished[kind] == wish.count
    })
    and every kind, count in wished { count is none or is_wished(cast, wishes, kind) }
}

fn share_out(wished: [Size?], size: Size) -> List<Size> {
  proved require total_wished(wished) <= size
  spec spare = size - total_wished(wished)
  claim succeeds == (unwished_count(wished) <= spare and (unwished_count(wished) > 0 or spare == 0))
  claim if succeeds { result.size == size and is_in_order(result, wished.size) }
  claim if succeeds {
    every kind, asked in wished {
      if asked is some(count) {
        result.count_of(kind) == count
      } else {
        result.count_of(kind) >= 1 and every earlier in 0..kind {
          wished[earlier] is not none or 0 <= result.count_of(earlier) - result.count_of(kind) <= 1
        }
      }
    }
  }

  var left = size - wished.sum(asked => asked else 0), others = wished.count(asked => asked is none)
  if others == 0 and left > 0 { fail Refusal.too_few }
  if others > left { fail Refusal.no_room }

  spec least = if others > 0 { left / others } else { 1 }
  var goblins = List<Size>()
  for kind, asked in wished {
    invariant others == unwished_count(wished[kind..]) and least >= 1
    invariant goblins.size + left + total_wished(wished[kind..]) == size
    invariant least * others <= left <= (least + 1) * others
    invariant is_in_order(goblins, kind)
    invariant every later in kind..wished.size { goblins.count_of(later) == 0 }
    invariant every done in 0..kind {
      if wished[done] is some(count) {
        goblins.count_of(done) == count
      } else {
        (goblins.count_of(done) == least + 1
            or (goblins.count_of(done) == least and left == least * others))
          and every earlier in 0..done {
            wished[earlier] is not none or goblins.count_of(earlier) >= goblins.count_of(done)
          }
      }
    }

    count = asked else left.ceil_div(others)
    goblins.grow_by(count, kind)
    if asked is none { (left, others) = (left - count, others - 1) }
  }

  goblins
}

// If `deal` leaves goblins over, returns the next larger size at which it wouldn't.
pub fn next_even_size(cast: [Personality], size: Size, wishes: [Wish]) -> Int? {
  (left, others) = (size - wishes.sum(wish => wish.count), cast.size - wishes.size)
  if others == 0 or left % others == 0 { return none }
  size + others - left % others
}
