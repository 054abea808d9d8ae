// Decides who lives in the village at first.
import unicode
import ./personality { Personality }

pub type Refusal = unknown(Text) | repeated(Text) | too_many | too_few | no_room

pub fn Refusal.advice(self) -> Text {
  match self {
    :unknown(name) => "--start names {name}, but there's no such personality"
    :repeated(name) => "--start names {name} twice"
    :too_many => "--start asks for more goblins than --goblins allows"
    :too_few => "--start names every personality, so its numbers have to add up to --goblins"
    :no_room => "there aren't enough goblins for every personality to have one, so raise --goblins"
  }
}

// Returns each goblin's personality, in the cast's order. Those named in `wishes` get that many
// goblins, and the others share the rest evenly, with any left over going to the earliest.
pub fn deal(cast: [Personality], size: Size, wishes: [(Text, Size)]) -> List<Size> {
  var wished = List<Size?>.filled(cast.size, none), left = size
  for (name, count) in wishes {
    kind = cast.find_where(other => unicode.name_key(other.name) == unicode.name_key(name))
      else fail Refusal.unknown(name)
    if wished[kind] is not none { fail Refusal.repeated(name) }
    if count > left { fail Refusal.too_many }
    wished[kind] = count
    left -= count
  }

  var others = wished.count(wish => wish is none)
  if others == 0 and left > 0 { fail Refusal.too_few }
  if others > left { fail Refusal.no_room }

  var goblins = List<Size>()
  for kind, wish in wished {
    count = wish else left.ceil_div(others)
    goblins.grow_by(count, kind)
    if wish is none { (left, others) = (left - count, others - 1) }
  }

  goblins
}
