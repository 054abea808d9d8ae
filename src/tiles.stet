// Cuts a tournament into tiles. The strips are lined up, with every host's strip 0 first, then
// every host's strip 1, and so on, and each tile takes the next 16. So only the last tile has any
// to spare.
import ./accidents { strip_size }
import ./lanes { Lanes, lanes_of, tile_strips }

// A goblin's *seat* is its place in the village, after this many empty ones. There are more at the
// far end, so that a band can overhang either.
pub const empty_seats = tile_strips

// The guests of 16 hosts in a row are within this many seats.
pub const guest_span = tile_strips + strip_size

pub fn seat_count(goblins: Size) -> Size { empty_seats + goblins + guest_span }

// The same strip of the hosts in 16 seats in a row, from `first_host` on.
pub data Band { strip: Size, first_host: Size }

pub inline fn Band.first_guest(self) -> Size { @first_host + 1 + @strip * strip_size }

// Returns the lanes that have a goblin in both seats.
pub inline fn Band.playing(self, goblins: Size) -> Lanes {
  absent_hosts = i32(max(empty_seats - @first_host, 0))
  guests = i32((empty_seats + goblins - @first_guest()).clamp(0, guest_span))
  lanes_of(k => {
    absent_guests = (i32(strip_size + k) - guests).clamp(0, strip_size - 1)
    if absent_hosts <= i32(k) < guests { u32.max_value() >> absent_guests } else { 0 }
  })
}

// How many hosts have enough goblins after them to have this strip.
fn hosts_with(strip: Size, goblins: Size) -> Size { max(goblins - 1 - strip * strip_size, 0) }

pub fn count(goblins: Size) -> Size {
  strips = goblins.ceil_div(strip_size)
  var total = 0
  for strip in 0..strips { total += hosts_with(strip, goblins) }
  total.ceil_div(tile_strips)
}

// A place in the line of strips.
pub data Cursor { goblins: Size, strip: Size = 0, host: Size = 0 }

pub fn Cursor.skip(edit self, tiles: Size) {
  @host += tiles * tile_strips
  while 0 < hosts_with(@strip, @goblins) <= @host {
    @host -= hosts_with(@strip, @goblins)
    @strip += 1
  }
}

// Visits the bands of the tile that begins here. If one strip's hosts run out, the next strip's
// first hosts fill the other lanes. Only the last strip has so few that they could run out too.
pub inline fn Cursor.each_band(self, visit: fn(Band)) {
  hosts_left = hosts_with(@strip, @goblins) - @host
  is_split = hosts_left < tile_strips and hosts_with(@strip + 1, @goblins) > 0
  var band = Band { strip: @strip, first_host: empty_seats + @host }
  loop {
    visit(band)
    if not is_split or band.strip > @strip { break }
    band = Band { strip: @strip + 1, first_host: empty_seats - hosts_left }
  }
}
