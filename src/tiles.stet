// Cuts a tournament into tiles. The strips are lined up, with every host's strip 0 first, then
// every host's strip 1, and so on, and each tile takes the next 16. So only the last tile has any
// to spare.
import ./accidents { strip_size }
import ./lanes { Lanes, lanes_of, tile_strips }

// A goblin's *seat* is its place in the village, after this many empty ones. There are more at the
// far end, so that a band can overhang either.
pub const empty_seats = tile_strips

// The guests of 16 hosts in a row are within this many seats.
pub const guest_span = tile_strips + strip_size

pub fn seat_count(goblins: Size) -> Size { empty_seats + goblins + guest_span }

// The same strip of the hosts in 16 seats in a row, from `first_host` on.
pub data Band { strip: Size, first_host: Size }

pub inline fn Band.first_guest(self) -> Size { @first_host + 1 + @strip * strip_size }

// The goblins at this place in the band's strip k, either of whom may be outside the village.
pub spec fn Band.host(self, k: Int) -> Int { @first_host + k - empty_seats }

pub spec fn Band.guest(self, k: Int, place: Int) -> Int {
  @host(k) + 1 + @strip * strip_size + place
}

pub spec fn Band.has_match(self, goblins: Int, k: Int, place: Int) -> Bool {
  0 <= k < tile_strips and 0 <= place < strip_size and 0 <= @host(k) and @guest(k, place) < goblins
}

// Returns the lanes that have a goblin in both seats.
pub inline fn Band.playing(self, goblins: Size) -> Lanes {
  claim every k in 0..tile_strips {
    every place in 0..strip_size { has_bit32(result[k], place) == @has_match(goblins, k, place) }
  }

  claim every k in 0..tile_strips { (result[k] != 0) == @has_match(goblins, k, 0) }

  absent_hosts = i32(max(empty_seats - @first_host, 0))
  guests = i32((empty_seats + goblins - @first_guest()).clamp(0, guest_span))
  lanes_of(k => {
    absent_guests = (i32(strip_size + k) - guests).clamp(0, strip_size - 1)
    if absent_hosts <= i32(k) < guests { u32.max_value() >> absent_guests } else { 0 }
  })
}

// How many hosts have enough goblins after them to have this strip.
fn hosts_with(strip: Size, goblins: Size) -> Size { max(goblins - 1 - strip * strip_size, 0) }

// How many strips are ahead of the first that has this number.
pub spec fn strips_before(strip: Int, goblins: Int) -> Int {
  decreases strip
  claim result >= 0

  if strip <= 0 { return 0 }
  strips_before(strip - 1, goblins) + max(goblins - 1 - (strip - 1) * strip_size, 0)
}

pub spec fn line_size(goblins: Int) -> Int { strips_before(goblins.ceil_div(strip_size), goblins) }

// The number of the one tile that has this pair's match.
spec fn tile_of(host: Int, guest: Int, goblins: Int) -> Int {
  require 0 <= host < guest

  (strips_before((guest - host - 1) / strip_size, goblins) + host) / tile_strips
}

pub fn count(goblins: Size) -> Size {
  claim result == line_size(goblins).ceil_div(tile_strips)
  claim every guest in 0..goblins {
    every host in 0..guest { tile_of(host, guest, goblins) < result }
  }

  strips = goblins.ceil_div(strip_size)
  var total = 0
  for strip in 0..strips { total += hosts_with(strip, goblins) }
  total.ceil_div(tile_strips)
}

// A place in the line of strips.
pub type Cursor {
  pub readonly goblins: Size,
  pub readonly strip: Size = 0,
  pub readonly host: Size = 0,
}
  // It's at a strip that exists, unless it's past the end of the line.
  claim @host < @hosts() or @hosts() <= 0

pub fn Cursor.new(goblins: Size) -> Cursor {
  claim result.goblins == goblins and result.position() == 0

  Cursor { goblins }
}

spec fn Cursor.hosts(self) -> Int { @goblins - 1 - @strip * strip_size }

pub spec fn Cursor.position(self) -> Int { strips_before(@strip, @goblins) + @host }

pub fn Cursor.skip(edit self, tiles: Size) {
  claim @goblins == old @goblins and @position() == (old self).position() + tiles * tile_strips

  @host += tiles * tile_strips
  while 0 < hosts_with(@strip, @goblins) <= @host {
    @host -= hosts_with(@strip, @goblins)
    @strip += 1
  }
}

// How many bands the tile that begins here has. If one strip's hosts run out, the next strip's
// first hosts fill the other lanes. Only the last strip has so few that they could run out too.
pub inline fn Cursor.band_count(self) -> Size {
  claim result == @bands()

  hosts_left = hosts_with(@strip, @goblins) - @host
  if hosts_left < tile_strips and hosts_with(@strip + 1, @goblins) > 0 { 2 } else { 1 }
}

pub spec fn Cursor.bands(self) -> Int {
  if @hosts() - @host < tile_strips and @hosts() > strip_size { 2 } else { 1 }
}

// The host of a band's first strip. The second band's is ahead of the village, in an empty seat.
pub spec fn Cursor.first_host(self, at: Int) -> Int {
  if at == 0 { @host } else { @host - @hosts() }
}

pub spec fn Cursor.has_band(self, at: Int, band: Band) -> Bool {
  0 <= at < @bands() and band.strip == @strip + at and band.host(0) == @first_host(at)
}

pub spec fn Cursor.is_band(self, band: Band) -> Bool { @has_band(band.strip - @strip, band) }

pub inline fn Cursor.band(self, at: Size) -> Band {
  proved require at < @bands()
  claim @has_band(at, result)

  if at == 0 {
    return Band { strip: @strip, first_host: empty_seats + @host }
  }

  Band { strip: @strip + 1, first_host: empty_seats - (hosts_with(@strip, @goblins) - @host) }
}

pub proof fn strips_are_in_order(earlier: Int, later: Int, goblins: Int) {
  claim if earlier <= later {
    strips_before(earlier, goblins) <= strips_before(later, goblins)
  }
}
