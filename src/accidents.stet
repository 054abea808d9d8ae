// Decides which moves go wrong. An accident depends only on the seed and on which move it is, so
// matches can be played in any order, side by side or alone, and have the same accidents.
//
// Each move has a random 32-bit roll, and goes wrong if that's below the chance. Rolls are made a
// binary digit at a time, from the top, since the first few digits nearly always settle it. One
// random word holds the same digit for a *strip* of 32 matches, in which one host meets 32 guests
// in a row.

pub const strip_size = 32
pub const roll_digits = 32

// How many of the 2^32 rolls are accidents.
pub type Chance = Int where 0 <= it <= 1 << roll_digits

pub type Percent = F64 where 0.0 <= it <= 100.0, "has to be a percentage from 0 to 100"

pub fn chance_of(percent: Percent) -> Chance {
  rolls = (percent / 100.0 * F64(1 << roll_digits)).round()
  rolls.to_int() else panic("a percentage is finite")
}

// The two goblins of a match, by their places in the village. The earlier one is the host.
pub data Pair { host: Size, guest: Size } where host < guest

pub type Side = host | guest

// All that one generation's accidents depend on.
pub data Luck { seed: u64, generation: Size, chance: Chance }

// SplitMix64's output for this position in this stream.
inline fn split_mix(stream: u64, position: u64) -> u64 {
  var x = stream +% (position +% 1) *% 0x9e37_79b9_7f4a_7c15
  x = (x ^ (x >> 30)) *% 0xbf58_476d_1ce4_e5b9
  x = (x ^ (x >> 27)) *% 0x94d0_49bb_1331_11eb
  x ^ (x >> 31)
}

// The host's strip 0 is its matches with the 32 goblins that come next after it.
pub inline fn Luck.strip_key(self, host: Size, strip: Size) -> u64 {
  generation_key = split_mix(split_mix(@seed, 0), u64(@generation))
  split_mix(split_mix(generation_key, u64(host)), u64(strip))
}

// These two are mixed into a strip's key, to tell its moves apart, and then a move's digits.
pub inline fn move_salt(round: Size, side: Side) -> u64 { split_mix(0, u64(round * 2 + Int(side))) }
pub inline fn digit_salt(digit: Size) -> u64 { split_mix(1, u64(digit)) }

pub inline fn low_half(n: u64) -> u32 { u32.wrap(n) }
pub inline fn high_half(n: u64) -> u32 { u32(n >> 32) }

// Returns a digit for each match of a strip, from the halves of its salted key. It sticks to 32-bit
// arithmetic, because AVX2 can't multiply wider numbers.
pub inline fn digit_word(low: u32, high: u32) -> u32 {
  var x = low *% 0x7feb_352d
  x = (x ^ (x >> 16) ^ high) *% 0x846c_a68b
  x ^ (x >> 16)
}

// One digit of the rolls of a strip, from the halves of a move's key.
pub spec fn rolled_digits(low: u32, high: u32, digit: Int) -> u32 {
  require 0 <= digit < roll_digits

  digit_word(low ^ low_half(digit_salt(digit)), high ^ high_half(digit_salt(digit)))
}

// Whether the roll at this place in a strip is below the chance, going by their lowest digits.
pub spec fn is_below(low: u32, high: u32, place: Int, chance: Chance, digits: Int) -> Bool {
  require digits <= roll_digits
  decreases digits

  if digits <= 0 { return false }
  wanted = (chance >> (digits - 1)) & 1 == 1
  if has_bit32(rolled_digits(low, high, digits - 1), place) != wanted { return wanted }
  is_below(low, high, place, chance, digits - 1)
}

// Whether a move goes wrong, for the match at this place in the strip that has this key.
pub spec fn slips(low: u32, high: u32, place: Int, chance: Chance, round: Int, side: Side) -> Bool {
  if chance == 0 or not (0 <= round <= Size.largest()) { return false }
  salt = move_salt(round, side)
  chance == 1 << roll_digits
    or is_below(low ^ low_half(salt), high ^ high_half(salt), place, chance, roll_digits)
}

pub spec fn Luck.goes_wrong(self, host: Int, guest: Int, round: Int, side: Side) -> Bool {
  require 0 <= host < guest <= Size.largest()

  distance = guest - host - 1
  key = @strip_key(host, distance / strip_size)
  slips(low_half(key), high_half(key), distance % strip_size, @chance, round, side)
}

// Returns whether this one move goes wrong.
pub fn Luck.has_accident(self, pair: Pair, round: Size, side: Side) -> Bool {
  claim result == @goes_wrong(pair.host, pair.guest, round, side)
  claim if @chance == 0 { not result }
  claim if @chance == 1 << roll_digits { result }

  if @chance == 0 { return false }
  if @chance == 1 << roll_digits { return true }

  distance = pair.guest - pair.host - 1
  key = @strip_key(pair.host, distance / strip_size) ^ move_salt(round, side)
  proof halves_of_xor(@strip_key(pair.host, distance / strip_size), move_salt(round, side))
  for digit in reverse 0..roll_digits {
    invariant @goes_wrong(pair.host, pair.guest, round, side)
      == is_below(low_half(key), high_half(key), distance % strip_size, @chance, digit)

    salted = key ^ digit_salt(digit)
    proof halves_of_xor(key, digit_salt(digit))
    rolled = (digit_word(low_half(salted), high_half(salted)) >> (distance % strip_size)) & 1
    wanted = (@chance >> digit) & 1
    if Int(rolled) != wanted { return Int(rolled) < wanted }
  }

  false
}

proof fn halves_of_xor(a: u64, b: u64) {
  claim low_half(a ^ b) == low_half(a) ^ low_half(b)
  claim high_half(a ^ b) == high_half(a) ^ high_half(b)
}
