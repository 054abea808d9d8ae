// Trust is the percentage of a generation's moves that were shares.
import ./village { Census }

// This is for drawing and comparing. What a class reads is `text`, which is rounded exactly.
pub fn unrounded(census: Census) -> F64 { 100.0 * F64(census.shares) / F64(census.moves) }

// Whether a class that works it out by hand gets this many tenths of a percent. That's the nearest,
// with a half going up, but it's only none or all if that's exact.
spec fn is_rounded(tenths: Int, shares: Int, moves: Int) -> Bool {
  if shares == 0 { return tenths == 0 }
  if shares == moves { return tenths == 1000 }

  1 <= tenths <= 999
    and (tenths == 1 or (2 * tenths - 1) * moves <= 2000 * shares)
    and (tenths == 999 or 2000 * shares < (2 * tenths + 1) * moves)
}

// This counts in whole numbers, since a float could be on the wrong side of a half.
fn rounded_tenths(census: Census) -> Int {
  require 0 <= census.shares <= census.moves, census.moves > 0
  claim 0 <= result <= 1000 and is_rounded(result, census.shares, census.moves)

  nearest = 1000.mul_div(census.shares, census.moves, :half_up) else never
  is_mixed = 0 < census.shares < census.moves
  if is_mixed { nearest.clamp(1, 999) } else { nearest }
}

// The printed figure, which has one decimal.
pub fn text(census: Census) -> Text {
  require 0 <= census.shares <= census.moves, census.moves > 0
  claim any tenths in 0..=1000 {
    is_rounded(tenths, census.shares, census.moves) and result == "{tenths / 10}.{tenths % 10}%"
  }

  shown = rounded_tenths(census)
  "{shown / 10}.{shown % 10}%"
}

pub type Level = high | mixed | low

pub fn level(percent: F64) -> Level {
  if percent >= 60.0 { :high } else if percent >= 40.0 { :mixed } else { :low }
}

// A contest goes by the printed figure, so that a class can check its count from its table.
pub fn printed_level(census: Census) -> Level { level(F64(rounded_tenths(census)) / 10.0) }
