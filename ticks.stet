// Converts floats to and from ticks. A tick is 2^-24, the smallest 16-bit float, so every 16-bit
// float is a whole number of them. Arithmetic on ticks can be made to round downward, whereas
// arithmetic on floats rounds to the nearest value, which may be on the unsafe side.
part proofs/ticks

import half { F16 }
import ./exact {
  is_finite_half, is_nearest_half_below, leeway, order_is_kept, total, value, value_of_half,
  value_of_ticks,
}

// The number of ticks in 1.
pub const per_unit = 1 << 24

pub const largest_half = 65_504.0
pub const largest_half_ticks = 65_504 << 24

pub const largest_figure = 10_000_000.0
pub const largest_figure_ticks = 10_000_000 << 24

// The most axles that are ever weighed together, and so the most readings that are added up. The
// terms for claims say 20 themselves, so that a slip here can't change a promise.
pub const most_axles = 20
pub const largest_total = F64(most_axles) * largest_figure

// An F64 within the range of 16-bit floats.
pub type InRange = F64 where -largest_half <= it <= largest_half

// An F64 that may only be within that range once it's divided by `large_scale`.
pub type Figure = F64 where -largest_figure <= it <= largest_figure

// An F64 that may be the sum of a Figure for each axle.
pub type Total = F64 where -largest_total <= it <= largest_total

// The least power of two that brings every Figure within range. Dividing by a power of two only
// changes a float's exponent, so it costs no digits, unless the float is tiny.
pub const large_scale = 256

// What a 16-bit float is multiplied by, to get the number that it stands for.
pub type Scale = Int where it == 1 or it == large_scale

// This has room for a Total, and so for any 16-bit float at either scale and the next beyond it.
pub type Ticks = Int where -(1 << 52) <= it <= 1 << 52

// A number that's only known to be from `low` to `high`.
pub data Span { low: Ticks, high: Ticks }

pub spec fn Span.encloses(self, x: F64) -> Bool {
  value_of_ticks(@low) <= value(x) <= value_of_ticks(@high)
}

// Whether both ends are within `slack` of x. Those two are on the same scale as `value`.
pub spec fn Span.is_near(self, x: Int, slack: Int) -> Bool {
  x - slack <= value_of_ticks(@low) and value_of_ticks(@high) <= x + slack
}

// Returns x rounded down and rounded up to whole ticks.
pub fn around(x: Total) -> Span {
  claim value_of_ticks(result.low) <= value(x) < value_of_ticks(result.low + 1)
  claim value_of_ticks(result.high - 1) < value(x) <= value_of_ticks(result.high)
  claim if -largest_figure <= x <= largest_figure { result.low.abs() <= largest_figure_ticks }
  claim if -largest_half <= x <= largest_half { result.low.abs() <= largest_half_ticks }

  exponent = Int((x.bits() >> 52) & 0x7ff)
  magnitude = Int(x.bits() & ((1 << 52) - 1)) + if exponent == 0 { 0 } else { 1 << 52 }
  digits = if (x.bits() >> 63) == 1 { -magnitude } else { magnitude }

  // There are 53 digits, so every shift from 53 on has the same result.
  place = max(exponent, 1) - 1
  shift = min(1050 - place, 53)
  prove value(x) == digits * (1 << place)
  proof shift_rounds_down(digits, place)
  proof shift_rounds_down(-digits, place)
  Span { low: digits >> shift, high: -(-digits >> shift) }
}

proof fn shift_rounds_down(digits: Int, place: Int) {
  require -(1 << 53) < digits < 1 << 53, 0 <= place <= 1050

  spec ticks = digits >> min(1050 - place, 53)
  claim value_of_ticks(ticks) <= digits * (1 << place) < value_of_ticks(ticks + 1)

  spec shift = min(1050 - place, 53)
  prove ticks * (1 << shift) <= digits < (ticks + 1) * (1 << shift)
  shift_of_sum(shift, place)
  shift_of_sum(shift + place, 1050 - place - shift)
}

// Returns bounds on the exact sum of some readings. They're equal if every reading is a whole
// number of ticks, and otherwise at most a tick apart for each reading.
pub fn add_up(readings: [F64]) -> Span {
  require 2 <= readings.size <= most_axles, every x in readings { 0.0 <= x <= largest_figure }

  claim never panics
  claim terminates
  claim 0 <= result.low <= result.high <= most_axles * largest_figure_ticks
  claim value_of_ticks(result.low) <= total(readings) <= value_of_ticks(result.high)
  claim value_of_ticks(result.high - result.low) <= leeway(readings)

  spec are_whole = every x in readings { value(x) % (1 << 1074) == 0 }
  var low = 0, high = 0
  for at, x in readings {
    invariant 0 <= low <= high <= at * largest_figure_ticks
    invariant value_of_ticks(low) <= total(readings[..at]) <= value_of_ticks(high)
    invariant high - low <= if are_whole { 0 } else { at }

    proof order_is_kept(0.0, x)
    proof order_is_kept(x, largest_figure)
    span = around(x)
    low += span.low
    high += span.high
  }

  Span { low, high }
}

// Returns the same number as an F64.
pub fn to_float(ticks: Ticks) -> F64 {
  claim result.is_finite() and value(result) == value_of_ticks(ticks)

  if ticks == 0 { return 0.0 }
  width = Int(u64(ticks.abs()).bit_width())
  digits = ticks.abs() << (53 - width)
  prove 1 << 52 <= digits < 1 << 53

  // The leading digit adds 1 to the exponent.
  place = width + 997
  magnitude = F64.from_bits(u64((place << 52) + digits))
  prove value(magnitude) == digits * (1 << place)
  proof shift_of_sum(53 - width, place)
  prove value(magnitude) == value_of_ticks(ticks.abs())
  if ticks < 0 { -magnitude } else { magnitude }
}

// Returns the same number in ticks, if it's finite.
pub fn from_half(half: F16) -> Ticks {
  fraction = Int(half.bits() & 0x3ff)
  digits = if (half.bits() & 0x7c00) == 0 { fraction } else { fraction + 0x400 }
  magnitude = digits << resolution_shift(half)
  if half.bits() >= 0x8000 { -magnitude } else { magnitude }
}

// Returns the distance from `half` to the next 16-bit float that's further from zero.
pub fn resolution(half: F16) -> Ticks { 1 << resolution_shift(half) }

fn resolution_shift(half: F16) -> Int { max(Int((half.bits() >> 10) & 0x1f), 1) - 1 }

// Returns the largest 16-bit float that's at most `ticks`. F16.from_f64 rounds to the nearest.
pub fn to_half_downward(ticks: Ticks) -> F16 {
  require -largest_half_ticks <= ticks <= largest_half_ticks

  claim from_half(result) <= ticks < from_half(result) + resolution(result)
  claim (result.bits() & 0x7fff) <= 0x7bff and (result.bits() >= 0x8000) == (ticks < 0)

  shift = max(Int(u64(ticks.abs()).bit_width()) - 11, 0)

  // The leading digit, and any carry from rounding, add to the exponent.
  magnitude = (shift << 10) + (ticks >> shift).abs()
  F16.from_bits(u16(if ticks < 0 { 0x8000 + magnitude } else { magnitude }))
}

// Returns the largest 16-bit float that's at most x divided by the scale.
pub fn round_down(x: Figure, scale: Scale = 1) -> F16 {
  require scale == large_scale or -largest_half <= x <= largest_half

  to_half_downward(around(x).low.floor_div(scale))
}
