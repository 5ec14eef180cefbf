// What a float is worth, with no rounding. Claims are stated in these terms, and no code uses them.

// Returns x times 2^1074, which is a whole number for every finite F64.
pub spec fn value(x: F64) -> Int { digits(x) * (1 << place(x)) }

spec fn digits(x: F64) -> Int {
  fraction = Int(x.bits() & ((1 << 52) - 1))
  magnitude = if ((x.bits() >> 52) & 0x7ff) == 0 { fraction } else { fraction + (1 << 52) }
  if (x.bits() >> 63) == 1 { -magnitude } else { magnitude }
}

spec fn place(x: F64) -> Int { max(Int((x.bits() >> 52) & 0x7ff), 1) - 1 }

// Returns a number of ticks, each of which is 2^-24, on the same scale as `value`.
pub spec fn value_of_ticks(ticks: Int) -> Int { ticks * (1 << 1050) }

pub spec fn is_whole_ticks(x: F64) -> Bool { value(x) % value_of_ticks(1) == 0 }

// Returns the exact sum of some readings, on the same scale as `value`.
pub spec fn total(readings: [F64]) -> Int { readings.sum(x => value(x)) }

// Returns how far off their sum may be taken: not at all if there's one reading or they're all
// whole numbers, and otherwise 0.00001.
pub spec fn leeway(readings: [F64]) -> Int {
  is_exact = readings.size == 1 or every x in readings { value(x) % (1 << 1074) == 0 }
  if is_exact { 0 } else { (1 << 1074) / 100_000 }
}

// Whether these are the bits of a 16-bit float that's neither infinite nor a NaN.
pub spec fn is_finite_half(bits: u16) -> Bool { Int(bits) / 1024 % 32 != 31 }

// Returns a finite 16-bit float on the same scale as `value`. This follows IEEE 754, and shares
// nothing with the code's own conversions, so that a slip in those can't change a claim.
pub spec fn value_of_half(bits: u16) -> Int {
  (exponent, fraction) = (Int(bits) / 1024 % 32, Int(bits) % 1024)
  ticks = if exponent == 0 { fraction } else { (1024 + fraction) * (1 << (exponent - 1)) }
  value_of_ticks(if bits >= 0x8000 { -ticks } else { ticks })
}

// Whether some finite 16-bit float has exactly this value.
pub spec fn fits_in_half(x: F64) -> Bool {
  any bits: u16 { is_finite_half(bits) and value_of_half(bits) == value(x) }
}

// Whether `rounded` is `scale` times a finite 16-bit float, and is at most x, with no other such
// number between them.
pub spec fn is_nearest_half_below(rounded: F64, x: F64, scale: Int) -> Bool {
  opaque

  rounded <= x
    and (any bits: u16 {
      is_finite_half(bits) and value_of_half(bits) * scale == value(rounded)
    })
    and every bits: u16 {
      not (is_finite_half(bits) and value(rounded) < value_of_half(bits) * scale <= value(x))
    }
}

// Whether `load` is on or under a straight line, at a place that's `behind` past its start and
// `ahead` short of its end. The division by their sum is multiplied out.
pub spec fn is_under_line(load: Int, start: Int, end: Int, behind: Int, ahead: Int) -> Bool {
  load * (behind + ahead) <= start * ahead + end * behind
}

// The same, for a load that's on or over the line.
pub spec fn is_over_line(load: Int, start: Int, end: Int, behind: Int, ahead: Int) -> Bool {
  load * (behind + ahead) >= start * ahead + end * behind
}

// Finite floats compare as their values do.
pub proof fn order_is_kept(a: F64, b: F64) {
  require a.is_finite(), b.is_finite()

  claim (a < b) == (value(a) < value(b))
  claim (a <= b) == (value(a) <= value(b))

  if a < b {
    less_is_kept(a, b)
  } else if b < a {
    less_is_kept(b, a)  // The same, the other way round.
  } else {
    // Equal floats have the same bits, apart from the sign of 0.
    prove digits(a) == digits(b) and place(a) == place(b)
  }
}

proof fn less_is_kept(a: F64, b: F64) {
  require a < b

  claim value(a) < value(b)
}
