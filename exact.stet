// What a float is worth, with no rounding. Claims are stated in these terms, and no code uses them.

// Returns x times 2^1074, which is a whole number for every finite F64.
pub spec fn value(x: F64) -> Int {
  exponent = Int((x.bits() >> 52) & 0x7ff)
  fraction = Int(x.bits() & 0xf_ffff_ffff_ffff)
  digits = if exponent == 0 { fraction } else { fraction + (1 << 52) }
  (if (x.bits() >> 63) == 1 { -digits } else { digits }) * (1 << (max(exponent, 1) - 1))
}

// Returns a number of ticks, each of which is 2^-24, on the same scale as `value`.
pub spec fn value_of_ticks(ticks: Int) -> Int { ticks * (1 << 1050) }
