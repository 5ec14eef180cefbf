// Why rounding down gives the nearest 16-bit float below.
part of ticks

// x may be beyond the largest 16-bit float, and then `within` is that float.
pub proof fn round_down_is_nearest(x: F64, within: InRange) {
  require x.is_finite(), identical(within, x) or within == largest_half < x

  claim is_nearest_half_below(to_float(from_half(round_down(within))), x)

  half = round_down(within)
  rounded = to_float(from_half(half))
  order_is_kept(within, x)
  order_is_kept(rounded, x)
  from_half_is_standard(half)
  prove is_finite_half(half.bits()) and value_of_half(half.bits()) == value(rounded)
  prove every bits: u16 {
    not (is_finite_half(bits) and value(rounded) < value_of_half(bits) <= value(x))
  } by {
    from_half_is_standard(F16.from_bits(bits))
    no_half_is_skipped(around(within).low, F16.from_bits(bits))
  }
}

proof fn from_half_is_standard(half: F16) {
  claim value_of_ticks(from_half(half)) == value_of_half(half.bits())
  claim is_finite_half(half.bits()) == ((half.bits() & 0x7fff) <= 0x7bff)
  claim if is_finite_half(half.bits()) { from_half(half).abs() <= largest_half_ticks }
}

proof fn no_half_is_skipped(ticks: Ticks, other: F16) {
  require -largest_half_ticks <= ticks <= largest_half_ticks

  claim if from_half(other) <= ticks { from_half(other) <= from_half(to_half_downward(ticks)) }
}

pub proof fn round_down_keeps_order(a: InRange, b: InRange) {
  require a < b

  claim from_half(round_down(a)) <= from_half(round_down(b))
  claim value_of_ticks(from_half(round_down(a))) < value(b)

  order_is_kept(a, b)
  no_half_is_skipped(around(b).low, round_down(a))
}

pub proof fn step_is_small(half: F16) {
  claim step(half) == 1 or 1024 * step(half) <= from_half(half).abs()
}
