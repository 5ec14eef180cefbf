// Why rounding down gives the nearest 16-bit float below.
part of ticks

pub proof fn round_down_is_nearest(x: Figure, scale: Scale) {
  require scale == large_scale or -largest_half <= x <= largest_half

  claim is_nearest_half_below(to_float(from_half(round_down(x, scale)) * scale), x, scale)

  half = round_down(x, scale)
  rounded = to_float(from_half(half) * scale)
  round_down_is_below(x, scale)
  from_half_is_standard(half)
  prove is_finite_half(half.bits()) and value_of_half(half.bits()) * scale == value(rounded)
  prove every bits: u16 {
    not (is_finite_half(bits) and value(rounded) < value_of_half(bits) * scale <= value(x))
  } by {
    from_half_is_standard(F16.from_bits(bits))
    no_half_is_nearer(x, scale, F16.from_bits(bits))
  }
}

// This and the next are lemmas of their own, or else the search is too long in an importer.
proof fn round_down_is_below(x: Figure, scale: Scale) {
  require scale == large_scale or -largest_half <= x <= largest_half

  spec amount = from_half(round_down(x, scale)) * scale
  claim to_float(amount) <= x

  prove amount <= around(x).low
  order_is_kept(to_float(amount), x)
}

proof fn no_half_is_nearer(x: Figure, scale: Scale, other: F16) {
  require scale == large_scale or -largest_half <= x <= largest_half

  claim if value_of_ticks(from_half(other)) * scale <= value(x) {
    from_half(other) * scale <= from_half(round_down(x, scale)) * scale
  }

  no_half_is_skipped(around(x).low.floor_div(scale), other)
}

proof fn from_half_is_standard(half: F16) {
  claim value_of_ticks(from_half(half)) == value_of_half(half.bits())
  claim is_finite_half(half.bits()) == ((half.bits() & 0x7fff) <= 0x7bff)
  claim if is_finite_half(half.bits()) { from_half(half).abs() <= largest_half_ticks }
}

proof fn no_half_is_skipped(ticks: Ticks, other: F16) {
  require -largest_half_ticks <= ticks <= largest_half_ticks

  claim if from_half(other) <= ticks { from_half(other) <= from_half(to_half_downward(ticks)) }
}

pub proof fn round_down_keeps_order(a: InRange, b: InRange) {
  require a < b

  claim from_half(round_down(a)) <= from_half(round_down(b))
  claim value_of_ticks(from_half(round_down(a))) < value(b)

  order_is_kept(a, b)
  no_half_is_skipped(around(b).low, round_down(a))
}

pub proof fn half_is_kept(half: F16) {
  require -largest_half_ticks <= from_half(half) <= largest_half_ticks

  claim from_half(to_half_downward(from_half(half))) == from_half(half)

  no_half_is_skipped(from_half(half), half)
}

pub proof fn large_figure_stays_large(x: Figure) {
  require x > largest_half

  claim from_half(round_down(x, large_scale)) * large_scale >= largest_half_ticks

  order_is_kept(largest_half, x)
  no_half_is_skipped(around(x).low.floor_div(large_scale), F16.from_bits(0x5bff))  // 65,504 / 256
}

pub proof fn resolution_is_small(half: F16) {
  claim resolution(half) == 1 or 1024 * resolution(half) <= from_half(half).abs()
}

pub proof fn resolutions_keep_order(a: F16, b: F16) {
  require from_half(a) <= from_half(b)

  claim from_half(a) + resolution(a) <= from_half(b) + resolution(b)
}
