const ticks_in_one = 16_777_216.0

fn finite_halves() -> List<F16> {
  List.filled_by(1 << 16, bits => F16.from_bits(u16(bits))).filter(h => h.to_f32().is_finite())
}

test "every 16-bit float converts to the number that std gives" {
  for half in finite_halves() { expect to_float(from_half(half)) == F64(half.to_f32()) }
}

test "every 16-bit float is kept, and a number just below it gets the one before" {
  var all = finite_halves().map(half => from_half(half)).sorted()
  all.dedup()
  for at, ticks in all {
    expect from_half(to_half_downward(ticks)) == ticks
    if at > 0 { expect from_half(to_half_downward(ticks - 1)) == all[at - 1] }
  }
}

test "a number is rounded both ways" (small: InRange, large: Figure, total: Total) {
  x = each(F64(small), F64(large), F64(total))
  span = around(x)
  expect F64(span.low) == (x * ticks_in_one).floor()
  expect F64(span.high) == (x * ticks_in_one).ceil()
}

expect around(5e-324) == Span { low: 0, high: 1 }
expect around(-5e-324) == Span { low: -1, high: 0 }
expect around(-0.0) == Span { low: 0, high: 0 }
expect around(65_504.0) == Span { low: 65_504 << 24, high: 65_504 << 24 }

expect add_up(List.filled(20, 1e7)) == Span { low: 200_000_000 << 24, high: 200_000_000 << 24 }
expect add_up([18.0, 1e-20, 5e-324]) == Span { low: 18 << 24, high: (18 << 24) + 2 }
