import ./helpers { DrawnTable, sample_id, table_of }

test "a span of spacings gets the lowest of their loads" (
  drawn: DrawnTable,
  before: u8,
  width: u8,
) {
  points = drawn.points()
  packed = pack(sample_id, points)
  for at, point in points {
    stored = packed.stored_point(at) else panic("every point is stored")
    for spacing in [point.spacing, stored.spacing] {
      low = ticks.around(spacing).low - before % 20
      high = low + width % 20

      // Every tick is tried, and a spacing between each and the next.
      loads = List.filled_by(
        2 * (high - low) + 1,
        halves => packed.allowed_load(ticks.to_float(2 * low + halves) / 2.0),
      )
      rated = loads.filter_map(load => load)
      expected = if rated.size == loads.size { rated.min() } else { none }
      expect packed.allowed_throughout(Span { low, high }).map(load => F64(load)) == expected
    }
  }
}

test "a dip inside a span of spacings is found" {
  tick = 1.0 / 16_777_216.0
  packed = table_of([(0.0, 40.0), (2.0 * tick, 40.0), (3.0 * tick, 5.0), (4.0 * tick, 40.0)])
  expect packed.allowed_throughout(Span { low: 1, high: 4 }) == 5.0
  expect packed.allowed_throughout(Span { low: 0, high: 2 }) == 40.0
  expect packed.allowed_throughout(each(Span { low: -1, high: 2 }, Span { low: 4, high: 5 }))
    is none
}
