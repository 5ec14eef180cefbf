import half { F16 }
import ../helpers { DrawnTable, delivered_table, has_large_capacity, sample_id, table_of }
import ../ratings { Point, Rejection, pack }

test "numbers that fit in 16 bits are stored as they are" {
  packed = table_of([(2.0, 20.0), (4.5, 0.0)])
  expect packed.size() == 2
  expect packed.stored_point(0) == Point { spacing: 2.0, capacity: 20.0 }
  expect packed.stored_point(1) == Point { spacing: 4.5, capacity: 0.0 }
  expect packed.stored_point(each(-1, 2)) is none
}

test "numbers round downward, even when the nearest 16-bit float is above" {
  expect table_of([(1.2, 39.99)]).stored_point(0)
    == Point { spacing: 1.19921875, capacity: 39.96875 }
  expect table_of([(-1.1, 5e-8)]).stored_point(0) == Point { spacing: -1.1005859375, capacity: 0.0 }
}

test "a capacity at or past the largest 16-bit float rounds downward too" {
  (capacity, stored) =
    each((65_504.0, 65_504.0), (65_520.0, 65_504.0), (65_536.0, 65_536.0), (80_063.0, 80_000.0))
  expect table_of([(1.0, capacity)]).stored_point(0)?.capacity == stored
}

test "the largest capacity can share a table with a small one" {
  bridge = delivered_table([(1.0, 0.5), (2.0, 10_000_000.0)])
  expect bridge.stored_point(0) is some(first) and 0.4994 <= first.capacity <= 0.5
  expect bridge.stored_point(1) is some(last) and 9_990_000.0 <= last.capacity <= 10_000_000.0
}

test "a stored capacity is at most the engineer's, and only rounding below it" (drawn: DrawnTable) {
  points = drawn.points()
  slack = if has_large_capacity(points) { 0.0001 } else { 6e-8 }
  packed = pack(sample_id, points)
  for at, point in points {
    stored = packed.stored_point(at) else panic("every point is stored")
    expect stored.capacity <= point.capacity
    expect stored.capacity >= point.capacity * (1.0 - 1.0 / 1024.0) - slack
  }
}

test "by std's own 16-bit floats, none is between a stored capacity and the figure" (
  drawn: DrawnTable,
) {
  points = drawn.points()
  packed = pack(sample_id, points)
  scale = if has_large_capacity(points) { 256.0 } else { 1.0 }
  for at, point in points {
    stored = packed.stored_point(at) else panic("every point is stored")
    half = F16.from_f64(stored.capacity / scale)
    expect F64(half.to_f32()) * scale == stored.capacity
    expect F64(F16.from_bits(half.bits() + 1).to_f32()) * scale > point.capacity
  }
}

test "spacings have to increase" {
  spacing = each(2.0, 1.5, 0.0)
  expect table_of([(1.0, 9.0), (2.0, 9.0), (spacing, 9.0)]) fails :spacing_not_increasing(2)
  expect table_of([(-0.0, 9.0), (0.0, 9.0)]) fails :spacing_not_increasing(1)
}

test "spacings that only differ beyond 16 bits are accepted" {
  expect table_of([(2.0, 9.0), (2.000001, 5.0)]).size() == 2
}

test "a spacing has to be within the range of 16-bit floats" {
  spacing = each(F64.nan(), F64.infinity(), -F64.infinity(), 65_504.001, -65_504.001)
  expect table_of([(spacing, 9.0)]) fails :spacing_out_of_range(0)
  expect table_of([(-65_504.0, 9.0), (65_504.0, 9.0)]).size() == 2
}

test "a capacity has to be finite" {
  capacity = each(F64.nan(), F64.infinity(), -F64.infinity())
  expect table_of([(1.0, 9.0), (2.0, capacity)]) fails :capacity_not_finite(1)
}

test "a capacity can't be negative, and -0 isn't" {
  expect table_of([(1.0, each(-1.0, -5e-324))]) fails :capacity_negative(0)
  expect table_of([(1.0, -0.0)]).stored_point(0)?.capacity == 0.0
}

test "a capacity can't be more than 10,000,000" {
  capacity = each(F64(1e7).nextafter(1e8), 10_000_001.0, F64.max_value())
  expect table_of([(1.0, 0.5), (2.0, capacity)]) fails :capacity_too_large(1)
}

test "an id has to have from 1 to 32 bytes" {
  id = each("a".repeat(0), "a".repeat(33), "é".repeat(17))
  expect table_of([(2.0, 20.0)], id) fails :id_size_out_of_range
}

test "of several faulty points, the first is named" {
  expect table_of([(1.0, 9.0), (2.0, -1.0), (2.0, F64.nan())]) fails :capacity_negative(1)
  expect table_of([(1.0, 2e7), (2.0, -1.0)]) fails :capacity_too_large(0)
  expect table_of([(1.0, -1.0), (2.0, 2e7)]) fails :capacity_negative(0)
}

test "a point with two faults is rejected for its spacing" {
  expect table_of([(2.0, 9.0), (2.0, F64.nan())]) fails :spacing_not_increasing(1)
  expect table_of([(2.0, 9.0), (-70_000.0, -1.0)]) fails :spacing_out_of_range(1)
}

test "a faulty point is named before a faulty id" {
  expect table_of([(2.0, -1.0)], "") fails :capacity_negative(0)
}

test "each rejection says what's wrong, and where" {
  expect "{Rejection.spacing_out_of_range(0)}"
    == "the spacing at index 0 isn't a number from -65504 to 65504"
  expect "{Rejection.spacing_not_increasing(1)}"
    == "the spacing at index 1 isn't more than the one before it"
  expect "{Rejection.capacity_not_finite(2)}" == "the capacity at index 2 isn't finite"
  expect "{Rejection.capacity_negative(3)}" == "the capacity at index 3 is negative"
  expect "{Rejection.capacity_too_large(4)}" == "the capacity at index 4 is more than 10000000"
  expect "{Rejection.id_size_out_of_range}" == "the bridge's id isn't from 1 to 32 bytes long"
}
