import big { Integer }
import ../helpers {
  DrawnTable, delivered_table, has_large_capacity, sample_id, scale_bits, table_of, whole,
}
import ../ratings { Point, pack }

test "loads are exact where the figures and the answer fit" {
  packed = table_of([(2.0, 20.0), (4.0, 30.0), (8.0, 10.0)])
  (spacing, load) = each((2.0, 20.0), (3.0, 25.0), (4.0, 30.0), (5.0, 25.0), (8.0, 10.0))
  expect packed.allowed_load(spacing) == load
}

test "a table of whole numbers gives the engineer's figure at each spacing" (capacities: [u8]) {
  points = List.filled_by(min(capacities.size, 600), at => Point {
    spacing: F64(3 * at),
    capacity: 8.0 * F64(capacities[at]),
  })

  packed = pack(sample_id, points)
  for point in points { expect packed.allowed_load(point.spacing) == point.capacity }
}

test "a capacity that doesn't fit loses just its rounding, where the spacings do fit" {
  expect table_of([(2.0, 1.0), (4.5, 39.99), (6.0, 1.0)]).allowed_load(4.5) == 39.96875
  expect table_of([(1.2, 39.99)]).allowed_load(1.2) == 39.96875
}

test "a load that doesn't fit is rounded down" {
  // The nearest tick to two thirds is the one above.
  expect table_of([(0.0, 0.0), (3.0, 1.0)]).allowed_load(2.0) == 11_184_810.0 / 16_777_216.0
}

test "the table covers just the engineer's range, though its ends don't fit in 16 bits" {
  packed = table_of([(1.2, 20.0), (9.6, 20.0)])
  expect packed.allowed_load(each(1.2, 9.6)) == 20.0
  expect packed.allowed_load(each(F64(1.2).nextafter(0.0), F64(9.6).nextafter(99.0))) is none
  expect packed.allowed_load(each(F64.nan(), F64.infinity(), -F64.infinity(), 1e300)) is none
}

test "one point rates one spacing, and no points rate none" {
  expect table_of([(1.2, 20.0)]).allowed_load(1.2) == 20.0
  expect table_of([(1.2, 20.0)]).allowed_load(each(1.1999, 1.2001)) is none
  expect table_of([]).allowed_load(each(0.0, 1.0)) is none
}

test "spacings may be zero or negative" {
  packed = table_of([(-4.0, 30.0), (0.0, 20.0), (4.0, 10.0)])
  (spacing, load) = each((-2.0, 25.0), (-0.0, 20.0), (3.0, 12.5))
  expect packed.allowed_load(spacing) == load
  expect packed.allowed_load(-4.5) is none
}

test "rounding a spacing down doesn't lift a rising line" {
  // These are stored as 2048 and 2052. A line through those allows 50 at 2050, where the engineer
  // allows 12.5.
  packed = table_of([(2049.5, 0.0), (2053.5, 100.0)])
  expect packed.allowed_load(2050.0) == 0.0
  expect packed.allowed_load(2052.0) == 50.0
}

test "a dip that's narrower than 16 bits can resolve is kept, and does no harm further off" {
  packed = table_of([(1.0, 40.0), (2.0001, 40.0), (2.0002, 5.0), (2.0003, 40.0), (3.0, 40.0)])
  expect packed.allowed_load(2.0002) == 5.0
  expect packed.allowed_load(each(1.99, 2.01)) == 40.0
}

test "a point beside a steep line gets less than its figure, if a spacing was rounded" {
  expect table_of([(2.4, 18.0), (2.401, 30.0)]).allowed_load(2.401) == 21.7437744140625
  expect table_of([(2.0001, 40.0), (2.0002, 30.0), (2.002, 0.0)]).allowed_load(2.0002)
    == 26.927490234375
}

test "a long last segment does no harm to the loads before it" {
  packed = table_of([(1.2, 40.0), (2.0, 40.0), (3.0, 0.0), (9999.0, 0.0)])
  expect packed.allowed_load(1.5) == 40.0
}

test "the widest and steepest segment doesn't overflow" {
  expect table_of([(-65_504.0, 0.0), (65_504.0, 65_504.0)]).allowed_load(0.0) == 32_752.0
  expect table_of([(-65_504.0, 1e7), (65_504.0, 0.0)]).allowed_load(0.0) == 4_997_120.0
}

test "a five-axle table in feet and pounds loses only rounding" {
  bridge = delivered_table([(16.0, 58_000.0), (36.0, 70_500.0), (51.0, 79_875.0)])
  expect bridge.allowed_load(26.0) is some(load) and 64_185.0 <= load <= 64_250.0
  expect bridge.allowed_load(36.0) is some(load) and 70_429.0 <= load <= 70_500.0
  expect bridge.allowed_load(51.0) is some(load) and 79_795.0 <= load <= 79_875.0
  expect bridge.stored_point(2) is some(last) and 79_795.0 <= last.capacity <= 79_875.0
  expect bridge.allowed_load(51.01) is none
}

test "a large capacity doesn't lower the line that leads to it" {
  bridge = delivered_table([(2.0, 40_000.0), (4.0, 200_000.0)])
  expect bridge.allowed_load(2.25) is some(load) and 59_940.0 <= load <= 60_000.0
}

test "a tiny capacity only pays for a neighbor that's above 65,504" {
  tick = 1.0 / 16_777_216.0
  expect delivered_table([(1.0, 511.0 * tick), (2.0, 65_504.0)]).allowed_load(1.0) == 511.0 * tick
  expect delivered_table([(1.0, 511.0 * tick), (2.0, 65_504.001)]).allowed_load(1.0) == 256.0 * tick
}

test "a table in tonnes isn't scaled" {
  bridge = delivered_table([(1.2, 18.0), (3.6, 26.5), (6.0, 33.3), (9.6, 44.0)])
  expect bridge.allowed_load(3.6) == 26.494469165802002
}

test "no load is above the engineer's line" (drawn: DrawnTable, share: u16) {
  points = drawn.points()
  packed = pack(sample_id, points)
  for spacing in spacings_to_try(points, share) {
    match engineers_load(points, spacing) {
      none => expect packed.allowed_load(spacing) is none
      some(limit) => {
        load = packed.allowed_load(spacing) else panic("it's inside the table")
        expect 0.0 <= load <= 10_000_000.0
        expect whole(load).mul(limit.denominator).compare(limit.numerator) <= 0
      }
    }
  }
}

test "no more is lost than rounding the spacings and capacities explains" (
  drawn: DrawnTable,
  share: u16,
) {
  points = drawn.points()
  slack = if has_large_capacity(points) { 0.0001 } else { 1.2e-7 }
  packed = pack(sample_id, points)
  for spacing in spacings_to_try(points, share) {
    load = packed.allowed_load(spacing) else continue
    expect load >= lowest_near(points, spacing) * (1.0 - 1.0 / 1024.0) - slack
  }
}

// Returns spacings on each point, just beside it, about as far off as rounding could move it, and
// part of the way to the next.
fn spacings_to_try(points: [Point], share: u16) -> List<F64> {
  var spacings = List<F64>()
  for at, point in points {
    x = point.spacing
    spacings.extend([x, x.nextafter(-1e9), x.nextafter(1e9)])
    for parts in [-2.0, -1.0, -0.3, 0.3, 1.0, 2.0] { spacings.push(x + x * parts / 2048.0) }
    if points.get(at + 1) is some(next) {
      spacings.push(x + (next.spacing - x) * F64(share) / 65_536.0)
      spacings.push((x + next.spacing) / 2.0)
    }
  }

  spacings
}

// Returns the lowest that the engineer's line gets near a spacing. How near depends on the points
// on either side, since it's their spacings that are rounded.
fn lowest_near(points: [Point], spacing: F64) -> F64 {
  before = points.last_where(point => point.spacing <= spacing) else panic("it's inside")
  after = points.first_where(point => point.spacing >= spacing) else panic("it's inside")
  reach = max(before.spacing.abs(), after.spacing.abs()) / 1000.0 + 1.2e-7
  (from, to) = (spacing - reach, spacing + reach)

  var loads = points.filter(point => from <= point.spacing <= to).map(point => point.capacity)
  for end in [from, to] {
    if engineers_load(points, end) is some(load) { loads.push(load.to_float()) }
  }

  loads.min() else panic("the range has an end or a point in the table")
}

// The plain version. It interpolates the engineer's own figures, with no rounding at all.
fn engineers_load(points: [Point], spacing: F64) -> Fraction? {
  if points.first_where(point => point.spacing == spacing) is some(point) {
    return Fraction { numerator: whole(point.capacity), denominator: Integer.from_int(1) }
  }

  left = try points.last_where(point => point.spacing < spacing)
  right = try points.first_where(point => point.spacing > spacing)
  width = whole(right.spacing).sub(whole(left.spacing))
  along = whole(spacing).sub(whole(left.spacing))
  rise = whole(right.capacity).sub(whole(left.capacity))
  Fraction { numerator: whole(left.capacity).mul(width).add(rise.mul(along)), denominator: width }
}

// The numerator is scaled as by `whole`.
data Fraction { numerator: Integer, denominator: Integer }

fn Fraction.to_float(self) -> F64 {
  @numerator.divide_to_float(@denominator.shl(scale_bits)) else panic("it's within range")
}
