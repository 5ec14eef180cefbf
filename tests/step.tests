import ../helpers { DrawnTable, sample_id, sample_tables, table_of }
import ../ratings { Step, StepOutOfRange, pack }

test "a load is rounded to a multiple of the step, at the same spacings as without one" {
  packed = table_of([(2.0, 20.0), (4.0, 30.0)])
  expect packed.allowed_load(2.25, Step(1)) == 21.0
  expect packed.allowed_load(each(3.0, 3.25), Step(5)) == 25.0
  expect packed.allowed_load(each(4.5, F64.nan()), Step(5)) is none
}

test "a load is rounded at a spacing that's zero or negative too" {
  packed = table_of([(-4.0, 30.0), (0.0, 20.0), (4.0, 10.0)])
  (spacing, load) = each((-2.0, 21.0), (-0.0, 14.0), (3.0, 7.0))
  expect packed.allowed_load(spacing, Step(7)) == load
  expect packed.allowed_load(-4.5, Step(7)) is none
}

test "one table can be used with any step, or none" {
  packed = pack(sample_id, sample_tables()[0].points)
  expect packed.allowed_load(4.0, Step(20)) == 33_980.0
  expect packed.allowed_load(12.0, Step(10_000)) == 40_000.0
  expect packed.allowed_load(4.0) == 33_984.0
}

test "a load is never rounded up, however near the next multiple is" {
  packed = table_of([(2.0, 20.0), (4.0, 30.0)])
  expect packed.allowed_load(F64(4.0).nextafter(0.0), Step(5)) == 25.0
  expect packed.allowed_load(3.9, Step(1)) == 29.0
}

test "a load that's less than a step is 0, and still a rating" {
  expect table_of([(2.0, each(0.0, 1e-7, 19.9))]).allowed_load(2.0, Step(20)) == 0.0
}

test "the largest load can be rounded to the least and the largest step" {
  packed = table_of([(2.0, 1e7)])
  expect packed.allowed_load(2.0, Step(1)) == 9_994_240.0
  expect packed.allowed_load(2.0, Step(10_000)) == 9_990_000.0
}

const bad_sizes = [0, -20, 10_001, Int.min_value(), Int.max_value()]

fn look_up(size: Int) -> F64? { table_of([(2.0, 20.0)]).allowed_load(2.0, Step(size)) }

test "a step that isn't from 1 to 10,000 is refused for a lookup" {
  expect look_up(each(bad_sizes)) fails StepOutOfRange {}
}

expect "{StepOutOfRange {}}" == "the step isn't from 1 to 10000"

test "any load becomes a multiple that's less than a step below it" (drawn: DrawnTable, seed: u16) {
  size = 1 + Int(seed) % each(20, 10_000)
  points = drawn.points()
  packed = pack(sample_id, points)
  for point in points {
    for spacing in [point.spacing, point.spacing + 0.05] {
      found = packed.allowed_load(spacing, Step(size))
      match packed.allowed_load(spacing) {
        none => expect found is none
        some(plain) => {
          whole_load = found?.to_int() else panic("it has a rating")
          expect found == F64(whole_load) and whole_load % size == 0
          expect F64(whole_load) <= plain < F64(whole_load + size)
        }
      }
    }
  }
}
