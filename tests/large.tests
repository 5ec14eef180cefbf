// Tables in pounds and kilograms, whose capacities are beyond the largest 16-bit float.
import ../helpers { delivered_table }

test "a five-axle table in feet and pounds loses only rounding" {
  bridge = delivered_table([(16.0, 58_000.0), (36.0, 70_500.0), (51.0, 79_875.0)])
  expect bridge.allowed_load(26.0) is some(load) and 64_185.0 <= load <= 64_250.0
  expect bridge.allowed_load(36.0) is some(load) and 70_429.0 <= load <= 70_500.0
  expect bridge.allowed_load(51.0) is some(load) and 79_795.0 <= load <= 79_875.0
  expect bridge.stored_point(2) is some(last) and 79_795.0 <= last.capacity <= 79_875.0
  expect bridge.allowed_load(51.01) is none
}

test "a large capacity doesn't lower the line that leads to it" {
  bridge = delivered_table([(2.0, 40_000.0), (4.0, 200_000.0)])
  expect bridge.allowed_load(2.25) is some(load) and 59_940.0 <= load <= 60_000.0
}

test "the largest capacity can share a table with a small one" {
  bridge = delivered_table([(1.0, 0.5), (2.0, 10_000_000.0)])
  expect bridge.stored_point(0) is some(first) and 0.4994 <= first.capacity <= 0.5
  expect bridge.stored_point(1) is some(last) and 9_990_000.0 <= last.capacity <= 10_000_000.0
}

test "a tiny capacity only pays for a neighbor that's above 65,504" {
  tick = 1.0 / 16_777_216.0
  expect delivered_table([(1.0, 511.0 * tick), (2.0, 65_504.0)]).allowed_load(1.0) == 511.0 * tick
  expect delivered_table([(1.0, 511.0 * tick), (2.0, 65_504.001)]).allowed_load(1.0) == 256.0 * tick
}

test "a table in tonnes isn't scaled" {
  bridge = delivered_table([(1.2, 18.0), (3.6, 26.5), (6.0, 33.3), (9.6, 44.0)])
  expect bridge.allowed_load(3.6) == 26.494469165802002
}
