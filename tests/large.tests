// Tables in pounds and kilograms, whose capacities are beyond the largest 16-bit float.
import ../helpers { sample_id, table_of }
import ../ratings { Table }

fn delivered(pairs: [(F64, F64)]) -> Table {
  Table.from_bytes(sample_id, table_of(pairs).to_bytes())
}

test "a five-axle table in feet and pounds loses only rounding" {
  bridge = delivered([(16.0, 58_000.0), (36.0, 70_500.0), (51.0, 79_875.0)])
  expect bridge.allowed_load(26.0) is some(load) and 64_185.0 <= load <= 64_250.0
  expect bridge.allowed_load(36.0) is some(load) and 70_429.0 <= load <= 70_500.0
  expect bridge.allowed_load(51.0) is some(load) and 79_795.0 <= load <= 79_875.0
  expect bridge.stored_point(2) is some(last) and 79_795.0 <= last.capacity <= 79_875.0
  expect bridge.allowed_load(51.01) is none
}

test "a large capacity doesn't lower the line that leads to it" {
  bridge = delivered([(2.0, 40_000.0), (4.0, 200_000.0)])
  expect bridge.allowed_load(2.25) is some(load) and 59_940.0 <= load <= 60_000.0
}
