// Times packing and random lookups, from an ordinary table to one far larger than any bridge has,
// and then checks of whole trucks.
import random
import ratings { AxleTable, Point }

const lookups = 1_000_000

fn time_table(size: Size) {
  var rng = random.new(1)
  points = List.filled_by(size, at => Point {
    spacing: 1.2 + 20.0 * F64(at) / F64(size - 1),
    capacity: 10.0 + 40.0 * rng.float(),
  })

  spacings = List.filled_by(lookups, _ => 1.2 + 20.0 * rng.float())

  start = Clock.monotonic()
  bridge = ratings.pack("B-1041", points)
  packed = Clock.monotonic()
  var total = 0.0
  for spacing in spacings {
    total += bridge.allowed_load(spacing) else panic("it's in the table")
  }

  nanoseconds = (Clock.monotonic() - packed).float_seconds() * 1e9 / F64(lookups)

  Console.print("{size} points: packed in {packed - start}, {nanoseconds.to_fixed(1)} ns a lookup")
  Console.print("  The mean load was {total / F64(lookups)}.")
}

// This is the most work for each axle: there are 19 tables, and they rate every group they're for.
fn time_truck(axles: Size) {
  var rng = random.new(1)
  points =
    List.filled_by(32, at => Point { spacing: 3.1 * F64(at), capacity: 20.0 + 7.0 * F64(at) })
  tables = List.filled_by(19, at => AxleTable { axles: at + 2, points })
  bridge = ratings.pack_set("B-1041", 12.0, 200.0, tables)
  weights = List.filled_by(axles, _ => 2.0 + 6.0 * rng.float())
  gaps = List.filled_by(axles - 1, _ => 1.2 + 3.0 * rng.float())

  checks = 1_000_000 / axles
  start = Clock.monotonic()
  var passes = 0
  for _ in 0..checks {
    if bridge.check(weights, gaps) is :pass(_) { passes += 1 }
  }

  Console.print("{axles} axles: {(Clock.monotonic() - start) / checks} a check, {passes} passed")
}

fn main() {
  for size in [8, 32, 1000, 1_000_000] { time_table(size) }
  for axles in [5, 20, 1000, 1_000_000] { time_truck(axles) }
}
