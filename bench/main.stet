// Times packing and random lookups, from an ordinary table to one far larger than any bridge has.
import random
import ratings { Point }

const lookups = 1_000_000

fn time_table(size: Size) {
  var rng = random.new(1)
  points = List.filled_by(size, at => Point {
    spacing: 1.2 + 20.0 * F64(at) / F64(size - 1),
    capacity: 10.0 + 40.0 * rng.float(),
  })

  spacings = List.filled_by(lookups, _ => 1.2 + 20.0 * rng.float())

  start = Clock.monotonic()
  bridge = ratings.pack("B-1041", points)
  packed = Clock.monotonic()
  var total = 0.0
  for spacing in spacings {
    total += bridge.allowed_load(spacing) else panic("it's in the table")
  }

  nanoseconds = (Clock.monotonic() - packed).float_seconds() * 1e9 / F64(lookups)

  Console.print("{size} points: packed in {packed - start}, {nanoseconds.to_fixed(1)} ns a lookup")
  Console.print("  The mean load was {total / F64(lookups)}.")
}

fn main() {
  for size in [8, 32, 1000, 1_000_000] { time_table(size) }
}
