// An importer that relies on how a unit's loads compare with the engineer's. importers.sh proves it
// as one.
must not panic

import ratings {
  Point, Table, encoding_is_read, is_nearly_reached, is_permitted, is_valid, lookup_is_close,
  lookup_is_safe, point_is_reached, scale_of, stored_capacity_is_close, stored_point_is_nearest,
}

// The spacing is between the point `at` and the next.
fn look_up(points: [Point], at: Size, spacing: F64) -> F64? {
  require at + 1 < points.size, points[at].spacing < spacing < points[at + 1].spacing

  claim succeeds == is_valid(points)
  claim if succeeds and result is some(load) {
    is_permitted(load, points[at], points[at + 1], spacing)
  }

  claim if succeeds and result is some(load) {
    any near in 0..points.size - 1 {
      is_nearly_reached(load, points[near], points[near + 1], spacing, scale_of(points))
    }
  }

  packed = ratings.pack("B-1041", points)
  bytes = packed.to_bytes()

  // No claim here needs this lemma. It's cited so that it's proved as an importer would prove it.
  proof stored_point_is_nearest(packed, points, at)
  proof stored_capacity_is_close(packed, points, at)  // The same goes for this one.
  proof encoding_is_read(packed, bytes)
  proof lookup_is_safe(packed, points, at, spacing, none)
  proof lookup_is_close(packed, points, spacing)
  Table.from_bytes("B-1041", bytes).allowed_load(spacing)
}

// A table of one point rates just that spacing.
fn only_load(points: [Point]) -> F64? {
  require points.size == 1

  claim if succeeds { result is some(load) and load <= points[0].capacity }

  packed = ratings.pack("B-1041", points)
  proof point_is_reached(packed, points, 0, points[0].spacing)
  packed.allowed_load(points[0].spacing)
}

// A unit takes a table's bytes exactly when it expects that table's bridge.
fn reread(expected_id: Str, packed: Table) -> Table {
  claim succeeds == (expected_id == packed.bridge_id)
  claim if succeeds { identical(result, packed) }

  bytes = packed.to_bytes()
  proof encoding_is_read(packed, bytes)
  Table.from_bytes(expected_id, bytes)
}

fn main() {
  points = [Point { spacing: 2.0, capacity: 20.0 }, Point { spacing: 4.0, capacity: 30.0 }]
  Console.print("{look_up(points, 0, 3.0) else 0.0}")
  Console.print("{only_load(points[..1]) else 0.0}")
  Console.print("{reread("B-1041", ratings.pack("B-1041", points)).size()}")
}
