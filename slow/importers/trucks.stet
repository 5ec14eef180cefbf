// An importer that relies on what sets and their verdicts promise. importers.sh proves it as one.
must not panic

import ratings {
  AxleTable, Group, RatingSet, Verdict, clear_truck_passes, heavy_group_is_overweight, is_legal,
  is_valid_set, is_well_read, passed_group_is_legal, set_encoding_is_read, weigh_more_than,
}

fn deliver(tables: [AxleTable]) -> RatingSet {
  claim succeeds == is_valid_set(20.0, 44.0, tables)
  claim if succeeds { result.is_packed_from(20.0, 44.0, tables) }

  packed = ratings.pack_set("B-1041", 20.0, 44.0, tables)
  bytes = packed.to_bytes()
  proof set_encoding_is_read(packed, bytes)
  RatingSet.from_bytes("B-1041", bytes)
}

fn judge(bridge: RatingSet, weights: [F64], gaps: [F64]) -> Verdict {
  claim never allocates
  claim never frees
  claim terminates
  claim if bridge.clears(weights, gaps, none) { result is :pass(_) }

  proof clear_truck_passes(bridge, weights, gaps, none)
  bridge.check(weights, gaps)
}

// A truck that passes is legal on its whole wheelbase, by the table for its own number of axles.
fn may_cross(tables: [AxleTable], weights: [F64], gaps: [F64]) -> Bool {
  claim if succeeds and result { is_legal(weights, gaps, 20.0, 44.0, tables) }
  claim if succeeds and result {
    every weight in weights { weight > 0.0 }
  }

  bridge = deliver(tables)
  if bridge.check(weights, gaps) is not :pass(_) { return false }
  spec truck = Group { first_axle: 0, axles: weights.size }
  proof passed_group_is_legal(bridge, 20.0, 44.0, tables, weights, gaps, truck, none)
  true
}

// A truck that's above the gross limit is called overweight.
fn is_overweight(bridge: RatingSet, weights: [F64], gaps: [F64]) -> Bool {
  spec is_heavy = is_well_read(weights, gaps)
    and weights.size <= 20
    and weigh_more_than(weights, bridge.gross_limit)
  claim if is_heavy { result }

  verdict = bridge.check(weights, gaps)
  spec truck = Group { first_axle: 0, axles: weights.size }
  prove if is_heavy { verdict is :overweight(_) } by {
    heavy_group_is_overweight(bridge, weights, gaps, truck, none)
  }

  verdict is :overweight(_)
}

fn main() {
  Console.print("{may_cross([], [9.0], [])}")
  Console.print("{judge(deliver([]), [9.0], [])}")
  Console.print("{is_overweight(deliver([]), [9.0], [])}")
}
