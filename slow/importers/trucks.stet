// An importer that relies on what sets and their verdicts promise. importers.sh proves it as one.
must not panic

import ratings {
  AxleTable, Group, RatingSet, Verdict, clear_truck_passes, is_legal, is_valid_set, is_well_read,
  passed_group_is_legal, set_encoding_is_read,
}

fn deliver(tables: [AxleTable]) -> RatingSet {
  claim succeeds == is_valid_set(20.0, 44.0, tables)
  claim if succeeds { result.is_packed_from(20.0, 44.0, tables) }

  packed = ratings.pack_set("B-1041", 20.0, 44.0, tables)
  bytes = packed.to_bytes()
  proof set_encoding_is_read(packed, bytes)
  RatingSet.from_bytes("B-1041", bytes)
}

fn judge(bridge: RatingSet, weights: [F64], gaps: [F64]) -> Verdict {
  claim never allocates
  claim never frees
  claim terminates
  claim if bridge.clears(weights, gaps) { result is :pass(_) }

  proof clear_truck_passes(bridge, weights, gaps)
  bridge.check(weights, gaps)
}

// A truck that passes is legal on its whole wheelbase.
fn may_cross(tables: [AxleTable], weights: [F64], gaps: [F64]) -> Bool {
  claim if succeeds and result { is_legal(weights, gaps, 20.0, 44.0, tables) }

  bridge = deliver(tables)
  if bridge.check(weights, gaps) is not :pass(_) { return false }
  spec truck = Group { first_axle: 0, axles: weights.size }
  proof passed_group_is_legal(bridge, 20.0, 44.0, tables, weights, gaps, truck)
  true
}

fn main() {
  Console.print("{may_cross([], [9.0], [])}")
  Console.print("{judge(deliver([]), [9.0], [])}")
}
