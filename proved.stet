// The package's promises, each stated about the calls that a user makes. Users can't import this.
// shape.stet and `allowed_load` have those that hold even for bytes that `pack` had no part in.
import ./exact { fits_in_half, is_nearest_half_below, order_is_kept, value }
import ./ratings {
  AxleTable, Damaged, Group, OtherBridge, Point, RatingSet, Step, Table, Verdict,
  clear_truck_passes, encoding_is_read, heavy_group_is_overweight, is_legal, is_nearly_reached,
  is_permitted, is_valid, is_valid_id, is_valid_set, is_well_read, lookup_is_close, lookup_is_safe,
  pack, pack_set, passed_group_is_legal, point_is_reached, scale_of, set_encoding_is_read,
  stored_capacity_is_close, stored_point_is_nearest, weigh_more_than,
}

// Every table reads back from its bytes, with no change at all. So what's claimed below of the
// table on a unit holds for the one that `pack` returned too.
pub proof fn reads_back(packed: Table) {
  claim identical(Table.from_bytes(packed.bridge_id, packed.to_bytes()), packed)

  if packed.to_bytes() returns bytes { encoding_is_read(packed, bytes) }
}

// Returns the table that a unit holds. The office packs it for one bridge and writes it, and the
// unit, which may be on another, reads it.
pub fn deliver_to(expected_id: Str, bridge_id: Str, points: [Point]) -> Table {
  spec is_packable = is_valid_id(bridge_id) and is_valid(points)

  // A unit never accepts a table that was prepared for another id.
  claim if expected_id != bridge_id { fails }

  // It says whose table that is, and doesn't call it damaged.
  claim if expected_id != bridge_id and is_packable {
    fails OtherBridge(other) and other.id == bridge_id
  }

  // It always accepts its own.
  claim if expected_id == bridge_id { succeeds == is_packable }
  claim if succeeds { result.is_packed_from(points) }

  packed = pack(bridge_id, points)
  proof reads_back(packed)
  Table.from_bytes(expected_id, packed.to_bytes())
}

pub fn deliver_and_read(id: Str, points: [Point], at: Int) -> Point? {
  claim succeeds == (is_valid_id(id) and is_valid(points))
  claim if succeeds { (result is not none) == (0 <= at < points.size) }

  // No stored capacity is more than the engineer's figure.
  claim if succeeds and 0 <= at < points.size {
    result is some(stored) and 0.0 <= stored.capacity <= points[at].capacity
  }

  // Nor is it much less, however large: it's at least 99.9% of their figure, less 0.0001.
  claim if succeeds and result is some(stored) {
    10_000 * value(stored.capacity) >= 9_990 * value(points[at].capacity) - value(1.0)
  }

  // Each figure is stored as the nearest 16-bit float that isn't above it. In a table with a
  // capacity above 65,504, the capacities are the nearest such float times 256.
  claim if succeeds and result is some(stored) {
    is_nearest_half_below(stored.capacity, points[at].capacity, scale_of(points))
      and is_nearest_half_below(stored.spacing, points[at].spacing, 1)
  }

  bridge = deliver_to(id, id, points)
  stored = try bridge.stored_point(at)
  proof order_is_kept(0.0, stored.capacity)
  proof stored_point_is_nearest(bridge, points, at)
  proof stored_capacity_is_close(bridge, points, at)
  stored
}

pub fn deliver_and_look_up(id: Str, points: [Point], spacing: F64, step: Step?) -> F64? {
  claim succeeds == (is_valid_id(id) and is_valid(points))

  // A spacing has a rating exactly when it's within the engineer's table.
  claim if succeeds {
    (result is not none)
      == (points.size > 0 and points[0].spacing <= spacing <= points[points.size - 1].spacing)
  }

  // At one of the engineer's spacings, the load is at most the engineer's figure.
  claim if succeeds and result is some(load) {
    every point in points {
      if spacing == point.spacing { load <= point.capacity }
    }
  }

  // Between two of them, it's never above the straight line that joins their figures.
  claim if succeeds and result is some(load) {
    every at in 0..points.size - 1 {
      (left, right) = (points[at], points[at + 1])
      if left.spacing < spacing < right.spacing { is_permitted(load, left, right, spacing) }
    }
  }

  // The rest is about the load before any step rounds it. `lookup_is_rounded` says what one costs.

  // It isn't needlessly low. It's nearly what their line gives, at nearly the same spacing.
  claim if succeeds and step is none and result is some(load) and points.size > 1 {
    any at in 0..points.size - 1 {
      is_nearly_reached(load, points[at], points[at + 1], spacing, scale_of(points))
    }
  }

  // If every spacing fits in 16 bits, or there's only one, then the load at each of them is the
  // nearest 16-bit float, at the table's scale, that isn't above the engineer's figure.
  spec is_sharp = points.size == 1 or every point in points { fits_in_half(point.spacing) }
  claim if succeeds and step is none and result is some(load) and is_sharp {
    every point in points {
      if spacing == point.spacing {
        is_nearest_half_below(load, point.capacity, scale_of(points))
      }
    }
  }

  bridge = deliver_to(id, id, points)
  if points.size > 1 {
    proof lookup_is_close(bridge, points, spacing)
  }

  load = try bridge.allowed_load(spacing, step)
  prove every at in 0..points.size {
    if spacing == points[at].spacing { load <= points[at].capacity }
  } by {
    lookup_is_safe(bridge, points, at, spacing, step)
  }

  prove every at in 0..points.size - 1 {
    (left, right) = (points[at], points[at + 1])
    if left.spacing < spacing < right.spacing { is_permitted(load, left, right, spacing) }
  } by {
    if points[at].spacing < spacing < points[at + 1].spacing {
      lookup_is_safe(bridge, points, at, spacing, step)
    }
  }

  prove every at in 0..points.size {
    if step is none and is_sharp and spacing == points[at].spacing {
      is_nearest_half_below(load, points[at].capacity, scale_of(points))
    }
  } by {
    point_is_reached(bridge, points, at, spacing)
  }

  load
}

// Every set reads back from its bytes too, with no change at all.
pub proof fn set_reads_back(packed: RatingSet) {
  claim identical(RatingSet.from_bytes(packed.bridge_id, packed.to_bytes()), packed)

  if packed.to_bytes() returns bytes { set_encoding_is_read(packed, bytes) }
}

// Returns the set that a unit holds, as `deliver_to` does a table.
pub fn deliver_set_to(
  expected_id: Str,
  bridge_id: Str,
  axle_limit: F64,
  gross_limit: F64,
  tables: [AxleTable],
) -> RatingSet {
  spec is_packable = is_valid_id(bridge_id) and is_valid_set(axle_limit, gross_limit, tables)

  claim succeeds == (is_packable and expected_id == bridge_id)
  claim if expected_id != bridge_id and is_packable {
    fails OtherBridge(other) and other.id == bridge_id
  }

  claim if succeeds { result.is_packed_from(axle_limit, gross_limit, tables) }

  // Each table is just what it would be alone, so all that's claimed above holds for it.
  claim if succeeds {
    every given in tables {
      identical(result.tables[given.axles - 2], pack(bridge_id, given.points))
    }
  }

  packed = pack_set(bridge_id, axle_limit, gross_limit, tables)
  proof set_reads_back(packed)
  RatingSet.from_bytes(expected_id, packed.to_bytes())
}

// Either kind of bytes, read as the other, is refused as damaged.
pub fn read_set_as_table(expected_id: Str, packed: RatingSet) -> Table {
  claim fails Damaged

  Table.from_bytes(expected_id, packed.to_bytes())
}

pub fn read_table_as_set(expected_id: Str, packed: Table) -> RatingSet {
  claim fails Damaged

  RatingSet.from_bytes(expected_id, packed.to_bytes())
}

pub fn deliver_and_check(
  id: Str,
  axle_limit: F64,
  gross_limit: F64,
  tables: [AxleTable],
  weights: [F64],
  gaps: [F64],
  step: Step?,
) -> (RatingSet, Verdict) {
  claim succeeds == (is_valid_id(id) and is_valid_set(axle_limit, gross_limit, tables))

  // A truck never passes if any group is unrated, or above the engineer's line or limits.
  claim if succeeds and result.1 is :pass(_) {
    is_well_read(weights, gaps) and every group: Group {
      if group.is_on(weights) {
        is_legal(group.weights_in(weights), group.gaps_in(gaps), axle_limit, gross_limit, tables)
      }
    }
  }

  // Nor does it pass with an axle that weighs nothing, which would count toward a larger group.
  claim if succeeds and result.1 is :pass(_) {
    every weight in weights { weight > 0.0 }
  }

  // A truck of up to 20 axles that's above the engineer's gross limit is called overweight.
  claim if succeeds and is_well_read(weights, gaps) and weights.size <= 20 {
    if weigh_more_than(weights, gross_limit) { result.1 is :overweight(_) }
  }

  // A verdict agrees with its own figures.
  claim if succeeds and result.1 is :overweight(named) { named.weight > named.allowed }
  claim if succeeds and result.1 is :pass(named) { named.weight <= named.allowed }

  // A truck whose groups are all rated and within their allowed loads passes.
  claim if succeeds and result.0.clears(weights, gaps, step) { result.1 is :pass(_) }

  bridge = deliver_set_to(id, id, axle_limit, gross_limit, tables)
  verdict = bridge.check(weights, gaps, step)
  prove every group: Group {
    if verdict is :pass(_) and is_well_read(weights, gaps) and group.is_on(weights) {
      is_legal(group.weights_in(weights), group.gaps_in(gaps), axle_limit, gross_limit, tables)
    }
  } by {
    passed_group_is_legal(bridge, axle_limit, gross_limit, tables, weights, gaps, group, step)
  }

  spec truck = Group { first_axle: 0, axles: weights.size }
  prove if is_well_read(weights, gaps)
      and weights.size <= 20
      and weigh_more_than(weights, gross_limit) {
    verdict is :overweight(_)
  } by {
    order_is_kept(bridge.gross_limit, gross_limit)
    heavy_group_is_overweight(bridge, weights, gaps, truck, step)
  }

  proof clear_truck_passes(bridge, weights, gaps, step)
  (bridge, verdict)
}

// Different ids never read alike in an error: their messages differ, and have nothing invisible.
pub fn describe_both(a: OtherBridge, b: OtherBridge) -> (Text, Text) {
  claim if a.id != b.id { result.0 != result.1 }
  claim every byte in result.0.bytes { ' ' <= byte <= '~' }

  ("{a}", "{b}")
}
