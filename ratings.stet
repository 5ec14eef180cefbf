// Packs a bridge's rating table into 16-bit floats, and looks up allowed loads in it. Every error
// falls on the safe side, so a lookup never allows more than the engineer did.
//
// This file has a table and the types that all the parts share.
pub module

must not panic

// One table.
part lookup, packing, shape, span, step

// A set of tables, and whole trucks.
part set, truck

// Writing and reading bytes.
part bytes, read_errors, set_bytes, table_bytes

// The terms that claims are stated in, and the lemmas that prove them.
part set_rules, table_rules, truck_rules
part proofs/accuracy
part proofs/bytes
part proofs/groups
part proofs/lookup
part proofs/set
part proofs/shape
part proofs/span
part proofs/step
part proofs/truck

import half { F16 }
import ./exact {
  fits_in_half, is_finite_half, is_nearest_half_below, is_over_line, is_under_line, is_whole_ticks,
  leeway, order_is_kept, total, value, value_of_half, value_of_ticks,
}
import ./segment {
  Knot, load_is_close, load_is_safe, safe_load, scaling_keeps_side, wider_is_lower,
}
import ./ticks {
  InRange, Scale, Span, Ticks, large_scale, largest_figure, largest_figure_ticks, largest_half,
  largest_half_ticks, largest_total, most_axles, round_down, round_down_keeps_order,
}

// The load that's allowed at one axle spacing, in any units.
pub data Point { spacing: F64, capacity: F64 }

// An allowed load or a limit, in the engineer's units.
pub type Load = F64 where 0.0 <= it <= largest_figure

// Says which bridge a table is for. Ids are compared byte for byte.
pub type BridgeId = Text where 1 <= it.size <= 32

// One of the engineer's points, with both numbers rounded downward. Neighbors that are very close
// may have the same spacing here. The capacity is divided by its table's scale.
data Row { spacing: F16, capacity: F16 }

pub type Table {
  pub readonly bridge_id: BridgeId,
  rows: List<Row>,

  // The engineer's own ends. Rounded ones would either rate a spacing that's outside the table, or
  // refuse one that's inside it.
  first_spacing: InRange,
  last_spacing: InRange,

  // If this is false, each of the engineer's spacings may be above its row's, by up to the
  // resolution of 16-bit floats there.
  are_spacings_exact: Bool,

  // This is 1, unless some capacity is beyond the largest 16-bit float.
  scale: Scale,
}
  claim is_well_formed(@rows, @first_spacing, @last_spacing, @are_spacings_exact, @scale)

// Returns the number of points.
pub fn Table.size(self) -> Size { @rows.size }

// Returns a point as it's stored, or none if there's no such index. This is for inspection: a
// straight line between stored points can be above the engineer's, so use `allowed_load`.
pub fn Table.stored_point(self, at: Int) -> Point? {
  row = try @rows.get(at)
  Point {
    spacing: ticks.to_float(ticks.from_half(row.spacing)),
    capacity: ticks.to_float(row.scaled_capacity(@scale)),
  }
}

// Returns the capacity in the engineer's own units.
fn Row.scaled_capacity(self, scale: Scale) -> Ticks { ticks.from_half(@capacity) * scale }

fn to_load(amount: Ticks) -> Load {
  require 0 <= amount <= largest_figure_ticks

  claim result.bits() == ticks.to_float(amount).bits() and value(result) == value_of_ticks(amount)

  load = ticks.to_float(amount)
  proof order_is_kept(0.0, load)
  proof order_is_kept(load, 10_000_000.0)
  load
}
