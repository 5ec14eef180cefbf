// Packs a bridge's rating table into 16-bit floats, and looks up allowed loads in it. Every error
// falls on the safe side, so a lookup never allows more than the engineer did.
pub module

must not panic

part bytes, read_errors, set, set_bytes, shape, step, table_bytes, truck
part set_rules, table_rules, truck_rules
part proofs/accuracy
part proofs/bytes
part proofs/groups
part proofs/lookup
part proofs/set
part proofs/shape
part proofs/span
part proofs/step
part proofs/truck

import half { F16 }
import ./exact {
  fits_in_half, is_finite_half, is_nearest_half_below, is_over_line, is_under_line, is_whole_ticks,
  leeway, order_is_kept, total, value, value_of_half, value_of_ticks,
}
import ./segment {
  Knot, load_is_close, load_is_safe, safe_load, scaling_keeps_side, wider_is_lower,
}
import ./ticks {
  InRange, Scale, Span, Ticks, large_scale, largest_figure, largest_figure_ticks, largest_half,
  largest_half_ticks, largest_total, most_axles, round_down, round_down_keeps_order,
}

// The load that's allowed at one axle spacing, in any units.
pub data Point { spacing: F64, capacity: F64 }

// Says which bridge a table is for. Ids are compared byte for byte.
pub type BridgeId = Text where 1 <= it.size <= 32

// Why a table was rejected. A case with a number has the index of the first point that's at fault.
pub type Rejection =
  | spacing_out_of_range(Int)
  | spacing_not_increasing(Int)
  | capacity_not_finite(Int)
  | capacity_negative(Int)
  | capacity_too_large(Int)
  | id_size_out_of_range

Rejection is Shown {
  fn text(self) -> Text {
    match self {
      :spacing_out_of_range(at) => "the spacing at index {at} isn't a number from -65504 to 65504"
      :spacing_not_increasing(at) => "the spacing at index {at} isn't more than the one before it"
      :capacity_not_finite(at) => "the capacity at index {at} isn't finite"
      :capacity_negative(at) => "the capacity at index {at} is negative"
      :capacity_too_large(at) => "the capacity at index {at} is more than 10000000"
      :id_size_out_of_range => "the bridge's id isn't from 1 to 32 bytes long"
    }
  }
}

// One of the engineer's points, with both numbers rounded downward. Neighbors that are very close
// may have the same spacing here. The capacity is divided by its table's scale.
data Row { spacing: F16, capacity: F16 }

pub type Table {
  pub readonly bridge_id: BridgeId,
  rows: List<Row>,

  // The engineer's own ends. Rounded ones would either rate a spacing that's outside the table, or
  // refuse one that's inside it.
  first_spacing: InRange,
  last_spacing: InRange,

  // If this is false, each of the engineer's spacings may be up to a step more than its row's.
  are_spacings_exact: Bool,

  // This is 1, unless some capacity is beyond the largest 16-bit float.
  scale: Scale,
}
  claim is_well_formed(@rows, @first_spacing, @last_spacing, @are_spacings_exact, @scale)

// Packs one bridge's points into 4 bytes each.
pub fn pack(id: Str, points: [Point]) -> Table fails Rejection {
  claim succeeds == (is_valid_id(id) and is_valid(points))
  claim if succeeds { result.bridge_id == id and result.is_packed_from(points) }
  claim if fails Rejection(reason) { reason.is_true_of(id, points) }
  claim never panics
  claim terminates

  check_points(points)
  pack_checked(BridgeId.of(id) else fail :id_size_out_of_range, points)
}

fn pack_checked(id: BridgeId, points: [Point]) -> Table {
  proved require is_valid(points)

  claim result.bridge_id == id and result.is_packed_from(points)

  scale: Scale = if points.any(point => point.capacity > largest_half) { large_scale } else { 1 }
  rows = points.map(point => to_row(point, scale))
  first_spacing: InRange = points.first()?.spacing else 0.0  // An empty table's ends are 0.
  last_spacing: InRange = points.last()?.spacing else 0.0
  are_spacings_exact = points.all(point => is_stored_exactly(point.spacing))
  proof rounding_keeps_shape(points, rows, first_spacing, last_spacing, are_spacings_exact, scale)
  Table { bridge_id: id, rows, first_spacing, last_spacing, are_spacings_exact, scale }
}

fn check_points(points: [Point]) fails Rejection {
  claim succeeds == is_valid(points)
  claim if fails Rejection(reason) { reason.names_first_fault(points) }

  for at, point in points {
    if not (-largest_half <= point.spacing <= largest_half) { fail :spacing_out_of_range(at) }
    if at > 0 and point.spacing <= points[at - 1].spacing { fail :spacing_not_increasing(at) }
    if not point.capacity.is_finite() { fail :capacity_not_finite(at) }
    if point.capacity < 0.0 { fail :capacity_negative(at) }
    if point.capacity > largest_figure { fail :capacity_too_large(at) }
  }
}

fn to_row(point: Point, scale: Scale) -> Row {
  require -largest_half <= point.spacing <= largest_half, 0.0 <= point.capacity <= largest_figure
  require scale == large_scale or point.capacity <= largest_half

  claim result.is_rounded_from(point, scale)

  proof order_is_kept(0.0, point.capacity)
  Row { spacing: round_down(point.spacing), capacity: round_down(point.capacity, scale) }
}

// Returns the capacity in the engineer's own units.
fn Row.scaled_capacity(self, scale: Scale) -> Ticks { ticks.from_half(@capacity) * scale }

fn is_stored_exactly(x: InRange) -> Bool {
  claim result == (value(x) == value_of_ticks(ticks.from_half(round_down(x))))

  ticks.from_half(round_down(x)) == ticks.around(x).high
}

// Returns the load that's allowed at a spacing, or none if that's outside the table or is a NaN.
// With a step, it's rounded down to a whole multiple of that.
pub fn Table.allowed_load(self, spacing: F64, step: Step? = none) -> F64? {
  claim never allocates
  claim never frees
  claim never panics
  claim terminates
  claim (result is not none) == (@rows.size > 0 and @first_spacing <= spacing <= @last_spacing)
  claim if result is some(load) { 0.0 <= load <= 10_000_000.0 and is_whole_ticks(load) }

  if @rows.is_empty() or not (@first_spacing <= spacing <= @last_spacing) { return none }

  // Scaling comes last, since interpolating between larger numbers takes a slower division.
  round_to_step(to_load(@lowest_load(ticks.around(spacing)) * @scale), step)
}

fn to_load(amount: Ticks) -> Load {
  require 0 <= amount <= largest_figure_ticks

  claim result.bits() == ticks.to_float(amount).bits() and value(result) == value_of_ticks(amount)

  load = ticks.to_float(amount)
  proof order_is_kept(0.0, load)
  proof order_is_kept(load, 10_000_000.0)
  load
}

// Returns the lowest load that `allowed_load` gives anywhere in a span of spacings, or none if any
// of them is outside the table. Trying just the span's ends would miss a dip between them.
fn Table.allowed_throughout(self, span: Span) -> Load? {
  require span.low <= span.high

  claim never panics
  claim terminates
  claim (result is not none) == @covers(span)
  claim if result is some(load) { is_whole_ticks(load) and @is_lowest_in(load, span) }

  (shortest, longest) = (ticks.to_float(span.low), ticks.to_float(span.high))
  proof order_is_kept(shortest, @first_spacing)
  proof order_is_kept(@last_spacing, longest)
  if @rows.is_empty() or shortest < @first_spacing or longest > @last_spacing { return none }

  load = to_load(@lowest_load_throughout(span) * @scale)
  proof span_load_is_lowest(self, span, load)
  load
}

fn Table.lowest_load_throughout(self, span: Span) -> Ticks {
  require @rows.size > 0, span.low <= span.high

  claim 0 <= result * @scale <= largest_figure_ticks
  claim any at in 0..@rows.size { @touches(at, span) and result == @segment_load(at, span) }
  claim every at in 0..@rows.size {
    if @touches(at, span) { result <= @segment_load(at, span) }
  }

  // `lowest_load` stops at the last segment that the shortest spacing may be on.
  var load = @lowest_load(span)
  proof touched_segments_are_tried(self, span)
  for at in @last_segment(span) + 1..@rows.size {
    // The load is safe for every segment so far that the span touches.
    invariant every seen in 0..at {
      if @touches(seen, span) { load <= @segment_load(seen, span) }
    }

    prove every later in at..@rows.size { @knot(at).spacing.low <= @knot(later).spacing.low } by {
      rows_increase(self, at, later)
    }

    if @knot(at).spacing.low > span.high { break }
    proof rows_increase(self, @last_segment(span) + 1, min(at + 1, @rows.size - 1))
    load = min(load, @segment_load(at, span))
  }

  load
}

// Whether some spacing in the span may be on the segment that starts at the point `at`.
spec fn Table.touches(self, at: Size, span: Span) -> Bool {
  require at < @rows.size

  (at == 0 or @knot(at).spacing.low <= span.high)
    and (at == @rows.size - 1 or span.low < @knot(at + 1).spacing.high)
}

spec fn Table.covers(self, span: Span) -> Bool {
  @rows.size > 0
    and value(@first_spacing) <= value_of_ticks(span.low)
    and value_of_ticks(span.high) <= value(@last_spacing)
}

spec fn Table.is_lowest_in(self, load: F64, span: Span) -> Bool {
  opaque

  (any x: InRange { span.encloses(x) and @allowed_load(x) == load }) and every x: InRange {
    if span.encloses(x) { @allowed_load(x) is some(other) and load <= other }
  }
}

// Returns the lowest load of all the segments that the truck may be on. That's just one, unless
// it's within a rounding step of a point, and so could be on either side of it. Like the rows'
// capacities, the load is divided by the table's scale.
fn Table.lowest_load(self, truck: Span) -> Ticks {
  require @rows.size > 0

  spec last = @last_segment(truck)
  claim 0 <= result * @scale <= largest_figure_ticks
  claim any at in 0..=last { @is_tried(at, truck) and result == @segment_load(at, truck) }
  claim every at in 0..=last {
    if every later in at + 1..=last { @may_be_before(later, truck) } {
      result <= @segment_load(at, truck)
    }
  }

  var at = @last_segment(truck)
  var load = @segment_load(at, truck)
  while at > 0 and @may_be_before(at, truck) {
    // The load is safe for every segment that was tried.
    invariant 0 <= at <= last and every seen in at..=last { load <= @segment_load(seen, truck) }

    // The load is that of a segment that was tried, and never anything lower.
    invariant any seen in 0..=last {
      @is_tried(seen, truck) and load == @segment_load(seen, truck)
    }

    at -= 1
    load = min(load, @segment_load(at, truck))
  }

  load
}

// What's known of each segment that a lookup tries.
spec fn Table.is_tried(self, at: Size, truck: Span) -> Bool {
  require @rows.size > 0

  last = @last_segment(truck)
  at == last or (at < last and @may_be_before(at + 1, truck))
}

// Returns the last segment that the truck may be on.
fn Table.last_segment(self, truck: Span) -> Size {
  require @rows.size > 0

  claim result < @rows.size
  claim result == 0 or @knot(result).spacing.low <= truck.low
  claim result == @rows.size - 1 or truck.low < @knot(result + 1).spacing.low

  @rows[1..].partition_point(row => ticks.from_half(row.spacing) <= truck.low)
}

// Whether the truck's spacing may be less than that of a point.
fn Table.may_be_before(self, at: Size, truck: Span) -> Bool {
  require at < @rows.size

  truck.low < @knot(at).spacing.high
}

// A segment runs from a point to the next one. The last point is a segment by itself.
fn Table.segment_load(self, at: Size, truck: Span) -> Ticks {
  require at < @rows.size

  claim 0 <= result * @scale <= largest_figure_ticks

  safe_load(@knot(at), @knot(min(at + 1, @rows.size - 1)), truck)
}

fn Table.knot(self, at: Size) -> Knot {
  require at < @rows.size

  row = @rows[at]
  low = ticks.from_half(row.spacing)
  high = if @are_spacings_exact { low } else { low + ticks.step(row.spacing) }
  Knot { spacing: Span { low, high }, capacity: ticks.from_half(row.capacity) }
}

// Returns the number of points.
pub fn Table.size(self) -> Size { @rows.size }

// Returns a point as it's stored, or none if there's no such index. This is for inspection: a
// straight line between stored points can be above the engineer's, so use `allowed_load`.
pub fn Table.stored_point(self, at: Int) -> Point? {
  row = try @rows.get(at)
  Point {
    spacing: ticks.to_float(ticks.from_half(row.spacing)),
    capacity: ticks.to_float(row.scaled_capacity(@scale)),
  }
}
