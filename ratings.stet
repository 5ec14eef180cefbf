// Packs a bridge's rating table into 16-bit floats, and looks up allowed loads in it. Every error
// falls on the safe side, so a lookup never allows more than the engineer did.
pub module

must not panic

part bytes, read_errors, set, set_bytes, shape, step, table_bytes, truck, truck_rules
part proofs/accuracy
part proofs/bytes
part proofs/groups
part proofs/lookup
part proofs/set
part proofs/shape
part proofs/span
part proofs/step
part proofs/truck

import half { F16 }
import ./exact {
  fits_in_half, is_finite_half, is_nearest_half_below, is_over_line, is_under_line, is_whole_ticks,
  leeway, order_is_kept, total, value, value_of_half, value_of_ticks,
}
import ./segment {
  Knot, load_is_close, load_is_safe, safe_load, scaling_keeps_side, wider_is_lower,
}
import ./ticks {
  InRange, Scale, Span, Ticks, large_scale, largest_figure, largest_figure_ticks, largest_half,
  largest_half_ticks, largest_total, most_axles, round_down, round_down_keeps_order,
}

// The load that's allowed at one axle spacing, in any units.
pub data Point { spacing: F64, capacity: F64 }

// Says which bridge a table is for. Ids are compared byte for byte.
pub type BridgeId = Text where 1 <= it.size <= 32

// Why a table was rejected. A case with a number has the index of the first point that's at fault.
pub type Rejection =
  | spacing_out_of_range(Int)
  | spacing_not_increasing(Int)
  | capacity_not_finite(Int)
  | capacity_negative(Int)
  | capacity_too_large(Int)
  | id_size_out_of_range

Rejection is Shown {
  fn text(self) -> Text {
    match self {
      :spacing_out_of_range(at) => "the spacing at index {at} isn't a number from -65504 to 65504"
      :spacing_not_increasing(at) => "the spacing at index {at} isn't more than the one before it"
      :capacity_not_finite(at) => "the capacity at index {at} isn't finite"
      :capacity_negative(at) => "the capacity at index {at} is negative"
      :capacity_too_large(at) => "the capacity at index {at} is more than 10000000"
      :id_size_out_of_range => "the bridge's id isn't from 1 to 32 bytes long"
    }
  }
}

// One of the engineer's points, with both numbers rounded downward. Neighbors that are very close
// may have the same spacing here. The capacity is divided by its table's scale.
data Row { spacing: F16, capacity: F16 }

pub type Table {
  pub readonly bridge_id: BridgeId,
  rows: List<Row>,

  // The engineer's own ends. Rounded ones would either rate a spacing that's outside the table, or
  // refuse one that's inside it.
  first_spacing: InRange,
  last_spacing: InRange,

  // If this is false, each of the engineer's spacings may be up to a step more than its row's.
  are_spacings_exact: Bool,

  // This is 1, unless some capacity is beyond the largest 16-bit float.
  scale: Scale,
}
  claim is_well_formed(@rows, @first_spacing, @last_spacing, @are_spacings_exact, @scale)

// Packs one bridge's points into 4 bytes each.
pub fn pack(id: Str, points: [Point]) -> Table fails Rejection {
  claim succeeds == (is_valid_id(id) and is_valid(points))
  claim if succeeds { result.bridge_id == id and result.is_packed_from(points) }
  claim if fails Rejection(reason) { reason.is_true_of(id, points) }
  claim never panics
  claim terminates

  check_points(points)
  pack_checked(BridgeId.of(id) else fail :id_size_out_of_range, points)
}

fn pack_checked(id: BridgeId, points: [Point]) -> Table {
  proved require is_valid(points)

  claim result.bridge_id == id and result.is_packed_from(points)

  scale: Scale = if points.any(point => point.capacity > largest_half) { large_scale } else { 1 }
  rows = points.map(point => to_row(point, scale))
  first_spacing: InRange = points.first()?.spacing else 0.0  // An empty table's ends are 0.
  last_spacing: InRange = points.last()?.spacing else 0.0
  are_spacings_exact = points.all(point => is_stored_exactly(point.spacing))
  proof rounding_keeps_shape(points, rows, first_spacing, last_spacing, are_spacings_exact, scale)
  Table { bridge_id: id, rows, first_spacing, last_spacing, are_spacings_exact, scale }
}

fn check_points(points: [Point]) fails Rejection {
  claim succeeds == is_valid(points)
  claim if fails Rejection(reason) { reason.names_first_fault(points) }

  for at, point in points {
    if not (-largest_half <= point.spacing <= largest_half) { fail :spacing_out_of_range(at) }
    if at > 0 and point.spacing <= points[at - 1].spacing { fail :spacing_not_increasing(at) }
    if not point.capacity.is_finite() { fail :capacity_not_finite(at) }
    if point.capacity < 0.0 { fail :capacity_negative(at) }
    if point.capacity > largest_figure { fail :capacity_too_large(at) }
  }
}

fn to_row(point: Point, scale: Scale) -> Row {
  require -largest_half <= point.spacing <= largest_half, 0.0 <= point.capacity <= largest_figure
  require scale == large_scale or point.capacity <= largest_half

  claim result.is_rounded_from(point, scale)

  proof order_is_kept(0.0, point.capacity)
  Row { spacing: round_down(point.spacing), capacity: round_down(point.capacity, scale) }
}

// Returns the capacity in the engineer's own units.
fn Row.scaled_capacity(self, scale: Scale) -> Ticks { ticks.from_half(@capacity) * scale }

fn is_stored_exactly(x: InRange) -> Bool {
  claim result == (value(x) == value_of_ticks(ticks.from_half(round_down(x))))

  ticks.from_half(round_down(x)) == ticks.around(x).high
}

// Returns the load that's allowed at a spacing, or none if that's outside the table or is a NaN.
// With a step, it's rounded down to a whole multiple of that.
pub fn Table.allowed_load(self, spacing: F64, step: Step? = none) -> F64? {
  claim never allocates
  claim never frees
  claim never panics
  claim terminates
  claim (result is not none) == (@rows.size > 0 and @first_spacing <= spacing <= @last_spacing)
  claim if result is some(load) { 0.0 <= load <= 10_000_000.0 and is_whole_ticks(load) }

  if @rows.is_empty() or not (@first_spacing <= spacing <= @last_spacing) { return none }

  // Scaling comes last, since interpolating between larger numbers takes a slower division.
  round_to_step(to_load(@lowest_load(ticks.around(spacing)) * @scale), step)
}

fn to_load(amount: Ticks) -> Load {
  require 0 <= amount <= largest_figure_ticks

  claim result.bits() == ticks.to_float(amount).bits() and value(result) == value_of_ticks(amount)

  load = ticks.to_float(amount)
  proof order_is_kept(0.0, load)
  proof order_is_kept(load, 10_000_000.0)
  load
}

// Returns the lowest load that `allowed_load` gives anywhere in a span of spacings, or none if any
// of them is outside the table. Trying just the span's ends would miss a dip between them.
fn Table.allowed_throughout(self, span: Span) -> Load? {
  require span.low <= span.high

  claim never panics
  claim terminates
  claim (result is not none) == @covers(span)
  claim if result is some(load) { is_whole_ticks(load) and @is_lowest_in(load, span) }

  (shortest, longest) = (ticks.to_float(span.low), ticks.to_float(span.high))
  proof order_is_kept(shortest, @first_spacing)
  proof order_is_kept(@last_spacing, longest)
  if @rows.is_empty() or shortest < @first_spacing or longest > @last_spacing { return none }

  load = to_load(@lowest_load_throughout(span) * @scale)
  proof span_load_is_lowest(self, span, load)
  load
}

fn Table.lowest_load_throughout(self, span: Span) -> Ticks {
  require @rows.size > 0, span.low <= span.high

  claim 0 <= result * @scale <= largest_figure_ticks
  claim any at in 0..@rows.size { @touches(at, span) and result == @segment_load(at, span) }
  claim every at in 0..@rows.size {
    if @touches(at, span) { result <= @segment_load(at, span) }
  }

  // `lowest_load` stops at the last segment that the shortest spacing may be on.
  var load = @lowest_load(span)
  proof touched_segments_are_tried(self, span)
  for at in @last_segment(span) + 1..@rows.size {
    // The load is safe for every segment so far that the span touches.
    invariant every seen in 0..at {
      if @touches(seen, span) { load <= @segment_load(seen, span) }
    }

    prove every later in at..@rows.size { @knot(at).spacing.low <= @knot(later).spacing.low } by {
      rows_increase(self, at, later)
    }

    if @knot(at).spacing.low > span.high { break }
    proof rows_increase(self, @last_segment(span) + 1, min(at + 1, @rows.size - 1))
    load = min(load, @segment_load(at, span))
  }

  load
}

// Whether some spacing in the span may be on the segment that starts at the point `at`.
spec fn Table.touches(self, at: Size, span: Span) -> Bool {
  require at < @rows.size

  (at == 0 or @knot(at).spacing.low <= span.high)
    and (at == @rows.size - 1 or span.low < @knot(at + 1).spacing.high)
}

spec fn Table.covers(self, span: Span) -> Bool {
  @rows.size > 0
    and value(@first_spacing) <= value_of_ticks(span.low)
    and value_of_ticks(span.high) <= value(@last_spacing)
}

spec fn Table.is_lowest_in(self, load: F64, span: Span) -> Bool {
  opaque

  (any x: InRange { span.encloses(x) and @allowed_load(x) == load }) and every x: InRange {
    if span.encloses(x) { @allowed_load(x) is some(other) and load <= other }
  }
}

// Returns the lowest load of all the segments that the truck may be on. That's just one, unless
// it's within a rounding step of a point, and so could be on either side of it. Like the rows'
// capacities, the load is divided by the table's scale.
fn Table.lowest_load(self, truck: Span) -> Ticks {
  require @rows.size > 0

  spec last = @last_segment(truck)
  claim 0 <= result * @scale <= largest_figure_ticks
  claim any at in 0..=last { @is_tried(at, truck) and result == @segment_load(at, truck) }
  claim every at in 0..=last {
    if every later in at + 1..=last { @may_be_before(later, truck) } {
      result <= @segment_load(at, truck)
    }
  }

  var at = @last_segment(truck)
  var load = @segment_load(at, truck)
  while at > 0 and @may_be_before(at, truck) {
    // The load is safe for every segment that was tried.
    invariant 0 <= at <= last and every seen in at..=last { load <= @segment_load(seen, truck) }

    // The load is that of a segment that was tried, and never anything lower.
    invariant any seen in 0..=last {
      @is_tried(seen, truck) and load == @segment_load(seen, truck)
    }

    at -= 1
    load = min(load, @segment_load(at, truck))
  }

  load
}

// What's known of each segment that a lookup tries.
spec fn Table.is_tried(self, at: Size, truck: Span) -> Bool {
  require @rows.size > 0

  last = @last_segment(truck)
  at == last or (at < last and @may_be_before(at + 1, truck))
}

// Returns the last segment that the truck may be on.
fn Table.last_segment(self, truck: Span) -> Size {
  require @rows.size > 0

  claim result < @rows.size
  claim result == 0 or @knot(result).spacing.low <= truck.low
  claim result == @rows.size - 1 or truck.low < @knot(result + 1).spacing.low

  @rows[1..].partition_point(row => ticks.from_half(row.spacing) <= truck.low)
}

// Whether the truck's spacing may be less than that of a point.
fn Table.may_be_before(self, at: Size, truck: Span) -> Bool {
  require at < @rows.size

  truck.low < @knot(at).spacing.high
}

// A segment runs from a point to the next one. The last point is a segment by itself.
fn Table.segment_load(self, at: Size, truck: Span) -> Ticks {
  require at < @rows.size

  claim 0 <= result * @scale <= largest_figure_ticks

  safe_load(@knot(at), @knot(min(at + 1, @rows.size - 1)), truck)
}

fn Table.knot(self, at: Size) -> Knot {
  require at < @rows.size

  row = @rows[at]
  low = ticks.from_half(row.spacing)
  high = if @are_spacings_exact { low } else { low + ticks.step(row.spacing) }
  Knot { spacing: Span { low, high }, capacity: ticks.from_half(row.capacity) }
}

// Returns the number of points.
pub fn Table.size(self) -> Size { @rows.size }

// Returns a point as it's stored, or none if there's no such index. This is for inspection: a
// straight line between stored points can be above the engineer's, so use `allowed_load`.
pub fn Table.stored_point(self, at: Int) -> Point? {
  row = try @rows.get(at)
  Point {
    spacing: ticks.to_float(ticks.from_half(row.spacing)),
    capacity: ticks.to_float(row.scaled_capacity(@scale)),
  }
}

pub spec fn is_valid_id(id: Str) -> Bool { 1 <= id.size <= 32 }

pub spec fn is_valid(points: [Point]) -> Bool {
  (every point in points {
    -65_504.0 <= point.spacing <= 65_504.0 and 0.0 <= point.capacity <= 10_000_000.0
  }) and every at in 1..points.size { points[at - 1].spacing < points[at].spacing }
}

// Returns the scale that a table's capacities should be stored at.
pub spec fn scale_of(points: [Point]) -> Int {
  if every point in points { point.capacity <= 65_504.0 } { 1 } else { 256 }
}

// The id is only blamed if no point is at fault.
pub spec fn Rejection.is_true_of(self, id: Str, points: [Point]) -> Bool {
  @names_first_fault(points)
    or (self is :id_size_out_of_range and is_valid(points) and not is_valid_id(id))
}

// Whether a point is named that has that fault, and none before it has any.
spec fn Rejection.names_first_fault(self, points: [Point]) -> Bool {
  match self {
    :spacing_out_of_range(at) =>
      is_valid_before(points, at) and not (-65_504.0 <= points[at].spacing <= 65_504.0)
    :spacing_not_increasing(at) =>
      is_valid_before(points, at) and at > 0 and points[at].spacing <= points[at - 1].spacing
    :capacity_not_finite(at) => is_valid_before(points, at) and not points[at].capacity.is_finite()
    :capacity_negative(at) => is_valid_before(points, at) and points[at].capacity < 0.0
    :capacity_too_large(at) => is_valid_before(points, at)
      and points[at].capacity.is_finite()
      and points[at].capacity > 10_000_000.0
    :id_size_out_of_range => false
  }
}

spec fn is_valid_before(points: [Point], at: Int) -> Bool {
  0 <= at < points.size and is_valid(points[..at])
}

// All that a proof needs to know about how a table relates to the engineer's points.
pub spec fn Table.is_packed_from(self, points: [Point]) -> Bool {
  is_valid(points)
    and @rows.size == points.size
    and @scale == scale_of(points)
    and (every at, row in @rows { row.is_rounded_from(points[at], @scale) })
    and (@are_spacings_exact or any point in points { not is_stored_exactly(point.spacing) })
    and (not @are_spacings_exact or every at, row in @rows {
      value(points[at].spacing) == value_of_ticks(ticks.from_half(row.spacing))
    })
    and (points.size == 0
      or (@first_spacing == points[0].spacing and @last_spacing == points[points.size - 1].spacing))
}

spec fn Row.is_rounded_from(self, point: Point, scale: Scale) -> Bool {
  require -65_504.0 <= point.spacing <= 65_504.0, 0.0 <= point.capacity <= 10_000_000.0
  require scale == 256 or point.capacity <= 65_504.0

  (spacing, capacity) = (ticks.from_half(@spacing), @scaled_capacity(scale))
  value_of_ticks(spacing) <= value(point.spacing) < value_of_ticks(spacing + ticks.step(@spacing))
    and 0 <= value_of_ticks(capacity) <= value(point.capacity)
    and value(point.capacity) < value_of_ticks(capacity + ticks.step(@capacity) * scale)
    and @spacing.bits() == round_down(point.spacing).bits()
    and @capacity.bits() == round_down(point.capacity, scale).bits()
}

// Whether a load is on or under the straight line from `left` to `right`, with no rounding.
pub spec fn is_permitted(load: F64, left: Point, right: Point, spacing: F64) -> Bool {
  (behind, ahead) = (value(spacing) - value(left.spacing), value(right.spacing) - value(spacing))
  is_under_line(value(load), value(left.capacity), value(right.capacity), behind, ahead)
}

// Whether a load is as much as the line from `left` to `right` gives somewhere close to the
// spacing, apart from rounding. Close means within the larger of their spacings' margins. The
// spacing has to be between them or right beside one, so that a long line can't excuse a low load
// on some other part of the table.
pub spec fn is_nearly_reached(
  load: F64,
  left: Point,
  right: Point,
  spacing: F64,
  scale: Int,
) -> Bool {
  (start, end) = (value(left.spacing), value(right.spacing))
  reach = max(margin(start), margin(end))
  (from, to) = (max(value(spacing) - reach, start), min(value(spacing) + reach, end))
  start - margin(start) <= value(spacing) <= end + margin(end)
    and from <= to
    and (loses_little(load, left, right, from, scale) or loses_little(load, left, right, to, scale))
}

// Returns 0.1% of a spacing, and two ticks. Both are on the same scale as `value`.
spec fn margin(spacing: Int) -> Int { spacing.abs() / 1000 + value_of_ticks(2) }

// Whether a load is at least 99.9% of the line at a place, less two ticks at the table's scale.
spec fn loses_little(load: F64, left: Point, right: Point, place: Int, scale: Int) -> Bool {
  is_over_line(
    1000 * (value(load) + value_of_ticks(2 * scale)),
    999 * value(left.capacity),
    999 * value(right.capacity),
    place - value(left.spacing),
    value(right.spacing) - place,
  )
}
