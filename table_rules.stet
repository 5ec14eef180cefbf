// What a packed table and its lookups have to be. Claims are stated in these terms, and no code
// uses them.
part of ratings

pub spec fn is_valid_id(id: Str) -> Bool { 1 <= id.size <= 32 }

pub spec fn is_valid(points: [Point]) -> Bool {
  (every point in points {
    -65_504.0 <= point.spacing <= 65_504.0 and 0.0 <= point.capacity <= 10_000_000.0
  }) and every at in 1..points.size { points[at - 1].spacing < points[at].spacing }
}

// Returns the scale that a table's capacities should be stored at.
pub spec fn scale_of(points: [Point]) -> Int {
  if every point in points { point.capacity <= 65_504.0 } { 1 } else { 256 }
}

// The id is only blamed if no point is at fault.
pub spec fn Rejection.is_true_of(self, id: Str, points: [Point]) -> Bool {
  @names_first_fault(points)
    or (self is :id_size_out_of_range and is_valid(points) and not is_valid_id(id))
}

// Whether a point is named that has that fault, and none before it has any.
spec fn Rejection.names_first_fault(self, points: [Point]) -> Bool {
  match self {
    :spacing_out_of_range(at) =>
      is_valid_before(points, at) and not (-65_504.0 <= points[at].spacing <= 65_504.0)
    :spacing_not_increasing(at) =>
      is_valid_before(points, at) and at > 0 and points[at].spacing <= points[at - 1].spacing
    :capacity_not_finite(at) => is_valid_before(points, at) and not points[at].capacity.is_finite()
    :capacity_negative(at) => is_valid_before(points, at) and points[at].capacity < 0.0
    :capacity_too_large(at) => is_valid_before(points, at)
      and points[at].capacity.is_finite()
      and points[at].capacity > 10_000_000.0
    :id_size_out_of_range => false
  }
}

spec fn is_valid_before(points: [Point], at: Int) -> Bool {
  0 <= at < points.size and is_valid(points[..at])
}

// All that a proof needs to know about how a table relates to the engineer's points.
pub spec fn Table.is_packed_from(self, points: [Point]) -> Bool {
  is_valid(points)
    and @rows.size == points.size
    and @scale == scale_of(points)
    and (every at, row in @rows { row.is_rounded_from(points[at], @scale) })
    and (@are_spacings_exact or any point in points { not is_stored_exactly(point.spacing) })
    and (not @are_spacings_exact or every at, row in @rows {
      value(points[at].spacing) == value_of_ticks(ticks.from_half(row.spacing))
    })
    and (points.size == 0
      or (@first_spacing == points[0].spacing and @last_spacing == points[points.size - 1].spacing))
}

spec fn Row.is_rounded_from(self, point: Point, scale: Scale) -> Bool {
  require -65_504.0 <= point.spacing <= 65_504.0, 0.0 <= point.capacity <= 10_000_000.0
  require scale == 256 or point.capacity <= 65_504.0

  (spacing, capacity) = (ticks.from_half(@spacing), @scaled_capacity(scale))
  value_of_ticks(spacing)
      <= value(point.spacing)
      < value_of_ticks(spacing + ticks.resolution(@spacing))
    and 0 <= value_of_ticks(capacity) <= value(point.capacity)
    and value(point.capacity) < value_of_ticks(capacity + ticks.resolution(@capacity) * scale)
    and @spacing.bits() == round_down(point.spacing).bits()
    and @capacity.bits() == round_down(point.capacity, scale).bits()
}

// Whether a load is on or under the straight line from `left` to `right`, with no rounding.
pub spec fn is_permitted(load: F64, left: Point, right: Point, spacing: F64) -> Bool {
  (behind, ahead) = (value(spacing) - value(left.spacing), value(right.spacing) - value(spacing))
  is_under_line(value(load), value(left.capacity), value(right.capacity), behind, ahead)
}

// Whether a load is as much as the line from `left` to `right` gives somewhere close to the
// spacing, apart from rounding. Close means within the larger of their spacings' margins. The
// spacing has to be between them or right beside one, so that a long line can't excuse a low load
// on some other part of the table.
pub spec fn is_nearly_reached(
  load: F64,
  left: Point,
  right: Point,
  spacing: F64,
  scale: Int,
) -> Bool {
  (start, end) = (value(left.spacing), value(right.spacing))
  reach = max(margin(start), margin(end))
  (from, to) = (max(value(spacing) - reach, start), min(value(spacing) + reach, end))
  start - margin(start) <= value(spacing) <= end + margin(end)
    and from <= to
    and (loses_little(load, left, right, from, scale) or loses_little(load, left, right, to, scale))
}

// Returns 0.1% of a spacing, and two ticks. Both are on the same scale as `value`.
spec fn margin(spacing: Int) -> Int { spacing.abs() / 1000 + value_of_ticks(2) }

// Whether a load is at least 99.9% of the line at a place, less two ticks at the table's scale.
spec fn loses_little(load: F64, left: Point, right: Point, place: Int, scale: Int) -> Bool {
  is_over_line(
    1000 * (value(load) + value_of_ticks(2 * scale)),
    999 * value(left.capacity),
    999 * value(right.capacity),
    place - value(left.spacing),
    value(right.spacing) - place,
  )
}

// What's known of each segment that a lookup tries.
spec fn Table.is_tried(self, at: Size, truck: Span) -> Bool {
  require @rows.size > 0

  last = @last_segment(truck)
  at == last or (at < last and @may_be_before(at + 1, truck))
}

// Whether some spacing in the span may be on the segment that starts at the point `at`.
spec fn Table.touches(self, at: Size, span: Span) -> Bool {
  require at < @rows.size

  (at == 0 or @knot(at).spacing.low <= span.high)
    and (at == @rows.size - 1 or span.low < @knot(at + 1).spacing.high)
}

spec fn Table.covers(self, span: Span) -> Bool {
  @rows.size > 0
    and value(@first_spacing) <= value_of_ticks(span.low)
    and value_of_ticks(span.high) <= value(@last_spacing)
}

spec fn Table.is_lowest_in(self, load: F64, span: Span) -> Bool {
  opaque

  (any x: InRange { span.encloses(x) and @allowed_load(x) == load }) and every x: InRange {
    if span.encloses(x) { @allowed_load(x) is some(other) and load <= other }
  }
}
