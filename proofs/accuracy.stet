// Why a lookup isn't needlessly low: its load comes from a segment that's close to the truck, and
// each segment's load is close to that segment's line.
part of ratings

pub proof fn lookup_is_close(packed: Table, points: [Point], spacing: F64) {
  require packed.is_packed_from(points), points.size > 1

  claim if packed.allowed_load(spacing) is some(load) {
    any at in 0..points.size - 1 {
      is_nearly_reached(load, points[at], points[at + 1], spacing, scale_of(points))
    }
  }

  load = packed.allowed_load(spacing) else return
  truck = ticks.around(spacing)

  // Inside the closure, this call would have to be proved not to panic.
  lowest = packed.lowest_load(truck)
  tried = range_list(0, points.size)
      .first_where(at => packed.is_tried(at, truck) and lowest == packed.segment_load(at, truck))
    else never

  order_is_kept(points[0].spacing, spacing)
  order_is_kept(spacing, points[points.size - 1].spacing)
  rows_increase(packed, tried, packed.last_segment(truck))
  if tried + 1 < points.size {
    segment_is_close(packed, points, tried, spacing, load)
  } else {
    prove tried == points.size - 1
      and packed.segment_load(tried, truck) == packed.knot(tried).capacity
    prove value(load) == value_of_ticks(packed.lowest_load(truck) * packed.scale)
    end_is_close(packed, points, tried - 1, spacing, load)
  }
}

// The truck may be on the segment that starts at the point `at`.
proof fn segment_is_close(packed: Table, points: [Point], at: Size, spacing: InRange, load: F64) {
  require packed.is_packed_from(points), at + 1 < points.size

  spec truck = ticks.around(spacing)

  require value(load) == value_of_ticks(packed.segment_load(at, truck) * packed.scale)
  require packed.knot(at).spacing.low <= truck.low or value(points[at].spacing) <= value(spacing)
  require packed.may_be_before(at + 1, truck)

  claim is_nearly_reached(load, points[at], points[at + 1], spacing, packed.scale)

  (left, right) = (points[at], points[at + 1])
  (start, end) = (packed.knot(at), packed.knot(at + 1))
  (x0, x1, x) = (value(left.spacing), value(right.spacing), value(spacing))
  reach = max(margin(x0), margin(x1))
  order_is_kept(left.spacing, right.spacing)
  knot_is_close(packed, points, at)
  knot_is_close(packed, points, at + 1)
  prove x0 - margin(x0) <= x <= x1 + margin(x1)

  // What follows is about these two knots alone, which keeps an importer's search short.
  prove value(load) == value_of_ticks(safe_load(start, end, truck) * packed.scale)
  load_is_close(start, end, truck, x0, x1, x, reach)

  place = if start.capacity <= end.capacity { max(x - reach, x0) } else { min(x + reach, x1) }
  rounding_loses_little(
    safe_load(start, end, truck),
    start.capacity,
    end.capacity,
    value(left.capacity),
    value(right.capacity),
    place - x0,
    x1 - place,
    packed.scale,
  )

  // So the spacing that explains the load is the furthest downhill within reach.
  prove loses_little(load, left, right, place, packed.scale)
}

// The truck may be at the last point, which ends the segment that starts at `at`.
proof fn end_is_close(packed: Table, points: [Point], at: Size, spacing: InRange, load: F64) {
  require packed.is_packed_from(points), at + 2 == points.size
  require value(load) == value_of_ticks(packed.knot(at + 1).capacity * packed.scale)
  require packed.knot(at + 1).spacing.low <= ticks.around(spacing).low
  require value(spacing) <= value(points[at + 1].spacing)

  claim is_nearly_reached(load, points[at], points[at + 1], spacing, packed.scale)

  (left, right) = (points[at], points[at + 1])
  (x0, x1, x) = (value(left.spacing), value(right.spacing), value(spacing))
  reach = max(margin(x0), margin(x1))
  order_is_kept(left.spacing, right.spacing)
  knot_is_close(packed, points, at + 1)
  prove x0 < x1 and min(x + reach, x1) == x1
  end_is_reached(
    1000 * (value(load) + value_of_ticks(2 * packed.scale)),
    999 * value(left.capacity),
    999 * value(right.capacity),
    x1 - x0,
  )

  // So the spacing that explains the load is the last point's own.
  prove loses_little(load, left, right, x1, packed.scale)
}

proof fn end_is_reached(load: Int, start: Int, end: Int, width: Int) {
  require load >= end, width >= 0

  claim is_over_line(load, start, end, width, 0)
}

// A 16-bit float's resolution is at most 0.1% of it, or else a tick.
proof fn knot_is_close(packed: Table, points: [Point], at: Size) {
  require packed.is_packed_from(points), at < points.size

  spec (knot, x) = (packed.knot(at), value(points[at].spacing))
  claim knot.spacing.is_near(x, x.abs() / 1000 + value_of_ticks(1))
  claim 999 * value(points[at].capacity)
    <= 1000 * value_of_ticks(knot.capacity * packed.scale + packed.scale)

  prove packed.rows[at].is_rounded_from(points[at], packed.scale)
  ticks.resolution_is_small(packed.rows[at].spacing)
  ticks.resolution_is_small(packed.rows[at].capacity)
}

// A load that's within a tick of the stored capacities' line is close to the engineer's.
proof fn rounding_loses_little(
  load: Int,
  start: Int,
  end: Int,
  real_start: Int,
  real_end: Int,
  behind: Int,
  ahead: Int,
  scale: Scale,
) {
  require is_over_line(load + 1, start, end, behind, ahead), behind >= 0, ahead >= 0
  require 999 * real_start <= 1000 * value_of_ticks(start * scale + scale)
  require 999 * real_end <= 1000 * value_of_ticks(end * scale + scale)

  spec raised = 1000 * (value_of_ticks(load * scale) + value_of_ticks(2 * scale))
  claim is_over_line(raised, 999 * real_start, 999 * real_end, behind, ahead)

  scaling_keeps_side(load + 1, start, end, behind, ahead, scale)
  prove 999 * real_start * ahead <= 1000 * value_of_ticks(start * scale + scale) * ahead
  prove 999 * real_end * behind <= 1000 * value_of_ticks(end * scale + scale) * behind
}

proof fn rows_increase(packed: Table, from: Size, to: Size) {
  require from <= to < packed.rows.size

  spec gap = packed.knot(to).spacing.low - packed.knot(from).spacing.low
  claim gap >= if packed.are_spacings_exact { to - from } else { 0 }

  if from < to {
    rows_increase(packed, from, to - 1)
    prove packed.rows[to - 1].may_precede(packed.rows[to], packed.are_spacings_exact)
  }
}

// If no spacing was rounded, or there's only one, a lookup at a point gives its stored capacity.
pub proof fn point_is_reached(packed: Table, points: [Point], at: Size, spacing: F64) {
  require packed.is_packed_from(points), at < points.size, spacing == points[at].spacing
  require points.size == 1 or every point in points { fits_in_half(point.spacing) }

  claim if packed.allowed_load(spacing) is some(load) {
    is_nearest_half_below(load, points[at].capacity, scale_of(points))
  }

  load = packed.allowed_load(spacing) else return
  truck = ticks.around(spacing)
  if points.size > 1 {
    prove every point in points { is_stored_exactly(point.spacing) } by {
      ticks.round_down_is_nearest(point.spacing, 1)
    }

    order_is_kept(spacing, points[at].spacing)
    exact_point_is_found(packed, at, truck)
  }

  prove packed.lowest_load(truck) == packed.knot(at).capacity
  prove packed.rows[at].is_rounded_from(points[at], packed.scale)
  ticks.round_down_is_nearest(points[at].capacity, packed.scale)
}

proof fn exact_point_is_found(packed: Table, at: Size, truck: Span) {
  require packed.are_spacings_exact, at < packed.rows.size, truck == packed.knot(at).spacing

  claim packed.lowest_load(truck) == packed.knot(at).capacity

  last = packed.last_segment(truck)
  if last < at { rows_increase(packed, last + 1, at) } else { rows_increase(packed, at, last) }
  prove every earlier in 0..at { not packed.is_tried(earlier, truck) } by {
    rows_increase(packed, earlier + 1, at)
  }

  prove packed.segment_load(at, truck) == packed.knot(at).capacity
}

pub proof fn stored_point_is_nearest(packed: Table, points: [Point], at: Size) {
  require packed.is_packed_from(points), at < points.size

  claim packed.stored_point(at) is some(stored)
    and is_nearest_half_below(stored.capacity, points[at].capacity, scale_of(points))
    and is_nearest_half_below(stored.spacing, points[at].spacing, 1)

  (row, point) = (packed.rows[at], points[at])
  prove row.is_rounded_from(point, packed.scale)
  prove ticks.from_half(row.spacing) == ticks.from_half(round_down(point.spacing))
  ticks.round_down_is_nearest(point.capacity, packed.scale)
  ticks.round_down_is_nearest(point.spacing, 1)
}

pub proof fn stored_capacity_is_close(packed: Table, points: [Point], at: Size) {
  require packed.is_packed_from(points), at < points.size

  claim packed.stored_point(at) is some(stored)
    and 10_000 * value(stored.capacity) >= 9_990 * value(points[at].capacity) - value(1.0)

  knot_is_close(packed, points, at)
}
