// Why a segment's load is under the engineer's line.
part of segment

// The knots stand for the points (x0, y0) and (x1, y1), and the truck's real spacing is x.
pub proof fn load_is_safe(
  left: Knot,
  right: Knot,
  truck: Span,
  x0: F64,
  y0: F64,
  x1: F64,
  y1: F64,
  x: F64,
  scale: Scale,
) {
  require left.stands_for(x0, y0, scale), right.stands_for(x1, y1, scale), truck.encloses(x)
  require value(x0) <= value(x) < value(x1)

  spec load = value_of_ticks(safe_load(left, right, truck) * scale)
  claim is_under_line(load, value(y0), value(y1), value(x) - value(x0), value(x1) - value(x))

  (behind, ahead) = (value(x) - value(x0), value(x1) - value(x))
  (start, end) = (left.capacity, right.capacity)
  if start <= end {
    climb_is_safe(
      start,
      end,
      truck.low - left.spacing.high,
      right.spacing.high - truck.low,
      behind,
      ahead,
    )
  } else {
    climb_is_safe(
      end,
      start,
      right.spacing.low - truck.high,
      truck.high - left.spacing.low,
      ahead,
      behind,
    )
  }

  prove is_under_line(safe_load(left, right, truck), start, end, behind, ahead)

  height = safe_load(left, right, truck)

  // That's in stored units, and it stays under the line in the engineer's.
  scaling_keeps_side(height, start, end, behind, ahead, scale)
  raising_is_safe(height * scale, start * scale, end * scale, value(y0), value(y1), behind, ahead)
}

// Scaling a load and both ends of a line leaves the load on the same side of it.
pub proof fn scaling_keeps_side(
  load: Int,
  start: Int,
  end: Int,
  behind: Int,
  ahead: Int,
  scale: Scale,
) {
  claim is_under_line(load * scale, start * scale, end * scale, behind, ahead)
    == is_under_line(load, start, end, behind, ahead)
  claim is_over_line(load * scale, start * scale, end * scale, behind, ahead)
    == is_over_line(load, start, end, behind, ahead)
}

// A climb stays under the line if it's really further from the bottom and closer to the top.
proof fn climb_is_safe(
  bottom: Ticks,
  top: Ticks,
  behind: Distance,
  ahead: Distance,
  real_behind: Int,
  real_ahead: Int,
) {
  require bottom <= top
  require real_behind >= max(value_of_ticks(behind), 0), 0 <= real_ahead <= value_of_ticks(ahead)

  spec height = climb(bottom, top, behind, ahead)
  claim is_under_line(height, bottom, top, real_behind, real_ahead)

  if behind > 0 and ahead > 0 {
    (risen, to_rise) = (height - bottom, top - height)
    prove risen * real_ahead <= risen * value_of_ticks(ahead)
    prove to_rise * value_of_ticks(behind) <= to_rise * real_behind
  }
}

// A load that's under a line is under any line whose ends are higher.
proof fn raising_is_safe(
  load: Int,
  start: Int,
  end: Int,
  real_start: Int,
  real_end: Int,
  behind: Int,
  ahead: Int,
) {
  require is_under_line(load, start, end, behind, ahead), behind >= 0, ahead >= 0
  require value_of_ticks(start) <= real_start, value_of_ticks(end) <= real_end

  claim is_under_line(value_of_ticks(load), real_start, real_end, behind, ahead)

  prove value_of_ticks(start) * ahead <= real_start * ahead
  prove value_of_ticks(end) * behind <= real_end * behind
}

// The other way: a load is within a tick of the line between the stored capacities, at a spacing
// that's at most `reach` downhill of the truck's. Spacings are on the same scale as `value`.
pub proof fn load_is_close(
  left: Knot,
  right: Knot,
  truck: Span,
  x0: Int,
  x1: Int,
  x: Int,
  reach: Int,
) {
  require x0 < x1, reach >= 0, x0 - reach <= x <= x1 + reach, truck.is_near(x, value_of_ticks(1))
  require left.spacing.is_near(x0, reach - value_of_ticks(1))
  require right.spacing.is_near(x1, reach - value_of_ticks(1))

  spec (start, end) = (left.capacity, right.capacity)
  spec place = if start <= end { max(x - reach, x0) } else { min(x + reach, x1) }
  claim is_over_line(safe_load(left, right, truck) + 1, start, end, place - x0, x1 - place)

  if start <= end {
    (behind, ahead) = (truck.low - left.spacing.high, right.spacing.high - truck.low)
    climb_is_close(start, end, behind, ahead, place - x0, x1 - place)
  } else {
    (behind, ahead) = (right.spacing.low - truck.high, truck.high - left.spacing.low)
    climb_is_close(end, start, behind, ahead, x1 - place, place - x0)
  }
}

// A climb is within a tick of the line at the bottom, and at any place that it has passed.
proof fn climb_is_close(
  bottom: Ticks,
  top: Ticks,
  behind: Distance,
  ahead: Distance,
  real_behind: Int,
  real_ahead: Int,
) {
  require bottom <= top, real_behind >= 0, real_ahead >= 0
  require real_behind == 0
    or (real_behind <= value_of_ticks(behind) and real_ahead >= value_of_ticks(ahead))

  spec height = climb(bottom, top, behind, ahead) + 1
  claim is_over_line(height, bottom, top, real_behind, real_ahead)

  if real_behind > 0 and ahead > 0 and height <= top {
    (risen, to_rise) = (height - bottom, top - height)
    prove risen * real_ahead >= risen * value_of_ticks(ahead)
    prove to_rise * value_of_ticks(behind) >= to_rise * real_behind
  }
}

// The less that's known of a truck's spacing, the less it's allowed.
pub proof fn wider_is_lower(left: Knot, right: Knot, wide: Span, narrow: Span) {
  require wide.low <= narrow.low, narrow.high <= wide.high

  claim safe_load(left, right, wide) <= safe_load(left, right, narrow)
}
