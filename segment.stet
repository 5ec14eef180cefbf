// Interpolates between two points whose spacings aren't known exactly.
//
// Rounding capacities down isn't enough to stay under the engineer's line. If the line rises and a
// spacing is rounded down, the line moves left, and so up. So this assumes the worst: that a rising
// line is as far right as it could be, and a falling one as far left.
part proofs/segment

import ./exact { is_over_line, is_under_line, value, value_of_ticks }
import ./ticks { Scale, Span, Ticks }

// What's known of one of the engineer's points. The real capacity is at least this one, times
// its table's scale.
pub data Knot { spacing: Span, capacity: Ticks }

// Returns a load that's on or under the line, provided that the truck's spacing is really between
// those of the two points.
pub fn safe_load(left: Knot, right: Knot, truck: Span) -> Ticks {
  claim min(left.capacity, right.capacity) <= result <= max(left.capacity, right.capacity)

  if left.capacity <= right.capacity {
    climb(
      left.capacity,
      right.capacity,
      truck.low - left.spacing.high,
      right.spacing.high - truck.low,
    )
  } else {
    climb(
      right.capacity,
      left.capacity,
      right.spacing.low - truck.high,
      truck.high - left.spacing.low,
    )
  }
}

type Distance = Int where -(1 << 53) <= it <= 1 << 53

// Returns the height, rounded down, at a place on a slope that has `behind` between it and the
// bottom, and `ahead` between it and the top.
fn climb(bottom: Ticks, top: Ticks, behind: Distance, ahead: Distance) -> Ticks {
  require bottom <= top

  claim bottom <= result <= top
  claim if behind <= 0 { result == bottom }
  claim if behind > 0 and ahead > 0 { is_under_line(result, bottom, top, behind, ahead) }
  claim if behind > 0 and ahead > 0 { is_over_line(result + 1, bottom, top, behind, ahead) }
  claim if behind > 0 and ahead <= 0 { result == top }

  if behind <= 0 { return bottom }
  if ahead <= 0 { return top }
  bottom + ((top - bottom).mul_div(behind, behind + ahead, :floor) else never)
}

pub spec fn Knot.stands_for(self, spacing: F64, capacity: F64, scale: Scale) -> Bool {
  @spacing.encloses(spacing) and value_of_ticks(@capacity * scale) <= value(capacity)
}
