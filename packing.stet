// Checks the engineer's points, and rounds them down into a table.
part of ratings

// Why a table was rejected. A case with a number has the index of the first point that's at fault.
pub type Rejection =
  | spacing_out_of_range(Int)
  | spacing_not_increasing(Int)
  | capacity_not_finite(Int)
  | capacity_negative(Int)
  | capacity_too_large(Int)
  | id_size_out_of_range

Rejection is Shown {
  fn text(self) -> Text {
    match self {
      :spacing_out_of_range(at) => "the spacing at index {at} isn't a number from -65504 to 65504"
      :spacing_not_increasing(at) => "the spacing at index {at} isn't more than the one before it"
      :capacity_not_finite(at) => "the capacity at index {at} isn't finite"
      :capacity_negative(at) => "the capacity at index {at} is negative"
      :capacity_too_large(at) => "the capacity at index {at} is more than 10000000"
      :id_size_out_of_range => "the bridge's id isn't from 1 to 32 bytes long"
    }
  }
}

// Packs one bridge's points into 4 bytes each.
pub fn pack(id: Str, points: [Point]) -> Table fails Rejection {
  claim succeeds == (is_valid_id(id) and is_valid(points))
  claim if succeeds { result.bridge_id == id and result.is_packed_from(points) }
  claim if fails Rejection(reason) { reason.is_true_of(id, points) }
  claim never panics
  claim terminates

  check_points(points)
  pack_checked(BridgeId.of(id) else fail :id_size_out_of_range, points)
}

fn pack_checked(id: BridgeId, points: [Point]) -> Table {
  proved require is_valid(points)

  claim result.bridge_id == id and result.is_packed_from(points)

  scale: Scale = if points.any(point => point.capacity > largest_half) { large_scale } else { 1 }
  rows = points.map(point => to_row(point, scale))
  first_spacing: InRange = points.first()?.spacing else 0.0  // An empty table's ends are 0.
  last_spacing: InRange = points.last()?.spacing else 0.0
  are_spacings_exact = points.all(point => is_stored_exactly(point.spacing))
  proof rounding_keeps_shape(points, rows, first_spacing, last_spacing, are_spacings_exact, scale)
  Table { bridge_id: id, rows, first_spacing, last_spacing, are_spacings_exact, scale }
}

fn check_points(points: [Point]) fails Rejection {
  claim succeeds == is_valid(points)
  claim if fails Rejection(reason) { reason.names_first_fault(points) }

  for at, point in points {
    if not (-largest_half <= point.spacing <= largest_half) { fail :spacing_out_of_range(at) }
    if at > 0 and point.spacing <= points[at - 1].spacing { fail :spacing_not_increasing(at) }
    if not point.capacity.is_finite() { fail :capacity_not_finite(at) }
    if point.capacity < 0.0 { fail :capacity_negative(at) }
    if point.capacity > largest_figure { fail :capacity_too_large(at) }
  }
}

fn to_row(point: Point, scale: Scale) -> Row {
  require -largest_half <= point.spacing <= largest_half, 0.0 <= point.capacity <= largest_figure
  require scale == large_scale or point.capacity <= largest_half

  claim result.is_rounded_from(point, scale)

  proof order_is_kept(0.0, point.capacity)
  Row { spacing: round_down(point.spacing), capacity: round_down(point.capacity, scale) }
}

fn is_stored_exactly(x: InRange) -> Bool {
  claim result == (value(x) == value_of_ticks(ticks.from_half(round_down(x))))

  ticks.from_half(round_down(x)) == ticks.around(x).high
}
