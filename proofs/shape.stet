// Why a packed table is well formed.
part of ratings

// This claims all that `Table` asks. Left to `pack`, the search is too long in an importer.
proof fn rounding_keeps_shape(
  points: [Point],
  rows: [Row],
  first: InRange,
  last: InRange,
  is_exact: Bool,
  scale: Scale,
) {
  require is_valid(points), rows.size == points.size, points.size <= Size.max_items()
  require scale == scale_of(points)
  require every at, row in rows { row.is_rounded_from(points[at], scale) }
  require identical(first, points.first()?.spacing else 0.0)
  require identical(last, points.last()?.spacing else 0.0)
  require is_exact == every point in points { is_stored_exactly(point.spacing) }

  claim is_well_formed(rows, first, last, is_exact, scale)

  prove every at, row in rows { row.is_well_formed(scale) } by {
    rounded_row_is_well_formed(row, points[at], scale)
  }

  prove every at in 1..rows.size {
    rows[at - 1].may_precede(rows[at], is_stored_exactly(points[at].spacing))
  } by {
    round_down_keeps_order(points[at - 1].spacing, points[at].spacing)
  }

  prove are_in_order(rows, is_exact)

  scale_is_needed(points, rows, scale)

  if points.size > 1 {
    spacings_increase(points, 1, points.size - 1)
    order_is_kept(points[1].spacing, points[points.size - 1].spacing)
  }
}

proof fn scale_is_needed(points: [Point], rows: [Row], scale: Scale) {
  require is_valid(points), rows.size == points.size, points.size <= Size.max_items()
  require scale == scale_of(points)
  require every at, row in rows { row.is_rounded_from(points[at], scale) }

  claim is_scale_needed(rows, scale)

  at = points.find_where(point => point.capacity > 65_504.0) else return
  ticks.large_figure_stays_large(points[at].capacity)
}

proof fn rounded_row_is_well_formed(row: Row, point: Point, scale: Scale) {
  require -65_504.0 <= point.spacing <= 65_504.0, 0.0 <= point.capacity <= 10_000_000.0
  require scale == 256 or point.capacity <= 65_504.0, row.is_rounded_from(point, scale)

  claim row.is_well_formed(scale)

  prove row.scaled_capacity(scale) <= largest_figure_ticks
  prove row.capacity.bits() <= 0x7bff
}
