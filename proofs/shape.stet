// Why a packed table is well formed.
part of ratings

// This claims all that `Table` asks. Left to `pack`, the search is too long in an importer.
proof fn rounding_keeps_shape(
  points: [Point],
  rows: [Row],
  first: InRange,
  last: InRange,
  is_exact: Bool,
) {
  require is_valid(points), rows.size == points.size, points.size <= Size.max_items()
  require every at, row in rows { row.is_rounded_from(points[at]) }
  require identical(first, points.first()?.spacing else 0.0)
  require identical(last, points.last()?.spacing else 0.0)
  require is_exact == every point in points { is_stored_exactly(point.spacing) }

  claim is_well_formed(rows, first, last, is_exact)

  prove every at, row in rows { row.is_well_formed() } by {
    rounded_row_is_well_formed(row, points[at])
  }

  prove every at in 1..rows.size {
    rows[at - 1].may_precede(rows[at], is_stored_exactly(points[at].spacing))
  } by {
    round_down_keeps_order(points[at - 1].spacing, points[at].spacing)
  }

  prove are_in_order(rows, is_exact)

  if points.size > 1 {
    spacings_increase(points, 1, points.size - 1)
    order_is_kept(points[1].spacing, points[points.size - 1].spacing)
  }
}

proof fn rounded_row_is_well_formed(row: Row, point: Point) {
  require -65_504.0 <= point.spacing <= 65_504.0, point.capacity.is_finite(), point.capacity >= 0.0
  require row.is_rounded_from(point)

  claim row.is_well_formed()
}
