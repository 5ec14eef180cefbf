// Why a packed table is well formed.
part of ratings

proof fn rounding_keeps_shape(points: [Point], rows: [Row]) {
  require is_valid(points), rows.size == points.size
  require every at, row in rows { row.is_rounded_from(points[at]) }

  claim every row in rows { row.is_well_formed() }
  claim every at in 1..rows.size {
    rows[at - 1].may_precede(rows[at], is_stored_exactly(points[at].spacing))
  } by {
    round_down_keeps_order(points[at - 1].spacing, points[at].spacing)
  }

  claim if points.size > 1 { points[0].spacing < points[points.size - 1].spacing }

  if points.size > 1 {
    spacings_increase(points, 1, points.size - 1)
    order_is_kept(points[1].spacing, points[points.size - 1].spacing)
  }
}
