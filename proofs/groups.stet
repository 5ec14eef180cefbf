// Why each group's figures are safe, and no further off than they may be.
part of ratings

pub proof fn passed_group_is_legal(
  set: RatingSet,
  axle_limit: F64,
  gross_limit: F64,
  tables: [AxleTable],
  weights: [F64],
  gaps: [F64],
  group: Group,
  step: Step?,
) {
  require set.is_packed_from(axle_limit, gross_limit, tables), is_well_read(weights, gaps)
  require set.check(weights, gaps, step) is :pass(_), group.is_on(weights)

  spec (loads, within) = (group.weights_in(weights), group.gaps_in(gaps))
  claim is_legal(loads, within, axle_limit, gross_limit, tables)

  :pass(named) = set.check(weights, gaps, step) else never
  :rated(rated) = set.assess(weights, gaps, group, step) else never
  overload_has_sign(named)
  prove named.outranks(rated)
  overload_has_sign(rated)  // Without this, the search is too long in an importer.
  rating_is_fair(set, weights, gaps, group, step)
  prove total(loads) <= value(rated.allowed) <= value(set.gross_limit)
  order_is_kept(set.gross_limit, gross_limit)
  if group.axles == 1 {
    order_is_kept(set.axle_limit, axle_limit)
  } else {
    packed = set.tables[group.axles - 2]
    rating = packed.allowed_for(within) else never
    order_is_kept(rating, set.gross_limit)
    prove total(loads) <= value(rating)
    at = tables.find_where(given => given.axles == group.axles) else never
    sum_of_gaps_is_safe(packed, tables[at].points, within, rating, total(loads))
  }
}

proof fn sum_of_gaps_is_safe(
  packed: Table,
  points: [Point],
  gaps: [F64],
  rating: Load,
  weight: Int,
) {
  require packed.is_packed_from(points), 1 <= gaps.size < most_axles
  require every gap in gaps { 0.0 < gap <= largest_half }
  require identical(packed.allowed_for(gaps), some(rating)), weight <= value(rating)

  claim is_within_table(weight, points, total(gaps))

  if gaps.size == 1 {
    bracket_is_safe(packed, points, weight, gaps[0], gaps[0], total(gaps))
  } else {
    span = ticks.add_up(gaps)
    prove packed.covers(span) and packed.is_lowest_in(rating, span)
    (shortest, longest) = (ticks.to_float(span.low), ticks.to_float(span.high))
    span_is_allowed(packed, span, rating, weight)
    bracket_is_safe(packed, points, weight, shortest, longest, total(gaps))
  }
}

// Whether a lookup allows a weight at every spacing from `shortest` to `longest`.
spec fn Table.allows(self, weight: Int, shortest: F64, longest: F64) -> Bool {
  opaque

  shortest <= longest and every x: F64 {
    if shortest <= x <= longest { @allowed_load(x) is some(load) and weight <= value(load) }
  }
}

proof fn span_is_allowed(packed: Table, span: Span, rating: Load, weight: Int) {
  require span.low <= span.high, packed.covers(span), packed.is_lowest_in(rating, span)
  require weight <= value(rating)

  spec (shortest, longest) = (ticks.to_float(span.low), ticks.to_float(span.high))
  claim packed.allows(weight, shortest, longest)

  order_is_kept(shortest, longest)
  order_is_kept(packed.first_spacing, shortest)
  order_is_kept(longest, packed.last_spacing)
  prove every x: F64 {
    if shortest <= x <= longest {
      packed.allowed_load(x) is some(load) and weight <= value(load)
    }
  } by {
    order_is_kept(shortest, x)
    order_is_kept(x, longest)
    prove -largest_half <= x <= largest_half and span.encloses(x)
    if packed.allowed_load(x) is some(load) { order_is_kept(rating, load) }
  }
}

// An exact sum may be no float at all. But on its segment of the engineer's line, there's a float
// at or below it and one at or above it where the weight is allowed, and the line is straight.
proof fn bracket_is_safe(
  packed: Table,
  points: [Point],
  weight: Int,
  shortest: F64,
  longest: F64,
  spacing: Int,
) {
  require packed.is_packed_from(points), packed.allows(weight, shortest, longest)
  require value(shortest) <= spacing <= value(longest)

  claim is_within_table(weight, points, spacing)

  prove packed.allowed_load(shortest) is not none and packed.allowed_load(longest) is not none

  order_is_kept(points[0].spacing, shortest)
  order_is_kept(longest, points[points.size - 1].spacing)
  prove every at in 0..points.size { is_within_segment(weight, points, at, spacing) } by {
    segment_is_bracketed(packed, points, weight, shortest, longest, spacing, at)
  }
}

proof fn segment_is_bracketed(
  packed: Table,
  points: [Point],
  weight: Int,
  shortest: InRange,
  longest: InRange,
  spacing: Int,
  at: Size,
) {
  require packed.is_packed_from(points), packed.allows(weight, shortest, longest), at < points.size
  require value(shortest) <= spacing <= value(longest)

  claim is_within_segment(weight, points, at, spacing)

  (left, right) = (points[at], points[min(at + 1, points.size - 1)])
  (x0, x1) = (value(left.spacing), value(right.spacing))
  if spacing == x0 {
    point_is_allowed(packed, points, weight, shortest, longest, at)
  } else if x0 < spacing < x1 {
    from = if value(shortest) < x0 { left.spacing } else { shortest }
    to = if value(longest) > x1 { right.spacing } else { longest }
    place_is_allowed(packed, points, weight, shortest, longest, at, from)
    place_is_allowed(packed, points, weight, shortest, longest, at, to)
    line_is_straight(
      weight,
      value(left.capacity),
      value(right.capacity),
      x0,
      x1,
      value(from),
      spacing,
      value(to),
    )
  }
}

proof fn point_is_allowed(
  packed: Table,
  points: [Point],
  weight: Int,
  shortest: InRange,
  longest: InRange,
  at: Size,
) {
  require packed.is_packed_from(points), packed.allows(weight, shortest, longest), at < points.size
  require value(shortest) <= value(points[at].spacing) <= value(longest)

  claim weight <= value(points[at].capacity)

  x = points[at].spacing
  order_is_kept(shortest, x)
  order_is_kept(x, longest)
  load = packed.allowed_load(x) else never
  lookup_is_safe(packed, points, at, x, none)
  order_is_kept(load, points[at].capacity)
}

proof fn place_is_allowed(
  packed: Table,
  points: [Point],
  weight: Int,
  shortest: InRange,
  longest: InRange,
  at: Size,
  x: InRange,
) {
  require packed.is_packed_from(points),
    packed.allows(weight, shortest, longest),
    at + 1 < points.size

  spec (left, right) = (points[at], points[at + 1])
  spec (behind, ahead) = (value(x) - value(left.spacing), value(right.spacing) - value(x))

  require value(shortest) <= value(x) <= value(longest), behind >= 0, ahead >= 0

  claim is_under_line(weight, value(left.capacity), value(right.capacity), behind, ahead)

  if behind == 0 {
    point_is_allowed(packed, points, weight, shortest, longest, at)
  } else if ahead == 0 {
    point_is_allowed(packed, points, weight, shortest, longest, at + 1)
  } else {
    order_is_kept(shortest, x)
    order_is_kept(x, longest)
    order_is_kept(left.spacing, x)
    order_is_kept(x, right.spacing)
    prove packed.allowed_load(x) is some(found) and weight <= value(found)
    lookup_is_safe(packed, points, at, x, none)
  }
}

proof fn line_is_straight(
  load: Int,
  y0: Int,
  y1: Int,
  x0: Int,
  x1: Int,
  from: Int,
  x: Int,
  to: Int,
) {
  require from <= x <= to
  require is_under_line(load, y0, y1, from - x0, x1 - from),
    is_under_line(load, y0, y1, to - x0, x1 - to)

  claim is_under_line(load, y0, y1, x - x0, x1 - x)
}

proof fn rating_is_fair(set: RatingSet, weights: [F64], gaps: [F64], group: Group, step: Step?) {
  require is_well_read(weights, gaps), group.is_on(weights)

  spec (loads, within) = (group.weights_in(weights), group.gaps_in(gaps))
  claim set.is_fair(set.assess(weights, gaps, group, step), loads, within, step)

  if group.axles == 1 {
    order_is_kept(set.axle_limit, set.gross_limit)
    return
  }

  if group.axles > most_axles { return }
  order_is_kept(ticks.to_float(ticks.add_up(loads).high), set.capped(set.gross_limit, step))
  if set.tables.get(group.axles - 2) is some(packed) {
    spacing_is_fair(packed, within)
    if packed.allowed_for(within) is some(rating) {
      order_is_kept(rating, set.gross_limit)
      :rated(rated) = set.assess(weights, gaps, group, step) else never
      prove total(loads) <= value(rated.weight) <= total(loads) + leeway(loads)
      prove value(rated.allowed) == in_steps(min(value(rating), value(set.gross_limit)), step)
    }
  }
}

proof fn spacing_is_fair(packed: Table, gaps: [F64]) {
  require 1 <= gaps.size < most_axles, every gap in gaps { 0.0 < gap <= largest_half }

  claim any spacing: F64 {
    may_be_sum(spacing, gaps) and packed.gives(spacing, packed.allowed_for(gaps))
  }

  if gaps.size == 1 {
    prove total(gaps) == value(gaps[0])
    prove may_be_sum(gaps[0], gaps) and packed.gives(gaps[0], packed.allowed_for(gaps))
    return
  }

  span = ticks.add_up(gaps)
  if packed.allowed_for(gaps) is some(rating) {
    prove packed.is_lowest_in(rating, span)
    prove every x: InRange {
      if span.encloses(x) and packed.allowed_load(x) == rating {
        may_be_sum(x, gaps) and packed.gives(x, rating)
      }
    } by {
      if packed.allowed_load(x) is some(load) { order_is_kept(load, rating) }
    }
  } else {
    (shortest, longest) = (ticks.to_float(span.low), ticks.to_float(span.high))
    order_is_kept(shortest, packed.first_spacing)
    order_is_kept(packed.last_spacing, longest)
    prove may_be_sum(shortest, gaps) and may_be_sum(longest, gaps)
    prove packed.gives(shortest, none) or packed.gives(longest, none)
  }
}

spec fn Table.gives(self, spacing: F64, rating: Load?) -> Bool {
  match @allowed_load(spacing) {
    some(load) => rating is some(found) and value(found) == value(load)
    none => rating is none
  }
}

// Whatever the tables are, a group of up to 20 axles that's above the gross limit makes its truck
// overweight.
pub proof fn heavy_group_is_overweight(
  set: RatingSet,
  weights: [F64],
  gaps: [F64],
  group: Group,
  step: Step?,
) {
  require is_well_read(weights, gaps), group.is_on(weights), group.axles <= 20
  require weigh_more_than(group.weights_in(weights), set.gross_limit)

  claim set.check(weights, gaps, step) is :overweight(_)

  verdict = set.check(weights, gaps, step)
  if verdict is :overweight(_) { return }
  found = set.assess(weights, gaps, group, step)
  rating_is_fair(set, weights, gaps, group, step)
  fair_rating_is_over(set, found, group.weights_in(weights), group.gaps_in(gaps), step)
  if verdict is :pass(named) { overload_has_sign(named) }
}

proof fn fair_rating_is_over(
  set: RatingSet,
  found: Finding,
  weights: [F64],
  gaps: [F64],
  step: Step?,
) {
  require set.is_fair(found, weights, gaps, step)
  require weights.size <= 20, weigh_more_than(weights, set.gross_limit)

  claim found.figures() is some(figures) and figures.overload() > 0
}

pub proof fn clear_truck_passes(set: RatingSet, weights: [F64], gaps: [F64], step: Step?) {
  claim if set.clears(weights, gaps, step) { set.check(weights, gaps, step) is :pass(_) }

  if not set.clears(weights, gaps, step) { return }
  verdict = set.check(weights, gaps, step)
  if verdict is :overweight(named) { clear_group_is_within(set, weights, gaps, named.group, step) }

  // A clear group has a rating too.
  if verdict is :no_rating(group) { clear_group_is_within(set, weights, gaps, group, step) }
}

proof fn clear_group_is_within(
  set: RatingSet,
  weights: [F64],
  gaps: [F64],
  group: Group,
  step: Step?,
) {
  require is_well_read(weights, gaps), group.is_on(weights)
  require set.is_clear(group.weights_in(weights), group.gaps_in(gaps), step)

  spec found = set.assess(weights, gaps, group, step)
  claim found is :rated(rated) and rated.weight <= rated.allowed

  rating_is_fair(set, weights, gaps, group, step)
  fair_rating_is_within(set, found, group.weights_in(weights), group.gaps_in(gaps), step)
}

proof fn fair_rating_is_within(
  set: RatingSet,
  found: Finding,
  weights: [F64],
  gaps: [F64],
  step: Step?,
) {
  require set.is_clear(weights, gaps, step), set.is_fair(found, weights, gaps, step)

  claim found is :rated(rated) and rated.weight <= rated.allowed

  if found is :rated(rated) { order_is_kept(rated.weight, rated.allowed) }
}
