// Why a lookup is under the engineer's line: it tries the segment that the truck is really on, and
// that segment's load is safe.
part of ratings

// The spacing is on the segment that starts at the point `at`.
pub proof fn lookup_is_safe(packed: Table, points: [Point], at: Size, spacing: F64, step: Step?) {
  require packed.is_packed_from(points), at < points.size
  require spacing == points[at].spacing
    or (at + 1 < points.size and points[at].spacing < spacing < points[at + 1].spacing)

  claim if packed.allowed_load(spacing, step) is some(load) {
    if spacing == points[at].spacing {
      load <= points[at].capacity
    } else {
      is_permitted(load, points[at], points[at + 1], spacing)
    }
  }

  load = packed.allowed_load(spacing, step) else return
  truck = ticks.around(spacing)
  if at + 1 < points.size { spacings_increase(points, at, at + 1) }

  segment_is_tried(packed, points, at, spacing)
  load_is_bounded(packed, spacing, step, packed.segment_load(at, truck))
  knot_is_true(packed, points, at)
  order_is_kept(load, points[at].capacity)
  if at + 1 < points.size {
    (left, right) = (points[at], points[at + 1])
    load_is_safe(
      packed.knot(at),
      packed.knot(at + 1),
      truck,
      left.spacing,
      left.capacity,
      right.spacing,
      right.capacity,
      spacing,
      packed.scale,
    )
    lowering_is_safe(
      value(load),
      value_of_ticks(safe_load(packed.knot(at), packed.knot(at + 1), truck) * packed.scale),
      value(left.capacity),
      value(right.capacity),
      value(spacing) - value(left.spacing),
      value(right.spacing) - value(spacing),
    )
  }
}

// This is a lemma of its own, or else the search is too long in an importer.
proof fn load_is_bounded(packed: Table, spacing: InRange, step: Step?, bound: Ticks) {
  require packed.rows.size > 0, packed.lowest_load(ticks.around(spacing)) <= bound

  claim if packed.allowed_load(spacing, step) is some(load) {
    value(load) <= value_of_ticks(bound * packed.scale)
  }
}

proof fn lowering_is_safe(lower: Int, load: Int, start: Int, end: Int, behind: Int, ahead: Int) {
  require lower <= load, behind >= 0, ahead > 0, is_under_line(load, start, end, behind, ahead)

  claim is_under_line(lower, start, end, behind, ahead)
  claim if behind == 0 { lower <= start }
}

// The segment that the truck is really on is among those that a lookup tries.
proof fn segment_is_tried(packed: Table, points: [Point], at: Size, spacing: InRange) {
  require packed.is_packed_from(points), at < points.size
  require value(points[at].spacing) <= value(spacing)
  require at + 1 == points.size or value(spacing) < value(points[at + 1].spacing)

  spec truck = ticks.around(spacing)
  claim packed.lowest_load(truck) <= packed.segment_load(at, truck)

  last = packed.last_segment(truck)
  if last < at {
    knot_is_true(packed, points, last + 1)
    spacings_increase(points, last + 1, at)
  }

  prove at <= last
  prove every later in at + 1..=last { packed.may_be_before(later, truck) } by {
    knot_is_true(packed, points, later)
    spacings_increase(points, at + 1, later)
  }
}

proof fn knot_is_true(packed: Table, points: [Point], at: Size) {
  require packed.is_packed_from(points), at < points.size

  claim packed.knot(at).stands_for(points[at].spacing, points[at].capacity, packed.scale)
}

proof fn spacings_increase(points: [Point], from: Size, to: Size) {
  require is_valid(points), from <= to < points.size

  claim value(points[from].spacing) <= value(points[to].spacing)

  if from < to {
    spacings_increase(points, from, to - 1)
    order_is_kept(points[to - 1].spacing, points[to].spacing)
  }
}
