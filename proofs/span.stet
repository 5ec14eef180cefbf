// Why a span of spacings gets the lowest of their loads: it's given the lowest load of the segments
// that it touches, and each spacing's segments are among those.
part of ratings

proof fn span_load_is_lowest(packed: Table, span: Span, load: Load) {
  require span.low <= span.high, packed.covers(span)
  require value(load) == value_of_ticks(packed.lowest_load_throughout(span) * packed.scale)

  claim packed.is_lowest_in(load, span)

  prove every x: InRange {
    if span.encloses(x) { packed.allowed_load(x) is some(other) and load <= other }
  } by {
    no_spacing_is_lower(packed, span, load, x)
  }

  lowest = packed.lowest_load_throughout(span)
  at = range_list(0, packed.rows.size)
      .first_where(at => packed.touches(at, span) and lowest == packed.segment_load(at, span))
    else never

  tick = packed.lowest_tick(at, span)
  lowest_tick_is_low(packed, at, span)
  tick_is_a_spacing(packed, span, load, tick)
}

proof fn tick_is_a_spacing(packed: Table, span: Span, load: Load, tick: Ticks) {
  require packed.covers(span), span.low <= tick <= span.high
  require value(load) == value_of_ticks(packed.lowest_load_throughout(span) * packed.scale)
  require packed.lowest_load(Span { low: tick, high: tick }) <= packed.lowest_load_throughout(span)

  claim any x: InRange { span.encloses(x) and packed.allowed_load(x) == load }

  x = ticks.to_float(tick)
  order_is_kept(packed.first_spacing, x)
  order_is_kept(x, packed.last_spacing)
  truck = Span { low: tick, high: tick }
  prove ticks.around(x) == truck
  narrower_is_higher(packed, span, truck)
  other = packed.allowed_load(x) else never
  prove value(other) == value_of_ticks(packed.lowest_load(truck) * packed.scale)
  prove value(other) == value(load)
  order_is_kept(other, load)
  prove span.encloses(x) and other == load
}

proof fn no_spacing_is_lower(packed: Table, span: Span, load: Load, x: InRange) {
  require span.low <= span.high, packed.covers(span), span.encloses(x)
  require value(load) == value_of_ticks(packed.lowest_load_throughout(span) * packed.scale)

  claim packed.allowed_load(x) is some(other) and load <= other

  order_is_kept(packed.first_spacing, x)
  order_is_kept(x, packed.last_spacing)
  other = packed.allowed_load(x) else never
  narrower_is_higher(packed, span, ticks.around(x))
  order_is_kept(load, other)
}

proof fn narrower_is_higher(packed: Table, span: Span, truck: Span) {
  require packed.rows.size > 0, span.low <= truck.low <= truck.high <= span.high

  claim packed.lowest_load_throughout(span) <= packed.lowest_load(truck)

  lowest = packed.lowest_load(truck)
  at = range_list(0, packed.rows.size)
      .first_where(at => packed.is_tried(at, truck) and lowest == packed.segment_load(at, truck))
    else never

  rows_increase(packed, at, packed.last_segment(truck))
  prove packed.touches(at, span)
  wider_is_lower(packed.knot(at), packed.knot(min(at + 1, packed.rows.size - 1)), span, truck)
}

// Returns a spacing in the span that's as far down a segment's slope as any.
spec fn Table.lowest_tick(self, at: Size, span: Span) -> Ticks {
  require at < @rows.size

  (left, right) = (@knot(at), @knot(min(at + 1, @rows.size - 1)))
  bottom = if left.capacity <= right.capacity { left.spacing.low } else { right.spacing.low }
  max(span.low, min(bottom, span.high))
}

proof fn lowest_tick_is_low(packed: Table, at: Size, span: Span) {
  require at < packed.rows.size, span.low <= span.high, packed.touches(at, span)

  spec tick = packed.lowest_tick(at, span)
  spec truck = Span { low: tick, high: tick }
  claim packed.lowest_load(truck) <= packed.segment_load(at, span)

  next = min(at + 1, packed.rows.size - 1)
  rows_increase(packed, at, next)
  rows_increase(packed, next, min(next + 1, packed.rows.size - 1))
  if packed.touches(at, truck) {
    touched_segment_is_tried(packed, at, truck)
    prove packed.segment_load(at, truck) <= packed.segment_load(at, span)
  } else {
    // The slope falls to a point that's stored exactly, and that point starts the next segment.
    touched_segment_is_tried(packed, next, truck)
    prove packed.segment_load(next, truck) <= packed.knot(next).capacity
    prove packed.knot(next).capacity <= packed.segment_load(at, span)
  }
}

// `lowest_load` tries just the segments that the span touches, up to `last_segment`.
proof fn touched_segments_are_tried(packed: Table, span: Span) {
  require packed.rows.size > 0, span.low <= span.high

  spec (load, last) = (packed.lowest_load(span), packed.last_segment(span))
  claim any at in 0..packed.rows.size {
    packed.touches(at, span) and load == packed.segment_load(at, span)
  }

  claim every at in 0..=last {
    if packed.touches(at, span) { load <= packed.segment_load(at, span) }
  } by {
    touched_segment_is_tried(packed, at, span)
  }

  tried = range_list(0, packed.rows.size)
      .first_where(at => packed.is_tried(at, span) and load == packed.segment_load(at, span))
    else never
  rows_increase(packed, tried, last)
  prove packed.touches(tried, span)
}

proof fn touched_segment_is_tried(packed: Table, at: Size, span: Span) {
  require at < packed.rows.size, packed.touches(at, span)
  require at <= packed.last_segment(span) or packed.knot(at).spacing.low <= span.low

  claim packed.lowest_load(span) <= packed.segment_load(at, span)

  last = packed.last_segment(span)
  if last < at { rows_increase(packed, last + 1, at) }
  prove at <= last
  prove every later in at + 1..=last { packed.may_be_before(later, span) } by {
    rows_increase(packed, at + 1, later)
    ticks.steps_keep_order(packed.rows[at + 1].spacing, packed.rows[later].spacing)
  }
}
