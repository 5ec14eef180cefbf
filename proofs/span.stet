// Why a span of spacings gets the lowest of their loads: it's given the lowest load of the segments
// that it touches, and each spacing's segments are among those.
part of ratings

proof fn span_load_is_lowest(packed: Table, span: Span, load: Load) {
  require span.low <= span.high, packed.covers(span)
  require value(load) == value_of_ticks(packed.lowest_load_throughout(span) * packed.scale)

  claim packed.is_lowest_in(load, span)

  prove every x: InRange {
    if span.encloses(x) { packed.allowed_load(x) is some(other) and load <= other }
  } by {
    no_spacing_is_lower(packed, span, load, x)
  }

  lowest = packed.lowest_load_throughout(span)
  at = range_list(0, packed.rows.size)
      .first_where(at => packed.touches(at, span) and lowest == packed.segment_load(at, span))
    else never

  tick = packed.lowest_tick(at, span)
  lowest_tick_is_low(packed, at, span)
  tick_is_a_spacing(packed, span, load, tick)
}

proof fn tick_is_a_spacing(packed: Table, span: Span, load: Load, tick: Ticks) {
  require packed.covers(span), span.low <= tick <= span.high
  require value(load) == value_of_ticks(packed.lowest_load_throughout(span) * packed.scale)
  require packed.lowest_load(Span { low: tick, high: tick }) <= packed.lowest_load_throughout(span)

  claim any x: InRange { span.encloses(x) and packed.allowed_load(x) == load }

  x = ticks.to_float(tick)
  order_is_kept(packed.first_spacing, x)
  order_is_kept(x, packed.last_spacing)
  truck = Span { low: tick, high: tick }
  prove ticks.around(x) == truck
  narrower_is_higher(packed, span, truck)
  other = packed.allowed_load(x) else never
  prove value(other) == value_of_ticks(packed.lowest_load(truck) * packed.scale)
  order_is_kept(other, load)
  prove span.encloses(x) and other == load
}

proof fn no_spacing_is_lower(packed: Table, span: Span, load: Load, x: InRange) {
  require span.low <= span.high, packed.covers(span), span.encloses(x)
  require value(load) == value_of_ticks(packed.lowest_load_throughout(span) * packed.scale)

  claim packed.allowed_load(x) is some(other) and load <= other

  order_is_kept(packed.first_spacing, x)
  order_is_kept(x, packed.last_spacing)
  other = packed.allowed_load(x) else never
  truck = ticks.around(x)
  narrower_is_higher(packed, span, truck)
  prove value(other) == value_of_ticks(packed.lowest_load(truck) * packed.scale)
  scaled_loads_keep_order(
    load,
    other,
    packed.lowest_load_throughout(span),
    packed.lowest_load(truck),
    packed.scale,
  )
}

// This is a lemma of its own, or else the search is too long in an importer.
proof fn scaled_loads_keep_order(a: Load, b: Load, a_ticks: Int, b_ticks: Int, scale: Scale) {
  require value(a) == value_of_ticks(a_ticks * scale), value(b) == value_of_ticks(b_ticks * scale)
  require a_ticks <= b_ticks

  claim a <= b

  order_is_kept(a, b)
}

proof fn narrower_is_higher(packed: Table, span: Span, truck: Span) {
  require packed.rows.size > 0, span.low <= truck.low <= truck.high <= span.high

  claim packed.lowest_load_throughout(span) <= packed.lowest_load(truck)

  at = packed.lowest_segment(truck)
  rows_increase(packed, at, packed.last_segment(truck))
  prove packed.touches(at, span)
  segment_is_higher(packed, at, span, truck)
}

proof fn segment_is_higher(packed: Table, at: Size, span: Span, truck: Span) {
  require at < packed.rows.size, span.low <= truck.low, truck.high <= span.high

  claim packed.segment_load(at, span) <= packed.segment_load(at, truck)

  wider_is_lower(packed.knot(at), packed.knot(min(at + 1, packed.rows.size - 1)), span, truck)
}

// Returns the segment that a lookup's load comes from.
spec fn Table.lowest_segment(self, truck: Span) -> Size {
  opaque

  require @rows.size > 0

  claim result <= @last_segment(truck) and @is_tried(result, truck)
  claim @lowest_load(truck) == @segment_load(result, truck)

  lowest = @lowest_load(truck)
  range_list(0, @rows.size)
      .first_where(at => @is_tried(at, truck) and lowest == @segment_load(at, truck))
    else never
}

// Returns a spacing in the span that's as far down a segment's slope as any.
spec fn Table.lowest_tick(self, at: Size, span: Span) -> Ticks {
  require at < @rows.size

  (left, right) = (@knot(at), @knot(min(at + 1, @rows.size - 1)))
  bottom = if left.capacity <= right.capacity { left.spacing.low } else { right.spacing.low }
  max(span.low, min(bottom, span.high))
}

proof fn lowest_tick_is_low(packed: Table, at: Size, span: Span) {
  require at < packed.rows.size, span.low <= span.high, packed.touches(at, span)

  spec tick = packed.lowest_tick(at, span)
  spec truck = Span { low: tick, high: tick }
  claim packed.lowest_load(truck) <= packed.segment_load(at, span)

  next = min(at + 1, packed.rows.size - 1)
  rows_increase(packed, at, next)
  rows_increase(packed, next, min(next + 1, packed.rows.size - 1))
  if packed.touches(at, truck) {
    touched_segment_is_tried(packed, at, truck)
    prove packed.segment_load(at, truck) <= packed.segment_load(at, span)
  } else {
    // The slope falls to a point that's stored exactly, and that point starts the next segment.
    touched_segment_is_tried(packed, next, truck)
    prove packed.segment_load(next, truck) <= packed.knot(next).capacity
  }
}

// `lowest_load` tries just the segments that the span touches, up to `last_segment`.
proof fn touched_segments_are_tried(packed: Table, span: Span) {
  require packed.rows.size > 0, span.low <= span.high

  spec (load, last) = (packed.lowest_load(span), packed.last_segment(span))
  claim any at in 0..packed.rows.size {
    packed.touches(at, span) and load == packed.segment_load(at, span)
  }

  claim every at in 0..=last {
    if packed.touches(at, span) { load <= packed.segment_load(at, span) }
  } by {
    touched_segment_is_tried(packed, at, span)
  }

  tried = packed.lowest_segment(span)
  rows_increase(packed, tried, last)
}

proof fn touched_segment_is_tried(packed: Table, at: Size, span: Span) {
  require at < packed.rows.size, packed.touches(at, span)
  require at <= packed.last_segment(span) or packed.knot(at).spacing.low <= span.low

  claim packed.lowest_load(span) <= packed.segment_load(at, span)

  last = packed.last_segment(span)
  if last < at { rows_increase(packed, last + 1, at) }
  prove every later in at + 1..=last { packed.may_be_before(later, span) } by {
    rows_increase(packed, at + 1, later)
    ticks.resolutions_keep_order(packed.rows[at + 1].spacing, packed.rows[later].spacing)
  }
}
