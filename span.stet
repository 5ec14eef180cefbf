// Looks up a span of spacings. Only a truck needs this, when the sum of its gaps isn't exact.
part of ratings

// Returns the lowest load that `allowed_load` gives anywhere in a span of spacings, or none if any
// of them is outside the table. Trying just the span's ends would miss a dip between them.
fn Table.allowed_throughout(self, span: Span) -> Load? {
  require span.low <= span.high

  claim never panics
  claim terminates
  claim (result is not none) == @covers(span)
  claim if result is some(load) { is_whole_ticks(load) and @is_lowest_in(load, span) }

  (shortest, longest) = (ticks.to_float(span.low), ticks.to_float(span.high))
  proof order_is_kept(shortest, @first_spacing)
  proof order_is_kept(@last_spacing, longest)
  if @rows.is_empty() or shortest < @first_spacing or longest > @last_spacing { return none }

  load = to_load(@lowest_load_throughout(span) * @scale)
  proof span_load_is_lowest(self, span, load)
  load
}

fn Table.lowest_load_throughout(self, span: Span) -> Ticks {
  require @rows.size > 0, span.low <= span.high

  claim 0 <= result * @scale <= largest_figure_ticks
  claim any at in 0..@rows.size { @touches(at, span) and result == @segment_load(at, span) }
  claim every at in 0..@rows.size {
    if @touches(at, span) { result <= @segment_load(at, span) }
  }

  // `lowest_load` stops at the last segment that the shortest spacing may be on.
  var load = @lowest_load(span)
  proof touched_segments_are_tried(self, span)
  for at in @last_segment(span) + 1..@rows.size {
    // The load is safe for every segment so far that the span touches.
    invariant every seen in 0..at {
      if @touches(seen, span) { load <= @segment_load(seen, span) }
    }

    prove every later in at..@rows.size { @knot(at).spacing.low <= @knot(later).spacing.low } by {
      rows_increase(self, at, later)
    }

    if @knot(at).spacing.low > span.high { break }
    proof rows_increase(self, @last_segment(span) + 1, min(at + 1, @rows.size - 1))
    load = min(load, @segment_load(at, span))
  }

  load
}
