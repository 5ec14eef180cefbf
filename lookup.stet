// Looks up the load that a table allows at one spacing.
part of ratings

// Returns the load that's allowed at a spacing, or none if that's outside the table or is a NaN.
// With a step, it's rounded down to a whole multiple of that.
pub fn Table.allowed_load(self, spacing: F64, step: Step? = none) -> F64? {
  claim never allocates
  claim never frees
  claim never panics
  claim terminates
  claim (result is not none) == (@rows.size > 0 and @first_spacing <= spacing <= @last_spacing)
  claim if result is some(load) { 0.0 <= load <= 10_000_000.0 and is_whole_ticks(load) }

  if @rows.is_empty() or not (@first_spacing <= spacing <= @last_spacing) { return none }

  // Scaling comes last, since interpolating between larger numbers takes a slower division.
  round_to_step(to_load(@lowest_load(ticks.around(spacing)) * @scale), step)
}

// Returns the lowest load of all the segments that the truck may be on. That's just one, unless
// it's so near a rounded point that it could be on either side of it. Like the rows' capacities,
// the load is divided by the table's scale.
fn Table.lowest_load(self, truck: Span) -> Ticks {
  require @rows.size > 0

  spec last = @last_segment(truck)
  claim 0 <= result * @scale <= largest_figure_ticks
  claim any at in 0..=last { @is_tried(at, truck) and result == @segment_load(at, truck) }
  claim every at in 0..=last {
    if every later in at + 1..=last { @may_be_before(later, truck) } {
      result <= @segment_load(at, truck)
    }
  }

  var at = @last_segment(truck)
  var load = @segment_load(at, truck)
  while at > 0 and @may_be_before(at, truck) {
    // The load is safe for every segment that was tried.
    invariant 0 <= at <= last and every seen in at..=last { load <= @segment_load(seen, truck) }

    // The load is that of a segment that was tried, and never anything lower.
    invariant any seen in 0..=last {
      @is_tried(seen, truck) and load == @segment_load(seen, truck)
    }

    at -= 1
    load = min(load, @segment_load(at, truck))
  }

  load
}

// Returns the last segment that the truck may be on.
fn Table.last_segment(self, truck: Span) -> Size {
  require @rows.size > 0

  claim result < @rows.size
  claim result == 0 or @knot(result).spacing.low <= truck.low
  claim result == @rows.size - 1 or truck.low < @knot(result + 1).spacing.low

  @rows[1..].partition_point(row => ticks.from_half(row.spacing) <= truck.low)
}

// Whether the truck's spacing may be less than that of a point.
fn Table.may_be_before(self, at: Size, truck: Span) -> Bool {
  require at < @rows.size

  truck.low < @knot(at).spacing.high
}

// A segment runs from a point to the next one. The last point is a segment by itself.
fn Table.segment_load(self, at: Size, truck: Span) -> Ticks {
  require at < @rows.size

  claim 0 <= result * @scale <= largest_figure_ticks

  safe_load(@knot(at), @knot(min(at + 1, @rows.size - 1)), truck)
}

fn Table.knot(self, at: Size) -> Knot {
  require at < @rows.size

  row = @rows[at]
  low = ticks.from_half(row.spacing)
  high = if @are_spacings_exact { low } else { low + ticks.resolution(row.spacing) }
  Knot { spacing: Span { low, high }, capacity: ticks.from_half(row.capacity) }
}
