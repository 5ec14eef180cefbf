// What every packed table has in common. A checksum only shows that bytes haven't changed since
// they were written, so a table that's read has to pass this too.
part of ratings

fn is_well_formed(
  rows: [Row],
  first: InRange,
  last: InRange,
  is_exact: Bool,
  scale: Scale,
) -> Bool {
  rows.all(row => row.is_well_formed(scale))
    and is_scale_needed(rows, scale)
    and are_in_order(rows, is_exact)
    and do_ends_match(rows, first, last, is_exact)
}

// Both numbers are finite, and the capacity isn't negative or too large. Rounding never gives -0.
fn Row.is_well_formed(self, scale: Scale) -> Bool {
  (@spacing.bits() is 0..=0x7bff | 0x8001..=0xfbff)
    and @capacity.bits() <= 0x7bff
    and @scaled_capacity(scale) <= largest_figure_ticks
}

// A table is only scaled for a capacity above 65,504, which can round down to just that.
fn is_scale_needed(rows: [Row], scale: Scale) -> Bool {
  scale == 1 or rows.any(row => row.scaled_capacity(scale) >= largest_half_ticks)
}

// Two rows can only have the same spacing if one of them was rounded.
fn are_in_order(rows: [Row], is_exact: Bool) -> Bool {
  claim result == every at in 1..rows.size { rows[at - 1].may_precede(rows[at], is_exact) }

  for at in 1..rows.size {
    if not rows[at - 1].may_precede(rows[at], is_exact) { return false }
  }

  true
}

fn Row.may_precede(self, next: Row, is_next_exact: Bool) -> Bool {
  gap = ticks.from_half(next.spacing) - ticks.from_half(@spacing)
  if is_next_exact { gap > 0 } else { gap >= 0 }
}

// The ends round to the first and last rows, and agree with `is_exact`.
fn do_ends_match(rows: [Row], first: InRange, last: InRange, is_exact: Bool) -> Bool {
  if rows.is_empty() { return first.bits() == 0 and last.bits() == 0 and is_exact }

  final = rows.size - 1
  if round_down(first).bits() != rows[0].spacing.bits() { return false }
  if round_down(last).bits() != rows[final].spacing.bits() { return false }

  // If the ends are exact, only a row between them can make the table inexact.
  are_ends_exact = is_stored_exactly(first) and is_stored_exactly(last)
  if is_exact and not are_ends_exact { return false }
  if not is_exact and are_ends_exact and rows.size <= 2 { return false }

  if rows.size == 1 { return first.bits() == last.bits() }
  first < last and rows[final - 1].may_precede(rows[final], is_stored_exactly(last))
}

// These two say what the test above rules out, in terms of the calls that a user makes. They hold
// for every table, and so for any bytes that a unit accepts, whoever wrote them.

// Capacities are finite and not negative, and spacings are finite and in order.
pub proof fn rows_are_sound(bridge: Table, at: Size) {
  claim if bridge.stored_point(at) is some(point) {
    0.0 <= point.capacity <= 10_000_000.0
      and -65_504.0 <= point.spacing <= 65_504.0
      and if bridge.stored_point(at + 1) is some(next) { point.spacing <= next.spacing }
  }

  point = bridge.stored_point(at) else return
  prove bridge.rows[at].is_well_formed(bridge.scale)
  prove 0 <= bridge.rows[at].scaled_capacity(bridge.scale) <= largest_figure_ticks
  prove ticks.from_half(bridge.rows[at].spacing).abs() <= largest_half_ticks
  order_is_kept(0.0, point.capacity)
  order_is_kept(point.capacity, 10_000_000.0)
  order_is_kept(-65_504.0, point.spacing)
  order_is_kept(point.spacing, 65_504.0)
  if bridge.stored_point(at + 1) is some(next) {
    prove bridge.rows[at].may_precede(bridge.rows[at + 1], bridge.are_spacings_exact)
    order_is_kept(point.spacing, next.spacing)
  }
}

// A spacing isn't rated if it's below the first row's, or reaches a 16-bit float above the last's.
pub proof fn ends_are_sound(bridge: Table, spacing: F64) {
  claim if bridge.allowed_load(spacing) is not none {
    bridge.stored_point(0) is some(first)
      and bridge.stored_point(bridge.size() - 1) is some(last)
      and first.spacing <= spacing
      and every half: u16 {
        not (is_finite_half(half) and value(last.spacing) < value_of_half(half) <= value(spacing))
      }
  }

  if bridge.allowed_load(spacing) is not none {
    ticks.round_down_is_nearest(bridge.first_spacing, 1)
    ticks.round_down_is_nearest(bridge.last_spacing, 1)
    order_is_kept(spacing, bridge.last_spacing)
  }
}
