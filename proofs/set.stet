// Why a unit takes a stored limit to be one that `pack_set` could have made.
part of ratings

proof fn rounding_again_changes_nothing(limit: Load) {
  claim is_rounded(round_limit(limit))

  ticks_are_kept(limit, round_limit(limit))
}

proof fn ticks_are_kept(limit: Load, stored: Load) {
  require value(stored) == value_of_ticks(limit_in_ticks(limit))

  claim limit_in_ticks(stored) == limit_in_ticks(limit)

  amount = limit_in_ticks(limit)
  prove ticks.around(stored).low == amount
  order_is_kept(stored, largest_half)
  if limit > largest_half and stored <= largest_half {
    // It has rounded down to just 65,504, which needs no scale.
    ticks.large_figure_stays_large(limit)
    prove amount == largest_half_ticks
    ticks.half_is_kept(F16.from_bits(0x7bff))
  } else {
    prove limit_scale(stored) == limit_scale(limit)
    ticks.half_is_kept(round_down(limit, limit_scale(limit)))
  }
}
