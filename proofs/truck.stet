// Why a check names the right group: it goes through them in order, and ranks them exactly.
part of ratings

// What a check knows, once it has been through all the groups that precede `next`.
spec fn RatingSet.is_judged_up_to(
  self,
  next: Group,
  worst: RatedGroup,
  unrated: Group?,
  weights: [F64],
  gaps: [F64],
  step: Step?,
) -> Bool {
  opaque

  require is_well_read(weights, gaps)

  worst.group.is_on(weights)
    and @can_rank(worst, step)
    and not next.precedes(worst.group)
    and identical(@assess(weights, gaps, worst.group, step).figures(), some(worst))
    and (if unrated is some(first) { @is_first_unrated(first, weights, gaps, step) })
    and every group: Group {
      if group.is_on(weights) and group.precedes(next) {
        found = @assess(weights, gaps, group, step)
        (if found.figures() is some(figures) { worst.outranks(figures) })
          and (found is :rated(_) or unrated is not none)
      }
    }
}

proof fn every_group_is_assessed(set: RatingSet, weights: [F64], gaps: [F64], step: Step?) {
  require is_well_read(weights, gaps)

  claim set.assesses_every_group(weights, gaps, step)

  prove every group: Group {
    if group.is_on(weights) { set.assess(weights, gaps, group, step) returns _ }
  } by {
    group_is_assessed(set, weights, gaps, group, step)
  }
}

proof fn group_is_assessed(set: RatingSet, weights: [F64], gaps: [F64], group: Group, step: Step?) {
  require is_well_read(weights, gaps), group.is_on(weights)

  claim set.assess(weights, gaps, group, step) returns _

  (loads, within) = (group.weights_in(weights), group.gaps_in(gaps))
  if group.axles == 1 or group.axles > most_axles { return }
  weight = ticks.to_float(ticks.add_up(loads).high)
  order_is_kept(0.0, weight)
  order_is_kept(weight, largest_total)
  prove 0.0 <= weight <= largest_total
  if set.tables.get(group.axles - 2) is some(packed) {
    if packed.allowed_for(within) is some(rating) { prove set.capped(rating, step) returns _ }
  }
}

proof fn group_is_judged(
  set: RatingSet,
  group: Group,
  worst: RatedGroup,
  unrated: Group?,
  weights: [F64],
  gaps: [F64],
  step: Step?,
) {
  require is_well_read(weights, gaps),
    group.is_on(weights),
    set.assess(weights, gaps, group, step) returns _
  require set.is_judged_up_to(group, worst, unrated, weights, gaps, step)

  spec next = Group { ..group, axles: group.axles + 1 }
  spec found = set.assess(weights, gaps, group, step)
  spec next_unrated = if found is :rated(_) { unrated } else { some(unrated else group) }
  claim if found.figures() is some(figures) and figures.is_further_over(worst) {
    set.is_judged_up_to(next, figures, next_unrated, weights, gaps, step)
  } else {
    set.is_judged_up_to(next, worst, next_unrated, weights, gaps, step)
  }

  if found.figures() is some(figures) { ranking_is_exact(set, figures, worst, step) }
}

// A check can go on to the next axle at the truck's end, or after a group that's too long to weigh.
proof fn longer_groups_are_judged(
  set: RatingSet,
  next: Group,
  worst: RatedGroup,
  unrated: Group?,
  weights: [F64],
  gaps: [F64],
  step: Step?,
) {
  require is_well_read(weights, gaps), next.first_axle < weights.size
  require next.axles == min(weights.size - next.first_axle, most_axles + 1) + 1
  require set.is_judged_up_to(next, worst, unrated, weights, gaps, step)

  claim set.is_judged_up_to(
    Group { first_axle: next.first_axle + 1, axles: 1 },
    worst,
    unrated,
    weights,
    gaps,
    step,
  )

  if next.is_on(weights) {
    prove set.assess(weights, gaps, Group { ..next, axles: next.axles - 1 }, step) is :too_long
    prove unrated is not none
  }
}

// What `excess` relies on.
spec fn RatingSet.can_rank(self, rated: RatedGroup, step: Step?) -> Bool {
  opaque

  is_whole_ticks(rated.allowed)
    and (is_whole_ticks(rated.weight) or identical(rated.allowed, @capped(@axle_limit, step)))
}

proof fn ranking_is_exact(set: RatingSet, a: RatedGroup, b: RatedGroup, step: Step?) {
  require set.can_rank(a, step), set.can_rank(b, step)

  claim a.is_further_over(b) == (a.overload() > b.overload())

  order_is_kept(a.allowed, b.allowed)
  order_is_kept(b.weight, a.weight)
  excess_is_close(a)
  excess_is_close(b)
}

proof fn excess_is_close(rated: RatedGroup) {
  require is_whole_ticks(rated.allowed)

  spec (excess, twice) = (rated.excess(), 2 * rated.overload())
  claim if is_whole_ticks(rated.weight) {
    excess % 2 == 0 and value_of_ticks(excess) == twice
  } else {
    excess % 2 != 0 and value_of_ticks(excess - 1) < twice < value_of_ticks(excess + 1)
  }

  (weight, allowed) = (ticks.around(rated.weight), ticks.around(rated.allowed))
  whole_ticks_are_exact(value(rated.weight), weight)
}

proof fn whole_ticks_are_exact(x: Int, span: Span) {
  require value_of_ticks(span.low) <= x < value_of_ticks(span.low + 1)
  require value_of_ticks(span.high - 1) < x <= value_of_ticks(span.high)

  claim if x % value_of_ticks(1) == 0 {
    span.high == span.low and x == value_of_ticks(span.low)
  } else {
    span.high == span.low + 1 and x > value_of_ticks(span.low)
  }
}

proof fn overload_has_sign(rated: RatedGroup) {
  claim (rated.weight > rated.allowed) == (rated.overload() > 0)

  order_is_kept(rated.allowed, rated.weight)
}

proof fn limits_are_whole_ticks(set: RatingSet) {
  claim is_whole_ticks(set.axle_limit) and is_whole_ticks(set.gross_limit)

  prove value(set.axle_limit) == value_of_ticks(limit_in_ticks(set.axle_limit))
  prove value(set.gross_limit) == value_of_ticks(limit_in_ticks(set.gross_limit))
}
