// What a verdict has to say. Claims are stated in these terms, and no code uses them.
part of ratings

// Every real list is within `max_items`, but a proof's lists needn't be.
pub spec fn is_well_read(weights: [F64], gaps: [F64]) -> Bool {
  0 < weights.size <= Size.max_items()
    and gaps.size == weights.size - 1
    and (every weight in weights { 0.0 < weight <= 10_000_000.0 })
    and every gap in gaps { 0.0 < gap <= 65_504.0 }
}

// Whether the readings have that fault, and no axle in front of the one that's named has any.
pub spec fn BadReading.is_true_of(self, weights: [F64], gaps: [F64]) -> Bool {
  match self {
    :no_axles => weights.size == 0
    :wrong_number_of_gaps => weights.size > 0 and gaps.size != weights.size - 1
    :faulty_axle(axle) => gaps.size == weights.size - 1
      and 0 <= axle < weights.size
      and is_faulty(axle, weights, gaps)
      and every earlier in 0..axle { not is_faulty(earlier, weights, gaps) }
  }
}

spec fn is_faulty(axle: Int, weights: [F64], gaps: [F64]) -> Bool {
  require 0 <= axle < weights.size, gaps.size == weights.size - 1

  not (0.0 < weights[axle] <= 10_000_000.0) or (axle > 0 and not (0.0 < gaps[axle - 1] <= 65_504.0))
}

// Whether a truck's readings are good, and each of its groups is clear.
pub spec fn RatingSet.clears(self, weights: [F64], gaps: [F64], step: Step?) -> Bool {
  is_well_read(weights, gaps) and every group: Group {
    if group.is_on(weights) {
      @is_clear(group.weights_in(weights), group.gaps_in(gaps), step)
    }
  }
}

// Whether the exact sum of some weights is above a limit.
pub spec fn weigh_more_than(weights: [F64], limit: F64) -> Bool { total(weights) > value(limit) }

// The next three are about one group, and are given just its weights and the gaps within it.

// Whether the engineer's own figures rate a group and allow its weight, going by exact sums. Only a
// table that they gave for just that many axles counts.
pub spec fn is_legal(
  weights: [F64],
  gaps: [F64],
  axle_limit: F64,
  gross_limit: F64,
  tables: [AxleTable],
) -> Bool {
  weight = total(weights)
  weight <= value(gross_limit)
    and if weights.size == 1 {
      weight <= value(axle_limit)
    } else {
      any given in tables {
        given.axles == weights.size and is_within_table(weight, given.points, total(gaps))
      }
    }
}

// Whether a group is rated and within its allowed load, wherever its sums may be taken to be.
pub spec fn RatingSet.is_clear(self, weights: [F64], gaps: [F64], step: Step?) -> Bool {
  opaque

  weight = total(weights) + leeway(weights)
  weight <= in_steps(value(@gross_limit), step)
    and if weights.size == 1 {
      weight <= in_steps(value(@axle_limit), step)
    } else {
      0 <= weights.size - 2 < @tables.size and every spacing: F64 {
        if may_be_sum(spacing, gaps) {
          @tables[weights.size - 2].allowed_load(spacing) is some(load)
            and weight <= in_steps(value(load), step)
        }
      }
    }
}

// Whether what's found of a group is what the set gives, at sums that are no further off than they
// may be.
spec fn RatingSet.is_fair(self, found: Finding, weights: [F64], gaps: [F64], step: Step?) -> Bool {
  opaque

  gross = in_steps(value(@gross_limit), step)
  match found {
    :rated(figures) =>
      is_weighed(figures.weight, weights) and @may_allow(figures.allowed, weights.size, gaps, step)
    :unrated_over_gross(figures) => is_weighed(figures.weight, weights)
      and @may_lack_rating(weights.size, gaps)
      and value(figures.weight) > gross
      and value(figures.allowed) == gross
    :unrated_within_gross =>
      weights.size <= 20 and @may_lack_rating(weights.size, gaps) and total(weights) <= gross
    :too_long => weights.size > 20 and @may_lack_rating(weights.size, gaps)
  }
}

spec fn is_weighed(weight: F64, weights: [F64]) -> Bool {
  weights.size <= 20 and total(weights) <= value(weight) <= total(weights) + leeway(weights)
}

// Whether a load is the lower of a group's rating and the gross limit, rounded to any step.
spec fn RatingSet.may_allow(self, allowed: F64, axles: Int, gaps: [F64], step: Step?) -> Bool {
  if axles == 1 {
    value(allowed) == in_steps(min(value(@axle_limit), value(@gross_limit)), step)
  } else {
    0 <= axles - 2 < @tables.size and any spacing: F64 {
      may_be_sum(spacing, gaps)
        and @tables[axles - 2].allowed_load(spacing) is some(load)
        and value(allowed) == in_steps(min(value(load), value(@gross_limit)), step)
    }
  }
}

// Whether a group has no table, or may be outside it.
spec fn RatingSet.may_lack_rating(self, axles: Int, gaps: [F64]) -> Bool {
  axles - 2 >= @tables.size
    or (axles >= 2 and any spacing: F64 {
      may_be_sum(spacing, gaps) and @tables[axles - 2].allowed_load(spacing) is none
    })
}

spec fn may_be_sum(x: F64, readings: [F64]) -> Bool {
  (value(x) - total(readings)).abs() <= leeway(readings)
}

// Whether a spacing is inside the engineer's table, and a load is on or under their line there.
// Both are on the same scale as `value`.
spec fn is_within_table(load: Int, points: [Point], spacing: Int) -> Bool {
  opaque

  points.size > 0
    and value(points[0].spacing) <= spacing <= value(points[points.size - 1].spacing)
    and every at in 0..points.size { is_within_segment(load, points, at, spacing) }
}

spec fn is_within_segment(load: Int, points: [Point], at: Int, spacing: Int) -> Bool {
  require 0 <= at < points.size

  (left, right) = (points[at], points[min(at + 1, points.size - 1)])
  (behind, ahead) = (spacing - value(left.spacing), value(right.spacing) - spacing)
  (if behind == 0 { load <= value(left.capacity) })
    and if behind > 0 and ahead > 0 {
      is_under_line(load, value(left.capacity), value(right.capacity), behind, ahead)
    }
}

pub spec fn Group.weights_in(self, weights: [F64]) -> [F64] {
  require @is_on(weights)

  weights[@first_axle..@first_axle + @axles]
}

pub spec fn Group.gaps_in(self, gaps: [F64]) -> [F64] {
  require @axles >= 1, @first_axle + @axles - 1 <= gaps.size

  gaps[@first_axle..@first_axle + @axles - 1]
}

pub spec fn Group.is_on(self, weights: [F64]) -> Bool {
  @axles >= 1 and @first_axle + @axles <= weights.size
}

// Whether this group is the one to name, if the two are otherwise equal.
spec fn Group.precedes(self, other: Group) -> Bool {
  @first_axle < other.first_axle or (@first_axle == other.first_axle and @axles < other.axles)
}

// Whether a verdict on good readings is the first that applies, and names the right group.
pub spec fn RatingSet.is_verdict(
  self,
  verdict: Verdict,
  weights: [F64],
  gaps: [F64],
  step: Step?,
) -> Bool {
  require is_well_read(weights, gaps)

  @assesses_every_group(weights, gaps, step) and match verdict {
    :bad_reading(_) => false
    :overweight(named) => named.weight > named.allowed and @is_worst(named, weights, gaps, step)
    :no_rating(named) => @is_first_unrated(named, weights, gaps, step) and every group: Group {
      if group.is_on(weights) and @assess(weights, gaps, group, step).figures() is some(figures) {
        figures.overload() <= 0
      }
    }
    :pass(named) => named.weight <= named.allowed
      and @is_worst(named, weights, gaps, step)
      and every group: Group {
        if group.is_on(weights) { @assess(weights, gaps, group, step) is :rated(_) }
      }
  }
}

// This is always true, but a proof knows nothing of a call until it's told that the call returns.
spec fn RatingSet.assesses_every_group(self, weights: [F64], gaps: [F64], step: Step?) -> Bool {
  require is_well_read(weights, gaps)

  every group: Group {
    if group.is_on(weights) { @assess(weights, gaps, group, step) returns _ }
  }
}

spec fn RatingSet.is_worst(
  self,
  named: RatedGroup,
  weights: [F64],
  gaps: [F64],
  step: Step?,
) -> Bool {
  require is_well_read(weights, gaps)

  named.group.is_on(weights)
    and identical(@assess(weights, gaps, named.group, step).figures(), some(named))
    and every group: Group {
      if group.is_on(weights) and @assess(weights, gaps, group, step).figures() is some(figures) {
        named.outranks(figures)
      }
    }
}

spec fn RatingSet.is_first_unrated(
  self,
  named: Group,
  weights: [F64],
  gaps: [F64],
  step: Step?,
) -> Bool {
  require is_well_read(weights, gaps)

  named.is_on(weights)
    and @assess(weights, gaps, named, step) is not :rated(_)
    and every group: Group {
      if group.is_on(weights) and group.precedes(named) {
        @assess(weights, gaps, group, step) is :rated(_)
      }
    }
}

spec fn RatedGroup.outranks(self, other: RatedGroup) -> Bool {
  @overload() > other.overload()
    or (@overload() == other.overload() and not other.group.precedes(@group))
}

// Returns the weight less the allowed load, with no rounding, on the same scale as `value`.
spec fn RatedGroup.overload(self) -> Int {
  opaque

  value(@weight) - value(@allowed)
}

// Whether a step rounds a group's allowed load, and leaves its weight or its lack of a rating.
// An unrated group may be overweight only once the gross limit is rounded.
pub spec fn RatingSet.only_rounds_load(
  self,
  step: Step,
  weights: [F64],
  gaps: [F64],
  group: Group,
) -> Bool {
  require is_well_read(weights, gaps), group.is_on(weights)

  found = @assess(weights, gaps, group, step)
  match @assess(weights, gaps, group, none) {
    :rated(plain) => found is :rated(figures) and step.rounds_figures(plain, figures)
    :unrated_over_gross(plain) =>
      found is :unrated_over_gross(figures) and step.rounds_figures(plain, figures)
    :unrated_within_gross => found is :unrated_within_gross
      or (found is :unrated_over_gross(over)
        and over.weight > over.allowed
        and step.rounds(@gross_limit, over.allowed))
    :too_long => found is :too_long
  }
}

spec fn Step.rounds_figures(self, plain: RatedGroup, rounded: RatedGroup) -> Bool {
  identical(rounded.weight, plain.weight) and @rounds(plain.allowed, rounded.allowed)
}
