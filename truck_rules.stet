// What a verdict has to say. Claims are stated in these terms, and no code uses them.
part of ratings

pub spec fn is_well_read(weights: [F64], gaps: [F64]) -> Bool {
  weights.size > 0
    and gaps.size == weights.size - 1
    and (every weight in weights { 0.0 <= weight <= 10_000_000.0 })
    and every gap in gaps { 0.0 < gap <= 65_504.0 }
}

// Whether the readings have that fault, and no axle in front of the one that's named has any.
pub spec fn BadReading.is_true_of(self, weights: [F64], gaps: [F64]) -> Bool {
  match self {
    :no_axles => weights.size == 0
    :wrong_number_of_gaps => weights.size > 0 and gaps.size != weights.size - 1
    :faulty_axle(axle) => gaps.size == weights.size - 1
      and 0 <= axle < weights.size
      and is_faulty(axle, weights, gaps)
      and every earlier in 0..axle { not is_faulty(earlier, weights, gaps) }
  }
}

spec fn is_faulty(axle: Int, weights: [F64], gaps: [F64]) -> Bool {
  require 0 <= axle < weights.size, gaps.size == weights.size - 1

  not (0.0 <= weights[axle] <= 10_000_000.0)
    or (axle > 0 and not (0.0 < gaps[axle - 1] <= 65_504.0))
}

pub spec fn Group.is_on(self, weights: [F64]) -> Bool {
  @axles >= 1 and @first_axle + @axles <= weights.size
}

// Whether this group is the one to name, if the two are otherwise equal.
spec fn Group.precedes(self, other: Group) -> Bool {
  @first_axle < other.first_axle or (@first_axle == other.first_axle and @axles < other.axles)
}

// Whether a verdict on good readings is the first that applies, and names the right group.
pub spec fn RatingSet.is_verdict(self, verdict: Verdict, weights: [F64], gaps: [F64]) -> Bool {
  require is_well_read(weights, gaps)

  match verdict {
    :bad_reading(_) => false
    :overweight(named) => named.weight > named.allowed and @is_worst(named, weights, gaps)
    :no_rating(named) => @is_first_unrated(named, weights, gaps) and every group: Group {
      if group.is_on(weights) and @rate(weights, gaps, group) is some(rated) {
        rated.overload() <= 0
      }
    }
    :pass(named) => named.weight <= named.allowed
      and @is_worst(named, weights, gaps)
      and every group: Group {
        if group.is_on(weights) { @rate(weights, gaps, group) is not none }
      }
  }
}

spec fn RatingSet.is_worst(self, named: RatedGroup, weights: [F64], gaps: [F64]) -> Bool {
  require is_well_read(weights, gaps)

  named.group.is_on(weights)
    and identical(@rate(weights, gaps, named.group), some(named))
    and every group: Group {
      if group.is_on(weights) and @rate(weights, gaps, group) is some(rated) {
        named.outranks(rated)
      }
    }
}

spec fn RatingSet.is_first_unrated(self, named: Group, weights: [F64], gaps: [F64]) -> Bool {
  require is_well_read(weights, gaps)

  named.is_on(weights) and @rate(weights, gaps, named) is none and every group: Group {
    if group.is_on(weights) and group.precedes(named) { @rate(weights, gaps, group) is not none }
  }
}

spec fn RatedGroup.outranks(self, other: RatedGroup) -> Bool {
  @overload() > other.overload()
    or (@overload() == other.overload() and not other.group.precedes(@group))
}

// Returns the weight less the allowed load, with no rounding, on the same scale as `value`.
spec fn RatedGroup.overload(self) -> Int {
  opaque

  value(@weight) - value(@allowed)
}
