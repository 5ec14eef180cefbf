// Checks a whole truck against a rating set, one group of neighboring axles at a time.
part of ratings

// A run of neighboring axles. The front axle is number 0.
pub data Group { first_axle: Size, axles: Size }

// This has room for the largest group that's ever weighed.
pub type Weight = F64 where 0.0 <= it <= largest_total

// A group that has a rating, or else is overweight by the gross limit alone. If its weight couldn't
// be added up exactly, it's a little high.
pub data RatedGroup { group: Group, weight: Weight, allowed: Load }

// A gap belongs to the axle behind it.
pub type BadReading = no_axles | wrong_number_of_gaps | faulty_axle(Int)

// A truck gets the first of these that applies. Among equal groups, the frontmost is named, and
// then the one with the fewest axles.
pub type Verdict =
  | bad_reading(BadReading)
  | overweight(RatedGroup)  // The group that's furthest over.
  | no_rating(Group)
  | pass(RatedGroup)  // The group with the least weight to spare.

// What can become of one group. Only the first two have figures to be ranked by.
type Finding =
  // It has a rating, and may be within its allowed load or over it.
  | rated(RatedGroup)
  // It has no rating, but is overweight all the same. The gross limit is given as its allowed load.
  | unrated_over_gross(RatedGroup)
  // It has no rating. The gross limit can stop such a group, but it can never clear one.
  | unrated_within_gross
  // It has more than `most_axles`, so it has no rating and isn't weighed.
  | too_long

fn Finding.figures(self) -> RatedGroup? {
  match self {
    :rated(figures) | :unrated_over_gross(figures) => figures
    :unrated_within_gross | :too_long => none
  }
}

// Checks a truck, given its axles' weights from front to back, and the gaps between them. With a
// step, its groups are judged and ranked by their allowed loads rounded down to multiples of that.
pub fn RatingSet.check(self, weights: [F64], gaps: [F64], step: Step? = none) -> Verdict {
  claim never allocates
  claim never frees
  claim never panics
  claim terminates
  claim if is_well_read(weights, gaps) {
    @is_verdict(result, weights, gaps, step)
  } else {
    result is :bad_reading(fault) and fault.is_true_of(weights, gaps)
  }

  if bad_reading(weights, gaps) is some(fault) { return :bad_reading(fault) }

  :rated(front) = @assess(weights, gaps, Group { first_axle: 0, axles: 1 }, step) else never
  var worst = front
  var unrated: Group? = none
  for first_axle in 0..weights.size {
    invariant @is_judged_up_to(Group { first_axle, axles: 1 }, worst, unrated, weights, gaps, step)

    // The first group that's too long to weigh stands for all longer ones, so the time is linear.
    longest = min(weights.size - first_axle, most_axles + 1)
    for axles in 1..longest + 1 {
      // Of the groups so far, `worst` is the furthest over, and `unrated` the first with no rating.
      invariant @is_judged_up_to(Group { first_axle, axles }, worst, unrated, weights, gaps, step)

      group = Group { first_axle, axles }
      found = @assess(weights, gaps, group, step)
      proof group_is_judged(self, group, worst, unrated, weights, gaps, step)
      if found.figures() is some(figures) and figures.is_further_over(worst) { worst = figures }
      if found is not :rated(_) and unrated is none { unrated = group }
    }

    proof longer_groups_are_judged(
      self,
      Group { first_axle, axles: longest + 1 },
      worst,
      unrated,
      weights,
      gaps,
      step,
    )
  }

  proof every_group_is_assessed(self, weights, gaps, step)
  proof overload_has_sign(worst)
  if worst.weight > worst.allowed { return :overweight(worst) }
  if unrated is some(group) { :no_rating(group) } else { :pass(worst) }
}

fn bad_reading(weights: [F64], gaps: [F64]) -> BadReading? {
  claim (result is none) == is_well_read(weights, gaps)
  claim if result is some(fault) { fault.is_true_of(weights, gaps) }

  if weights.is_empty() { return :no_axles }
  if gaps.size != weights.size - 1 { return :wrong_number_of_gaps }
  for axle, weight in weights {
    if not (0.0 < weight <= largest_figure) { return :faulty_axle(axle) }
    if axle > 0 and not (0.0 < gaps[axle - 1] <= largest_half) { return :faulty_axle(axle) }
  }

  none
}

// Weighs one group, and finds what it's allowed. With a `proved require`, an importer that must not
// panic couldn't call `check`.
// allow(slow-guard): It tests just the group's own readings, and goes through those anyway.
fn RatingSet.assess(self, weights: [F64], gaps: [F64], group: Group, step: Step?) -> Finding {
  require group.axles >= 1,
    group.first_axle + group.axles <= weights.size,
    gaps.size == weights.size - 1
  require every weight in weights[group.first_axle..group.first_axle + group.axles] {
    0.0 < weight <= largest_figure
  }

  require every gap in gaps[group.first_axle..group.first_axle + group.axles - 1] {
    0.0 < gap <= largest_half
  }

  claim never panics
  claim terminates
  claim if group.axles == 1 { result is :rated(_) }
  claim (result is :too_long) == (group.axles > most_axles)
  claim if result.figures() is some(figures) { figures.group == group and @can_rank(figures, step) }

  (start, end) = (group.first_axle, group.first_axle + group.axles)
  proof limits_are_whole_ticks(self)
  if group.axles == 1 {
    return :rated(RatedGroup { group, weight: weights[start], allowed: @capped(@axle_limit, step) })
  }

  if group.axles > most_axles { return :too_long }
  rating = @tables.get(group.axles - fewest_axles)?.allowed_for(gaps[start..end - 1])
  weight = ticks.to_float(ticks.add_up(weights[start..end]).high)
  figures = RatedGroup { group, weight, allowed: @capped(rating else @gross_limit, step) }
  if rating is not none { return :rated(figures) }
  if figures.weight > figures.allowed {
    :unrated_over_gross(figures)
  } else {
    :unrated_within_gross
  }
}

// Returns the load that's allowed for a group with this rating.
fn RatingSet.capped(self, rating: Load, step: Step?) -> Load {
  round_to_step(if rating <= @gross_limit { rating } else { @gross_limit }, step)
}

// Returns the load that's allowed at the sum of some gaps. A single gap needs no rounding.
fn Table.allowed_for(self, gaps: [F64]) -> Load? {
  require 1 <= gaps.size < most_axles, every gap in gaps { 0.0 < gap <= largest_half }

  claim never panics
  claim terminates
  claim if result is some(load) { is_whole_ticks(load) }

  if gaps.size > 1 { return @allowed_throughout(ticks.add_up(gaps)) }
  try @allowed_load(gaps[0])
}

// Subtracting floats would round, and so could make a tie of two groups that differ.
fn RatedGroup.is_further_over(self, other: RatedGroup) -> Bool {
  if @allowed == other.allowed { @weight > other.weight } else { @excess() > other.excess() }
}

// Returns the weight less the allowed load, in half ticks. Only a single axle's weight can be
// between two ticks, and then it counts as halfway. That ranks it properly against any larger
// group, and other single axles have the same allowed load.
fn RatedGroup.excess(self) -> Int {
  weight = ticks.around(@weight)
  weight.low + weight.high - 2 * ticks.around(@allowed).low
}
