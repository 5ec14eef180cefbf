// An importer that relies on what a step promises. importers.sh proves it as one.
must not panic

import ratings {
  Point, RatingSet, Step, Table, Verdict, bad_reading_is_kept, lookup_is_rounded, lookup_is_safe,
  step_is_no_laxer, verdict_is_round,
}

fn look_up(bridge: Table, spacing: F64, step: Step) -> F64? {
  claim never allocates
  claim if bridge.allowed_load(spacing) is some(load) {
    result is some(rounded) and step.rounds(load, rounded)
  }

  proof lookup_is_rounded(bridge, spacing, step)
  bridge.allowed_load(spacing, step)
}

fn first_load(points: [Point], step: Step) -> F64? {
  require points.size > 0

  claim if succeeds { result is some(load) and load <= points[0].capacity }

  packed = ratings.pack("B-1041", points)
  proof lookup_is_safe(packed, points, 0, points[0].spacing, step)
  packed.allowed_load(points[0].spacing, step)
}

// Returns the verdicts with the step and without it.
fn judge(bridge: RatingSet, weights: [F64], gaps: [F64], step: Step) -> (Verdict, Verdict) {
  claim never allocates
  claim if result.0 is :overweight(over) { step.divides(over.allowed) }
  claim if result.0 is :pass(_) { result.1 is :pass(_) }
  claim if result.0 is :bad_reading(_) { identical(result.0, result.1) }

  proof verdict_is_round(bridge, weights, gaps, step)
  proof step_is_no_laxer(bridge, weights, gaps, step)

  // This is cited so that it's proved as an importer would prove it.
  proof bad_reading_is_kept(bridge, weights, gaps, step)
  (bridge.check(weights, gaps, step), bridge.check(weights, gaps))
}

fn main() {
  step = Step(5)
  points = [Point { spacing: 2.0, capacity: 21.0 }]
  Console.print("{look_up(ratings.pack("B-1041", points), 2.0, step) else 0.0}")
  Console.print("{first_load(points, step) else 0.0}")
  Console.print("{judge(ratings.pack_set("B-1041", 20.0, 44.0, []), [9.0], [], step)}")
}
