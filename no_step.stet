// The terms and lemmas for a caller's claims about a check that has no step. Unlike `check`, they
// can't have a parameter that's left out.
part of ratings

pub spec fn RatingSet.clears(self, weights: [F64], gaps: [F64]) -> Bool {
  @clears_with_step(weights, gaps, none)
}

pub spec fn RatingSet.is_clear(self, weights: [F64], gaps: [F64]) -> Bool {
  @is_clear_with_step(weights, gaps, none)
}

pub spec fn RatingSet.is_verdict(self, verdict: Verdict, weights: [F64], gaps: [F64]) -> Bool {
  require is_well_read(weights, gaps)

  @is_verdict_with_step(verdict, weights, gaps, none)
}

pub proof fn passed_group_is_legal(
  set: RatingSet,
  axle_limit: F64,
  gross_limit: F64,
  tables: [AxleTable],
  weights: [F64],
  gaps: [F64],
  group: Group,
) {
  require set.is_packed_from(axle_limit, gross_limit, tables), is_well_read(weights, gaps)
  require set.check(weights, gaps) is :pass(_), group.is_on(weights)

  claim is_legal(group.weights_in(weights), group.gaps_in(gaps), axle_limit, gross_limit, tables)

  passed_group_is_legal_with_step(set, axle_limit, gross_limit, tables, weights, gaps, group, none)
}

pub proof fn clear_truck_passes(set: RatingSet, weights: [F64], gaps: [F64]) {
  claim if set.clears(weights, gaps) { set.check(weights, gaps) is :pass(_) }

  clear_truck_passes_with_step(set, weights, gaps, none)
}
