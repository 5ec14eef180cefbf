// Why a step rounds each allowed load down, and changes nothing else.
part of ratings

// Dropping a load's fraction first makes no difference to how many whole steps it has.
proof fn steps_are_counted(load: Int, amount: Int, step: Step?) {
  require amount >= 0, value_of_ticks(amount) <= load < value_of_ticks(amount + 1)

  claim if step?.size is some(size) {
    in_steps(load, step) == value_of_ticks(amount / ticks.per_unit / size * size * ticks.per_unit)
  }

  size = step?.size else return
  whole = amount / ticks.per_unit
  steps = whole / size
  prove steps * size * (1 << 1074) <= load < (steps + 1) * size * (1 << 1074)
  prove load.floor_div(size * (1 << 1074)) == steps
}

proof fn load_is_rounded(load: Load, step: Step) {
  claim step.rounds(load, round_to_step(load, step))

  multiple_is_near(value(load), step)
}

proof fn multiple_is_near(load: Int, step: Step) {
  spec (size, rounded) = (step.size * (1 << 1074), in_steps(load, step))
  claim rounded % size == 0 and rounded <= load < rounded + size
}

// A step rounds a lookup's load, and has no effect on which spacings have one.
pub proof fn lookup_is_rounded(packed: Table, spacing: F64, step: Step) {
  claim match packed.allowed_load(spacing) {
    some(load) => packed.allowed_load(spacing, step) is some(rounded) and step.rounds(load, rounded)
    none => packed.allowed_load(spacing, step) is none
  }

  load = packed.allowed_load(spacing) else return
  load_is_rounded(load, step)
}

// A step rounds each group's allowed load, and has no effect on its weight or whether it's rated.
pub proof fn group_is_rounded(
  set: RatingSet,
  weights: [F64],
  gaps: [F64],
  group: Group,
  step: Step,
) {
  require is_well_read(weights, gaps), group.is_on(weights)

  claim set.only_rounds_load(step, weights, gaps, group)

  group_is_assessed(set, weights, gaps, group, none)
  group_is_assessed(set, weights, gaps, group, step)
  load_is_rounded(set.gross_limit, step)
  plain = set.assess(weights, gaps, group, none).figures() else return
  load_is_rounded(plain.allowed, step)
  order_is_kept(round_to_step(set.gross_limit, step), set.gross_limit)
}

// Every real list is within `max_items`, but an importer's proof doesn't assume that of a lemma's.
pub spec fn are_real_lists(weights: [F64], gaps: [F64]) -> Bool {
  weights.size <= Size.max_items() and gaps.size <= Size.max_items()
}

// The allowed load that a verdict gives is a multiple of its step.
pub proof fn verdict_is_round(set: RatingSet, weights: [F64], gaps: [F64], step: Step) {
  require are_real_lists(weights, gaps)

  claim if set.check(weights, gaps, step) is :pass(named) | :overweight(named) {
    step.divides(named.allowed)
  }

  if set.check(weights, gaps, step) is :pass(named) | :overweight(named) {
    group_is_rounded(set, weights, gaps, named.group, step)
  }
}

// A step never lets a truck through that would be stopped without it.
pub proof fn step_is_no_laxer(set: RatingSet, weights: [F64], gaps: [F64], step: Step) {
  require are_real_lists(weights, gaps)

  claim if set.check(weights, gaps, step) is :pass(_) { set.check(weights, gaps) is :pass(_) }

  :pass(named) = set.check(weights, gaps, step) else return
  match set.check(weights, gaps) {
    :overweight(over) => {
      group_is_rounded(set, weights, gaps, over.group, step)
      rated = set.assess(weights, gaps, over.group, step).figures() else never
      prove named.outranks(rated)
      overload_has_sign(named)
      order_is_kept(over.allowed, over.weight)
    }
    // With a step, a group with no rating still has none.
    :no_rating(group) => group_is_rounded(set, weights, gaps, group, step)
    else => {}
  }
}

// Nor does it change what's a bad reading, or which fault is named.
pub proof fn bad_reading_is_kept(set: RatingSet, weights: [F64], gaps: [F64], step: Step) {
  require are_real_lists(weights, gaps)

  spec (plain, verdict) = (set.check(weights, gaps), set.check(weights, gaps, step))
  claim if plain is :bad_reading(_) or verdict is :bad_reading(_) { identical(verdict, plain) }
}
