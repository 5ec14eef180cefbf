// Why a step rounds each allowed load down, and changes nothing else.
part of ratings

// Dropping a load's fraction first makes no difference to how many whole steps it has.
proof fn steps_are_counted(load: Int, amount: Int, step: Step?) {
  require amount >= 0, value_of_ticks(amount) <= load < value_of_ticks(amount + 1)

  claim if step?.size is some(size) {
    in_steps(load, step) == value_of_ticks(amount / ticks.per_unit / size * size * ticks.per_unit)
  }

  size = step?.size else return
  whole = amount / ticks.per_unit
  steps = whole / size
  prove steps * size <= whole < steps * size + size
  prove steps * size * (1 << 1074) <= load < (steps + 1) * size * (1 << 1074)
  prove load.floor_div(size * (1 << 1074)) == steps
}
