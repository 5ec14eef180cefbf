// Rounds allowed loads to the steps that a unit's scale weighs in.
part of ratings

const largest_step = 10_000

type StepSize = Int where 1 <= it <= largest_step

// What a scale weighs in, such as 20 lb, in the units of the table or set. A bad size is refused
// when the step is made, so a lookup or a check that's given one still always answers.
pub type Step { pub readonly size: StepSize }

pub data StepOutOfRange {}

StepOutOfRange is Shown {
  fn text(self) -> Text { "the step isn't from 1 to {largest_step}" }
}

pub fn Step.new(size: Int) -> Step fails StepOutOfRange {
  claim succeeds == (1 <= size <= 10_000)
  claim if succeeds { result.size == size }
  claim never panics

  Step { size: StepSize.of(size) else fail StepOutOfRange {} }
}

// Rounds a load to a multiple of the step, if there is one. That has to be downward, since the
// nearest multiple may be more than the engineer allows.
fn round_to_step(load: Load, step: Step?) -> Load {
  claim value(result) == in_steps(value(load), step)
  claim if step is none { identical(result, load) } else { is_whole_ticks(result) }

  size = step?.size else return load
  proof order_is_kept(0.0, load)
  steps = ticks.around(load).low / ticks.per_unit / size
  proof steps_are_counted(value(load), ticks.around(load).low, step)
  to_load(steps * size * ticks.per_unit)
}

// Returns the largest multiple of the step that's at most a load, or with no step the load itself.
// Both are on the same scale as `value`.
spec fn in_steps(load: Int, step: Step?) -> Int {
  opaque

  claim result <= load
  claim if step is none { result == load }

  size = step?.size else return load
  load.floor_div(size * (1 << 1074)) * size * (1 << 1074)
}

// Whether `rounded` is a whole multiple of the step, not above `load`, and less than a step below.
pub spec fn Step.rounds(self, load: F64, rounded: F64) -> Bool {
  @divides(rounded) and value(rounded) <= value(load) < value(rounded) + @size * (1 << 1074)
}

pub spec fn Step.divides(self, load: F64) -> Bool {
  opaque

  value(load) % (@size * (1 << 1074)) == 0
}
