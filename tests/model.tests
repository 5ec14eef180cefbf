// Compares `check` with plain versions that try every group, and share none of its code.
import big { Integer }
import random
import ../helpers { delivered_set, sample_id, table_of, whole }
import ../ratings { AxleTable, Group, Point, RatedGroup, Step, Verdict, pack, pack_set }

data Case {
  axle_limit: F64,
  gross_limit: F64,
  tables: List<AxleTable>,
  weights: List<F64>,
  gaps: List<F64>,
  step: Step? = none,
}

// Figures come from a few small multiples of `unit`, so that ties and tables' ends are common.
fn draw(edit rng: random.Rng, unit: F64) -> Case {
  axles = 1 + rng.below(if rng.below(8) == 0 { 22 } else { 5 })
  var tables = List.filled_by(min(axles - rng.below(2), 19), at => {
    var points = List<Point>(), spacing = at + rng.below(3)
    for index in 0..rng.below(12) {
      if F64(spacing) * unit > 65_504.0 { break }  // The office would reject it.
      capacity = F64(4 * (at + 2) + rng.below(5) - rng.below(2) * rng.below(5)) * unit
      points.push(Point { spacing: F64(spacing) * unit, capacity })
      spacing += 1 + rng.below(2 + index * at)
    }

    AxleTable { axles: at + 2, points }
  })

  // Some sets leave out about half of their tables.
  if rng.below(8) == 0 { tables.retain(_ => rng.below(2) == 0) }

  Case {
    axle_limit: F64(5 + rng.below(2)) * unit,
    gross_limit: F64(4 * axles + rng.below(4)) * unit,
    tables,
    weights: List.filled_by(axles, _ => F64(2 + rng.below(4)) * unit),
    gaps: List.filled_by(axles - 1, _ => F64(1 + rng.below(3)) * unit),
  }
}

// Returns some units with no step, and then some with a step of a given size.
fn with_steps(plain: [F64], stepped: [(F64, Int)]) -> List<(F64, Step?)> {
  var choices = List<(F64, Step?)>()
  for unit in plain { choices.push((unit, none)) }
  for (unit, size) in stepped { choices.push((unit, Step(size))) }
  choices
}

fn Case.check(self) -> Verdict {
  delivered_set(pack_set(sample_id, @axle_limit, @gross_limit, @tables))
    .check(@weights, @gaps, @step)
}

// Returns every group, the frontmost first and then the smallest.
fn Case.groups(self) -> List<Group> {
  var groups = List<Group>()
  for first_axle in 0..@weights.size {
    for axles in 1..=@weights.size - first_axle { groups.push(Group { first_axle, axles }) }
  }

  groups
}

fn Case.weights_of(self, group: Group) -> [F64] { @weights[group.first_axle..][..group.axles] }

fn Case.gaps_of(self, group: Group) -> [F64] { @gaps[group.first_axle..][..group.axles - 1] }

fn Case.points_of(self, group: Group) -> List<Point>? {
  @tables.first_where(given => given.axles == group.axles)?.points
}

// Returns a group's allowed load at some spacing, by way of lone tables.
fn Case.allowed(self, group: Group, spacing: F64) -> F64? {
  rating = if group.axles == 1 {
    try table_of([(0.0, @axle_limit)]).allowed_load(0.0)
  } else {
    try pack(sample_id, try @points_of(group)).allowed_load(spacing)
  }

  min(@rounded(rating), @gross_allowed())
}

fn Case.gross_allowed(self) -> F64 {
  @rounded(table_of([(0.0, @gross_limit)]).allowed_load(0.0) else panic("it's in the table"))
}

fn Case.rounded(self, load: F64) -> F64 {
  size = @step?.size else return load
  F64((load.floor().to_int() else panic("it's finite")) / size * size)
}

// Floats add whole numbers exactly, so this is the only right verdict if every reading is one.
fn Case.plain_verdict(self) -> Verdict {
  var rated = List<RatedGroup>(), unrated = List<Group>()
  gross = @gross_allowed()
  for group in @groups() {
    weight = @weights_of(group).sum()
    match @allowed(group, @gaps_of(group).sum()) {
      some(allowed) => rated.push(RatedGroup { group, weight, allowed })
      none if group.axles <= 20 and weight > gross =>
        rated.push(RatedGroup { group, weight, allowed: gross })
      none => unrated.push(group)
    }
  }

  rated.sort_by(one => one.allowed - one.weight)  // The sort is stable.
  if rated[0].weight > rated[0].allowed { return :overweight(rated[0]) }
  if unrated.first() is some(group) { :no_rating(group) } else { :pass(rated[0]) }
}

test "whole-number readings get just the plain version's verdict" {
  var rng = random.new(each(u64(1), 2)), passes = 0, overweights = 0

  // A unit of 307 makes figures that don't fit in 16 bits.
  (unit, step) = each(with_steps([1.0, 307.0], [(1.0, 1), (1.0, 2), (307.0, 20), (307.0, 350)]))
  for _ in 0..1000 {
    case = Case { ..draw(edit rng, unit), step }
    verdict = case.check()
    expect verdict == case.plain_verdict()
    if verdict is :pass(_) { passes += 1 }
    if verdict is :overweight(_) { overweights += 1 }
  }

  // Each of the three verdicts is common.
  expect passes > 100 and overweights > 100 and passes + overweights < 900
}

fn exact_sum(readings: [F64]) -> Integer {
  var sum = Integer.from_int(0)
  for x in readings { sum = sum.add(whole(x)) }
  sum
}

fn is_at_most(a: Integer, b: Integer) -> Bool { a.compare(b) <= 0 }

// Whether the engineer's own figures rate a group and allow its weight, with no rounding at all.
fn Case.is_legal(self, group: Group) -> Bool {
  (weight, spacing) = (exact_sum(@weights_of(group)), exact_sum(@gaps_of(group)))
  if not is_at_most(weight, whole(@gross_limit)) { return false }
  if group.axles == 1 { return is_at_most(weight, whole(@axle_limit)) }

  points = @points_of(group) else return false
  left = points.last_where(point => is_at_most(whole(point.spacing), spacing)) else return false
  right = points.first_where(point => is_at_most(spacing, whole(point.spacing))) else return false
  if left == right { return is_at_most(weight, whole(left.capacity)) }

  (behind, ahead) = (spacing.sub(whole(left.spacing)), whole(right.spacing).sub(spacing))
  line = whole(left.capacity).mul(ahead).add(whole(right.capacity).mul(behind))
  is_at_most(weight.mul(behind.add(ahead)), line)
}

// Whether a group is rated and within its load, even if its sums are 0.000002 off.
fn Case.is_clear(self, group: Group) -> Bool {
  (weight, spacing) = (@weights_of(group).sum(), @gaps_of(group).sum())
  [-2e-6, 0.0, 2e-6].all(error => {
    @allowed(group, spacing + error) is some(load) and weight + 2e-6 <= load
  })
}

test "other readings pass only if they're legal, and always if they're clear" {
  var rng = random.new(3), passes = 0, clear = 0, heavy = 0
  (unit, step) = each(with_steps([0.1, 0.25, 1.0, 307.1], [(1.1, 1), (307.1, 50)]))
  for _ in 0..1000 {
    var case = Case { ..draw(edit rng, unit), step }
    for edit weight in case.weights { weight = nudged(edit rng, weight) }
    for edit gap in case.gaps { gap = nudged(edit rng, gap) }

    verdict = case.check()
    if verdict is :pass(_) {
      passes += 1
      expect case.groups().all(group => case.is_legal(group))
    }

    if case.groups().all(group => case.is_clear(group)) {
      clear += 1
      expect verdict is :pass(_)
    }

    if case.weights.size <= 20
        and not is_at_most(exact_sum(case.weights), whole(case.gross_limit)) {
      heavy += 1
      expect verdict is :overweight(_)
    }

    if verdict is :pass(named) | :overweight(named) {
      exact = exact_sum(case.weights_of(named.group))
      expect is_at_most(exact, whole(named.weight))
      expect is_at_most(whole(named.weight), exact.add(whole(0.00001)))
      expect (named.weight > named.allowed) == (verdict is :overweight(_))
    }
  }

  expect passes > 100 and clear > 100 and heavy > 50
}

// Returns x, or the float on either side of it.
fn nudged(edit rng: random.Rng, x: F64) -> F64 { x.nextafter(x + F64(rng.below(3) - 1)) }
