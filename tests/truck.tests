import ../helpers {
  all_axles, delivered_set, points_of, sample_id, sample_set, table_for, tables_for,
}
import ../ratings {
  AxleTable, Group, RatedGroup, RatingSet, Step, StepOutOfRange, Verdict, pack_set,
}

fn set_of(axle_limit: F64, gross_limit: F64, tables: [AxleTable]) -> RatingSet {
  delivered_set(pack_set(sample_id, axle_limit, gross_limit, tables))
}

fn check(weights: [F64], gaps: [F64]) -> Verdict {
  delivered_set(sample_set()).check(weights, gaps)
}

fn check_in_steps(size: Int, weights: [F64], gaps: [F64]) -> Verdict {
  delivered_set(sample_set()).check(weights, gaps, Step(size))
}

fn in_tonnes() -> RatingSet {
  set_of(20.0, 100.0, [
    table_for(2, [(0.0, 18.0), (4.0, 18.0)]),
    table_for(3, [(2.0, 30.0), (4.0, 30.0)]),
  ])
}

fn rated(axles: Size, first_axle: Size, weight: F64, allowed: F64) -> RatedGroup {
  RatedGroup { group: Group { first_axle, axles }, weight, allowed }
}

fn unrated(axles: Size, first_axle: Size) -> Verdict { :no_rating(Group { first_axle, axles }) }

fn semi(front: F64, others: F64) -> List<F64> { [front, others, others, others, others] }

test "a pass names the frontmost of the groups with the least to spare" {
  expect check(semi(12_000.0, 16_000.0), [12.0, 4.0, 32.0, 4.0])
    == :pass(rated(2, 1, 32_000.0, 33_984.0))
}

test "of several overweight groups, the one that's furthest over is named" {
  expect check(semi(12_000.0, 16_000.0), [12.0, 4.0, 20.0, 4.0])
    == :overweight(rated(4, 1, 64_000.0, 60_656.355545043945))
}

test "the gross limit caps a table, and may be reached exactly" {
  gaps = [18.0, 4.0, 36.0, 4.0]
  expect check(semi(13_000.0, 16_750.0), gaps) == :pass(rated(5, 0, 80_000.0, 80_000.0))
  expect check(semi(13_020.0, 16_750.0), gaps) == :overweight(rated(5, 0, 80_020.0, 80_000.0))
}

test "the gross limit caps a single axle too" {
  expect set_of(20.0, 15.0, []).check([16.0], []) == :overweight(rated(1, 0, 16.0, 15.0))
}

test "a group outside its table has no rating, but an overweight one comes first" {
  gaps = [12.0, 3.0, 32.0, 4.0]
  expect check(semi(12_000.0, 16_000.0), gaps) == unrated(2, 1)
  expect check(semi(21_000.0, 12_000.0), gaps) == :overweight(rated(1, 0, 21_000.0, 20_000.0))
}

test "a truck with no overweight group gets no rating for the first group that has no table" {
  (axles, weight) = each((6, 5000.0), (100_000, 4000.0))
  expect check(List.filled(axles, weight), List.filled(axles - 1, 10.0)) == unrated(6, 0)
}

test "an overweight axle is found at the far end of a long truck" {
  var weights = List.filled(100_000, 3000.0)
  weights[99_999] = 20_001.0
  expect check(weights, List.filled(99_999, 10.0))
    == :overweight(rated(1, 99_999, 20_001.0, 20_000.0))
}

test "a group with no rating is overweight as soon as it's above the gross limit" {
  set = set_of(20.0, 30.0, [])
  expect set.check([20.0, 20.0], [1.0]) == :overweight(rated(2, 0, 40.0, 30.0))
  expect set.check([20.0, 10.0], [1.0]) == unrated(2, 0)
  expect set.check([20.0, 10.0, 1e-20], [1.0, 1.0]) is :overweight(over) and over.group.axles == 3
}

test "a group with no table is overweight if it's above the gross limit" {
  expect check([12_000.0] + List.filled(6, 14_000.0), [14.0, 5.0, 5.0, 30.0, 5.0, 5.0])
    == :overweight(rated(7, 0, 96_000.0, 80_000.0))
}

test "a group outside its table is overweight above the gross limit, as it's stored and rounded" {
  gaps = List.filled(4, 3.0)
  expect check(semi(20_000.0, 20_000.0), gaps) == :overweight(rated(5, 0, 100_000.0, 80_000.0))
  expect check(semi(16_000.0, 16_000.0), gaps) == unrated(2, 0)
  expect check_in_steps(3000, semi(16_000.0, 16_000.0), gaps)
    == :overweight(rated(5, 0, 80_000.0, 78_000.0))
  expect set_of(20_000.0, 34_000.0, []).check([17_000.0, 17_000.0], [4.0])
    == :overweight(rated(2, 0, 34_000.0, 33_984.0))
}

test "an unrated group that's above the gross limit is ranked with the other overweight ones" {
  gaps = [14.0, 4.0, 30.0, 4.0, 4.0]
  expect check(List.filled(6, 15_000.0), gaps) == :overweight(rated(6, 0, 90_000.0, 80_000.0))
  expect check(List.filled(3, 11_000.0) + List.filled(3, 16_000.0), gaps)
    == :overweight(rated(3, 3, 48_000.0, 41_984.0))
}

test "an unrated group that's as far over as a rated one is named if it comes first" {
  set = set_of(20.0, 30.0, [])
  expect set.check([25.0, 10.0], [1.0]) == :overweight(rated(1, 0, 25.0, 20.0))
  expect set.check([10.0, 25.0], [1.0]) == :overweight(rated(2, 0, 35.0, 30.0))
}

test "a gross limit of 0 makes the heaviest group the furthest over" {
  expect set_of(20.0, 0.0, []).check([1.0, 1.0], [1.0]) == :overweight(rated(2, 0, 2.0, 0.0))
}

test "only groups of up to 20 axles are held to the gross limit" {
  axles = each(25, 100_000)
  gaps = List.filled(axles - 1, 10.0)
  expect check(List.filled(axles, 5000.0), gaps) == :overweight(rated(20, 0, 100_000.0, 80_000.0))
  expect check(List.filled(axles, 4000.0), gaps) == unrated(6, 0)
}

test "20 axles can pass, and 21 have no rating unless some of them are overweight" {
  set = set_of(20.0, 1000.0, tables_for(all_axles, points_of([(1.0, 200.0), (19.0, 200.0)])))
  (twenty, gaps) = (List.filled(20, 10.0), List.filled(20, 1.0))
  expect set.check(twenty, gaps[..19]) == :pass(rated(20, 0, 200.0, 200.0))
  expect set.check(twenty + [10.0], gaps) == unrated(21, 0)
  expect set.check(twenty + [11.0], gaps) == :overweight(rated(20, 1, 201.0, 200.0))
}

test "the table for 20 axles applies even if it's the only one" {
  set = set_of(20.0, 1000.0, [table_for(20, [(1.0, 200.0), (19.0, 200.0)])])
  (weights, gaps) = (List.filled(20, 10.0), List.filled(19, 1.0))
  expect set.check(weights, gaps) == unrated(2, 0)
  expect set.check(weights, gaps, Step(7)) == :overweight(rated(20, 0, 200.0, 196.0))
}

test "the tables after an empty one still apply" {
  set = set_of(20.0, 100.0, [table_for(2, []), table_for(3, [(2.0, 30.0)])])
  expect set.check([10.0, 10.0, 10.0], [1.0, 1.0]) == unrated(2, 0)
  expect set.check([10.0, 10.0, 11.0], [1.0, 1.0]) == :overweight(rated(3, 0, 31.0, 30.0))
}

test "a table for 3 axles judges three, and never a pair" {
  set = set_of(20_000.0, 80_000.0, [table_for(3, [(4.0, 42_000.0), (32.0, 60_000.0)])])
  expect set.check([19_000.0, 19_000.0], [8.0]) == unrated(2, 0)
  expect set.check([19_000.0, 19_000.0, 19_000.0], [2.0, 2.0])
    == :overweight(rated(3, 0, 57_000.0, 41_984.0))
}

test "a set with no tables rates just a lone axle" {
  set = set_of(20_000.0, 80_000.0, [])
  expect set.check([20_000.0], []) == :pass(rated(1, 0, 20_000.0, 20_000.0))
  expect set.check([5000.0, 5000.0], [10.0]) == unrated(2, 0)
}

test "a bad reading names the first faulty axle, and a gap belongs to the axle behind it" {
  expect check([30_000.0, 16_000.0, F64.nan()], [12.0, 4.0]) == :bad_reading(:faulty_axle(2))
  expect check([30_000.0, 16_000.0, 16_000.0], [0.0, 4.0]) == :bad_reading(:faulty_axle(1))

  weight = each(F64.nan(), F64.infinity(), -5e-324, F64(1e7).nextafter(1e8))
  gap = each(F64.nan(), F64.infinity(), -0.0, -1.0, F64(65_504.0).nextafter(1e8))
  expect check([weight, 1.0], [gap]) == :bad_reading(:faulty_axle(0))
  expect check([1.0, 1.0, weight], [gap, 4.0]) == :bad_reading(:faulty_axle(1))
  expect check([1.0, weight, 1.0], [4.0, gap]) == :bad_reading(:faulty_axle(1))
}

test "an axle that weighs nothing is a bad reading" {
  nothing = each(0.0, -0.0)
  expect check([19_000.0, nothing, 19_000.0], [4.0, 4.0]) == :bad_reading(:faulty_axle(1))
  expect check([12_000.0, nothing, F64.nan()], [4.0, 4.0]) == :bad_reading(:faulty_axle(1))
  expect check([nothing], []) == :bad_reading(:faulty_axle(0))
}

test "any weight above 0 counts as an axle, even between a pair that's overweight without it" {
  expect check([19_000.0, 19_000.0], [8.0]) == :overweight(rated(2, 0, 38_000.0, 33_984.0))
  expect check([19_000.0, each(20.0, 5e-324), 19_000.0], [4.0, 4.0]) is :pass(_)
}

test "a truck needs an axle, and one gap fewer than it has axles" {
  expect check([], List.filled(each(0, 1), 4.0)) == :bad_reading(:no_axles)
  expect check([1.0, F64.nan()], List.filled(each(0, 2), 4.0))
    == :bad_reading(:wrong_number_of_gaps)
}

test "the least and the largest readings are judged" {
  tick = 1.0 / 16_777_216.0
  expect check([5e-324], []) == :pass(rated(1, 0, 5e-324, 20_000.0))
  expect in_tonnes().check([5e-324, 5e-324], [5e-324]) == :pass(rated(2, 0, 2.0 * tick, 18.0))

  set = set_of(1e7, 1e7, tables_for(all_axles, points_of([(0.0, 8.0), (65_504.0, 8.0)])))
  weights = List.filled(21, 1e7)
  expect set.check(weights, List.filled(20, 1.0)) == :overweight(rated(20, 0, 2e8, 8.0))
  expect set.check(weights, List.filled(20, 65_504.0))
    == :overweight(rated(20, 0, 2e8, 9_994_240.0))
  expect set.check(weights[..2], [65_504.0]) == :overweight(rated(2, 0, 2e7, 8.0))
}

test "a sum that a float would round is taken on the safe side" {
  set = in_tonnes()
  expect set.check([9.0, 9.0], [1.2]) == :pass(rated(2, 0, 18.0, 18.0))
  expect set.check([18.0, 1e-20], [1.2]) is :overweight(over) and 18.0 < over.weight <= 18.00001
  expect set.check([5.0, 5.0, 5.0], [1.3, 1.4]) is :pass(_)
  expect set.check([5.0, 5.0, 5.0], [4.0, 1e-20]) == unrated(3, 0)
  expect set.check([5.0, 5.0, 5.0], [1.0, F64(1.0).nextafter(0.0)]) == unrated(3, 0)
}

test "a sum of whole numbers reaches the ends of its table" {
  expect in_tonnes().check([5.0, 5.0, 5.0], [1.0, each(1.0, 3.0)]) is :pass(_)
}

test "a single gap reaches the ends of its table, and no further" {
  set = set_of(20.0, 100.0, [table_for(2, [(1.2, 18.0), (9.6, 18.0)])])
  expect set.check([9.0, 9.0], [each(1.2, 9.6)]) == :pass(rated(2, 0, 18.0, 18.0))
  expect set.check([9.0, 9.0], [each(F64(1.2).nextafter(0.0), F64(9.6).nextafter(99.0))])
    == unrated(2, 0)
}

test "single axles are ranked by their exact weights" {
  heavier = F64(20.1).nextafter(99.0)
  expect set_of(20.0, 100.0, []).check([20.1, heavier], [1.0])
    == :overweight(rated(1, 1, heavier, 20.0))

  // Each of these is 20 less than its limit, to a float.
  set = set_of(20.0, 100.0, [table_for(2, [(1.0, 50.0)])])
  expect set.check([1e-30, 2e-30], [1.0]) == :pass(rated(1, 1, 2e-30, 20.0))
}

test "a single axle is ranked exactly against a larger group" {
  // The last two axles are 1 over, and the first is just more or less than that.
  (above, below) = (F64(21.0).nextafter(99.0), F64(21.0).nextafter(0.0))
  gaps = [9.0, 1.0]
  expect in_tonnes().check([below, 9.0, 10.0], gaps) == :overweight(rated(2, 1, 19.0, 18.0))
  expect in_tonnes().check([21.0, 9.0, 10.0], gaps) == :overweight(rated(1, 0, 21.0, 20.0))
  expect in_tonnes().check([10.0, 9.0, above], gaps.reversed())
    == :overweight(rated(1, 2, above, 20.0))
}

test "of equal groups with the same first axle, the smaller is named" {
  set = set_of(20.0, 100.0, [table_for(2, [(1.0, 30.0)])])
  expect set.check([19.0, 10.0], [1.0]) == :pass(rated(1, 0, 19.0, 20.0))
  expect set.check([10.0, 19.0], [1.0]) == :pass(rated(2, 0, 29.0, 30.0))
}

test "with a step, a verdict gives a round allowed load" {
  weights = semi(12_000.0, 16_000.0)
  expect check_in_steps(20, weights, [12.0, 4.0, 32.0, 4.0])
    == :pass(rated(2, 1, 32_000.0, 33_980.0))
  expect check_in_steps(50, weights, [12.0, 4.0, 20.0, 4.0])
    == :overweight(rated(4, 1, 64_000.0, 60_650.0))
}

test "a truck is judged by the rounded load, and its weights aren't rounded" {
  expect check_in_steps(20, [16_990.0, 16_990.0], [4.0]) == :pass(rated(2, 0, 33_980.0, 33_980.0))
  expect check_in_steps(20, [16_990.0, 16_992.0], [4.0])
    == :overweight(rated(2, 0, 33_982.0, 33_980.0))
  expect check([16_990.0, 16_992.0], [4.0]) == :pass(rated(2, 0, 33_982.0, 33_984.0))
}

test "groups are ranked by their rounded loads" {
  weights = [13_980.0, 19_000.0]
  expect check(weights, [4.0]) == :pass(rated(1, 1, 19_000.0, 20_000.0))
  expect check_in_steps(20, weights, [4.0]) == :pass(rated(2, 0, 32_980.0, 33_980.0))
}

test "both limits are rounded to the step too" {
  set = set_of(23_100.0, 44_100.0, [table_for(2, [(0.0, 50_000.0), (10.0, 50_000.0)])])
  step = Step(1000)
  expect set.check([23_000.0], [], step) == :pass(rated(1, 0, 23_000.0, 23_000.0))
  expect set.check([23_020.0], [], step) == :overweight(rated(1, 0, 23_020.0, 23_000.0))
  expect set.check([22_010.0, 22_010.0], [2.0], step)
    == :overweight(rated(2, 0, 44_020.0, 44_000.0))
}

test "a load isn't rounded up to the nearest step, which would pass an illegal truck" {
  expect set_of(19.0, 100.0, []).check([20.0], [], Step(5)) == :overweight(rated(1, 0, 20.0, 15.0))
  expect set_of(30.0, 19.0, []).check([20.0], [], Step(5)) == :overweight(rated(1, 0, 20.0, 15.0))
  expect in_tonnes().check([9.5, 9.5], [1.0], Step(5)) == :overweight(rated(2, 0, 19.0, 15.0))
}

test "a step that's more than a limit allows no weight at all" {
  expect in_tonnes().check([0.0], [], Step(10_000)) == :bad_reading(:faulty_axle(0))
  expect in_tonnes().check([5e-324], [], Step(10_000)) == :overweight(rated(1, 0, 5e-324, 0.0))
}

test "a step has no effect on what's unrated, or a bad reading" {
  expect check_in_steps(20, semi(12_000.0, 16_000.0), [12.0, 3.0, 32.0, 4.0]) == unrated(2, 1)
  expect check_in_steps(20, [30_000.0, 16_000.0, F64.nan()], [12.0, 4.0])
    == :bad_reading(:faulty_axle(2))
}

test "a step that isn't from 1 to 10,000 is refused for a check, whatever the readings" {
  weight = each(12_000.0, F64.nan())
  expect check_in_steps(each(0, -20, 10_001), [weight], []) fails StepOutOfRange {}
}

test "README.md's examples get the verdicts that it gives" {
  tables = [table_for(2, [(1.0, 18.0), (12.0, 29.0)]), table_for(3, [(2.0, 24.0), (14.0, 36.0)])]
  expect set_of(11.5, 44.0, tables).check([7.0, 10.0, 10.0], [4.5, 1.5])
    == :overweight(rated(2, 1, 20.0, 18.5))
  expect in_tonnes().check([8.9, 9.1], [1.0]) is :overweight(_)

  set = set_of(20.0, 44.0, [tables[0], table_for(3, [(2.4, 24.0), (14.0, 36.0)])])
  expect set.check([1.0, 1.0, 1.0], [1.2, 1.2]) == unrated(3, 0)

  in_pounds = set_of(20_000.0, 80_000.0, [table_for(2, [(4.0, 34_000.0), (10.0, 40_000.0)])])
  (size, allowed) = each((20, 33_980.0), (1000, 33_000.0))
  expect in_pounds.check([17_000.0, 17_000.0], [4.0], Step(size))
    == :overweight(rated(2, 0, 34_000.0, allowed))
}
