import ../helpers {
  DrawnTable, all_axles, points_of, sample_id, sample_set, sample_tables, table_for, table_of,
  tables_for,
}
import ../ratings {
  AxleTable, LimitFault, Load, Point, RatingSet, Rejection, SetRejection, TableFault, pack,
  pack_set,
}

test "a set holds its id, its limits and its tables" {
  set = sample_set()
  expect (set.bridge_id, set.axle_limit, set.gross_limit) == ("B-1041", 20_000.0, 80_000.0)
  expect set.tables.map(packed => packed.size()) == [4, 3, 3, 2]
}

test "each table is stored as it would be alone" (first: DrawnTable, second: DrawnTable) {
  tables = [
    AxleTable { axles: 2, points: first.points() },
    AxleTable { axles: 3, points: second.points() },
  ]
  set = pack_set(sample_id, 1.0, 1.0, tables)
  for at, given in tables {
    expect set.tables[at].to_bytes() == pack(sample_id, given.points).to_bytes()
  }
}

test "each limit is stored like a lone capacity, whatever the other is" (any_limit: Load) {
  limit = each(F64(any_limit), -0.0, 1e-7, 39.99, 65_504.0, 65_504.001, 80_063.0, 1e7)
  other = each(0.5, 1e7)
  stored = table_of([(1.0, limit)]).stored_point(0)?.capacity
  expect pack_set(sample_id, limit, other, []).axle_limit == stored
  expect pack_set(sample_id, other, limit, []).gross_limit == stored
}

test "a limit has to be from 0 to 10,000,000" {
  (limit, fault) = each(
    (F64.nan(), LimitFault.not_finite),
    (F64.infinity(), LimitFault.not_finite),
    (-F64.infinity(), LimitFault.not_finite),
    (-5e-324, LimitFault.negative),
    (F64(1e7).nextafter(1e8), LimitFault.too_large),
  )
  expect pack_set(sample_id, limit, 1.0, []) fails :axle_limit(found) and found == fault
  expect pack_set(sample_id, 1.0, limit, []) fails :gross_limit(found) and found == fault
}

test "a faulty table is named by its number of axles and its point" {
  var tables = sample_tables()
  tables[1].points[1].capacity = -1.0
  expect pack_set(sample_id, 20_000.0, 80_000.0, tables) fails :faulty_table(TableFault {
    axles: 3,
    reason: :capacity_negative(1),
  })

  expect pack_set(sample_id, 20_000.0, F64.nan(), tables) fails :gross_limit(:not_finite)
}

test "a set's point with two faults is rejected for its spacing, as it would be alone" {
  (point, reason) = each(
    ((2.0, F64.nan()), Rejection.spacing_not_increasing(1)),
    ((-70_000.0, -1.0), Rejection.spacing_out_of_range(1)),
  )
  tables = [table_for(3, [(2.0, 9.0), point])]
  expect pack_set(sample_id, 1.0, 1.0, tables) fails :faulty_table(fault)
    and fault == TableFault { axles: 3, reason }
}

test "a set may have up to 19 tables" {
  size = each(0, 1, 19)
  expect pack_set(sample_id, 1.0, 1.0, tables_for(all_axles[..size], [])).tables.size == size

  twenty = tables_for(all_axles + [21], sample_tables()[0].points)
  expect pack_set(sample_id, 1.0, 1.0, twenty) fails :axles_out_of_range(21)
}

fn two_points() -> List<Point> { points_of([(4.0, 30.0), (8.0, 40.0)]) }

fn set_for(numbers: [Int]) -> RatingSet {
  pack_set(sample_id, 1.0, 1.0, tables_for(numbers, two_points()))
}

test "numbers of axles have to be from 2 to 20 and increase, or the first faulty one is named" {
  axles = each(1, 0, 21, Int.min_value(), Int.max_value())
  expect set_for([axles]) fails :axles_out_of_range(found) and found == axles
  expect set_for([2, axles]) fails :axles_out_of_range(found) and found == axles
  expect set_for([2, 3, 3]) fails :axles_not_increasing(3)
  expect set_for([4, 2]) fails :axles_not_increasing(2)
  expect set_for([4, 3, 21]) fails :axles_not_increasing(3)
  expect set_for([21, 4, 3]) fails :axles_out_of_range(21)
}

test "a faulty number of axles is named after a limit, and before any table's point" {
  var tables = tables_for([4, 2], two_points())
  tables[0].points[0].capacity = -1.0
  expect pack_set(sample_id, 1.0, 1.0, tables) fails :axles_not_increasing(2)
  expect pack_set(sample_id, 1.0, F64.nan(), tables) fails :gross_limit(:not_finite)
}

test "numbers of axles may be left out, and a faulty table is still named by its own" {
  expect set_for([2, 20]).tables.map(packed => packed.size()) == [2] + List.filled(17, 0) + [2]

  var tables = tables_for([2, 20], two_points())
  tables[1].points[1].capacity = -1.0
  expect pack_set(sample_id, 1.0, 1.0, tables) fails :faulty_table(TableFault {
    axles: 20,
    reason: :capacity_negative(1),
  })
}

test "of several faults, the first is named" {
  var tables = tables_for(all_axles + [21], points_of([(2.0, 9.0), (2.0, 9.0)]))
  tables[0].points.clear()
  expect pack_set("", -1.0, -1.0, tables) fails :axle_limit(:negative)
  expect pack_set("", 1.0, -1.0, tables) fails :gross_limit(:negative)
  expect pack_set("", 1.0, 1.0, tables) fails :axles_out_of_range(21)
  expect pack_set("", 1.0, 1.0, tables[..19]) fails :faulty_table(TableFault {
    axles: 3,
    reason: :spacing_not_increasing(1),
  })

  expect pack_set(
    "a".repeat(each(0, 33)),
    1.0,
    1.0,
    tables[..each(0, 1)],
  ) fails :id_size_out_of_range
}

test "each rejection of a set says what's wrong, and where" {
  expect "{SetRejection.axle_limit(:not_finite)}" == "the axle limit isn't finite"
  expect "{SetRejection.axle_limit(:negative)}" == "the axle limit is negative"
  expect "{SetRejection.gross_limit(:too_large)}" == "the gross limit is more than 10000000"
  expect "{SetRejection.axles_out_of_range(21)}"
    == "a table's number of axles, 21, isn't from 2 to 20"
  expect "{SetRejection.axles_not_increasing(3)}"
    == "a table's number of axles, 3, isn't more than the one before it"
  expect "{SetRejection.faulty_table(TableFault { axles: 3, reason: :capacity_negative(1) })}"
    == "in the table for 3 axles, the capacity at index 1 is negative"
  expect "{SetRejection.id_size_out_of_range}" == "the bridge's id isn't from 1 to 32 bytes long"
}
