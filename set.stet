// All that a bridge's engineer publishes: two limits, and a table for each number of axles.
part of ratings

// A table may be for any number of axles from this to `most_axles`.
const fewest_axles = 2
const max_tables = most_axles - fewest_axles + 1

// The engineer's table for groups of this many axles.
pub data AxleTable { axles: Int, points: List<Point> }

pub type LimitFault = not_finite | negative | too_large

LimitFault is Shown {
  fn text(self) -> Text {
    match self {
      :not_finite => "isn't finite"
      :negative => "is negative"
      :too_large => "is more than 10000000"
    }
  }
}

// The table for this number of axles has a faulty point, which `reason` names.
pub data TableFault { axles: Int, reason: Rejection }

// Why a set was rejected. If it has several faults, it's the one that comes first here, except
// that the two about a number of axles both give the first number that has either fault.
pub type SetRejection =
  | axle_limit(LimitFault)
  | gross_limit(LimitFault)
  | axles_out_of_range(Int)
  | axles_not_increasing(Int)
  | faulty_table(TableFault)
  | id_size_out_of_range

SetRejection is Shown {
  fn text(self) -> Text {
    match self {
      :axle_limit(fault) => "the axle limit {fault}"
      :gross_limit(fault) => "the gross limit {fault}"
      :axles_out_of_range(axles) =>
        "a table's number of axles, {axles}, isn't from {fewest_axles} to {most_axles}"
      :axles_not_increasing(axles) =>
        "a table's number of axles, {axles}, isn't more than the one before it"
      :faulty_table(fault) => "in the table for {fault.axles} axles, {fault.reason}"
      :id_size_out_of_range => "{Rejection.id_size_out_of_range}"
    }
  }
}

pub type RatingSet {
  pub readonly bridge_id: BridgeId,

  // These are the engineer's figures, rounded downward.
  pub readonly axle_limit: Load,
  pub readonly gross_limit: Load,

  // The first is for 2 axles, the next for 3, and so on. A number that was left out has an empty
  // one, if it's below the last.
  pub readonly tables: List<Table>,
}
  claim is_rounded(@axle_limit) and is_rounded(@gross_limit) and @tables.size <= max_tables
  claim every packed in @tables { packed.bridge_id == @bridge_id }

// Packs one bridge's limits and tables. Their numbers of axles have to increase. If a number is
// left out, groups of that many axles have no rating.
pub fn pack_set(id: Str, axle_limit: F64, gross_limit: F64, tables: [AxleTable]) -> RatingSet
    fails SetRejection {
  claim succeeds == (is_valid_id(id) and is_valid_set(axle_limit, gross_limit, tables))
  claim if succeeds {
    result.bridge_id == id and result.is_packed_from(axle_limit, gross_limit, tables)
  }

  claim if succeeds {
    every given in tables {
      identical(result.tables[given.axles - 2], pack(id, given.points))
    }
  }

  claim if fails SetRejection(reason) { reason.is_true_of(id, axle_limit, gross_limit, tables) }
  claim never panics
  claim terminates

  if limit_fault(axle_limit) is some(fault) { fail :axle_limit(fault) }
  if limit_fault(gross_limit) is some(fault) { fail :gross_limit(fault) }
  check_numbers(tables)
  for given in tables {
    check_points(given.points) catch reason {
      fail :faulty_table(TableFault { axles: given.axles, reason })
    }
  }

  bridge_id = BridgeId.of(id) else fail :id_size_out_of_range
  count = if tables.last() is some(last) { last.axles - fewest_axles + 1 } else { 0 }
  proof rounding_again_changes_nothing(axle_limit)
  proof rounding_again_changes_nothing(gross_limit)
  RatingSet {
    bridge_id,
    axle_limit: round_limit(axle_limit),
    gross_limit: round_limit(gross_limit),
    tables: List.filled_by(
      count,
      at => pack_checked(bridge_id, points_for(at + fewest_axles, tables)),
    ),
  }
}

fn check_numbers(tables: [AxleTable]) fails SetRejection {
  claim succeeds == are_well_numbered(tables)
  claim if fails SetRejection(reason) { reason.names_first_faulty_number(tables) }

  for at, given in tables {
    if not (fewest_axles <= given.axles <= most_axles) { fail :axles_out_of_range(given.axles) }
    if at > 0 and given.axles <= tables[at - 1].axles { fail :axles_not_increasing(given.axles) }
  }
}

// Returns the points that were given for a number of axles, which are none if it was left out.
fn points_for(axles: Int, tables: [AxleTable]) -> [Point] {
  claim result.size == 0
    or any given in tables { given.axles == axles and identical(result, given.points) }
  claim every given in tables {
    if are_well_numbered(tables) and given.axles == axles { identical(result, given.points) }
  }

  given = tables.first_where(one => one.axles == axles) else return []
  given.points
}

fn limit_fault(limit: F64) -> LimitFault? {
  claim (result is none) == is_valid_limit(limit)
  claim if result is some(fault) { fault.is_true_of(limit) }

  if not limit.is_finite() { return :not_finite }
  if limit < 0.0 { return :negative }
  if limit > largest_figure { return :too_large }
  none
}

// Returns the capacity that a table of one point would store.
fn round_limit(limit: Load) -> Load {
  claim is_stored_limit(result, limit) and identical(result, to_load(limit_in_ticks(limit)))

  proof ticks.round_down_is_nearest(limit, limit_scale(limit))
  to_load(limit_in_ticks(limit))
}

fn limit_in_ticks(limit: Load) -> Ticks {
  claim 0 <= result <= largest_figure_ticks

  proof order_is_kept(0.0, limit)
  ticks.from_half(round_down(limit, limit_scale(limit))) * limit_scale(limit)
}

fn limit_scale(limit: Load) -> Scale {
  if limit > largest_half { large_scale } else { 1 }
}

fn is_rounded(limit: Load) -> Bool { round_limit(limit).bits() == limit.bits() }
