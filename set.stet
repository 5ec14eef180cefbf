// All that a bridge's engineer publishes: two limits, and a table for each number of axles.
part of ratings

// A table may be for any number of axles from this to `most_axles`.
const fewest_axles = 2
const max_tables = most_axles - fewest_axles + 1

// The engineer's table for groups of this many axles.
pub data AxleTable { axles: Int, points: List<Point> }

pub type LimitFault = not_finite | negative | too_large

LimitFault is Shown {
  fn text(self) -> Text {
    match self {
      :not_finite => "isn't finite"
      :negative => "is negative"
      :too_large => "is more than 10000000"
    }
  }
}

// The table for this number of axles has a faulty point, which `reason` names.
pub data TableFault { axles: Int, reason: Rejection }

// Why a set was rejected. If it has several faults, it's the one that comes first here, except
// that the two about a number of axles both give the first number that has either fault.
pub type SetRejection =
  | axle_limit(LimitFault)
  | gross_limit(LimitFault)
  | axles_out_of_range(Int)
  | axles_not_increasing(Int)
  | faulty_table(TableFault)
  | id_size_out_of_range

SetRejection is Shown {
  fn text(self) -> Text {
    match self {
      :axle_limit(fault) => "the axle limit {fault}"
      :gross_limit(fault) => "the gross limit {fault}"
      :axles_out_of_range(axles) =>
        "a table's number of axles, {axles}, isn't from {fewest_axles} to {most_axles}"
      :axles_not_increasing(axles) =>
        "a table's number of axles, {axles}, isn't more than the one before it"
      :faulty_table(fault) => "in the table for {fault.axles} axles, {fault.reason}"
      :id_size_out_of_range => "{Rejection.id_size_out_of_range}"
    }
  }
}

// An allowed load or a limit, in the engineer's units.
pub type Load = F64 where 0.0 <= it <= largest_figure

pub type RatingSet {
  pub readonly bridge_id: BridgeId,

  // These are the engineer's figures, rounded downward.
  pub readonly axle_limit: Load,
  pub readonly gross_limit: Load,

  // The first is for 2 axles, the next for 3, and so on. A number that was left out has an empty
  // one, if it's below the last.
  pub readonly tables: List<Table>,
}
  claim is_rounded(@axle_limit) and is_rounded(@gross_limit) and @tables.size <= max_tables
  claim every packed in @tables { packed.bridge_id == @bridge_id }

// Packs one bridge's limits and tables. Their numbers of axles have to increase. If a number is
// left out, groups of that many axles have no rating.
pub fn pack_set(id: Str, axle_limit: F64, gross_limit: F64, tables: [AxleTable]) -> RatingSet
    fails SetRejection {
  claim succeeds == (is_valid_id(id) and is_valid_set(axle_limit, gross_limit, tables))
  claim if succeeds {
    result.bridge_id == id and result.is_packed_from(axle_limit, gross_limit, tables)
  }

  claim if succeeds {
    every given in tables {
      identical(result.tables[given.axles - 2], pack(id, given.points))
    }
  }

  claim if fails SetRejection(reason) { reason.is_true_of(id, axle_limit, gross_limit, tables) }
  claim never panics
  claim terminates

  if limit_fault(axle_limit) is some(fault) { fail :axle_limit(fault) }
  if limit_fault(gross_limit) is some(fault) { fail :gross_limit(fault) }
  check_numbers(tables)
  for given in tables {
    check_points(given.points) catch reason {
      fail :faulty_table(TableFault { axles: given.axles, reason })
    }
  }

  bridge_id = BridgeId.of(id) else fail :id_size_out_of_range
  count = if tables.last() is some(last) { last.axles - fewest_axles + 1 } else { 0 }
  proof rounding_again_changes_nothing(axle_limit)
  proof rounding_again_changes_nothing(gross_limit)
  RatingSet {
    bridge_id,
    axle_limit: round_limit(axle_limit),
    gross_limit: round_limit(gross_limit),
    tables: List.filled_by(
      count,
      at => pack_checked(bridge_id, points_for(at + fewest_axles, tables)),
    ),
  }
}

fn check_numbers(tables: [AxleTable]) fails SetRejection {
  claim succeeds == are_well_numbered(tables)
  claim if fails SetRejection(reason) { reason.names_first_faulty_number(tables) }

  for at, given in tables {
    if not (fewest_axles <= given.axles <= most_axles) { fail :axles_out_of_range(given.axles) }
    if at > 0 and given.axles <= tables[at - 1].axles { fail :axles_not_increasing(given.axles) }
  }
}

// Returns the points that were given for a number of axles, which are none if it was left out.
fn points_for(axles: Int, tables: [AxleTable]) -> [Point] {
  claim result.size == 0
    or any given in tables { given.axles == axles and identical(result, given.points) }
  claim every given in tables {
    if are_well_numbered(tables) and given.axles == axles { identical(result, given.points) }
  }

  given = tables.first_where(one => one.axles == axles) else return []
  given.points
}

fn limit_fault(limit: F64) -> LimitFault? {
  claim (result is none) == is_valid_limit(limit)
  claim if result is some(fault) { fault.is_true_of(limit) }

  if not limit.is_finite() { return :not_finite }
  if limit < 0.0 { return :negative }
  if limit > largest_figure { return :too_large }
  none
}

// Returns the capacity that a table of one point would store.
fn round_limit(limit: Load) -> Load {
  claim is_stored_limit(result, limit) and identical(result, to_load(limit_in_ticks(limit)))

  proof ticks.round_down_is_nearest(limit, limit_scale(limit))
  to_load(limit_in_ticks(limit))
}

fn limit_in_ticks(limit: Load) -> Ticks {
  claim 0 <= result <= largest_figure_ticks

  proof order_is_kept(0.0, limit)
  ticks.from_half(round_down(limit, limit_scale(limit))) * limit_scale(limit)
}

fn limit_scale(limit: Load) -> Scale {
  if limit > largest_half { large_scale } else { 1 }
}

fn is_rounded(limit: Load) -> Bool { round_limit(limit).bits() == limit.bits() }

pub spec fn is_valid_limit(limit: F64) -> Bool { 0.0 <= limit <= 10_000_000.0 }

pub spec fn is_valid_set(axle_limit: F64, gross_limit: F64, tables: [AxleTable]) -> Bool {
  is_valid_limit(axle_limit)
    and is_valid_limit(gross_limit)
    and are_well_numbered(tables)
    and every given in tables { is_valid(given.points) }
}

spec fn are_well_numbered(tables: [AxleTable]) -> Bool {
  (every given in tables { 2 <= given.axles <= 20 })
    and every at in 1..tables.size { tables[at - 1].axles < tables[at].axles }
}

// Whether the fault that's named is real, and nothing that comes before it has any.
pub spec fn SetRejection.is_true_of(
  self,
  id: Str,
  axle_limit: F64,
  gross_limit: F64,
  tables: [AxleTable],
) -> Bool {
  are_limits_valid = is_valid_limit(axle_limit) and is_valid_limit(gross_limit)
  match self {
    :axle_limit(fault) => fault.is_true_of(axle_limit)
    :gross_limit(fault) => is_valid_limit(axle_limit) and fault.is_true_of(gross_limit)
    :axles_out_of_range(_) | :axles_not_increasing(_) =>
      are_limits_valid and @names_first_faulty_number(tables)
    :faulty_table(fault) => are_limits_valid
      and are_well_numbered(tables)
      and any at, given in tables {
        given.axles == fault.axles
          and fault.reason.names_first_fault(given.points)
          and every earlier in 0..at { is_valid(tables[earlier].points) }
      }
    :id_size_out_of_range => is_valid_set(axle_limit, gross_limit, tables) and not is_valid_id(id)
  }
}

// Whether a number of axles is named that has that fault, and none before it has any.
spec fn SetRejection.names_first_faulty_number(self, tables: [AxleTable]) -> Bool {
  any at, given in tables {
    are_well_numbered(tables[..at]) and match self {
      :axles_out_of_range(axles) => axles == given.axles and not (2 <= axles <= 20)
      :axles_not_increasing(axles) =>
        axles == given.axles and at > 0 and axles <= tables[at - 1].axles
      else => false
    }
  }
}

spec fn LimitFault.is_true_of(self, limit: F64) -> Bool {
  match self {
    :not_finite => not limit.is_finite()
    :negative => limit < 0.0
    :too_large => limit.is_finite() and limit > 10_000_000.0
  }
}

// All that a proof needs to know about how a set relates to the engineer's figures.
pub spec fn RatingSet.is_packed_from(
  self,
  axle_limit: F64,
  gross_limit: F64,
  tables: [AxleTable],
) -> Bool {
  is_stored_limit(@axle_limit, axle_limit)
    and is_stored_limit(@gross_limit, gross_limit)
    and @tables.size == (tables.last()?.axles else 1) - 1
    and (every given in tables {
      0 <= given.axles - 2 < @tables.size and @tables[given.axles - 2].is_packed_from(given.points)
    })
    and every at, packed in @tables {
      packed.size() == 0 or any given in tables { given.axles == at + 2 }
    }
}

// This is what's claimed of a stored capacity, in a table with no other.
pub spec fn is_stored_limit(stored: F64, limit: F64) -> Bool {
  0.0 <= stored <= limit <= 10_000_000.0
    and is_nearest_half_below(stored, limit, if limit <= 65_504.0 { 1 } else { 256 })
}
