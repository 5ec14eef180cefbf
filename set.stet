// All that a bridge's engineer publishes: two limits, and a table for each number of axles.
part of ratings

const max_tables = 19

// The first table is for this many axles, and each of the others is for one more.
const fewest_axles = 2

pub type LimitFault = not_finite | negative | too_large

LimitFault is Shown {
  fn text(self) -> Text {
    match self {
      :not_finite => "isn't finite"
      :negative => "is negative"
      :too_large => "is more than 10000000"
    }
  }
}

// The table for this number of axles has a faulty point, which `reason` names.
pub data TableFault { axles: Int, reason: Rejection }

// Why a set was rejected. If it has several faults, it's the one that comes first here.
pub type SetRejection =
  | axle_limit(LimitFault)
  | gross_limit(LimitFault)
  | too_many_tables
  | faulty_table(TableFault)
  | id_size_out_of_range

SetRejection is Shown {
  fn text(self) -> Text {
    match self {
      :axle_limit(fault) => "the axle limit {fault}"
      :gross_limit(fault) => "the gross limit {fault}"
      :too_many_tables => "there are more than {max_tables} tables"
      :faulty_table(fault) => "in the table for {fault.axles} axles, {fault.reason}"
      :id_size_out_of_range => "{Rejection.id_size_out_of_range}"
    }
  }
}

// An allowed load or a limit, in the engineer's units.
pub type Load = F64 where 0.0 <= it <= largest_figure

pub type RatingSet {
  pub readonly bridge_id: BridgeId,

  // These are the engineer's figures, rounded downward.
  pub readonly axle_limit: Load,
  pub readonly gross_limit: Load,

  // The first is for 2 axles, the next for 3, and so on.
  pub readonly tables: List<Table>,
}
  claim is_rounded(@axle_limit) and is_rounded(@gross_limit) and @tables.size <= max_tables
  claim every packed in @tables { packed.bridge_id == @bridge_id }

// Packs one bridge's limits and tables. The first table is for 2 axles, the next for 3, and so on.
pub fn pack_set(id: Str, axle_limit: F64, gross_limit: F64, tables: [List<Point>]) -> RatingSet
    fails SetRejection {
  claim never panics
  claim terminates

  if limit_fault(axle_limit) is some(fault) { fail :axle_limit(fault) }
  if limit_fault(gross_limit) is some(fault) { fail :gross_limit(fault) }
  if tables.size > max_tables { fail :too_many_tables }
  for at, points in tables {
    check_points(points) catch reason {
      fail :faulty_table(TableFault { axles: at + fewest_axles, reason })
    }
  }

  bridge_id = BridgeId.of(id) else fail :id_size_out_of_range
  RatingSet {
    bridge_id,
    axle_limit: round_limit(axle_limit),
    gross_limit: round_limit(gross_limit),
    tables: tables.map(points => pack_checked(bridge_id, points)),
  }
}

fn limit_fault(limit: F64) -> LimitFault? {
  if not limit.is_finite() { return :not_finite }
  if limit < 0.0 { return :negative }
  if limit > largest_figure { return :too_large }
  none
}

// Returns the capacity that a table of one point would store.
fn round_limit(limit: Load) -> Load {
  scale: Scale = if limit > largest_half { large_scale } else { 1 }
  ticks.to_float(ticks.from_half(round_down(limit, scale)) * scale)
}

fn is_rounded(limit: Load) -> Bool { round_limit(limit).bits() == limit.bits() }
