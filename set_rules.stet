// What a packed set has to be. Claims are stated in these terms, and no code uses them.
part of ratings

pub spec fn is_valid_limit(limit: F64) -> Bool { 0.0 <= limit <= 10_000_000.0 }

pub spec fn is_valid_set(axle_limit: F64, gross_limit: F64, tables: [AxleTable]) -> Bool {
  is_valid_limit(axle_limit)
    and is_valid_limit(gross_limit)
    and are_well_numbered(tables)
    and every given in tables { is_valid(given.points) }
}

spec fn are_well_numbered(tables: [AxleTable]) -> Bool {
  (every given in tables { 2 <= given.axles <= 20 })
    and every at in 1..tables.size { tables[at - 1].axles < tables[at].axles }
}

// Whether the fault that's named is real, and nothing that comes before it has any.
pub spec fn SetRejection.is_true_of(
  self,
  id: Str,
  axle_limit: F64,
  gross_limit: F64,
  tables: [AxleTable],
) -> Bool {
  are_limits_valid = is_valid_limit(axle_limit) and is_valid_limit(gross_limit)
  match self {
    :axle_limit(fault) => fault.is_true_of(axle_limit)
    :gross_limit(fault) => is_valid_limit(axle_limit) and fault.is_true_of(gross_limit)
    :axles_out_of_range(_) | :axles_not_increasing(_) =>
      are_limits_valid and @names_first_faulty_number(tables)
    :faulty_table(fault) => are_limits_valid
      and are_well_numbered(tables)
      and any at, given in tables {
        given.axles == fault.axles
          and fault.reason.names_first_fault(given.points)
          and every earlier in 0..at { is_valid(tables[earlier].points) }
      }
    :id_size_out_of_range => is_valid_set(axle_limit, gross_limit, tables) and not is_valid_id(id)
  }
}

// Whether a number of axles is named that has that fault, and none before it has any.
spec fn SetRejection.names_first_faulty_number(self, tables: [AxleTable]) -> Bool {
  any at, given in tables {
    are_well_numbered(tables[..at]) and match self {
      :axles_out_of_range(axles) => axles == given.axles and not (2 <= axles <= 20)
      :axles_not_increasing(axles) =>
        axles == given.axles and at > 0 and axles <= tables[at - 1].axles
      else => false
    }
  }
}

spec fn LimitFault.is_true_of(self, limit: F64) -> Bool {
  match self {
    :not_finite => not limit.is_finite()
    :negative => limit < 0.0
    :too_large => limit.is_finite() and limit > 10_000_000.0
  }
}

// All that a proof needs to know about how a set relates to the engineer's figures.
pub spec fn RatingSet.is_packed_from(
  self,
  axle_limit: F64,
  gross_limit: F64,
  tables: [AxleTable],
) -> Bool {
  is_stored_limit(@axle_limit, axle_limit)
    and is_stored_limit(@gross_limit, gross_limit)
    and @tables.size == (tables.last()?.axles else 1) - 1
    and (every given in tables {
      0 <= given.axles - 2 < @tables.size and @tables[given.axles - 2].is_packed_from(given.points)
    })
    and every at, packed in @tables {
      packed.size() == 0 or any given in tables { given.axles == at + 2 }
    }
}

// This is what's claimed of a stored capacity, in a table with no other.
pub spec fn is_stored_limit(stored: F64, limit: F64) -> Bool {
  0.0 <= stored <= limit <= 10_000_000.0
    and is_nearest_half_below(stored, limit, if limit <= 65_504.0 { 1 } else { 256 })
}
