import codec
import ../helpers {
  DrawnTable, all_axles, read_set, resealed, sample_id, sample_set, sample_tables, table_for,
  table_of, tables_for,
}
import ../ratings {
  AxleTable, BridgeId, Damaged, Load, OtherBridge, Point, RatingSet, Table, pack_set,
}

fn sample_set_bytes() -> List<u8> { sample_set().to_bytes() }

// Where the sample's first and last tables start.
const first_table = 25
const last_table = 137

test "a set's layout is as documented" {
  tables = [table_for(2, [(2.0, 20.0), (4.0, 30.0)]), table_for(3, [(1.2, 80_000.0)])]

  // Python's struct and zlib wrote these.
  expect codec.hex(pack_set(sample_id, 20.0, 80_000.0, tables).to_bytes())
    == [
      "0000000000003440000000000088f340030206422d31303431",
      "0000000000000040000000000000104009000000000000000040004d0044804f",
      "333333333333f33f333333333333f33f0600000000000000cc3ce25c",
      "8e93f3d0",
    ].join("")
}

test "a number of axles that's left out is written as an empty table" {
  for_three = table_for(3, [(4.0, 42_000.0), (32.0, 60_000.0)])
  bytes = pack_set(sample_id, 20_000.0, 80_000.0, [for_three]).to_bytes()
  expect bytes.size == 85 and codec.hex(bytes).ends_with("41f45e84")
  expect bytes == pack_set(sample_id, 20_000.0, 80_000.0, [table_for(2, []), for_three]).to_bytes()
  expect sample_set_bytes().size == 173 and codec.hex(sample_set_bytes()).ends_with("c3f32069")
}

// Its first table isn't exact, its second is left out, and its third is scaled.
fn mixed_set_bytes() -> List<u8> {
  tables = [table_for(2, [(1.2, 18.0), (9.6, 29.0)]), table_for(4, [(3.0, 70_000.0)])]
  pack_set("Pont é", 11.5, 44.1, tables).to_bytes()
}

test "a set with an id beyond ASCII and every kind of table is written and read back" {
  bytes = mixed_set_bytes()
  expect bytes.size == 114 and codec.hex(bytes).ends_with("597268bb")
  expect RatingSet.from_bytes("Pont é", bytes).gross_limit == 44.09375
}

test "any set is read under its own id, and no other" (
  id: BridgeId,
  other: Text,
  limits: (Load, Load),
  drawn: [DrawnTable],
) {
  tables = List.filled_by(min(drawn.size, 19), at => AxleTable {
    axles: at + 2,
    points: drawn[at].points(),
  })

  packed = pack_set(id, limits.0, limits.1, tables)
  bytes = packed.to_bytes()
  expect bytes.size == 23 + id.size + tables.sum(given => 24 + 4 * given.points.size)

  loaded = RatingSet.from_bytes(id, bytes)
  expect loaded.to_bytes() == bytes
  expect (loaded.axle_limit, loaded.gross_limit) == (packed.axle_limit, packed.gross_limit)
  expect loaded.tables.map(one => one.to_bytes()) == packed.tables.map(one => one.to_bytes())
  if other != id {
    expect RatingSet.from_bytes(other, bytes) fails OtherBridge(refusal) and refusal.id == id
  }
}

test "a set reads back with 19 tables, or one of 70,000 points" {
  long = List.filled_by(70_000, at => Point { spacing: F64(at) / 7.0, capacity: F64(at) })
  tables = each(tables_for(all_axles, long[..3]), tables_for([2], long))
  expect read_set(pack_set(sample_id, 1.0, 1.0, tables).to_bytes()).tables.map(one => one.size())
    == tables.map(given => given.points.size)
}

test "a limit reads back, even one that's scaled and rounds down to 65,504" {
  (limit, stored) = each((65_520.0, 65_504.0), (-0.0, 0.0), (1e7, 9_994_240.0))
  expect read_set(pack_set(sample_id, limit, limit, []).to_bytes()).gross_limit == stored
}

test "a unit refuses another bridge's set" {
  id = each("B-1042", "b-1041", "B-104", "")
  expect RatingSet.from_bytes(id, sample_set_bytes()) fails OtherBridge { id: "B-1041" }
}

test "a unit refuses an outdated set, if the edition is in the id" {
  outdated = pack_set("B-1041/2026", 20_000.0, 80_000.0, sample_tables()).to_bytes()
  expect RatingSet.from_bytes("B-1041/2027", outdated) fails OtherBridge { id: "B-1041/2026" }
}

test "every flipped bit in a set is damage, even if it makes the id that's expected" {
  var bytes = sample_set_bytes()
  bytes[each(0..bytes.size)] ^= u8(1) << each(0..8)
  for id in ["B-1041", "B-1040"] { expect RatingSet.from_bytes(id, bytes) fails Damaged {} }
}

test "a set that's cut short is refused, even with the right checksum" {
  bytes = sample_set_bytes()
  cut = bytes[..each(0..bytes.size)]
  expect read_set(cut) fails Damaged {}
  if cut.size >= 4 { expect read_set(resealed(cut)) fails Damaged {} }
}

test "a set with bytes left over is refused, even with the right checksum" {
  expect read_set(
    resealed(sample_set_bytes() + List.filled(each(1, 4, 24), u8(0)))
  ) fails Damaged {}
}

test "a set isn't a lone table, and a lone table isn't a set" {
  id = each("B-1041", "B-1042")
  expect Table.from_bytes(id, sample_set_bytes()) fails Damaged {}
  expect RatingSet.from_bytes(id, table_of([(2.0, 20.0), (4.0, 30.0)]).to_bytes()) fails Damaged {}
  expect RatingSet.from_bytes(id, table_of([]).to_bytes()) fails Damaged {}
}

test "a header that no set has is damage, whichever bridge it names" {
  var bytes = sample_set_bytes()
  (at, byte) = each((16, 0), (16, 2), (16, 4), (17, 3), (17, 5), (18, 0), (18, 255), (19, 255))
  bytes[at] = u8(byte)
  expect RatingSet.from_bytes(each("B-1041", "B-1042"), resealed(bytes)) fails Damaged {}
}

test "a limit that wouldn't be stored is damage" {
  limit = each(F64.nan(), F64.infinity(), -1.0, -0.0, 20_001.0, 65_505.0, 10_002_432.0)
  expect read_set(overwritten(each(0, 8), limit.bits().le_bytes())) fails Damaged {}
}

test "an unsound table makes the whole set damaged" {
  start = each(first_table, last_table)
  id = each("B-1041", "B-1042")
  for bytes in [
    overwritten(start, F64(1.0).bits().le_bytes()),  // An end that doesn't match its row.
    overwritten(start + 8, F64.nan().bits().le_bytes()),
    overwritten(start + 16, u64.max_value().le_bytes()),  // More points than there are bytes.
    overwritten(start + 26, u16(0x7c00).le_bytes()),      // An infinite capacity.
    overwritten(start + 26, u16(0xcc00).le_bytes()),      // A negative one.
    overwritten(start + 28, u16(0x3c00).le_bytes()),      // A spacing that's out of order.
  ] {
    expect RatingSet.from_bytes(id, bytes) fails Damaged {}
  }
}

test "a table that's wrongly marked as exact or scaled makes the whole set damaged" {
  var bytes = mixed_set_bytes()
  (at, right, wrong) = each((42, 8, 9), (74, 1, 3), (74, 1, 0), (98, 7, 6))
  expect bytes[at] == right
  bytes[at] = u8(wrong)
  expect RatingSet.from_bytes(each("Pont é", "B-1041"), resealed(bytes)) fails Damaged {}
}

test "a twentieth table is damage" {
  var bytes = pack_set(sample_id, 1.0, 1.0, tables_for(all_axles, [])).to_bytes()
  bytes[17] = 20
  expect read_set(resealed(bytes[..bytes.size - 4] + bytes[bytes.size - 28..])) fails Damaged {}
}

// Returns the sample with a part replaced, and its checksum made right.
fn overwritten(at: Size, part: [u8]) -> List<u8> {
  bytes = sample_set_bytes()
  resealed(bytes[..at] + part + bytes[at + part.size..])
}

expect overwritten(first_table, F64(4.0).bits().le_bytes()) == sample_set_bytes()
expect overwritten(last_table, F64(16.0).bits().le_bytes()) == sample_set_bytes()
