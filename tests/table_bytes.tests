import codec
import crc
import half { F16 }
import ../helpers { DrawnTable, read_table, resealed, sample_id, table_of }
import ../ratings { BridgeId, Damaged, OtherBridge, Table, pack }

fn sample_table_bytes() -> List<u8> { table_of([(2.0, 20.0), (4.0, 30.0)]).to_bytes() }

fn other_bridges_bytes() -> List<u8> { table_of([(2.0, 40.0), (4.0, 60.0)], "B-1042").to_bytes() }

test "the layout is as documented" {
  // Python's struct and zlib wrote these.
  expect codec.hex(sample_table_bytes())
    == "00000000000000400000000000001040020106000040004d0044804f422d313034315f9761a0"
  expect codec.hex(table_of([(2.0, 40_000.0), (4.0, 80_000.0)]).to_bytes())
    == "00000000000000400000000000001040020106010040e2580044e25c422d31303431dc986da6"
}

test "an id is written in UTF-8, after the rows if there are any" {
  expect codec.hex(table_of([(1.2, 18_000.0), (9.6, 70_000.0)], "Pont é").to_bytes())
    == "333333333333f33f333333333333234002000701cc3c6554cc48455c506f6e7420c3a931b3014f"
  expect codec.hex(table_of([], "Pont é").to_bytes())
    == "0000000000000000000000000000000002010700506f6e7420c3a97b9e0da6"
}

test "a unit takes its own bridge's table" {
  bridge = Table.from_bytes("B-1041", sample_table_bytes())
  expect bridge.allowed_load(3.0) == 25.0
  expect bridge.allowed_load(4.5) is none
}

test "a unit refuses another bridge's table, however alike their ids" {
  id = each("B-1041", "b-1042", "B-104", "B-10420", "B-1042 ", " B-1042", "B-1042\u{0}", "")
  expect Table.from_bytes(id, other_bridges_bytes()) fails OtherBridge { id: "B-1042" }
}

test "two spellings of one letter are different ids" {
  bytes = table_of([], "\u{e9}").to_bytes()
  expect Table.from_bytes("e\u{301}", bytes) fails OtherBridge { id: "\u{e9}" }
}

test "an id of 1 or 32 bytes reads back" {
  id = each("a".repeat(1), "a".repeat(32), "é".repeat(16))
  expect Table.from_bytes(id, table_of([(2.0, 20.0)], id).to_bytes()).bridge_id == id
}

test "any table reads back the same under its own id, and no other" (
  id: BridgeId,
  other: Text,
  drawn: DrawnTable,
) {
  points = drawn.points()
  packed = pack(id, points)
  bytes = packed.to_bytes()
  expect bytes.size == 24 + id.size + 4 * points.size

  loaded = Table.from_bytes(id, bytes)
  expect loaded.to_bytes() == bytes
  for point in points {
    expect loaded.allowed_load(point.spacing) == packed.allowed_load(point.spacing)
  }

  if other != id {
    expect Table.from_bytes(other, bytes) fails OtherBridge(refusal) and refusal.id == id
  }
}

test "a table with every 16-bit spacing reads back, and gives each point's load" {
  spacings = List.filled_by(1 << 16, bits => F64(F16.from_bits(u16(bits)).to_f32()))
  var pairs = spacings.filter(x => x.is_finite()).sorted_by(x => x).map(x => (x, x.abs()))
  pairs.dedup()  // 0 and -0 are one spacing.

  loaded = read_table(table_of(pairs).to_bytes())
  expect loaded.size() == 63_487
  for (spacing, capacity) in pairs { expect loaded.allowed_load(spacing) == capacity }
}

test "every flipped bit is damage, even if it makes the id that's expected" {
  var bytes = each(sample_table_bytes(), other_bridges_bytes())
  bytes[each(0..bytes.size)] ^= u8(1) << each(0..8)
  for id in ["B-1041", "B-1042", "B-1043"] { expect Table.from_bytes(id, bytes) fails Damaged {} }
}

test "a table that's cut short is refused" {
  expect read_table(sample_table_bytes()[..each(0..sample_table_bytes().size)]) fails Damaged {}
}

test "blank memory is refused" {
  expect read_table(List.filled(each(0..64), each(u8(0), 0xff))) fails Damaged {}
}

test "bytes that end inside a row are refused, even with the right checksum" {
  var bytes = sample_table_bytes()
  for _ in 0..each(1..=3) { bytes.insert(bytes.size - 4 - sample_id.size, 0) }
  expect read_table(resealed(bytes)) fails Damaged {}
}

test "a header that no table has is refused, even with the right checksum" {
  var bytes = sample_table_bytes()
  bytes[each(7, 15, 16, 17, 18, 19)] = 0x7f
  expect read_table(resealed(bytes)) fails Damaged {}
}

test "an id that no bridge has is damage, even with the right checksum" {
  id = each(List<u8>(), List.filled(33, u8('B')), List.filled(6, u8(0xff)))
  bytes = sealed(2.0, 4.0, true, [(two, twenty), (four, thirty)], id)
  expect Table.from_bytes(id.utf8_lossy(), bytes) fails Damaged {}
}

test "another bridge's bytes are damaged if their rows are unsound" {
  bytes = sealed(2.0, 4.0, true, [(two, twenty), (four, 0x7c00)], "B-1042")
  expect read_table(bytes) fails Damaged {}
}

test "the layout that named no bridge is refused, whatever id is expected" {
  bytes = codec.from_hex("00000000000000400000000000001040010040004d0044804f10a16e3a")
    else panic("it's hex")
  expect Table.from_bytes(each("B-1041", "", "O", "@"), bytes) fails Damaged {}
}

test "bytes that would be sound but for that layout's 0 or 1 are refused" {
  var bytes = sample_table_bytes()
  bytes[16] = each(u8(0), 1)
  expect read_table(resealed(bytes)) fails Damaged {}
}

expect resealed(sample_table_bytes()) == sample_table_bytes()

// Returns a table's bytes, with the right checksum, whatever they hold. Rows are given as bits.
fn sealed(
  first: F64,
  last: F64,
  is_exact: Bool,
  rows: [(u16, u16)],
  id: [u8] = sample_id,
) -> List<u8> {
  var bytes = List<u8>()
  bytes.put_le64(first.bits())
  bytes.put_le64(last.bits())
  bytes.push(2)
  bytes.push(if is_exact { 1 } else { 0 })
  bytes.push(u8(id.size))
  bytes.push(0)
  for (spacing, capacity) in rows {
    bytes.put_le16(spacing)
    bytes.put_le16(capacity)
  }

  bytes.extend(id)
  bytes.put_le32(crc.crc32(0, bytes))
  bytes
}

const two: u16 = 0x4000
const three: u16 = 0x4200
const four: u16 = 0x4400
const twenty: u16 = 0x4d00
const thirty: u16 = 0x4f80

expect sealed(2.0, 4.0, true, [(two, twenty), (four, thirty)]) == sample_table_bytes()

test "a capacity that's infinite, a NaN or negative is refused" {
  expect read_table(sealed(2.0, 4.0, true, [(two, 0x7c00), (four, 0x7e00)])) fails Damaged {}
  expect read_table(sealed(2.0, 4.0, true, [(two, 0xcc00), (four, 0xcc00)])) fails Damaged {}

  var rows = [(two, twenty), (three, twenty), (four, twenty)]
  rows[each(0..3)].1 = each(u16(0x7c00), 0x7e00, 0x8000, 0x8001, 0xcc00, 0xfc00)
  expect read_table(sealed(2.0, 4.0, each(true, false), rows)) fails Damaged {}
}

test "scaled bytes are accepted exactly when their largest capacity is one that pack scales" {
  for bits in 0..=0xffff {
    var bytes = sealed(2.0, 4.0, true, [(two, 0), (four, u16(bits))])
    bytes[19] = 1
    capacity = 256.0 * F64(F16.from_bits(u16(bits)).to_f32())
    expect is_accepted(resealed(bytes)) == (65_504.0 <= capacity <= 10_000_000.0)
  }
}

test "an empty table isn't scaled" {
  var bytes = table_of([]).to_bytes()
  bytes[19] = 1
  expect read_table(resealed(bytes)) fails Damaged {}
}

test "a spacing that's out of order or not finite is refused" {
  middle = each(u16(0x3fff), 0x4401, 0xc200, 0x7c00, 0x7e00, 0xfc00)
  rows = [(two, twenty), (middle, twenty), (four, twenty)]
  expect read_table(sealed(2.0, 4.0, each(true, false), rows)) fails Damaged {}
  expect read_table(sealed(4.0, 2.0, true, [(four, twenty), (two, twenty)])) fails Damaged {}
}

test "ends that don't match the rows are refused" {
  (first, last) = each((0.0, 400.0), (1.9999, 4.0), (2.002, 4.0), (2.0, 3.9999), (2.0, 4.004))
  rows = [(two, twenty), (three, twenty), (four, twenty)]
  expect read_table(sealed(first, last, each(true, false), rows)) fails Damaged {}
}

test "in a small world, bytes are accepted exactly when pack can make them" {
  // Each end is a 16-bit float or just above one, and the other spacings can go between them.
  ends = [-1.0, -0.9998, -0.0, 0.0, 2e-9, 2.0, 2.0002, 65_504.0]
  spacings = ends[..] + [-0.9999, -0.9997, 1e-9, 3e-9, 2.0001, 2.0003]
  halves: List<u16> = [0xbc00, 0x8000, 0, two, 0x7bff]
  size = each(0..=3)

  var packable = Set<List<u8>>()
  for chosen in sequences(spacings, size) {
    packed = table_of(chosen.map(spacing => (spacing, 20.0))) catch _ { continue }
    packable.add(packed.to_bytes())
  }

  is_exact = each(true, false)
  for chosen in sequences(halves, size) {
    for pair in sequences(ends, 2) {
      bytes = sealed(pair[0], pair[1], is_exact, chosen.map(spacing => (spacing, twenty)))
      expect is_accepted(bytes) == packable.has(bytes)
    }
  }
}

fn is_accepted(bytes: [u8]) -> Bool {
  _ = read_table(bytes) catch _ { return false }
  true
}

// Returns every list of that size whose items are among the choices.
fn sequences<T: Plain>(choices: [T], size: Size) -> List<List<T>> {
  var all: List<List<T>> = [[]]
  for _ in 0..size {
    all = all.flat_map(start => choices.map(choice => start + [choice]))
  }

  all
}
