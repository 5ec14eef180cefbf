// A table as bytes, to carry it from where it's packed to a unit. Numbers are little-endian.
//
//     8 bytes   the first spacing, as an F64
//     8 bytes   the last spacing, as an F64
//     1 byte    2, the number of this layout
//     1 byte    1 if every stored spacing is exact, or else 0
//     1 byte    n, the size of the bridge's id
//     1 byte    1 if every stored capacity is to be multiplied by 256, or else 0
//     4 bytes   for each point: its spacing and then its capacity, as F16s
//     n bytes   the bridge's id, in UTF-8
//     4 bytes   the CRC-32 of all of the above
//
// The layout before this one named no bridge. It always had 0 or 1 where this one has its number,
// so neither can be read as the other.
part of ratings

import crc

const layout = 2
const header_size = 20
const row_size = 4
const checksum_size = 4

// Returns 24 bytes, the id's own, and 4 more for each point.
pub fn Table.to_bytes(self) -> List<u8> {
  claim @is_encoded_by(result) and is_intact(result)
  claim never panics
  claim terminates

  var bytes = List<u8>()
  bytes.put_le64(@first_spacing.bits())
  bytes.put_le64(@last_spacing.bits())
  bytes.push(layout)
  bytes.push(if @are_spacings_exact { 1 } else { 0 })
  bytes.push(u8(@bridge_id.size))
  bytes.push(if @scale == large_scale { 1 } else { 0 })
  for at, row in @rows {
    invariant bytes.size == header_size + at * row_size and @has_header(bytes)
    invariant every done in 0..at { is_row_at(bytes, done, @rows[done]) }

    bytes.put_le16(row.spacing.bits())
    bytes.put_le16(row.capacity.bits())
  }

  bytes.extend(@bridge_id)
  bytes.put_le32(crc.crc32(0, bytes))
  bytes
}

// Reads what `to_bytes` wrote, if it's for the bridge that has exactly this id.
pub fn Table.from_bytes(expected_id: Str, bytes: [u8]) -> Table fails Damaged | OtherBridge {
  claim never panics
  claim terminates
  claim if succeeds {
    result.bridge_id == expected_id and result.is_encoded_by(bytes) and is_intact(bytes)
  }

  // Damage is never taken for another bridge's table, and nor is a set, or the layout that named no
  // bridge.
  claim if not is_intact(bytes) or bytes.get(16) is some(0 | 1 | 3) { fails Damaged }

  // The id is compared last, since it means nothing until the bytes are known to be intact.
  found = decode(bytes)
  if found.bridge_id != expected_id { fail OtherBridge { id: found.bridge_id } }
  found
}

// One flipped bit could double a capacity, so damage is refused. So are rows and ends that `pack`
// wouldn't have made, even if the checksum matches.
fn decode(bytes: [u8]) -> Table fails Damaged {
  claim if succeeds { result.is_encoded_by(bytes) and is_intact(bytes) }

  end = bytes.size - checksum_size
  if end < header_size or bytes[16] != layout { fail Damaged {} }
  if crc.crc32(0, bytes[..end]) != bytes.load_le32(end) { fail Damaged {} }

  id_start = end - bytes[18]
  if id_start < header_size or (id_start - header_size) % row_size != 0 { fail Damaged {} }
  id = bytes[id_start..end].utf8() else fail Damaged {}
  bridge_id = BridgeId.of(id) else fail Damaged {}

  first_spacing = InRange.of(F64.from_bits(bytes.load_le64(0))) else fail Damaged {}
  last_spacing = InRange.of(F64.from_bits(bytes.load_le64(8))) else fail Damaged {}
  if bytes[17] > 1 or bytes[19] > 1 { fail Damaged {} }

  rows = read_rows(bytes[header_size..id_start])
  are_spacings_exact = bytes[17] == 1
  scale: Scale = if bytes[19] == 1 { large_scale } else { 1 }
  if not is_well_formed(rows, first_spacing, last_spacing, are_spacings_exact, scale) {
    fail Damaged {}
  }

  Table { bridge_id, rows, first_spacing, last_spacing, are_spacings_exact, scale }
}

fn read_rows(bytes: [u8]) -> List<Row> {
  List.filled_by(bytes.size / row_size, at => read_row(bytes, at * row_size))
}

fn read_row(bytes: [u8], at: Size) -> Row {
  require at + row_size <= bytes.size

  Row {
    spacing: F16.from_bits(bytes.load_le16(at)),
    capacity: F16.from_bits(bytes.load_le16(at + 2)),
  }
}

// Whether the bytes hold this table, in the layout above. This leaves out the checksum's value.
spec fn Table.is_encoded_by(self, bytes: [u8]) -> Bool {
  id_start = header_size + @rows.size * row_size
  bytes.size == id_start + @bridge_id.size + checksum_size
    and @has_header(bytes)
    and bytes[id_start..id_start + @bridge_id.size] == @bridge_id.bytes
    and every at, row in @rows { is_row_at(bytes, at, row) }
}

spec fn Table.has_header(self, bytes: [u8]) -> Bool {
  bytes.size >= header_size
    and bytes.load_le64(0) == @first_spacing.bits()
    and bytes.load_le64(8) == @last_spacing.bits()
    and bytes[16] == layout
    and bytes[17] == (if @are_spacings_exact { 1 } else { 0 })
    and bytes[18] == @bridge_id.size
    and bytes[19] == (if @scale == 256 { 1 } else { 0 })
}

spec fn is_row_at(bytes: [u8], index: Int, row: Row) -> Bool {
  at = header_size + index * row_size
  index >= 0
    and at + row_size <= bytes.size
    and bytes.load_le16(at) == row.spacing.bits()
    and bytes.load_le16(at + 2) == row.capacity.bits()
}

spec fn is_intact(bytes: [u8]) -> Bool {
  end = bytes.size - checksum_size
  end >= 0 and crc.crc32_of(0, bytes[..end]) == bytes.load_le32(end)
}
