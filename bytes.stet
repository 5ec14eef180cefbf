// What a lone table's bytes and a set's have in common: the checksum, the id and a table's body.
// table_bytes.stet and set_bytes.stet each have a layout. Numbers are little-endian in both.
//
// Three readers are inline, since calling them makes a small table a few percent slower to read.
part of ratings

import crc

// Both layouts keep their own number in the same place, so neither can be read as the other.
const layout_at = 16
const table_layout = 2
const set_layout = 3

const id_size_at = 18
const checksum_size = 4

// A table's *body* is laid out like this, whether it's alone or in a set:
//
//     8 bytes   the first spacing, as an F64
//     8 bytes   the last spacing, as an F64
//     some fields that each layout chooses, which say whether the table is exact and scaled
//     4 bytes   for each point: its spacing and then its capacity, as F16s
//
// It's *exact* if no spacing had to be rounded, and *scaled* if every stored capacity is to be
// multiplied by 256.
const first_spacing_at = 0
const last_spacing_at = 8
const fields_at = 16
const row_size = 4

// Adds the CRC-32 of all the bytes so far.
fn seal(edit bytes: List<u8>) {
  claim is_intact(bytes)
  claim bytes.size == old bytes.size + checksum_size and bytes[..old bytes.size] == old bytes

  bytes.put_le32(crc.crc32(0, bytes))
}

// Returns the bytes without their checksum, if it matches and they start with that layout's header.
// One flipped bit could double a capacity, so any damage is refused.
inline fn unseal(bytes: [u8], layout: u8, header_size: Size) -> [u8] fails Damaged {
  require layout_at < header_size

  end = bytes.size - checksum_size
  if end < header_size or bytes[layout_at] != layout { fail Damaged {} }
  if crc.crc32(0, bytes[..end]) != bytes.load_le32(end) { fail Damaged {} }
  bytes[..end]
}

inline fn read_id(bytes: [u8]) -> BridgeId fails Damaged {
  id = bytes.utf8() else fail Damaged {}
  BridgeId.of(id) else fail Damaged {}
}

// Call this last, since an id means nothing until all the bytes are known to be sound.
fn check_id(found: BridgeId, expected: Str) fails OtherBridge {
  if found != expected { fail OtherBridge { id: found } }
}

fn Table.to_body(self, fields: [u8]) -> List<u8> {
  spec rows_at = fields_at + fields.size
  claim result.size == rows_at + @rows.size * row_size and @has_body(result, rows_at)
  claim result[fields_at..rows_at] == fields

  var bytes = List<u8>()
  bytes.reserve(fields_at + fields.size + @rows.size * row_size)
  bytes.put_le64(@first_spacing.bits())
  bytes.put_le64(@last_spacing.bits())
  bytes.extend(fields)
  for at, row in @rows {
    invariant bytes.size == rows_at + at * row_size and @has_ends(bytes)
    invariant every done in 0..at { is_row_at(bytes, rows_at + done * row_size, @rows[done]) }

    bytes.put_le16(row.spacing.bits())
    bytes.put_le16(row.capacity.bits())
  }

  bytes
}

// Reads a body, given what its fields say. Rows and ends that `pack` wouldn't have made are
// refused, even though the checksum matched.
inline fn read_body(
  take bridge_id: BridgeId,
  body: [u8],
  rows_at: Size,
  are_spacings_exact: Bool,
  is_scaled: Bool,
) -> Table fails Damaged {
  require fields_at <= rows_at <= body.size

  if (body.size - rows_at) % row_size != 0 { fail Damaged {} }
  first_spacing = read_end(body.load_le64(first_spacing_at))
  last_spacing = read_end(body.load_le64(last_spacing_at))
  rows = read_rows(body[rows_at..])
  scale: Scale = if is_scaled { large_scale } else { 1 }
  if not is_well_formed(rows, first_spacing, last_spacing, are_spacings_exact, scale) {
    fail Damaged {}
  }

  Table { bridge_id, rows, first_spacing, last_spacing, are_spacings_exact, scale }
}

fn read_end(bits: u64) -> InRange fails Damaged {
  InRange.of(F64.from_bits(bits)) else fail Damaged {}
}

fn read_rows(bytes: [u8]) -> List<Row> {
  List.filled_by(bytes.size / row_size, at => read_row(bytes, at * row_size))
}

fn read_row(bytes: [u8], at: Size) -> Row {
  require at + row_size <= bytes.size

  Row {
    spacing: F16.from_bits(bytes.load_le16(at)),
    capacity: F16.from_bits(bytes.load_le16(at + 2)),
  }
}

spec fn is_intact(bytes: [u8]) -> Bool {
  end = bytes.size - checksum_size
  end >= 0 and crc.crc32_of(0, bytes[..end]) == bytes.load_le32(end)
}

// Whether the bytes start with this table's body. This leaves out the fields.
spec fn Table.has_body(self, bytes: [u8], rows_at: Int) -> Bool {
  @has_ends(bytes) and every at, row in @rows { is_row_at(bytes, rows_at + at * row_size, row) }
}

spec fn Table.has_ends(self, bytes: [u8]) -> Bool {
  bytes.size >= fields_at
    and bytes.load_le64(first_spacing_at) == @first_spacing.bits()
    and bytes.load_le64(last_spacing_at) == @last_spacing.bits()
}

spec fn is_row_at(bytes: [u8], at: Int, row: Row) -> Bool {
  0 <= at
    and at + row_size <= bytes.size
    and bytes.load_le16(at) == row.spacing.bits()
    and bytes.load_le16(at + 2) == row.capacity.bits()
}
