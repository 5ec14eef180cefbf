// A lone table as bytes, to carry it from where it's packed to a unit. It starts with the table's
// body, which bytes.stet describes. Numbers are little-endian.
//
//     8 bytes   the first spacing, as an F64
//     8 bytes   the last spacing, as an F64
//     1 byte    2, the number of this layout
//     1 byte    1 if the table is exact, or else 0
//     1 byte    n, the size of the bridge's id
//     1 byte    1 if the table is scaled, or else 0
//     4 bytes   for each point: its spacing and then its capacity, as F16s
//     n bytes   the bridge's id, in UTF-8
//     4 bytes   the CRC-32 of all of the above
//
// The layout before this one named no bridge. It always had 0 or 1 where this one has its number,
// so neither can be read as the other.
part of ratings

const is_exact_at = 17
const is_scaled_at = 19
const table_header_size = 20

// Returns 24 bytes, the id's own, and 4 more for each point.
pub fn Table.to_bytes(self) -> List<u8> {
  claim @is_encoded_by(result) and is_intact(result)
  claim never panics
  claim terminates

  is_exact: u8 = if @are_spacings_exact { 1 } else { 0 }
  is_scaled: u8 = if @scale == large_scale { 1 } else { 0 }
  var bytes = @to_body([table_layout, is_exact, u8(@bridge_id.size), is_scaled])
  bytes.extend(@bridge_id)
  seal(edit bytes)
  bytes
}

// Reads what `to_bytes` wrote, if it's for the bridge that has exactly this id.
pub fn Table.from_bytes(expected_id: Str, bytes: [u8]) -> Table fails Damaged | OtherBridge {
  claim never panics
  claim terminates
  claim if succeeds {
    result.bridge_id == expected_id and result.is_encoded_by(bytes) and is_intact(bytes)
  }

  // Damage is never taken for another bridge's table, and nor is a set, or the layout that named no
  // bridge.
  claim if not is_intact(bytes) or bytes.get(layout_at) is some(0 | 1 | 3) { fails Damaged }

  found = decode_table(bytes)
  check_id(found.bridge_id, expected_id)
  found
}

fn decode_table(bytes: [u8]) -> Table fails Damaged {
  claim if succeeds { result.is_encoded_by(bytes) and is_intact(bytes) }

  contents = unseal(bytes, table_layout, table_header_size)
  id_at = contents.size - contents[id_size_at]
  if id_at < table_header_size { fail Damaged {} }
  read_body(
    read_id(contents[id_at..]),
    contents[..id_at],
    rows_at: table_header_size,
    are_spacings_exact: read_flag(contents[is_exact_at]),
    is_scaled: read_flag(contents[is_scaled_at]),
  )
}

fn read_flag(byte: u8) -> Bool fails Damaged {
  if byte > 1 { fail Damaged {} }
  byte == 1
}

// Whether the bytes hold this table, in the layout above. This leaves out the checksum's value.
spec fn Table.is_encoded_by(self, bytes: [u8]) -> Bool {
  id_at = table_header_size + @rows.size * row_size
  bytes.size == id_at + @bridge_id.size + checksum_size
    and @has_body(bytes, table_header_size)
    and bytes[layout_at] == table_layout
    and bytes[is_exact_at] == (if @are_spacings_exact { 1 } else { 0 })
    and bytes[id_size_at] == @bridge_id.size
    and bytes[is_scaled_at] == (if @scale == 256 { 1 } else { 0 })
    and bytes[id_at..id_at + @bridge_id.size] == @bridge_id.bytes
}
