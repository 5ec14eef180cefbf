// A rating set as bytes. Numbers are little-endian.
//
//     8 bytes   the axle limit as it's stored, as an F64
//     8 bytes   the gross limit, likewise
//     1 byte    3, the number of this layout
//     1 byte    the number of tables
//     1 byte    n, the size of the bridge's id
//     n bytes   the bridge's id, in UTF-8
//     for each table, a *section*, which is the body that bytes.stet describes:
//       8 bytes   the first spacing, as an F64
//       8 bytes   the last spacing, as an F64
//       8 bytes   4 times the number of points, plus 2 if it's scaled, plus 1 if it's exact
//       4 bytes   for each point: its spacing and then its capacity, as F16s
//     4 bytes   the CRC-32 of all of the above
part of ratings

const axle_limit_at = 0
const gross_limit_at = 8
const table_count_at = 17
const set_header_size = 19

const section_header_size = 24

// Returns 23 bytes, the id's own, 24 for each table and 4 for each point.
pub fn RatingSet.to_bytes(self) -> List<u8> {
  claim @is_encoded_by(result) and is_intact(result)
  claim result.size == 23 + @bridge_id.size + @tables.sum(packed => 24 + 4 * packed.size())
  claim never panics
  claim terminates

  sections = write_sections(@tables)
  var bytes = List<u8>()
  bytes.put_le64(@axle_limit.bits())
  bytes.put_le64(@gross_limit.bits())
  bytes.push(set_layout)
  bytes.push(u8(@tables.size))
  bytes.push(u8(@bridge_id.size))
  bytes.extend(@bridge_id)
  bytes.extend(sections)
  seal(edit bytes)
  prove bytes[set_header_size + @bridge_id.size..bytes.size - checksum_size] == sections
  bytes
}

fn write_sections(tables: [Table]) -> List<u8> {
  claim are_sections(tables, result)

  var bytes = List<u8>()
  for packed in tables {
    section = packed.to_section()
    bytes.extend(section)
  }

  bytes
}

fn Table.to_section(self) -> List<u8> {
  claim @is_section(result)

  flags = (if @scale == large_scale { 2 } else { 0 }) + (if @are_spacings_exact { 1 } else { 0 })
  @to_body(u64(4 * @rows.size + flags).le_bytes())
}

// Reads what `to_bytes` wrote, if it's for the bridge that has exactly this id.
pub fn RatingSet.from_bytes(expected_id: Str, bytes: [u8]) -> RatingSet
    fails Damaged | OtherBridge {
  claim never panics
  claim terminates
  claim if succeeds {
    result.bridge_id == expected_id and result.is_encoded_by(bytes) and is_intact(bytes)
  }

  // Damage is never taken for another bridge's set, and nor is any layout of a lone table.
  claim if not is_intact(bytes) or bytes.get(layout_at) is some(0 | 1 | 2) { fails Damaged }

  found = decode_set(bytes)
  check_id(found.bridge_id, expected_id)
  found
}

fn decode_set(bytes: [u8]) -> RatingSet fails Damaged {
  claim if succeeds { result.is_encoded_by(bytes) and is_intact(bytes) }

  contents = unseal(bytes, set_layout, set_header_size)
  id_end = set_header_size + Int(contents[id_size_at])
  if contents[table_count_at] > max_tables or id_end > contents.size { fail Damaged {} }
  bridge_id = read_id(contents[set_header_size..id_end])
  RatingSet {
    bridge_id,
    axle_limit: read_limit(contents.load_le64(axle_limit_at)),
    gross_limit: read_limit(contents.load_le64(gross_limit_at)),
    tables: read_sections(bridge_id, contents[table_count_at], contents[id_end..]),
  }
}

fn read_limit(bits: u64) -> Load fails Damaged {
  limit = Load.of(F64.from_bits(bits)) else fail Damaged {}
  if not is_rounded(limit) { fail Damaged {} }
  limit
}

// Reads that many tables, which have to take up all of the bytes.
fn read_sections(id: BridgeId, count: u8, bytes: [u8]) -> List<Table> fails Damaged {
  claim if succeeds {
    result.size == count and are_for(result, id) and are_sections(result, bytes)
  }

  claim every sent: List<Table> {
    if sent.size == count and are_for(sent, id) and are_sections(sent, bytes) {
      succeeds and identical(result, sent)
    }
  }

  var tables = List<Table>(), start = 0
  for at in 0..Int(count) {
    invariant are_sections(tables, bytes[..start])
    invariant every sent: List<Table> {
      if sent.size == count and are_for(sent, id) and are_sections(sent, bytes) {
        identical(tables, sent[..at]) and start == sections_size(sent[..at])
      }
    }

    prove every sent: List<Table> {
      if sent.size == count and are_for(sent, id) and are_sections(sent, bytes) {
        sent[at].starts(bytes[start..])
      }
    } by {
      section_is_found(sent, at, bytes)
    }

    packed = read_section(id, bytes[start..])
    start += packed.section_size()
    tables.push(packed)
  }

  if start != bytes.size { fail Damaged {} }
  tables
}

// Reads the table that the bytes start with.
fn read_section(id: BridgeId, bytes: [u8]) -> Table fails Damaged {
  claim if succeeds { result.bridge_id == id and result.starts(bytes) }
  claim every sent: Table {
    if sent.bridge_id == id and sent.starts(bytes) { succeeds and identical(result, sent) }
  }

  if bytes.size < section_header_size { fail Damaged {} }
  (points, flags) = (Int(bytes.load_le64(fields_at) / 4), bytes.load_le64(fields_at) % 4)
  if points > (bytes.size - section_header_size) / row_size { fail Damaged {} }

  // Without this, the search is much longer.
  prove every sent: Table {
    if sent.starts(bytes) {
      identical(read_rows(bytes[section_header_size..sent.section_size()]), sent.rows)
    }
  } by {
    rows_are_read(sent, bytes, section_header_size)
  }

  read_body(
    id,
    bytes[..section_header_size + points * row_size],
    rows_at: section_header_size,
    are_spacings_exact: flags % 2 == 1,
    is_scaled: flags >= 2,
  )
}

fn Table.section_size(self) -> Int { section_header_size + @rows.size * row_size }

// Whether the bytes hold this set, in the layout above. This leaves out the checksum's value.
spec fn RatingSet.is_encoded_by(self, bytes: [u8]) -> Bool {
  id_end = set_header_size + @bridge_id.size
  bytes.size >= id_end + checksum_size
    and bytes.load_le64(axle_limit_at) == @axle_limit.bits()
    and bytes.load_le64(gross_limit_at) == @gross_limit.bits()
    and bytes[layout_at] == set_layout
    and bytes[table_count_at] == @tables.size
    and bytes[id_size_at] == @bridge_id.size
    and bytes[set_header_size..id_end] == @bridge_id.bytes
    and are_sections(@tables, bytes[id_end..bytes.size - checksum_size])
}

// Whether the bytes are these tables' sections, end to end, and nothing else.
spec fn are_sections(tables: [Table], bytes: [u8]) -> Bool {
  claim if result { bytes.size == sections_size(tables) }

  last = tables.last() else return bytes.size == 0
  start = bytes.size - last.section_size()
  start >= 0
    and last.is_section(bytes[start..])
    and are_sections(tables[..tables.size - 1], bytes[..start])
}

spec fn sections_size(tables: [Table]) -> Int { tables.sum(packed => 24 + 4 * packed.rows.size) }

spec fn are_for(tables: [Table], id: Str) -> Bool {
  every packed in tables { packed.bridge_id == id }
}

spec fn Table.starts(self, bytes: [u8]) -> Bool {
  @section_size() <= bytes.size and @is_section(bytes[..@section_size()])
}

spec fn Table.is_section(self, bytes: [u8]) -> Bool {
  opaque

  flags = (if @scale == 256 { 2 } else { 0 }) + (if @are_spacings_exact { 1 } else { 0 })
  bytes.size == @section_size()
    and @has_body(bytes, section_header_size)
    and bytes.load_le64(fields_at) == 4 * @rows.size + flags
}
