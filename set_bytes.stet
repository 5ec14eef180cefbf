// A rating set as bytes. Numbers are little-endian.
//
//     8 bytes   the axle limit as it's stored, as an F64
//     8 bytes   the gross limit, likewise
//     1 byte    3, the number of this layout
//     1 byte    the number of tables
//     1 byte    n, the size of the bridge's id
//     n bytes   the bridge's id, in UTF-8
//     for each table:
//       8 bytes   the first spacing, as an F64
//       8 bytes   the last spacing, as an F64
//       8 bytes   4 times the number of points, plus 2 if it's scaled, plus 1 if it's exact
//       4 bytes   for each point: its spacing and then its capacity, as F16s
//     4 bytes   the CRC-32 of all of the above
//
// The layout's number is where a lone table has its own, so neither can be read as the other.
// bytes.stet says what scaled and exact mean.
part of ratings

const set_layout = 3
const set_header_size = 19
const section_header_size = 24

// Returns 23 bytes, the id's own, 24 for each table and 4 for each point.
pub fn RatingSet.to_bytes(self) -> List<u8> {
  claim @is_encoded_by(result) and is_intact(result)
  claim result.size == 23 + @bridge_id.size + @tables.sum(packed => 24 + 4 * packed.size())
  claim never panics
  claim terminates

  sections = write_sections(@tables)
  var bytes = List<u8>()
  bytes.put_le64(@axle_limit.bits())
  bytes.put_le64(@gross_limit.bits())
  bytes.push(set_layout)
  bytes.push(u8(@tables.size))
  bytes.push(u8(@bridge_id.size))
  bytes.extend(@bridge_id)
  bytes.extend(sections)
  bytes.put_le32(crc.crc32(0, bytes))
  prove bytes[set_header_size + @bridge_id.size..bytes.size - checksum_size] == sections
  bytes
}

fn write_sections(tables: [Table]) -> List<u8> {
  claim are_sections(tables, result)

  var bytes = List<u8>()
  for packed in tables {
    section = packed.to_section()
    bytes.extend(section)
  }

  bytes
}

// Returns a table's part of a set's bytes.
fn Table.to_section(self) -> List<u8> {
  claim @is_section(result)

  var bytes = List<u8>()
  bytes.put_le64(@first_spacing.bits())
  bytes.put_le64(@last_spacing.bits())
  flags = (if @scale == large_scale { 2 } else { 0 }) + (if @are_spacings_exact { 1 } else { 0 })
  bytes.put_le64(u64(4 * @rows.size + flags))
  for at, row in @rows {
    invariant bytes.size == section_header_size + at * row_size and @has_section_header(bytes)
    invariant every done in 0..at { is_section_row_at(bytes, done, @rows[done]) }

    bytes.put_le16(row.spacing.bits())
    bytes.put_le16(row.capacity.bits())
  }

  bytes
}

// Reads what `to_bytes` wrote, if it's for the bridge that has exactly this id.
pub fn RatingSet.from_bytes(expected_id: Str, bytes: [u8]) -> RatingSet
    fails Damaged | OtherBridge {
  claim never panics
  claim terminates
  claim if succeeds {
    result.bridge_id == expected_id and result.is_encoded_by(bytes) and is_intact(bytes)
  }

  // Damage is never taken for another bridge's set, and nor is any layout of a lone table.
  claim if not is_intact(bytes) or bytes.get(16) is some(0 | 1 | 2) { fails Damaged }

  // The id is compared last, since it means nothing until the bytes are known to be intact.
  found = decode_set(bytes)
  if found.bridge_id != expected_id { fail OtherBridge { id: found.bridge_id } }
  found
}

fn decode_set(bytes: [u8]) -> RatingSet fails Damaged {
  claim if succeeds { result.is_encoded_by(bytes) and is_intact(bytes) }

  end = bytes.size - checksum_size
  if end < set_header_size or bytes[16] != set_layout { fail Damaged {} }
  if crc.crc32(0, bytes[..end]) != bytes.load_le32(end) { fail Damaged {} }

  id_end = set_header_size + Int(bytes[18])
  if bytes[17] > max_tables or id_end > end { fail Damaged {} }
  id = bytes[set_header_size..id_end].utf8() else fail Damaged {}
  bridge_id = BridgeId.of(id) else fail Damaged {}

  RatingSet {
    bridge_id,
    axle_limit: read_limit(bytes.load_le64(0)),
    gross_limit: read_limit(bytes.load_le64(8)),
    tables: read_sections(bridge_id, bytes[17], bytes[id_end..end]),
  }
}

fn read_limit(bits: u64) -> Load fails Damaged {
  limit = Load.of(F64.from_bits(bits)) else fail Damaged {}
  if not is_rounded(limit) { fail Damaged {} }
  limit
}

// Reads that many tables, which have to take up all of the bytes.
fn read_sections(id: BridgeId, count: u8, bytes: [u8]) -> List<Table> fails Damaged {
  claim if succeeds {
    result.size == count and are_for(result, id) and are_sections(result, bytes)
  }

  claim every sent: List<Table> {
    if sent.size == count and are_for(sent, id) and are_sections(sent, bytes) {
      succeeds and identical(result, sent)
    }
  }

  var tables = List<Table>(), start = 0
  for at in 0..Int(count) {
    invariant are_sections(tables, bytes[..start])
    invariant every sent: List<Table> {
      if sent.size == count and are_for(sent, id) and are_sections(sent, bytes) {
        identical(tables, sent[..at]) and start == sections_size(sent[..at])
      }
    }

    prove every sent: List<Table> {
      if sent.size == count and are_for(sent, id) and are_sections(sent, bytes) {
        sent[at].starts(bytes[start..])
      }
    } by {
      section_is_found(sent, at, bytes)
    }

    packed = read_section(id, bytes[start..])
    start += packed.section_size()
    tables.push(packed)
  }

  if start != bytes.size { fail Damaged {} }
  tables
}

// Reads the table that the bytes start with.
fn read_section(id: BridgeId, bytes: [u8]) -> Table fails Damaged {
  claim if succeeds { result.bridge_id == id and result.starts(bytes) }
  claim every sent: Table {
    if sent.bridge_id == id and sent.starts(bytes) { succeeds and identical(result, sent) }
  }

  if bytes.size < section_header_size { fail Damaged {} }
  first_spacing = InRange.of(F64.from_bits(bytes.load_le64(0))) else fail Damaged {}
  last_spacing = InRange.of(F64.from_bits(bytes.load_le64(8))) else fail Damaged {}
  (points, flags) = (Int(bytes.load_le64(16) / 4), bytes.load_le64(16) % 4)
  if points > (bytes.size - section_header_size) / row_size { fail Damaged {} }

  rows = read_rows(bytes[section_header_size..section_header_size + points * row_size])
  are_spacings_exact = flags % 2 == 1
  scale: Scale = if flags >= 2 { large_scale } else { 1 }
  if not is_well_formed(rows, first_spacing, last_spacing, are_spacings_exact, scale) {
    fail Damaged {}
  }

  Table { bridge_id: id, rows, first_spacing, last_spacing, are_spacings_exact, scale }
}

fn Table.section_size(self) -> Int { section_header_size + @rows.size * row_size }

// Whether the bytes hold this set, in the layout above. This leaves out the checksum's value.
spec fn RatingSet.is_encoded_by(self, bytes: [u8]) -> Bool {
  id_end = set_header_size + @bridge_id.size
  bytes.size >= id_end + checksum_size
    and bytes.load_le64(0) == @axle_limit.bits()
    and bytes.load_le64(8) == @gross_limit.bits()
    and bytes[16] == set_layout
    and bytes[17] == @tables.size
    and bytes[18] == @bridge_id.size
    and bytes[set_header_size..id_end] == @bridge_id.bytes
    and are_sections(@tables, bytes[id_end..bytes.size - checksum_size])
}

// Whether the bytes are these tables' sections, end to end, and nothing else.
spec fn are_sections(tables: [Table], bytes: [u8]) -> Bool {
  claim if result { bytes.size == sections_size(tables) }

  last = tables.last() else return bytes.size == 0
  start = bytes.size - last.section_size()
  start >= 0
    and last.is_section(bytes[start..])
    and are_sections(tables[..tables.size - 1], bytes[..start])
}

spec fn sections_size(tables: [Table]) -> Int { tables.sum(packed => 24 + 4 * packed.rows.size) }

spec fn are_for(tables: [Table], id: Str) -> Bool {
  every packed in tables { packed.bridge_id == id }
}

spec fn Table.starts(self, bytes: [u8]) -> Bool {
  @section_size() <= bytes.size and @is_section(bytes[..@section_size()])
}

spec fn Table.is_section(self, bytes: [u8]) -> Bool {
  opaque

  bytes.size == @section_size()
    and @has_section_header(bytes)
    and every at, row in @rows { is_section_row_at(bytes, at, row) }
}

spec fn Table.has_section_header(self, bytes: [u8]) -> Bool {
  flags = (if @scale == 256 { 2 } else { 0 }) + (if @are_spacings_exact { 1 } else { 0 })
  bytes.size >= section_header_size
    and bytes.load_le64(0) == @first_spacing.bits()
    and bytes.load_le64(8) == @last_spacing.bits()
    and bytes.load_le64(16) == 4 * @rows.size + flags
}

// A section's header is one row longer than a lone table's.
spec fn is_section_row_at(bytes: [u8], index: Int, row: Row) -> Bool {
  is_row_at(bytes, index + 1, row)
}
