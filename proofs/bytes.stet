// Why a table reads back from its bytes.
part of ratings

pub proof fn encoding_is_read(packed: Table, bytes: [u8]) {
  require packed.is_encoded_by(bytes), is_intact(bytes), bytes.size <= Size.max_items()

  claim identical(Table.from_bytes(packed.bridge_id, bytes), packed)

  encoding_is_decoded(packed, bytes)
}

proof fn encoding_is_decoded(packed: Table, bytes: [u8]) {
  require packed.is_encoded_by(bytes), is_intact(bytes), bytes.size <= Size.max_items()

  claim identical(decode_table(bytes), packed)

  // Without these, the search is too long in an importer.
  id_at = table_header_size + packed.rows.size * row_size
  prove bytes[id_at..bytes.size - checksum_size].utf8() == packed.bridge_id
  rows_are_read(packed, bytes, table_header_size)
}

proof fn rows_are_read(packed: Table, bytes: [u8], rows_at: Size) {
  spec end = rows_at + packed.rows.size * row_size

  require end <= bytes.size <= Size.max_items(), packed.has_body(bytes, rows_at)

  claim identical(read_rows(bytes[rows_at..end]), packed.rows)
}

pub proof fn set_encoding_is_read(packed: RatingSet, bytes: [u8]) {
  require packed.is_encoded_by(bytes), is_intact(bytes), bytes.size <= Size.max_items()

  claim identical(RatingSet.from_bytes(packed.bridge_id, bytes), packed)

  set_encoding_is_decoded(packed, bytes)
}

proof fn set_encoding_is_decoded(packed: RatingSet, bytes: [u8]) {
  require packed.is_encoded_by(bytes), is_intact(bytes), bytes.size <= Size.max_items()

  claim identical(decode_set(bytes), packed)

  prove are_for(packed.tables, packed.bridge_id)
}

proof fn section_is_found(tables: [Table], at: Size, bytes: [u8]) {
  require at < tables.size, are_sections(tables, bytes)

  spec start = sections_size(tables[..at])
  claim 0 <= start <= bytes.size and tables[at].starts(bytes[start..])

  last = tables.size - 1
  end = bytes.size - tables[last].section_size()
  if at < last { section_is_found(tables[..last], at, bytes[..end]) }
}
