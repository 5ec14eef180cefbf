// Why a table reads back from its bytes.
part of ratings

pub proof fn encoding_is_read(packed: Table, bytes: [u8]) {
  require packed.is_encoded_by(bytes), is_intact(bytes), bytes.size <= Size.max_items()

  claim identical(Table.from_bytes(packed.bridge_id, bytes), packed)

  encoding_is_decoded(packed, bytes)
}

proof fn encoding_is_decoded(packed: Table, bytes: [u8]) {
  require packed.is_encoded_by(bytes), is_intact(bytes), bytes.size <= Size.max_items()

  claim identical(decode(bytes), packed)

  // Without these, the search is too long in an importer.
  id_start = header_size + packed.rows.size * row_size
  prove bytes[id_start..bytes.size - checksum_size].utf8() == packed.bridge_id
  rows_are_read(packed.rows, bytes)
}

proof fn rows_are_read(rows: [Row], bytes: [u8]) {
  spec end = header_size + rows.size * row_size

  require end <= bytes.size <= Size.max_items(), every at, row in rows { is_row_at(bytes, at, row) }

  claim identical(read_rows(bytes[header_size..end]), rows)
}
