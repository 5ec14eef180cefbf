// Why a table reads back from its bytes.
part of ratings

pub proof fn encoding_is_read(packed: Table, bytes: [u8]) {
  require packed.is_encoded_by(bytes), is_intact(bytes), bytes.size <= Size.max_items()

  claim identical(Table.from_bytes(bytes), packed)
}
