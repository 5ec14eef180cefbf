import codec
import ../helpers { table_of }
import ../ratings { BridgeId, Damaged, OtherBridge, RatingSet, Table, pack_set }

expect "{Damaged {}}" == "the bytes aren't an intact rating table"

expect "{OtherBridge { id: "B-1042 " }}" == `the table is for another bridge, "B-1042 "`

test "the error for another bridge spells out each byte of its id that could mislead" {
  (id, shown) = each(
    ("B-1041\r", `B-1041\x0d`),
    ("\u{feff}B-1041", `\xef\xbb\xbfB-1041`),
    ("Pont é\\2", `Pont \xc3\xa9\x5c2`),
    ("\u{0}\u{1f} \"~\u{7f}", `\x00\x1f \x22~\x7f`),
    ("B-1042", "B-1042"),
  )
  message = "the table is for another bridge, \"{shown}\""
  expect Table.from_bytes("B-1041", table_of([], id).to_bytes()) fails OtherBridge(refusal)
    and refusal.id == id
    and "{refusal}" == message
  expect RatingSet.from_bytes("B-1041", pack_set(id, 1.0, 1.0, []).to_bytes()) fails OtherBridge(
    refusal
  )
    and refusal.id == id
    and "{refusal}" == message
}

// Reads an id back from an error's message, as a person could.
fn id_in(message: Str) -> List<u8>? {
  [_, quoted, ""] = message.split('"').list() else return none
  parts = quoted.split_text(`\x`).list()
  var id = copy parts[0].bytes
  for part in parts[1..] {
    id.extend(try codec.from_hex(try part.slice(0, 2)))
    id.extend(part[2..])
  }

  id
}

test "any id can be read back from what's visible of its error" (any_id: BridgeId) {
  id = each(Text(any_id), `\x0d`, `\x5cx0d`, `a", not "b`, "\u{200b}".repeat(10))
  message = "{OtherBridge { id }}"
  expect message.bytes.all(byte => ' ' <= byte <= '~')
  expect id_in(message) == id.bytes
}
