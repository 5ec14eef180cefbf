import codec
import ../helpers { DrawnTable, table_of }
import ../ratings { BridgeId, Damaged, OtherBridge, RatingSet, Table, pack, pack_set }

fn weaker() -> List<u8> { table_of([(2.0, 20.0), (4.0, 30.0)], "B-1041").to_bytes() }

fn stronger() -> List<u8> { table_of([(2.0, 40.0), (4.0, 60.0)], "B-1042").to_bytes() }

test "a unit takes its own bridge's table" {
  bridge = Table.from_bytes("B-1041", weaker())
  expect bridge.allowed_load(3.0) == 25.0
  expect bridge.allowed_load(4.5) is none
  expect weaker().size <= 42
}

test "a unit refuses another bridge's table, however alike their ids" {
  id = each("B-1041", "b-1042", "B-104", "B-10420", "B-1042 ", " B-1042", "B-1042\u{0}", "")
  expect Table.from_bytes(id, stronger()) fails OtherBridge { id: "B-1042" }
}

test "two spellings of one letter are different ids" {
  bytes = table_of([], "\u{e9}").to_bytes()
  expect Table.from_bytes("e\u{301}", bytes) fails OtherBridge { id: "\u{e9}" }
}

test "any table is read under its own id, and no other" (
  id: BridgeId,
  other: Text,
  drawn: DrawnTable,
) {
  points = drawn.points()
  bytes = pack(id, points).to_bytes()
  expect bytes.size <= 28 + id.size + 4 * points.size
  expect Table.from_bytes(id, bytes).to_bytes() == bytes
  if other != id {
    expect Table.from_bytes(other, bytes) fails OtherBridge(refusal) and refusal.id == id
  }
}

test "a flipped bit is damage, even if it makes the id that's expected" {
  var bytes = stronger()
  bytes[each(0..bytes.size)] ^= u8(1) << each(0..8)
  expect Table.from_bytes(each("B-1042", "B-1043"), bytes) fails Damaged {}
}

test "an id may have from 1 to 32 bytes" {
  id = each("a".repeat(1), "a".repeat(32), "é".repeat(16))
  expect Table.from_bytes(id, table_of([(2.0, 20.0)], id).to_bytes()).bridge_id == id
}

test "any other id is rejected in the office" {
  id = each("a".repeat(0), "a".repeat(33), "é".repeat(17))
  expect table_of([(2.0, 20.0)], id) fails :id_size_out_of_range
}

test "a faulty point is named before a faulty id" {
  expect table_of([(2.0, -1.0)], "") fails :capacity_negative(0)
}

expect "{OtherBridge { id: "B-1042 " }}" == `the table is for another bridge, "B-1042 "`

test "the error for another bridge spells out each byte of its id that could mislead" {
  (id, shown) = each(
    ("B-1041\r", `B-1041\x0d`),
    ("\u{feff}B-1041", `\xef\xbb\xbfB-1041`),
    ("Pont é\\2", `Pont \xc3\xa9\x5c2`),
    ("\u{0}\u{1f} \"~\u{7f}", `\x00\x1f \x22~\x7f`),
    ("B-1042", "B-1042"),
  )
  message = "the table is for another bridge, \"{shown}\""
  expect Table.from_bytes("B-1041", table_of([], id).to_bytes()) fails OtherBridge(refusal)
    and refusal.id == id
    and "{refusal}" == message
  expect RatingSet.from_bytes("B-1041", pack_set(id, 1.0, 1.0, []).to_bytes()) fails OtherBridge(
    refusal
  )
    and refusal.id == id
    and "{refusal}" == message
}

// Reads an id back from an error's message, as a person could.
fn id_in(message: Str) -> List<u8>? {
  [_, quoted, ""] = message.split('"').list() else return none
  parts = quoted.split_text(`\x`).list()
  var id = copy parts[0].bytes
  for part in parts[1..] {
    id.extend(try codec.from_hex(try part.slice(0, 2)))
    id.extend(part[2..])
  }

  id
}

test "any id can be read back from what's visible of its error" (any_id: BridgeId) {
  id = each(Text(any_id), `\x0d`, `\x5cx0d`, `a", not "b`, "\u{200b}".repeat(10))
  message = "{OtherBridge { id }}"
  expect message.bytes.all(byte => ' ' <= byte <= '~')
  expect id_in(message) == id.bytes
}
