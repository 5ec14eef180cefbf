import ../helpers { table_of }
import ../ratings { Table }

// The package has no way to be told an id yet, so these two drop theirs.
fn prepare(_id: Str, pairs: [(F64, F64)]) -> List<u8> { table_of(pairs).to_bytes() }

fn load_on_unit(bytes: [u8], _id: Str, spacing: F64) -> F64? {
  bridge = Table.from_bytes(bytes) catch _ { return none }
  bridge.allowed_load(spacing)
}

test "a unit takes its own bridge's table, and not a stronger one's" {
  expect load_on_unit(prepare("B-1041", [(2.0, 20.0), (4.0, 30.0)]), "B-1041", 3.0) == 25.0
  expect load_on_unit(prepare("B-1042", [(2.0, 40.0), (4.0, 60.0)]), "B-1041", 3.0) is none
}
