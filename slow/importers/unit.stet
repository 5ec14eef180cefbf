// An importer that relies on what any accepted bytes promise. importers.sh proves it as one.
must not panic

import ratings { OtherBridge, Table, ends_are_sound, rows_are_sound }

fn look_up(bridge: Table, spacing: F64) -> F64? {
  claim never allocates
  claim never frees
  claim terminates
  claim if result is some(load) { 0.0 <= load <= 10_000_000.0 }
  claim if result is not none {
    bridge.stored_point(0) is some(first) and -65_504.0 <= first.spacing <= spacing
  }

  // These cite the package's own lemmas, so that those are proved too.
  proof ends_are_sound(bridge, spacing)
  proof rows_are_sound(bridge, 0)
  bridge.allowed_load(spacing)
}

// Different ids never read alike in an error.
fn read_alike(a: OtherBridge, b: OtherBridge) -> Bool {
  claim result == (a.id == b.id)

  "{a}" == "{b}"
}

fn main() {
  bridge = Table.from_bytes("B-1041", [])
  Console.print("{look_up(bridge, 3.0) else 0.0}")
  Console.print("{read_alike(OtherBridge { id: "B-1041" }, OtherBridge { id: "B-1041\r" })}")
}
