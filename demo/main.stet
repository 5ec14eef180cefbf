// An office packs a bridge's table, and a roadside unit checks trucks against it.
import ratings { Point, Table }

data Truck { spacing: F64, load: F64 }

// Spacings are in meters, and loads are in tonnes.
fn publish() -> List<u8> {
  points = [
    Point { spacing: 1.2, capacity: 18.0 },
    Point { spacing: 3.6, capacity: 26.5 },
    Point { spacing: 6.0, capacity: 33.3 },
    Point { spacing: 9.6, capacity: 44.0 },
  ]
  ratings.pack("B-1041", points).to_bytes()
}

fn verdict(bridge: Table, truck: Truck) -> Str {
  allowed = bridge.allowed_load(truck.spacing) else return "stop, no rating"

  // This way round, a faulty reading of NaN stops the truck.
  if truck.load <= allowed { "pass" } else { "stop, too heavy" }
}

fn main() {
  bytes = publish()
  Console.print("The table takes {bytes.size} bytes.")

  bridge = Table.from_bytes("B-1041", bytes)
  trucks = [
    Truck { spacing: 1.2, load: 18.0 },
    Truck { spacing: 4.8, load: 29.8 },
    Truck { spacing: 4.8, load: 30.0 },
    Truck { spacing: 9.7, load: 10.0 },
  ]
  for truck in trucks {
    Console.print("{truck.load} t on {truck.spacing} m: {verdict(bridge, truck)}")
  }
}
