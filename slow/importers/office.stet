// An importer that relies on what `pack` and `to_bytes` promise. importers.sh proves it as one.
must not panic

import ratings { Point, Rejection, is_valid, is_valid_id }

fn publish(id: Str, points: [Point]) -> List<u8> fails Rejection {
  claim succeeds == (is_valid_id(id) and is_valid(points))
  claim if fails Rejection(reason) { reason.is_true_of(id, points) }
  claim terminates

  ratings.pack(id, points).to_bytes()
}

fn main() {
  bytes = publish("B-1041", [Point { spacing: 2.0, capacity: 20.0 }])
  Console.print("{bytes.size} bytes")
}
