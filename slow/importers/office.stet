// An importer that relies on what `pack` and `to_bytes` promise. importers.sh proves it as one.
must not panic

import ratings { Point, Rejection, is_valid }

fn publish(points: [Point]) -> List<u8> fails Rejection {
  claim succeeds == is_valid(points)
  claim if fails Rejection(reason) { reason.is_true_of(points) }
  claim terminates

  ratings.pack(points).to_bytes()
}

fn main() {
  bytes = publish([Point { spacing: 2.0, capacity: 20.0 }])
  Console.print("{bytes.size} bytes")
}
