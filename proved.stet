// The package's promises, each stated about the calls that a user makes. Users can't import this.
import ./exact { order_is_kept }
import ./ratings { Point, pack }

// No stored capacity is more than the engineer's figure.
pub fn pack_and_read(points: [Point], at: Int) -> Point? {
  claim if succeeds and 0 <= at < points.size {
    result is some(stored) and 0.0 <= stored.capacity <= points[at].capacity
  }

  stored = try pack(points).stored_point(at)
  proof order_is_kept(0.0, stored.capacity)
  proof order_is_kept(stored.capacity, points[at].capacity)
  stored
}

// A spacing has a rating exactly when it's within the engineer's table.
pub fn pack_and_look_up(points: [Point], spacing: F64) -> F64? {
  claim if succeeds {
    (result is not none)
      == (points.size > 0 and points[0].spacing <= spacing <= points[points.size - 1].spacing)
  }

  pack(points).allowed_load(spacing)
}
