// The package's promises, each stated about the calls that a user makes. Users can't import this.
import ./exact { order_is_kept }
import ./ratings { Point, is_permitted, lookup_is_safe, pack }

// No stored capacity is more than the engineer's figure.
pub fn pack_and_read(points: [Point], at: Int) -> Point? {
  claim if succeeds and 0 <= at < points.size {
    result is some(stored) and 0.0 <= stored.capacity <= points[at].capacity
  }

  stored = try pack(points).stored_point(at)
  proof order_is_kept(0.0, stored.capacity)
  proof order_is_kept(stored.capacity, points[at].capacity)
  stored
}

pub fn pack_and_look_up(points: [Point], spacing: F64) -> F64? {
  // A spacing has a rating exactly when it's within the engineer's table.
  claim if succeeds {
    (result is not none)
      == (points.size > 0 and points[0].spacing <= spacing <= points[points.size - 1].spacing)
  }

  // At one of the engineer's spacings, the load is at most the engineer's figure.
  claim if succeeds and result is some(load) {
    every point in points {
      if spacing == point.spacing { load <= point.capacity }
    }
  }

  // Between two of them, it's never above the straight line that joins their figures.
  claim if succeeds and result is some(load) {
    every at in 0..points.size - 1 {
      (left, right) = (points[at], points[at + 1])
      if left.spacing < spacing < right.spacing { is_permitted(load, left, right, spacing) }
    }
  }

  packed = pack(points)
  load = try packed.allowed_load(spacing)
  prove every at in 0..points.size {
    if spacing == points[at].spacing { load <= points[at].capacity }
  } by {
    lookup_is_safe(packed, points, at, spacing)
  }

  load
}
