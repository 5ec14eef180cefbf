# ratings
Packs a bridge's rating table (allowed load against axle spacing) into 16-bit floats for roadside weigh units, and looks up loads in it. Every error falls on the safe side, so a unit never permits more than the engineer did.

Add it with `stet add PATH_TO_THIS_FOLDER bridge/ratings`.

```stet
import bridge/ratings { Point, Table }

fn main() {
  // In the office:
  points = [Point { spacing: 2.0, capacity: 20.0 }, Point { spacing: 4.0, capacity: 30.0 }]
  bytes = ratings.pack(points).to_bytes()

  // On the unit:
  bridge = Table.from_bytes(bytes)
  for spacing in [3.0, 4.5] {
    match bridge.allowed_load(spacing) {
      some(load) => Console.print("{spacing} m: up to {load} t")  // 3 m: up to 25 t
      none => Console.print("{spacing} m: no rating")  // 4.5 m: no rating
    }
  }
}
```

| Call | What it does |
|-|-|
| `pack(points)` | Returns a `Table`, or fails with a `Rejection` that names the first faulty point. |
| `allowed_load(spacing)` | Returns the interpolated load, or none outside the table. |
| `to_bytes()` | Returns 21 bytes, and 4 more for each point. bytes.stet has the layout. |
| `Table.from_bytes(bytes)` | Reads them back, or fails with `Damaged`. Its checksum catches accidents, not forgery. |
| `size()`, `stored_point(index)` | Show what's stored. |

demo/main.stet checks a few trucks against a bridge. bench/main.stet times lookups, which take about 60 ns in a table of 8 to 32 points.

## Units and accuracy
Choose units that keep your numbers within 65,504, the largest 16-bit float, such as tonnes or kips. **A larger capacity is stored as 65,504,** and a spacing beyond ±65,504 is rejected.

Spacings and capacities are rounded downward, each by less than 0.1% (or 2^-24, for a tiny one). Rounding a spacing down would lift a rising line above the engineer's, so a lookup assumes the worst place that each spacing could have been. At worst, that's like misreading the truck's spacing by 0.1% of the larger of the two spacings around it. **Don't interpolate the stored points yourself.** If every figure fits in 16 bits, as whole numbers up to 2,048 do, a lookup at one of the table's spacings gives exactly the engineer's capacity.

## What's proved
- A table is accepted exactly when its spacings strictly increase and are within ±65,504, and its capacities are finite and not negative.
- No stored capacity is more than the engineer's figure.
- No lookup is above the engineer's figure at one of their spacings, or above the straight line between two of them. That's the exact line, with no tolerance for rounding.
- A spacing gets a rating exactly when it's from the engineer's first spacing to their last.
- A lookup never allocates or frees memory, never panics, and always ends.

The three in the middle are stated in proved.stet, for a table that `pack` returned.

## What's only tested
- That loads aren't needlessly low, as "Units and accuracy" describes. The tests compare them with exact fractions.
- That the stored bits mean what standard 16-bit floats do. Every finite one is tried.
- That a table reads back the same from its bytes, and that damaged bytes are refused.
- Which reason and index a rejection gives.
