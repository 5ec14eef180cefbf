# ratings
A bridge's engineer publishes rating tables, which give the load that's allowed at each axle spacing. Roadside weigh units check trucks against those tables, but have little memory. This package packs the tables into 16-bit floats in the office, and reads them on the unit, where it looks up loads and checks whole trucks. Every error falls on the safe side, so a unit never permits more than the engineer did.

Add it to your project with `stet add PATH_TO_THIS_FOLDER bridge/ratings`.

Start with [the examples](#using-it) and [what's proved](#whats-proved), and read [the warnings](#warnings) before you put it on a road. [The reference](#reference) and [the fine print of the proofs](#the-fine-print-of-the-proofs) come last.

## Using it

### Looking up a load
The office packs a table under the bridge's id, and sends the bytes to the unit. The unit reads them under the id that it expects, and then interpolates between the table's points. You can use any units, such as metres and tonnes.

```stet
import bridge/ratings { Point, Table }

fn main() {
  // In the office:
  points = [Point { spacing: 2.0, capacity: 20.0 }, Point { spacing: 4.0, capacity: 30.0 }]
  bytes = ratings.pack("B-1041/2027", points).to_bytes()

  // On the unit:
  bridge = Table.from_bytes("B-1041/2027", bytes)  // Fails if they're damaged, or another bridge's.
  for spacing in [3.0, 4.5] {
    match bridge.allowed_load(spacing) {
      some(load) => Console.print("{spacing} m: up to {load} t")
      none => Console.print("{spacing} m: no rating")
    }
  }
}
```
It prints:
```text
3 m: up to 25 t
4.5 m: no rating
```

### Checking a whole truck
A truck can be legal on its whole wheelbase and still overload a bridge with one *group*, which is any run of neighboring axles. So a check tries every group against a *rating set*. That has a limit for a single axle, a gross limit, and a table for each number of axles that the engineer rates.

```stet
import bridge/ratings { AxleTable, Point, RatingSet }

fn main() {
  // In the office, with an axle limit of 11.5 t and a gross limit of 44 t:
  two_axles = [Point { spacing: 1.0, capacity: 18.0 }, Point { spacing: 12.0, capacity: 29.0 }]
  three_axles = [Point { spacing: 2.0, capacity: 24.0 }, Point { spacing: 14.0, capacity: 36.0 }]
  tables = [AxleTable { axles: 2, points: two_axles }, AxleTable { axles: 3, points: three_axles }]
  bytes = ratings.pack_set("B-1041/2027", 11.5, 44.0, tables).to_bytes()

  // On the unit, with the axles' weights from front to back, and the gaps between them:
  bridge = RatingSet.from_bytes("B-1041/2027", bytes)
  match bridge.check([7.0, 10.0, 10.0], [4.5, 1.5]) {
    :pass(_) => Console.print("pass")
    :overweight(over) => Console.print("{over.weight} t, {over.allowed} allowed")
    :no_rating(group) => Console.print("no rating from axle {group.first_axle}")
    :bad_reading(_) => Console.print("weigh it again")
  }
}
```
The two rear axles are too heavy for the 1.5 m between them, so it prints:
```text
20 t, 18.5 allowed
```

### Giving round figures
A scale weighs in steps, such as 20 lb or 50 kg. Give its `Step` to a lookup or a check, and every allowed load is rounded **down** to a whole multiple of it, including one that comes from the axle limit or the gross limit.

```stet
import bridge/ratings { AxleTable, Point, RatingSet, Step }

fn main() {
  // In the office, in feet and pounds:
  two_axles = [
    Point { spacing: 4.0, capacity: 34_000.0 },
    Point { spacing: 10.0, capacity: 40_000.0 },
  ]
  tables = [AxleTable { axles: 2, points: two_axles }]
  bytes = ratings.pack_set("B-1041/2027", 20_000.0, 80_000.0, tables).to_bytes()

  // On the unit:
  step = Step(20)  // Fails unless it's from 1 to 10,000.
  bridge = RatingSet.from_bytes("B-1041/2027", bytes)
  if bridge.check([17_000.0, 17_000.0], [4.0], step) is :overweight(over) {
    Console.print("{over.weight} lb, {over.allowed} allowed")
  }
}
```
The engineer's 34,000 is stored as 33,984, which the step rounds down, so it prints:
```text
34000 lb, 33980 allowed
```

demo/main.stet is a longer example, which checks several trucks and describes every kind of verdict.

## What's proved
The compiler proves these promises for every input, with or without a step. [The fine print](#the-fine-print-of-the-proofs) gives the lesser ones, and says where the proofs stop.

- **A unit never allows more than the engineer did.** No stored capacity is above their figure, and no load is above the exact straight line between their points.
- **Nothing is extrapolated.** A lookup gives a load exactly when the spacing is from the engineer's first to their last.
- **An illegal truck never passes.** A truck is stopped if a reading is bad, or if any group is outside the engineer's tables, above their line or above either limit. That goes by the exact sums of its readings.
- **A truck passes if its readings are good and every group is rated and within the unit's allowed load.** Where a sum of readings isn't exact, it needs 0.00001 of room.
- **A faulty table is rejected in the office,** and every sound one is accepted. Its spacings have to strictly increase and be within ±65,504, and its capacities have to be from 0 to 10,000,000.
- **A unit accepts its own bridge's bytes, unchanged, and never those with another id** or a wrong checksum.
- **A lookup or a check always answers.** It never panics, always ends, and never allocates or frees memory.

## What's only tested
- Damage in transit is caught by the checksum. Every flipped bit and every cut is tried, in a sample table and a sample set.
- Bytes that `pack` can't make are refused, such as a table that's marked as exact though its ends aren't. Every table of up to three rows is tried, from a few chosen spacings. NOTES.md has the one exception.
- Other programs would read the bytes as documented. Sample tables and a sample set are compared with what Python wrote, and every finite 16-bit float with Stet's standard library.
- A lookup right beside a point loses no more than [Units and accuracy](#units-and-accuracy) says. The tests compare loads with exact fractions.
- A check's time grows only in proportion to the axles. The tests check trucks of 100,000 axles, and bench/main.stet times one of a million.
- The errors are worded as they should be, including which bytes of an id are written in hex.
- The examples above print what's shown, and a program that relies on this package's claims can prove them again, as its release has to. slow/importers.sh tries both. The gate doesn't run it, so run it after you change a proof or an example.

## Warnings

### In the office
**Put the edition in the id, as in "B-1041/2027", and change it whenever the figures or units change,** even within a year. That goes for tables and sets alike. The bytes carry no date or units, so the id is all that tells a unit that a file is outdated. Tell each unit the new id separately from the file. It then refuses the old file as another bridge's, but until then it still accepts that file.

**Each table has to reach the longest spacing that you expect, since nothing is extrapolated.** The table for 2 axles covers the long gap under a trailer too, and not just tandems. A truck with any group outside its table never passes, however light it is. Nor does one with a group that has no table.

**Give each table a little room at both ends.** A sum of decimal readings may be taken as up to 0.00001 off, on the safe side. So gaps of 1.2 and 1.2 get no rating from a table that starts at 2.4.

**A steep line can cost much of a figure.** With 18 t at 2.4 m and 30 t at 2.401 m, a lookup at 2.401 m gives 21.7 t. [Units and accuracy](#units-and-accuracy) says why.

**The bytes can't show that a set was once packed with a table in the wrong position.** Such a set has to be packed again, under a new edition. That mistake was possible in earlier versions, where only a table's place in the list gave its number of axles.

**Bytes in the older layout, which named no bridge, are refused as `Damaged`.** Pack those tables again.

### On the unit
**Leave out raised axles and false counts, and join the gaps on either side by adding them.** A weight of 0 or -0 is a bad reading, but any weight above 0 counts as an axle, however small. One that carries almost nothing puts its neighbors under the table for one more axle, which may allow more. So two axles of 19,000 lb, 8 ft apart, can be overweight, and yet pass if 20 lb is read midway between them.

**An overweight verdict doesn't say whether its group has a rating.** If it has none, lightening the truck to the load that's given won't make it pass.

**No group of more than 20 axles is weighed.** A truck may have any number of axles, but a longer one never passes, and may get only `:no_rating` though it's above the gross limit.

**A legal truck can be stopped,** since the unit's load may be a little below the engineer's. A sum of decimal readings counts against the truck too, so weights of 8.9 and 9.1 are over a limit of 18.

**A round figure of the engineer's can lose a whole step,** since a load that's even slightly under a multiple drops to the one below. 34,000 is stored as 33,984, which gives 33,980 with a step of 20, and 33,000 with a step of 1,000.

**Don't interpolate the stored points yourself.** A straight line between them can be above the engineer's, so use `allowed_load`.

**The checksum catches accidents, and not forgery.** Any sound table or set with the expected id and a matching checksum is accepted.

**Print an `OtherBridge` error, and not its `id`.** That field is left as it was packed, and may hold bytes that can't be seen. The message writes each byte that's outside space to `~`, and each backslash and double quote, as `\x` and two lowercase hex digits. So a stray carriage return shows as `"B-1041\x0d"`.

## Reference

### Tables
| Call | What it does |
|-|-|
| `pack(id, points)` | Returns a `Table` for the bridge with that id, which is text of 1 to 32 bytes. Or fails with a `Rejection` that names the first faulty point, or else the id. |
| `allowed_load(spacing)` | Returns the interpolated load, or none outside the table. It can also take a [step](#steps). |
| `to_bytes()` | Returns 24 bytes, the id's own, and 4 more for each point. table_bytes.stet has the layout. |
| `Table.from_bytes(expected_id, bytes)` | Reads them back. Fails with `OtherBridge`, which gives their `id`, if they're intact but not for exactly that id. Fails with `Damaged` if they aren't intact, even in the id. Unsound rows or ends are refused even if the checksum matches. |
| `bridge_id`, `size()`, `stored_point(index)` | Show what's stored. |

### Sets
Each of a set's tables is given with its number of axles. Those numbers have to be from 2 to 20, and strictly increase. A number may be left out, and groups of that many axles then have no rating.

| Call | What it does |
|-|-|
| `pack_set(id, axle_limit, gross_limit, tables)` | Returns a `RatingSet`, given a list of `AxleTable`s. Each table is checked and stored as it would be alone, and each limit like the capacity of a one-point table. Or fails with a `SetRejection` that names the first fault: the axle limit, the gross limit, a number of axles (the first that's out of range or doesn't increase), a table (by its number of axles and its point), or the id. |
| `check(weights, gaps)` | Returns a [`Verdict`](#verdicts). It can also take a [step](#steps). |
| `to_bytes()` | Returns 23 bytes, the id's own, 24 for each table and 4 for each point. A number that's left out below the last counts as an empty table. set_bytes.stet has the layout. |
| `RatingSet.from_bytes(expected_id, bytes)` | Reads them back, or fails as `Table.from_bytes` does. Either kind of bytes, read as the other, is `Damaged`. |
| `bridge_id`, `axle_limit`, `gross_limit`, `tables` | Show what's stored. `tables` starts with the one for 2 axles, and has an empty one for each number that's left out below the last. |

### Verdicts
One axle's rating is the axle limit. A larger group's is what the table for its number of axles gives at the sum of its gaps. Its allowed load is the lower of its rating and the gross limit.

A group of up to 20 axles that has no rating is still overweight if it weighs more than the gross limit, as that's stored and rounded down to any step. That limit is then given as its allowed load.

The verdict is the first of these that applies:

| Verdict | When | What it names |
|-|-|-|
| `:bad_reading` | There are no axles, or the wrong number of gaps. Or a weight isn't above 0 and at most 10,000,000, or a gap isn't above 0 and at most 65,504. | `:no_axles`, `:wrong_number_of_gaps`, or the first `:faulty_axle`. A gap belongs to the axle behind it. |
| `:overweight` | A rated group weighs more than its allowed load, or an unrated one of up to 20 axles more than the gross limit. | The `group` of either kind that's furthest over, with its `weight` and what's `allowed`. |
| `:no_rating` | A group has no table, or is outside it. | That group. |
| `:pass` | None of the others applies. | The `group` with the least to spare, with its `weight` and what's `allowed`. |

A `Group` is its `first_axle`, counting from 0, and its number of `axles`. Of several groups that are unrated, or that tie, the frontmost is named, and then the one with the fewest axles.

A single reading, or a sum of whole numbers, is used exactly. Any other sum may be taken as up to 0.00001 off, on the safe side.

### Steps
| Call | What it does |
|-|-|
| `Step(size)` | Returns a `Step`, for a whole number from 1 to 10,000 in the units of the table or set. Fails with `StepOutOfRange` for any other, so a bad step never reaches a lookup or a check. For tenths of a tonne, pack in kilograms. |
| `allowed_load(spacing, step)` | Returns the rounded load, or none outside the table. |
| `check(weights, gaps, step)` | Judges and ranks the groups by their rounded loads, so a truck that passes or has no rating without a step may be overweight with one. |

Weights and gaps aren't rounded, and needn't be multiples of the step. It has no effect on what has a rating, or on what's a bad reading. It isn't packed, so units with different scales can use the same bytes.

### Units and accuracy
This section is about loads before any step rounds them.

Use the engineer's own units, such as tonnes, pounds or kilograms. Loads and stored points come back in them. A capacity above 10,000,000 is rejected, and so is a spacing beyond ±65,504, the largest 16-bit float.

If any capacity is above 65,504, the table is *scaled*: all of its capacities are stored divided by 256, and multiplied again for you.

Spacings and capacities are rounded downward, each by less than 0.1% (or 2^-24, for a tiny one, and 2^-16 for a tiny capacity in a scaled table). Rounding a spacing down would lift a rising line above the engineer's, so a lookup assumes the worst place that each spacing could have been. At worst, that's like misreading the truck's spacing by 0.1% of the larger of the two spacings around it, plus 2^-23.

If every figure fits in 16 bits, as whole numbers up to 2,048 do, a lookup at one of the table's spacings gives exactly the engineer's capacity. If even one spacing doesn't fit, any point may give less, and much less where the line is steep.

### Speed
A lookup takes about 60 ns in a table of 8 to 32 points, and a check of five axles takes 1 to 2 µs. A check tries at most 21 groups for each axle, so a long truck takes about 5 µs an axle, with all 19 tables. bench/main.stet times these.

## The fine print of the proofs
proved.stet states most of the promises, about the calls that a user makes. The rest are claims on the public calls themselves, or on the lemmas that are named below.

### Where the proofs stop
"The engineer's figures" are the ones that were packed into the bytes that the unit was given. Nothing proves that those are current, or weren't forged.

The proofs take as given the claims of Stet's standard library, and the definitions in exact.stet of what a float's bits are worth. That a lookup or a check leaves memory alone is checked in this package's native build, and not again in your program's.

### What's checked at run time
Some promises rest on checks that run on every call. `pack` checks the engineer's points and the id. `Table.from_bytes` checks the layout, the size, the checksum, the rows, the ends and the id, and is proved never to refuse what `to_bytes` wrote for that bridge.

`pack_set` and `RatingSet.from_bytes` do the same for each table, and check the limits too. `pack_set` checks the numbers of axles, and `from_bytes` the number of tables. `check` checks every reading before it judges any group, and `Step(size)` checks the size.

### Packing
A table is accepted exactly when its points are sound and its id has 1 to 32 bytes. A set is accepted exactly when its id and tables would be, its numbers of axles are from 2 to 20 and strictly increase, and both limits are from 0 to 10,000,000. A rejection names the first point, limit or number that's at fault, and a fault that it really has, or else a faulty id.

Each spacing and capacity is stored as the nearest 16-bit float that isn't above the engineer's figure. In a scaled table, a capacity is the nearest such float times 256. No capacity loses more than 0.1% plus 0.0001.

Each table of a set is just what `pack` would return, and is stored under its own number of axles. A number that's left out has no points. Each limit is rounded down as a lone capacity is.

### Writing and reading
The bytes have the sizes that the reference gives, and a unit accepts only a whole table or set. Bytes with a wrong checksum or in the older layout are refused as damaged, and so is a set that's read as a table, or a table as a set.

For another bridge's table or set, the error gives that bridge's id. Two different ids never get the same message, and a message has only characters from space to `~`.

Packing, writing and reading never panic and always end, unless memory runs out.

A table that a unit accepts is sound even if `pack` had no part in its bytes (`rows_are_sound` and `ends_are_sound`). Every load and stored capacity is from 0 to 10,000,000, so none is negative, infinite or a NaN. The stored spacings are finite and never decrease. Nothing is rated below the first of them, or as far as the next 16-bit float above the last.

### How low a load can be
Before any step rounds it, a load is at least 99.9% of the engineer's line at some nearby spacing, less 2^-23 (or 2^-15 in a scaled table). Where the line is steep, that can be far below their figure for the truck's own spacing.

[Units and accuracy](#units-and-accuracy) says how near that spacing is, but the proof is looser within 0.1% (plus 2^-23) of a point. There it also lets the distance be measured by the pair of spacings on the point's other side, which may be larger.

If every spacing fits in 16 bits, or there's only one, a lookup with no step at one of them gives the engineer's capacity, rounded down just as it is for storing.

### Checking a truck
A truck never passes with an axle that weighs nothing, or by a table that was given for another number of axles. A truck of up to 20 axles, with good readings, is always overweight if the exact sum of its weights is above the engineer's gross limit.

Each group's figures are right (`rating_is_fair`). Its weight is the sum of its axles' weights, and never less. Its allowed load, or its lack of a rating, is what the set gives at the sum of its gaps, rounded down to any step. An unrated group of up to 20 axles is overweight exactly when it's above the gross limit, as that's stored and rounded down to any step, and is given that limit. All of this is exact for a single reading or a sum of whole numbers, and any other sum may be taken as up to 0.00001 off.

Going by those figures, the verdict is the first that applies and names the right group, ties included. An overweight group weighs more than the allowed load that's given, and a passing one doesn't. A bad reading names a real fault, and the first faulty axle.

### Rounding to a step
A step is accepted exactly when it's from 1 to 10,000. The lemmas in proofs/step.stet say what it does. With a step, every allowed load is a whole multiple of it. That's at most the load without the step, and less than one step below it.

A step doesn't change which spacings or groups have a rating, a group's weight, or the verdict on a bad reading. An unrated group may become overweight by the rounded gross limit. A truck that passes with a step would pass without it.
