# Notes

## Rules that must always hold

### Tables and sets
These hold for a lone table and for each table of a set. A set's limit is treated as the capacity of a one-point table.

1. A table is rejected if its spacings don't strictly increase, or a capacity is negative or not finite. So is one with a spacing beyond ±65,504 or a capacity above 10,000,000. Nothing is capped.
2. Each figure is stored as the nearest 16-bit float that isn't above it, at its table's scale. So in any units, no stored capacity is more than the engineer's.
3. A unit never allows more than the straight line between the engineer's own figures, at the truck's exact spacing. Before any step rounds it, a load is as close to that line as README.md's "Units and accuracy" says, however large the capacities.
4. A spacing outside the engineer's table gets no rating, and every spacing inside it gets one. The one exception is a sum of several gaps that aren't all whole numbers, which may lose its rating within 0.00001 of an end.

### Bytes
5. A unit accepts a table or a set only if it's whole, sound and for the id that the unit expects, and always accepts its own, unchanged. No way of reading skips the id, and neither kind of bytes is read as the other. Bytes are unsound, even if the checksum matches, if a capacity is negative, not finite or above 10,000,000, the spacings are out of order, or the ends don't match the rows.
6. Different ids never read alike in an error.

### Trucks
7. A truck never passes if an axle weighs nothing, or any group of neighboring axles is unrated, or above the engineer's line or limits, going by the exact sums of its readings. A group is rated only by the table that was given for its own number of axles.
8. A truck whose groups are all rated and within their allowed loads passes. A single reading, or a sum of whole numbers, is used exactly. Any other sum may be up to 0.00001 off, but only on the safe side.
9. A truck of up to 20 axles, with good readings, that weighs more than the gross limit is always overweight.
10. A verdict agrees with its own figures: an overweight group weighs more than the allowed load that's given, and a passing one doesn't.

### Every lookup and check
11. It always answers: it never touches the heap, crashes or hangs. A load that it gives is finite and not negative, and a check's time grows only in proportion to the number of axles.
12. A step only rounds allowed loads down, each to the whole multiple that's less than one step below it. A step that isn't a whole number from 1 to 10,000 is refused before it can be used.

## Other rules

### Tables and sets
- An empty table is accepted, and rates nothing. A table of one point rates just that spacing.
- Spacings may be zero or negative, and a capacity of -0 counts as 0.
- A point whose spacing and capacity are both faulty is rejected for its spacing.
- A spacing of NaN gets no rating.
- Spacings that are too close for 16 bits to tell apart are accepted. A lookup among them gets at most the lowest of their loads, and less if the line beside them is lower before the next 16-bit float. It takes time in proportion to how many there are.
- A set's table may be empty. It rates no group of that many axles, and the tables after it still apply. It's written even if it's the last.
- A table's number of axles that's both out of range and no more than the one before it is rejected as out of range.

### Ids and bytes
- An id may be all blanks. Ids are compared byte for byte, so two Unicode spellings of "é" differ.
- A unit may expect an id that no bridge can have, such as an empty one. It then refuses every intact table as another bridge's.
- Bytes with unsound rows, ends or id are reported as damaged, whichever bridge they name.
- Bytes are also refused if they have a -0 in a row, an exactness flag that the rows or ends contradict, a scale of 256 with no capacity of 65,504 or more, an empty table whose ends aren't 0, or one row with two different ends. `pack` makes none of those.
- A set's bytes are also refused if they have more than 19 tables, anything left over, or a limit that `pack_set` wouldn't have stored.
- A unit doesn't count whether there are enough 64-bit floats for the rows that share an end's spacing. So it accepts three rows between ends that are neighboring floats, though `pack` can't make them. A lookup there gets at most the lowest of their loads.

### Trucks and steps
- A truck with no axles, or with the wrong number of gaps, is a bad reading that names no axle, whatever its weights and gaps are.
- A group's weight is given as it was judged, so a sum that isn't exact is a little high. Groups are ranked by the weights and allowed loads that would be given for them.
- Where a sum of gaps isn't exact, the group gets the lowest load that its table gives at any spacing that the sum could be.
- A load that's less than one step becomes 0, which is still a rating.
- A step of 1 isn't the same as no step, since it drops a load's fraction.
