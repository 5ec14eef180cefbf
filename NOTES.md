# Notes

## Rules that must always hold
1. In any units, no stored capacity is more than the engineer's figure.
2. A unit never allows more than the straight line between the engineer's own figures, at the truck's exact spacing.
3. A spacing outside the engineer's table gets no rating, and every spacing inside it gets one. The one exception is a sum of several gaps that aren't all whole numbers, which may lose its rating within 0.00001 of an end.
4. A table is rejected if its spacings don't strictly increase, or a capacity is negative or not finite. So is one with a spacing beyond ±65,504 or a capacity above 10,000,000. Nothing is capped.
5. A lookup always answers: it never touches the heap, crashes or hangs. A load that it gives is finite and not negative.
6. A unit refuses bytes whose capacities are negative, not finite or above 10,000,000, whose spacings are out of order, or whose ends don't match the rows, even if the checksum matches.
7. Only rounding is lost, however large the capacities: each figure is stored as the nearest 16-bit float below it, at its table's scale, and a load is as close to the engineer's line as README.md's "Units and accuracy" says, before it's rounded to any step.
8. A unit never accepts a table that was prepared for a different bridge id, and always accepts its own, unchanged. No way of reading skips the id.
9. Each table in a rating set is checked, stored and looked up as it would be alone, and each limit like the capacity of a one-point table.
10. A unit accepts a set only whole, sound and for its own bridge, and always accepts its own, unchanged. A set's bytes are never read as a lone table, or the other way round.
11. A truck never passes if any group of neighboring axles is unrated, or above the engineer's line or limits, going by the exact sums of its readings.
12. A truck whose groups are all rated and within their allowed loads passes. A single reading, or a sum of whole numbers, is used exactly. Any other sum may be up to 0.00001 off, but only on the safe side.
13. A check always answers: it never touches the heap, crashes or hangs, and its time grows only in proportion to the number of axles.
14. With a step, every allowed load is a whole multiple of it, and less than one step below the load without it. It's never rounded up, since that would break rules 2 and 11.
15. A step is a whole number from 1 to 10,000. Any other is refused before a lookup or a check can use it.
16. A step changes only allowed loads, and the verdicts and rankings that follow from them. It has no effect on weights, gaps, bad readings, what has a rating, or any bytes.
17. A verdict agrees with its own figures: an overweight group weighs more than the allowed load that's given, and a passing one doesn't.
18. A truck never passes with an axle that weighs nothing, or by a table that was given for another number of axles.
19. A truck of up to 20 axles, with good readings, that weighs more than the gross limit is always overweight.
20. Different ids never read alike in an error.

## Other rules
- An empty table is accepted, and rates nothing. A table of one point rates just that spacing.
- An id is any text of 1 to 32 bytes, even blanks. Ids are compared byte for byte, so two Unicode spellings of "é" differ.
- A unit may expect an id that no bridge can have, such as an empty one. It then refuses every intact table as another bridge's.
- Bytes with unsound rows, ends or id are reported as damaged, whichever bridge they name.
- A spacing of NaN gets no rating.
- Spacings may be zero or negative, and a capacity of -0 counts as 0.
- Spacings that are too close for 16 bits to tell apart are accepted. A lookup among them gets at most the lowest of their loads, and less if the line beside them is lower within a rounding step. It takes time in proportion to how many there are.
- Bytes are also refused if they have a -0 in a row, an exactness flag that the rows or ends contradict, a scale of 256 with no capacity of 65,504 or more, an empty table whose ends aren't 0, or one row with two different ends. `pack` makes none of those.
- A unit doesn't count whether there are enough 64-bit floats for the rows that share an end's spacing. So it accepts three rows between ends that are neighboring floats, though `pack` can't make them. A lookup there gets at most the lowest of their loads.
- A set's table may be empty. It rates no group of that many axles, and the tables after it still apply. It's written like any other, even if it's the last.
- A table's number of axles that's both out of range and no more than the one before it is rejected as out of range.
- A truck with no axles, or with the wrong number of gaps, is a bad reading that names no axle, whatever its weights and gaps are.
- Of several unrated groups, the frontmost is named, and then the one with the fewest axles.
- A group's weight is given as it was judged, so a sum that isn't exact is a little high. Groups are ranked by the weights and allowed loads that would be given for them.
- Where a sum of gaps isn't exact, the group gets the lowest load that its table gives at any spacing that the sum could be.
- A set's bytes are also refused if they have more than 19 tables, anything left over, or a limit that `pack_set` wouldn't have stored.
- A load that's less than one step becomes 0, which is still a rating.
- A step of 1 isn't the same as no step, since it drops a load's fraction.
