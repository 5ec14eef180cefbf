# Reviews

## 2027-01-07, after "Give allowed loads in round figures"
**No bug found.**

### What was tried
All of it was through a program that imports the package, with tables and sets read back from their bytes.
- The ticket's eight cases, the demo and slow/importers.sh.
- 283,000 lookups in 15,000 random tables, with and without a step, against exact fractions. They had steep lines, spacings that 16 bits can't tell apart, and tiny and huge figures. None was above the engineer's line, lower than README.md allows, or rounded to the wrong multiple.
- 16,000 trucks of up to 22 axles, with many ties. No illegal one passed. Those whose sums are exact got the same verdict, group and figures as a plain version that tries every group.
- Every flipped bit and cut of a table and a set, doubled and padded bytes, and blank memory: all were refused. So were most of 100,000 forgeries with a good checksum. The rest read back unchanged, and none caused a panic.
- Making a bad `Step`, or changing a table's id or a set's tables, from outside the package. The compiler refuses each.
- Size: a million axles with 19 tables take about 4 s, with or without a step. A table of a million points is packed, read and looked up 10,000 times in 0.3 s.

### For the owner to decide
Each of these is documented, or allowed by a ticket, but could hurt a user. F is the demo's set.
1. **An outdated set is accepted.** The bytes name the bridge, but no date, edition or units. Pack 40,000 lb for 2 axles, and then downrate the same bridge to 20,000. A unit that's given the old file by mistake takes it, and passes a pair weighing 36,000. Putting an edition in the id would prevent that, but README.md doesn't suggest it.
2. **A truck far above the gross limit may get only "no rating".** On F, five axles of 20,000 lb, each 3 ft apart, weigh 100,000 against a limit of 80,000. The verdict is no rating for 2 axles from axle 0. It doesn't pass, but nothing says that it's overweight.
3. **A truck that's exactly at the engineer's figure can be called overweight,** and a step widens the gap. On F, two axles of 17,000, 4 ft apart, are over at 33,984 allowed, where the engineer allows 34,000. With a step of 1,000, so are two of 16,600. An axle limit of 11,500 kg becomes 11,450 with a step of 50. A driver could be fined on such a slip.
4. **A table that jumps can lose nearly the whole jump, or all of it, at a published spacing.** In millimetres, (1,000, 11,000), (1,299, 11,000), (1,300, 18,000), (2,599, 18,000), (2,600, 24,000), (4,001, 24,000) gives 11,000 at 1,300 and 18,000 at 2,600. In metres, (1, 11.5), (1.299, 11.5), (1.3, 18), (1.8, 18) gives 12.8 at 1.3. That's the natural way to write limits that go in bands, and `pack` gives no warning.
5. **Decimal readings that add up to just a limit, or a table's end, count against the truck.** Weights of 8.9 and 9.1 against a limit of 18 give "18.000000059604645 with 18 allowed", even with a step. On F, four axles of 10,000 with gaps 12.1, 4.2 and 53.7 get no rating, though they pass with 12, 4 and 54.

## 2027-01-07, a second review of the same code
**No bug found.** This one looked where the review above didn't. Its five points for the owner still stand.

### What was tried
- Edges, in place of random tables: every finite 16-bit float and the 64-bit floats on each side of it, as a spacing of either sign and as a capacity at both scales. Also lines that cross 0 or a power of two, and every step from 1 to 10,000. All 1,018,800 lookups were within README.md's bounds, by exact fractions. The bytes matched those of a writer made from the documented layouts.
- Sums that aren't exact: 30,000 trucks with decimal readings, on tables that have points at or right beside a group's spacing. Also -0, the tiniest float, NaN and each limit's edge, as weights, gaps and limits. By exact fractions, no illegal truck passed, every weight and allowed load was within its bounds, and no group was further over than the one named.
- Other builds: all of the above gave the same output, bit for bit, in plain, development, JavaScript and Wasm builds.
- A caller in C, as a unit might be. Lookups and checks made no calls to the heap. Its rounding mode, and flushing tiny floats to 0, changed no answer.
- Shipping: `stet release` of the package and of README.md's three examples, which print what it says, and `stet prove deps` in an importer.
- 147,856 runs of bytes that were half overwritten by another table or set, nested in one, or wrapped in a second CRC-32. All were refused. The compiler refuses to make a `Step` or a `Table` from JSON, or to copy a set under another id.
- Odd ids, a table that's taken out of its set, and 64 tasks that check against one set with different steps.
- Time: the benchmark is close to README.md's figures. With a million points in each table that 16 bits can't tell apart, a check of 20 axles took 0.24 s, against 0.5 ms when they're spread out. NOTES.md allows that.

### For the owner to decide
Each of these follows a ticket, but could hurt a user. F is the demo's set.
1. **An axle that weighs nothing can get an overweight truck through.** On F, two axles of 19,000 lb, 8 ft apart, are overweight, with 33,984 allowed. With an axle of 0 midway between them, the same load passes, since it's judged by the table for 3 axles. A raised lift axle or a sensor's false count could give that reading, and README.md doesn't say to leave such axles out.
2. **Only a table's position says how many axles it's for.** An office that has no table for 2 axles has to give an empty one. If it starts with its table for 3, such as (4, 42,000), (32, 60,000), the set is accepted and pairs are judged by that table. The pair above then passes, where it should have had no rating.
3. **The error for another bridge prints that bridge's id as it is.** An id that was packed with a stray carriage return or byte-order mark, as from a spreadsheet, is rightly refused. But printed on a console, the message seems to name the unit's own bridge. An id's line breaks and terminal escapes are printed too. `Log.line` escapes those and the carriage return, but not the mark.
