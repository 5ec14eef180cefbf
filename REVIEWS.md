# Reviews

## 2027-01-07, after "Give allowed loads in round figures"
**No bug found.**

### What was tried
All of it was through a program that imports the package, with tables and sets read back from their bytes.
- The ticket's eight cases, the demo and slow/importers.sh.
- 283,000 lookups in 15,000 random tables, with and without a step, against exact fractions. They had steep lines, spacings that 16 bits can't tell apart, and tiny and huge figures. None was above the engineer's line, lower than README.md allows, or rounded to the wrong multiple.
- 16,000 trucks of up to 22 axles, with many ties. No illegal one passed. Those whose sums are exact got the same verdict, group and figures as a plain version that tries every group.
- Every flipped bit and cut of a table and a set, doubled and padded bytes, and blank memory: all were refused. So were most of 100,000 forgeries with a good checksum. The rest read back unchanged, and none caused a panic.
- Making a bad `Step`, or changing a table's id or a set's tables, from outside the package. The compiler refuses each.
- Size: a million axles with 19 tables take about 4 s, with or without a step. A table of a million points is packed, read and looked up 10,000 times in 0.3 s.

### For the owner to decide
Each of these is documented, or allowed by a ticket, but could hurt a user. F is the demo's set.
1. **An outdated set is accepted.** The bytes name the bridge, but no date, edition or units. Pack 40,000 lb for 2 axles, and then downrate the same bridge to 20,000. A unit that's given the old file by mistake takes it, and passes a pair weighing 36,000. Putting an edition in the id would prevent that, but README.md doesn't suggest it.
2. **A truck far above the gross limit may get only "no rating".** On F, five axles of 20,000 lb, each 3 ft apart, weigh 100,000 against a limit of 80,000. The verdict is no rating for 2 axles from axle 0. It doesn't pass, but nothing says that it's overweight.
3. **A truck that's exactly at the engineer's figure can be called overweight,** and a step widens the gap. On F, two axles of 17,000, 4 ft apart, are over at 33,984 allowed, where the engineer allows 34,000. With a step of 1,000, so are two of 16,600. An axle limit of 11,500 kg becomes 11,450 with a step of 50. A driver could be fined on such a slip.
4. **A table that jumps can lose nearly the whole jump, or all of it, at a published spacing.** In millimetres, (1,000, 11,000), (1,299, 11,000), (1,300, 18,000), (2,599, 18,000), (2,600, 24,000), (4,001, 24,000) gives 11,000 at 1,300 and 18,000 at 2,600. In metres, (1, 11.5), (1.299, 11.5), (1.3, 18), (1.8, 18) gives 12.8 at 1.3. That's the natural way to write limits that go in bands, and `pack` gives no warning.
5. **Decimal readings that add up to just a limit, or a table's end, count against the truck.** Weights of 8.9 and 9.1 against a limit of 18 give "18.000000059604645 with 18 allowed", even with a step. On F, four axles of 10,000 with gaps 12.1, 4.2 and 53.7 get no rating, though they pass with 12, 4 and 54.
