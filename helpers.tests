import big { Integer }
import crc
import ./ratings { AxleTable, Point, RatingSet, Table, pack, pack_set }

pub const sample_id = "B-1041"

pub fn points_of(pairs: [(F64, F64)]) -> List<Point> {
  pairs.map(((spacing, capacity)) => Point { spacing, capacity })
}

pub fn table_of(pairs: [(F64, F64)], id: Str = sample_id) -> Table { pack(id, points_of(pairs)) }

pub fn table_for(axles: Int, pairs: [(F64, F64)]) -> AxleTable {
  AxleTable { axles, points: points_of(pairs) }
}

// Every number of axles that a table may be for.
pub const all_axles: List<Int> = List.filled_by(19, at => at + 2)

// Returns a table with the same points for each of those numbers of axles.
pub fn tables_for(numbers: [Int], points: [Point]) -> List<AxleTable> {
  numbers.map(axles => AxleTable { axles, points })
}

// These are in feet and pounds.
pub fn sample_tables() -> List<AxleTable> {
  [
    table_for(2, [(4.0, 34_000.0), (8.0, 34_000.0), (10.0, 40_000.0), (60.0, 40_000.0)]),
    table_for(3, [(8.0, 42_000.0), (32.0, 60_000.0), (60.0, 60_000.0)]),
    table_for(4, [(12.0, 50_000.0), (57.0, 80_000.0), (70.0, 80_000.0)]),
    table_for(5, [(16.0, 58_000.0), (64.0, 88_000.0)]),
  ]
}

pub fn sample_set() -> RatingSet { pack_set(sample_id, 20_000.0, 80_000.0, sample_tables()) }

pub fn read_table(bytes: [u8]) -> Table { Table.from_bytes(sample_id, bytes) }

pub fn read_set(bytes: [u8]) -> RatingSet { RatingSet.from_bytes(sample_id, bytes) }

// These two return what a unit holds, once it has read the office's bytes.
pub fn delivered_table(pairs: [(F64, F64)]) -> Table { read_table(table_of(pairs).to_bytes()) }

pub fn delivered_set(packed: RatingSet) -> RatingSet { read_set(packed.to_bytes()) }

// Returns the same bytes, with their checksum made right.
pub fn resealed(bytes: [u8]) -> List<u8> {
  body = bytes[..bytes.size - 4]
  body + crc.crc32(0, body).le_bytes()
}

pub const scale_bits = 1200

// Returns x times 2^scale_bits, which is a whole number.
pub fn whole(x: F64) -> Integer {
  (fraction, exponent) = x.frexp()
  digits = Integer.from_float(fraction.ldexp(53)) else panic("it's finite")
  digits.shl(scale_bits - 53 + exponent)
}

// A valid table, in a form that tests can generate. It mixes ordinary points with ones that share a
// 16-bit spacing, and with tiny and huge numbers.
pub data DrawnTable { start: Start, entries: List<(Gap, Capacity)> }

type Start = whole(i8) | tenths(u8) | far_below
type Gap = whole(u8) | tenths(u8) | millionths(u16) | least
type Capacity = whole(u8) | hundredths(u16) | billionths(u16) | thousands(u8) | large(u16)

pub fn DrawnTable.points(self) -> List<Point> {
  var points = List<Point>()
  var spacing = match @start {
    :whole(n) => F64(n)
    :tenths(n) => F64(n) / 10.0
    :far_below => -65_504.0
  }

  for (gap, capacity) in @entries {
    if spacing > 65_504.0 { break }
    points.push(Point { spacing, capacity: capacity.to_float() })
    spacing = gap.after(spacing)
  }

  points
}

pub fn has_large_capacity(points: [Point]) -> Bool {
  points.any(point => point.capacity > 65_504.0)
}

fn Gap.after(self, spacing: F64) -> F64 {
  match self {
    :whole(n) => spacing + F64(n) + 1.0
    :tenths(n) => spacing + (F64(n) + 1.0) / 10.0
    :millionths(n) => spacing + (F64(n) + 1.0) / 1e6
    :least => spacing.nextafter(F64.infinity())
  }
}

fn Capacity.to_float(self) -> F64 {
  match self {
    :whole(n) => F64(n)
    :hundredths(n) => F64(n) / 100.0
    :billionths(n) => F64(n) / 1e9
    :thousands(n) => F64(n) * 1000.0
    :large(n) => 1e7 / (1.0 + F64(n) / 256.0)
  }
}
