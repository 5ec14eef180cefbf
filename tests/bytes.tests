import codec
import crc
import ../helpers { Steps, table_of }
import ../ratings { Damaged, Table, pack }

fn sample() -> List<u8> { table_of([(2.0, 20.0), (4.0, 30.0)]).to_bytes() }

test "the layout is as documented" {
  // Python's struct and zlib wrote these.
  expect codec.hex(sample()) == "00000000000000400000000000001040010040004d0044804f10a16e3a"
}

test "a table reads back the same, from 4 bytes a point" (steps: Steps) {
  points = steps.points()
  packed = pack(points)
  bytes = packed.to_bytes()
  expect bytes.size == 21 + 4 * points.size

  loaded = Table.from_bytes(bytes)
  expect loaded.to_bytes() == bytes
  for point in points {
    expect loaded.allowed_load(point.spacing) == packed.allowed_load(point.spacing)
  }
}

test "every flipped bit is refused" {
  var bytes = sample()
  bytes[each(0..29)] ^= u8(1) << each(0..8)
  expect Table.from_bytes(bytes) fails Damaged {}
}

test "a table that's cut short is refused" {
  expect Table.from_bytes(sample()[..each(0..29)]) fails Damaged {}
}

test "blank memory is refused" {
  expect Table.from_bytes(List.filled(each(0..64), each(u8(0), 0xff))) fails Damaged {}
}

test "a header that no table has is refused, even with the right checksum" {
  var bytes = sample()
  bytes.truncate(25)
  bytes[each(7, 15, 16)] = 0x7f
  bytes.put_le32(crc.crc32(0, bytes))
  expect Table.from_bytes(bytes) fails Damaged {}
}
