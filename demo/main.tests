import ratings { OtherBridge }
import system { FakeLog, FakeStdout }

test "only the truck whose groups are all within their ratings passes" {
  var stdout = FakeStdout.new()
  code = with Console = edit stdout, Log = FakeLog.new() { main() }
  expect code == 0
  expect stdout.out.utf8_lossy().lines() == [
    "The set takes 178 bytes.",
    "[12000, 16000, 16000, 16000, 16000] lb, [12, 4, 32, 4] ft apart",
    "  pass, least to spare: 2 axles from axle 1, 32000 lb with 33980 allowed",
    "[12000, 16000, 16000, 16000, 16000] lb, [12, 4, 20, 4] ft apart",
    "  stop, too heavy: 4 axles from axle 1, 64000 lb with 60640 allowed",
    "[12000, 16000, 16000, 16000, 16000] lb, [12, 3, 32, 4] ft apart",
    "  stop, no rating for 2 axles from axle 1",
    "[30000, 16000, NaN] lb, [12, 4] ft apart",
    "  stop, bad reading at axle 2",
  ]
}

test "the set that's published names its edition" {
  expect RatingSet.from_bytes("B-1041", publish()) fails OtherBridge { id: "B-1041/2027" }
}
