// An office packs a bridge's rating set, and a roadside unit checks whole trucks against it.
import ratings { AxleTable, Group, Point, RatedGroup, RatingSet, Step, Verdict }

// The edition is part of the id, so that a unit refuses any other. The office changes it whenever
// the figures or their units change.
const bridge_id = "B-1041/2027"

data Truck { weights: List<F64>, gaps: List<F64> }

// Spacings are in feet, and loads are in pounds.
fn publish() -> List<u8> {
  tables = [
    table_for(2, [(4.0, 34_000.0), (8.0, 34_000.0), (10.0, 40_000.0), (60.0, 40_000.0)]),
    table_for(3, [(8.0, 42_000.0), (32.0, 60_000.0), (60.0, 60_000.0)]),
    table_for(4, [(12.0, 50_000.0), (57.0, 80_000.0), (70.0, 80_000.0)]),
    table_for(5, [(16.0, 58_000.0), (64.0, 88_000.0)]),
  ]
  ratings.pack_set(bridge_id, axle_limit: 20_000.0, gross_limit: 80_000.0, tables: tables)
    .to_bytes()
}

fn table_for(axles: Int, pairs: [(F64, F64)]) -> AxleTable {
  AxleTable { axles, points: pairs.map(((spacing, capacity)) => Point { spacing, capacity }) }
}

fn describe(verdict: Verdict) -> Text {
  match verdict {
    :bad_reading(:no_axles) => "stop, no axles were read"
    :bad_reading(:wrong_number_of_gaps) => "stop, the gaps don't match the axles"
    :bad_reading(:faulty_axle(axle)) => "stop, bad reading at axle {axle}"
    :overweight(rated) => "stop, too heavy: {figures(rated)}"
    :no_rating(group) => "stop, no rating for {name(group)}"
    :pass(rated) => "pass, least to spare: {figures(rated)}"
  }
}

fn name(group: Group) -> Text {
  "{group.axles.with_noun("axle", "axles")} from axle {group.first_axle}"
}

fn figures(rated: RatedGroup) -> Text {
  "{name(rated.group)}, {rated.weight} lb with {rated.allowed} allowed"
}

fn main() {
  bytes = publish()
  Console.print("The set takes {bytes.size} bytes.")

  bridge = RatingSet.from_bytes(bridge_id, bytes)
  step = Step(20)  // This unit's scale weighs in steps of 20 lb.
  laden = [12_000.0, 16_000.0, 16_000.0, 16_000.0, 16_000.0]
  trucks = [
    Truck { weights: laden, gaps: [12.0, 4.0, 32.0, 4.0] },
    Truck { weights: laden, gaps: [12.0, 4.0, 20.0, 4.0] },
    Truck { weights: laden, gaps: [12.0, 3.0, 32.0, 4.0] },
    Truck { weights: [30_000.0, 16_000.0, F64.nan()], gaps: [12.0, 4.0] },
  ]
  for truck in trucks {
    Console.print("{truck.weights} lb, {truck.gaps} ft apart")
    Console.print("  {describe(bridge.check(truck.weights, truck.gaps, step))}")
  }
}
