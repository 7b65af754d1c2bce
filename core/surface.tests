import ../simulator { Bench, Contents, Defects, Well }
import ../tests/lab { oil, water }
import ./deck { Deck }
import ./shape { Shape }

fn tube() -> Tube {
  Tube { shape: Shape.conical(9_000, 18_000, 20_000), floor: 3_000 }
}

// How far under the real surface the search ends, in microns.
fn depth_found(
  contents: Contents,
  defects: Defects = Defects {},
  air_gap: AirGap = 1_000,
  seed: Int = 0,
) -> F64 {
  deck = Deck.new([tube()])
  plunger = Plunger.new(50_000, air_gap)
  var bench = Bench.new(deck, 50_000, seed)
  bench.wells[0].contents = contents
  bench.defects = defects
  height = with Head = edit bench {
    plunger.set_air(air_gap)
    Head.go_to(:tube(0))
    find_surface(deck.tubes[0], plunger, Zero.measure(), deck.travel_height)
  }

  expect bench.in_tip() < 10.0
  bench.wells[0].surface() - F64(height)
}

type Fill = Int where 100 <= it <= 1_650_000
type FoamDepth = Int where 0 <= it <= 4_000

test "the surface is found, even under foam" (fill: Fill, foam: FoamDepth) {
  expect 0.0 < depth_found(Contents { nanoliters: F64(fill), foam: F64(foam) }) <= 150.0
}

test "the least air gap finds it at the first try, whatever the noise" (fill: Fill, seed: Int) {
  contents = Contents { nanoliters: F64(fill) }
  expect 0.0 < depth_found(contents, air_gap: 175, seed: seed) <= 150.0
}

test "an empty tube has no surface" { expect depth_found(Contents {}) fails :no_liquid }

test "one sensor isn't enough" {
  expect depth_found(water(500), Defects { dead_probe: true }) fails :surface_unconfirmed
  expect depth_found(water(500), Defects { dead_pressure_sensor: true }) fails :surface_unconfirmed
  expect depth_found(oil(500)) fails :surface_unconfirmed
  expect depth_found(Contents { foam: 3_000.0 }) fails :surface_unconfirmed
}

test "a blocked tip doesn't take foam for liquid" {
  expect depth_found(Contents { foam: 3_000.0 }, Defects { blocked_tips: true }) fails :blocked_tip
}
