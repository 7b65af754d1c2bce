import ./core/deck { Tube }
import ./core/shape { Shape }

// One tube, whose liquid stands 10 mm above its floor and 11 mm above the deck.
fn bench_with(hazard: Hazard?) -> Bench {
  var bench =
    Bench.new(Deck.new([Tube { shape: Shape.flat(10_000, 20_000), floor: 1_000 }]), 50_000)
  bench.wells[0].contents = Contents { nanoliters: 785_398.0, hazard }
  bench
}

// Pulls 10 microliters with the tip at a height, and returns the last reading.
fn pull_at(edit bench: Bench, height: Int) -> Reading {
  with Head = edit bench {
    Head.go_to(:tube(0))
    Head.move_height(height)
    for tick in 1..200 {
      Head.move_plunger(tick * 50)
      _ = Head.sample()
    }

    Head.move_plunger(10_000)
    Head.sample()
  }
}

test "a tip in the air draws nothing, and feels nothing" {
  var bench = bench_with(none)
  reading = pull_at(edit bench, 11_001)
  expect (reading.pressure - 101_325).abs() <= 2 and reading.capacitance < 4_100
  expect bench.in_tip() == 0.0
}

test "a tip in water draws it out of the tube, against some suction" {
  var bench = bench_with(none)
  reading = pull_at(edit bench, 9_000)
  expect 400 < 101_325 - reading.pressure < 550 and reading.capacitance > 4_500
  expect 8_500.0 < bench.in_tip() < 10_000.0
  expect (bench.in_tip() + bench.wells[0].contents.nanoliters - 785_398.0).abs() < 0.001
}

test "a clot stops the flow, and the suction climbs" {
  var bench = bench_with(Hazard { medium: :clot, after: 2_000.0 })
  expect 101_325 - pull_at(edit bench, 9_000).pressure > 3_000
  expect bench.in_tip() < 2_100.0
}

test "a stalled motor stays where it was" {
  var bench = bench_with(none)
  bench.defects = Defects { first_stall: 1, stalls: 1 }
  expect pull_at(edit bench, 9_000) fails Stall { motor: :height }
  expect bench.height == 26_000
}

test "an eighth of a cone's volume reaches halfway up it" {
  tube = Tube { shape: Shape.conical(10_000, 15_000, 10_000), floor: 1_000 }
  expect (Well { tube, contents: Contents { nanoliters: 49_087.4 } }.surface() - 8_500.0).abs()
    < 0.1
}
