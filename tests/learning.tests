import pipette { EnvelopeError, Fault, Liquid, Shape }
import pipette/simulator { Contents, Fluid, Hazard, Medium }
import ./lab { plate, rack, stock_site, water }

test "learning draws three of each volume, and sends it all to the waste" {
  var lab = rack(water(500))
  _ = lab.learn(Liquid {}, 3_000, 16_000)
  expect lab.totals() == (93_000, 0, 93_000, 0)

  // The weight of the liquid stretches the air in the tip, by 2.1 microliters over these draws.
  expect 90_800.0 < lab.bench.wasted < 91_000.0
}

test "a thick liquid isn't learned until it's given time to settle" {
  var lab = rack(Contents { ..water(500), fluid: Fluid { viscosity: 10.0 } })
  expect lab.learn(Liquid {}, 5_000, 10_000) fails EnvelopeError.never_settles
  expect lab.learn(Liquid { flow: 10, settle_ticks: 1_500 }, 5_000, 10_000) succeeds
}

test "a thick liquid that's drawn fast is learned, whatever the noise" {
  var lab = rack(Contents { ..water(500), fluid: Fluid { viscosity: 10.0 } }, seed: each(0..40))
  liquid = Liquid { flow: 290, settle_ticks: 1_500, tolerance: 25 }
  expect lab.learn(liquid, 2_500, 5_000) succeeds
}

test "a volume too small to feel isn't learned" {
  var lab = rack(water(500))
  expect lab.learn(Liquid {}, 20, 20) fails EnvelopeError.too_faint(20)
}

test "a fault that's in every draw isn't learned as normal" {
  hazard = Hazard { medium: each(:clot, :air, :foam), after: each(100.0, 2_000.0, 7_000.0) }
  var lab = rack(Contents { ..water(500), hazard })
  expect lab.learn(Liquid {}, each(1_000, 10_000), 10_000) fails EnvelopeError(_)
}

test "nor is foam that's faint enough to stay inside the bands" {
  hazard = Hazard { medium: :foam, after: 45_000.0 }
  var lab = rack(Contents { ..water(500), hazard })
  expect lab.learn(Liquid { flow: 10 }, 50_000, 50_000) fails EnvelopeError.curves_disagree(50_000)
}

test "nor is air or foam that comes just as the plunger stops" {
  (flow, largest, medium, after) = each(
    (250, 10_000, Medium.air, 5_850.0),
    (50, 2_000, :air, 1_160.0),
    (50, 2_000, :foam, 1_000.0),
    (150, 30_000, :air, 26_790.0),
  )

  var spoiled = plate(1, Contents { ..water(1_600), hazard: Hazard { medium, after } })
  expect spoiled.learn(Liquid { flow }, 1_000, largest) fails EnvelopeError.curves_disagree(largest)

  envelope = plate(1, water(1_600)).learn(Liquid { flow }, 1_000, largest)
  expect plate(1).transfer(largest, envelope: envelope) == largest
}

test "two ticks are too few to see a liquid come to rest" {
  var lab = rack(water(500))
  liquid = Liquid { flow: 500, settle_ticks: 2 }
  expect lab.learn(liquid, 50_000, 50_000) fails EnvelopeError.never_settles
}

test "air from the very start is caught before any draw" {
  var lab = rack(Contents { ..water(500), hazard: Hazard { medium: :air, after: 0.0 } })
  expect lab.learn(Liquid {}, 1_000, 10_000) fails Fault {
    cause: :surface_unconfirmed,
    drawn: 0,
    ..,
  }
}

test "liquid that's frothy all through has a surface, but isn't learned" {
  var lab = rack(Contents { ..water(500), hazard: Hazard { medium: :foam, after: 0.0 } })
  expect lab.learn(Liquid {}, 1_000, 10_000) fails EnvelopeError.curves_disagree(1_000)
}

test "a clot from the very start isn't learned" {
  var lab = rack(Contents { ..water(500), hazard: Hazard { medium: :clot, after: 0.0 } })
  expect lab.learn(Liquid {}, 1_000, 10_000) fails EnvelopeError.never_settles
}

test "a tip that falls behind the level stops the learning" {
  var lab = rack(water(100))
  lab.bench.wells[stock_site].tube.shape = Shape.flat(2_000, 38_000)
  expect lab.learn(Liquid {}, 50_000, 50_000) fails Fault { cause: :air, held: 0, .. }
}

test "learning reports a volume that's too large, and a stall" {
  var lab = rack(water(500))
  lab.bench.defects.stalls = 1
  expect lab.learn(Liquid {}, 1_000, 100_001) fails Fault { cause: :over_capacity, .. }
  expect lab.learn(Liquid {}, 1_000, 10_000) fails Fault { cause: :stalled(:height), .. }
}

test "a fault from learning counts all of that call's draws, and no others" {
  var lab = plate(1, water(1_600))
  if each(false, true) {
    _ = lab.transfer(10_000, envelope: lab.learn(Liquid {}, 1_000, 20_000))
  }

  lab.bench.wells[0].contents = water(1_000)
  expect lab.learn(Liquid {}, 1_000, 199_000) fails Fault {
    cause: :not_enough_liquid,
    drawn: 945_250,
    dispensed: 0,
    held: 0,
  }
}
