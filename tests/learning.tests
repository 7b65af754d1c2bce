// What learning takes from its stock, and the bad or scarce liquid that it refuses to learn from.

import pipette { Curve, Envelope, EnvelopeError, Fault, Liquid, Shape }
import random
import pipette/hardware { Head }
import pipette/simulator { Contents, Fluid, Hazard, Medium }
import ./lab { plate, rack, scatter, stock_site, water }
import ./methods { Method }
import ./random_methods { any_spoiled, any_vessel }

test "learning draws three of each volume, and sends it all to the waste" {
  var lab = rack(water(500))
  _ = lab.learn(Liquid {}, 3_000, 16_000)
  expect lab.totals() == (93_000, 0, 93_000, 0)

  // The weight of the liquid stretches the air in the tip, by 2.1 microliters over these draws.
  expect 90_800.0 < lab.bench.wasted < 91_000.0
}

test "a thick liquid isn't learned until it's given time to settle" {
  var lab = rack(Contents { ..water(500), fluid: Fluid { viscosity: 10.0 } })
  expect lab.learn(Liquid {}, 5_000, 10_000) fails EnvelopeError.never_settles
  expect lab.learn(Liquid { flow: 10, settle_ticks: 1_500 }, 5_000, 10_000) succeeds
}

test "a thick liquid that's drawn fast is learned, whatever the noise" {
  var lab = rack(Contents { ..water(500), fluid: Fluid { viscosity: 10.0 } }, seed: each(0..40))
  liquid = Liquid { flow: 290, settle_ticks: 1_500, tolerance: 25 }
  expect lab.learn(liquid, 2_500, 5_000) succeeds
}

test "a volume too small to feel isn't learned" {
  var lab = rack(water(500))
  expect lab.learn(Liquid {}, 20, 20) fails EnvelopeError.too_faint(20)
}

test "a fault that's in every draw isn't learned as normal" {
  hazard = Hazard { medium: each(:clot, :air, :foam), after: each(100.0, 2_000.0, 7_000.0) }
  var lab = rack(Contents { ..water(500), hazard })
  expect lab.learn(Liquid {}, each(1_000, 10_000), 10_000) fails EnvelopeError(_)
}

test "foam that's faint enough to stay inside the bands isn't learned as normal" {
  hazard = Hazard { medium: :foam, after: 45_000.0 }
  var lab = rack(Contents { ..water(500), hazard })
  expect lab.learn(Liquid { flow: 10 }, 50_000, 50_000) fails EnvelopeError.curves_disagree(50_000)
}

test "air or foam that comes just as the plunger stops isn't learned as normal" {
  (flow, largest, medium, after) = each(
    (250, 10_000, Medium.air, 5_850.0),
    (50, 2_000, :air, 1_160.0),
    (50, 2_000, :foam, 1_000.0),
    (150, 30_000, :air, 26_790.0),
  )

  var spoiled = plate(1, Contents { ..water(1_600), hazard: Hazard { medium, after } })
  expect spoiled.learn(Liquid { flow }, 1_000, largest) fails EnvelopeError.curves_disagree(largest)

  envelope = plate(1, water(1_600)).learn(Liquid { flow }, 1_000, largest)
  expect plate(1).transfer(largest, envelope: envelope) == largest
}

test "two ticks are too few to see a liquid come to rest" {
  var lab = rack(water(500))
  liquid = Liquid { flow: 500, settle_ticks: 2 }
  expect lab.learn(liquid, 50_000, 50_000) fails EnvelopeError.never_settles
}

test "settings are only judged after the last draw, so a refusal still uses up the stock" {
  var lab = plate(0, water(1_600))
  expect lab.learn(Liquid { settle_ticks: 2 }, 1_000, 199_000) fails EnvelopeError.never_settles
  expect lab.totals() == (1_192_329, 0, 1_192_329, 0)
}

test "air from the very start is caught before any draw" {
  var lab = rack(Contents { ..water(500), hazard: Hazard { medium: :air, after: 0.0 } })
  expect lab.learn(Liquid {}, 1_000, 10_000) fails Fault {
    cause: :surface_unconfirmed,
    drawn: 0,
    ..,
  }
}

test "liquid that's frothy all through has a surface, but isn't learned" {
  var lab = rack(Contents { ..water(500), hazard: Hazard { medium: :foam, after: 0.0 } })
  expect lab.learn(Liquid {}, 1_000, 10_000) fails EnvelopeError.curves_disagree(1_000)
}

test "a clot from the very start isn't learned" {
  var lab = rack(Contents { ..water(500), hazard: Hazard { medium: :clot, after: 0.0 } })
  expect lab.learn(Liquid {}, 1_000, 10_000) fails EnvelopeError.never_settles
}

test "a tip that falls behind the level stops the learning" {
  var lab = rack(water(100))
  lab.bench.wells[stock_site].tube.shape = Shape.flat(2_000, 38_000)
  expect lab.learn(Liquid {}, 50_000, 50_000) fails Fault { cause: :air, held: 0, .. }
}

test "learning reports a volume that's too large, and a stall" {
  var lab = rack(water(500))
  lab.bench.defects.stalls = 1
  expect lab.learn(Liquid {}, 1_000, 100_001) fails Fault { cause: :over_capacity, .. }
  expect lab.learn(Liquid {}, 1_000, 10_000) fails Fault { cause: :stalled(:height), .. }
}

test "a fault from learning counts all of that call's draws, and no others" {
  var lab = plate(1, water(1_600))
  if each(false, true) {
    _ = lab.transfer(10_000, envelope: lab.learn(Liquid {}, 1_000, 20_000))
  }

  lab.bench.wells[0].contents = water(1_000)
  expect lab.learn(Liquid {}, 1_000, 199_000) fails Fault {
    cause: :not_enough_liquid,
    drawn: 945_250,
    dispensed: 0,
    held: 0,
  }
}

test "however low its stock runs, learning refuses it as too little or else suits any draw" (
  seed: Int,
) {
  set_time_limit(120s)
  var rng = random.new(seed)
  largest = scatter(edit rng, 1_000, 100_000)
  method = Method {
    liquid: Liquid { flow: scatter(edit rng, 50, 500), tolerance: rng.between(0, 25) },
    smallest: if rng.chance(0.5) { largest } else { largest / 2 + 500 },
    largest,
  }

  bore = scatter(edit rng, 1_500, 5_000)
  vessel = if rng.chance(0.3) {
    any_vessel(edit rng, 9 * largest + 100_000)
  } else {
    :stemmed(bore, scatter(edit rng, 2_000, 15_000), scatter(edit rng, 12_000, 60_000), 9_000)
  }

  // The stock starts with little more than will be used, and is raised until it's accepted.
  shape = vessel.shape()
  used = 3 * (if method.smallest == largest { largest } else { largest + method.smallest })
  var spare = scatter(edit rng, 1_000, 100_000)
  loop {
    stock = used + shape.volume_at(400) + spare
    if Method { ..method, vessel }.learn_from(stock, rng.below(1_000)) is some(envelope) {
      for volume in [method.smallest, largest] {
        expect method.deliver(envelope, volume, water(2_000), rng.below(1_000)) is not none
      }

      return
    }

    // A cone needs some of the largest volume to spare, and a stem has to stay covered.
    ample = match vessel {
      :stemmed(_, stem, _, _) => shape.volume_at(stem + 750)
      else => shape.volume_at(1_500) + shape.capacity() - shape.volume_at(shape.depth - 250)
    }

    expect spare < ample + largest + 20_000
    spare += spare / 2
  }
}

// The curve of the largest draw, and the nanoliters that it really got. The ticks that the head
// idles first decide where a foam's bubbles fall.
fn Method.record(self, sample: Contents, idle_ticks: Int, seed: Int) -> (Curve, F64) {
  var lab = @lab(sample, seed)
  curve = with Head = edit lab.bench {
    for _ in 0..idle_ticks { _ = Head.sample() }
    lab.driver.record(stock_site, @liquid, @largest)
  }

  (curve, lab.bench.wasted)
}

test "whatever is learned, air or foam cost none of its draws more than 250 nL and 1%" (seed: Int) {
  set_time_limit(120s)
  var rng = random.new(seed)
  viscosity = scatter(edit rng, 17, 1_000)
  flow = scatter(edit rng, 10, 1_000)
  volume = scatter(edit rng, 260, 100 * flow)
  method = Method {
    liquid: Liquid {
      flow,
      settle_ticks: scatter(edit rng, viscosity, viscosity * 2),
      tolerance: if rng.chance(0.5) { 15 } else { rng.between(0, 100) },
    },
    viscosity: F64(viscosity) / 100.0,
    smallest: volume,
    largest: volume,
    vessel: :flat(14_000, 2_500),
  }

  // An envelope's largest volume is checked the most, so half the time there's a good one above.
  double = Method { ..method, largest: 2 * volume, vessel: :flat(20_000, 2_500) }
  above = List.filled_by(3 * rng.below(2), noise => double.record(double.stock(), 0, noise).0)
  (_, healthy) = method.record(method.stock(), 0, 0)

  for _ in 0..20 {
    // It's most like a normal curve when the three draws meet the same trouble at the same tick.
    is_alike = rng.chance(0.7)
    var curves = copy above, least = healthy, sample = method.stock(), idle_ticks = 0
    for draw in 0..3 {
      if draw == 0 or not is_alike {
        sample = any_spoiled(edit rng, method, healthy)
        idle_ticks = rng.below(9)
      }

      (curve, got) = method.record(sample, idle_ticks, rng.below(1_000))
      curves.push(curve)
      least = min(least, got)
    }

    _ = Envelope.new(method.liquid, curves) catch EnvelopeError(_) { continue }
    expect healthy - least <= 250.0 + F64(volume) / 100.0
  }
}
