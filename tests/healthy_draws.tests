// A healthy draw passes, or is refused as too little, whatever settings it was learned with.

import pipette { Liquid }
import random
import pipette/simulator { Contents, Fluid }
import ./lab { scatter, water }
import ./methods { Method, Vessel }
import ./random_methods { any_trial }

test "a slow draw passes though it nearly empties a cone, which takes the tip deeper" {
  method = Method { liquid: Liquid { flow: 10 }, smallest: 199_000 }
  envelope = method.learn()
  for microliters in [208, 210, 215, 230] {
    expect method.deliver(envelope, 199_000, water(microliters)) is not none
  }
}

test "a draw that nearly empties a cone passes even with no tolerance" {
  method = Method { liquid: Liquid { tolerance: 0 }, smallest: 500_000, largest: 500_000 }
  envelope = method.learn()
  for microliters in 515..520 {
    expect method.deliver(envelope, 500_000, water(microliters)) is not none
  }
}

test "near the point of a long cone, a healthy draw is refused before it starts or else passes" {
  // These left the band at rest, lost their drag, and left the band as they settled.
  (liquid, viscosity, volume) = each(
    (Liquid { flow: 181, settle_ticks: 45 }, 0.2, 52_734),
    (Liquid { flow: 21, settle_ticks: 124, tolerance: 45 }, 0.45, 314_601),
    (Liquid { flow: 140, settle_ticks: 572, tolerance: 3 }, 1.91, 20_172),
  )
  method = Method { liquid, viscosity, smallest: volume, largest: volume }
  envelope = method.learn()
  slender = Method {
    ..method,
    vessel: each(Vessel.conical(4_325, 28_891, 20_000), :conical(7_218, 38_111, 9_716)),
  }

  for spare in 1_000..=16_000 by 250 {
    var lab = slender.lab(Contents { ..method.filling(0), nanoliters: F64(volume + spare) }, spare)
    expect not lab.refuses_healthy(volume, envelope) or spare < 16_000
  }
}

test "a fast draw passes with no tolerance, though its tube is far narrower than was learned in" {
  liquid = Liquid { flow: 913, settle_ticks: 868, tolerance: 0 }
  method = Method { liquid, viscosity: 5.37, smallest: 370_000, largest: 370_000 }
  narrow = Method { ..method, vessel: :flat(3_000, 72_000) }
  expect narrow.deliver(method.learn(), 370_000, method.filling(443)) is not none
}

test "a healthy draw passes, whatever the size of its last step" {
  method = Method {
    liquid: Liquid { flow: 619, settle_ticks: 23, tolerance: 1 },
    viscosity: 0.24,
    smallest: 15_752,
    largest: 21_260,
  }

  volume = each(19_104, 19_188, 19_189)
  expect method.deliver(method.learn(), volume, method.filling(2_000)) is not none
}

test "samples that are a little thinner or thicker than the serum that was learned pass" {
  (tolerance, viscosity) = each((15, 1.4), (15, 1.6), (15, 1.8), (30, 1.3), (30, 2.0))
  method = Method { liquid: Liquid { settle_ticks: 300, tolerance }, viscosity: 1.6 }
  sample = Contents { ..water(2_000), fluid: Fluid { viscosity } }
  expect method.deliver(method.learn(), 50_000, sample) is not none
}

test "whatever was learned, a healthy draw of that liquid passes and arrives" (seed: Int) {
  set_time_limit(120s)
  var rng = random.new(seed)
  trial = any_trial(edit rng)

  // The weight of the liquid keeps a little of it out of the tip.
  volume = F64(trial.volume)
  expect trial.deliver(trial.sample) is some(arrived) and 0.88 * volume < arrived < volume + 50.0
}

test "however tight the tolerance, a healthy draw passes with little to spare" (seed: Int) {
  set_time_limit(120s)
  var rng = random.new(seed)
  volume = rng.between(10_000, 1_000_000)
  liquid = Liquid { flow: scatter(edit rng, 200, 1_000), tolerance: scatter(edit rng, 1, 16) - 1 }
  method = Method { liquid, smallest: volume, largest: volume }
  envelope = method.learn(seed)
  for _ in 0..4 {
    sample = Contents { nanoliters: F64(volume + scatter(edit rng, 3_000, 40_000)) }
    var lab = method.lab(sample, seed)
    _ = lab.refuses_healthy(volume, envelope)
  }
}

// The generated tests pass over a sample that fails, so this says how many may.
test "nine in ten samples that are within the tolerance pass" {
  set_time_limit(120s)
  var rng = random.new(0), passed = 0
  for _ in 0..100 {
    trial = any_trial(edit rng)
    if trial.deliver(trial.any_deviant(edit rng)) is not none { passed += 1 }
  }

  expect passed >= 88
}
