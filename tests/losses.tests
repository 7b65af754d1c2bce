// How much a transfer that passes can have lost, whatever settings it was learned with.

import pipette { Cause, Envelope, EnvelopeError, Liquid, Nanoliters }
import random
import pipette/simulator { Contents, Hazard, Medium }
import ./lab { scatter, water }
import ./methods { Method, Vessel }
import ./random_methods { any_trial }

// The sensor's noise can tip a faint fault either way, so this tries several seeds.
fn Method.is_refused_or_fails(self, volume: Nanoliters, medium: Medium, after: Int) -> Bool {
  envelope = @learn() catch EnvelopeError(_) { return true }
  for seed in 0..8 {
    if @deliver(envelope, volume, @spoiled(medium, after), seed) is not none { return false }
  }

  true
}

test "air isn't missed in a very slow draw" {
  expect Method { liquid: Liquid { flow: 5 } }.is_refused_or_fails(100_000, :air, 70_000)
}

test "slow water is learned, and passes unless it meets foam or air" {
  method = Method { liquid: Liquid { flow: 10 } }
  envelope = method.learn()
  for volume in [10_000, 100_000, 199_000] {
    expect method.deliver(envelope, volume, water(2_000)) is not none
  }

  expect method.deliver(envelope, 199_000, method.spoiled(:foam, 170_000)) is none
  expect method.deliver(envelope, 199_000, method.spoiled(:air, 190_000)) is none
}

test "foam isn't missed in a thin liquid" {
  method = Method { liquid: Liquid { flow: 20, settle_ticks: 100 }, viscosity: 0.4 }
  expect method.is_refused_or_fails(150_000, :foam, 75_000)
}

test "air isn't missed under the weight of a full milliliter" {
  method = Method { liquid: Liquid { flow: 15 }, smallest: 100_000, largest: 1_000_000 }
  expect method.is_refused_or_fails(1_000_000, :air, 900_000)
}

test "air isn't missed with a wide tolerance" {
  expect Method { liquid: Liquid { tolerance: 80 } }.is_refused_or_fails(100_000, :air, 20_000)
}

test "foam isn't missed in a stroke of two steps and a part" {
  method = Method {
    liquid: Liquid { flow: 293, settle_ticks: 143, tolerance: 13 },
    viscosity: 0.51,
    smallest: 124,
    largest: 836,
  }

  envelope = method.learn_from_kept_curves()

  // The level sets the tick at which the draw starts, and so where the first bubble falls.
  sample = Contents { ..method.spoiled(:foam, 1), nanoliters: 3_233.0 }
  expect method.deliver(envelope, 698, sample, each(0..20)) is none
}

test "air isn't missed in the partial step that ends a very short stroke" {
  method = Method {
    liquid: Liquid { flow: 103, settle_ticks: 28 },
    viscosity: 0.27,
    smallest: 175,
    largest: 488,
  }

  envelope = method.learn_from_kept_curves()
  expect method.deliver(envelope, 395, method.spoiled(:air, 71), each(0..50)) is none
}

test "trouble in a slow draw is named, and stops the plunger within half a microliter" {
  method = Method { liquid: Liquid { flow: 10 }, smallest: 100_000, largest: 100_000 }
  (medium, cause) = each((Medium.foam, Cause.foam), (:air, :air))
  var lab = method.lab(method.spoiled(medium, 80_000))
  fault = lab.fault_of(100_000, method.learn()) else panic("the transfer passed")

  // The liquid is 0.8 microliters behind the plunger by then.
  expect fault.cause == cause and fault.drawn < 81_300
}

// This leaves the least room under the limit. The method's own tolerance has to be accepted.
fn Method.learn_with_widest_tolerance(self, seed: Int) -> Envelope {
  var envelope = @learn(seed), accepted: Int = @liquid.tolerance, refused = 101
  while refused - accepted > 1 {
    tolerance = (accepted + refused) / 2
    wider = Method { ..self, liquid: Liquid { ..@liquid, tolerance } }
    envelope = wider.learn(seed) catch EnvelopeError(_) {
      refused = tolerance
      continue
    }

    accepted = tolerance
  }

  envelope
}

// Late trouble costs no more than the limit, in the first sample that isn't refused as too little.
fn Method.expect_limit_when_low(self, envelope: Envelope, volume: Nanoliters, seed: Int = 0) {
  limit = 250.0 + F64(volume) / 100.0
  var spare = 300
  while spare < volume + 20_000 {
    sample = Contents { ..@filling(0), nanoliters: F64(volume + spare) }
    spare += spare / 2
    var lab = @lab(sample, seed)
    if lab.refuses_healthy(volume, envelope) { continue }

    healthy = lab.volume_in(1)
    for medium in [Medium.clot, :foam, :air] {
      for after in [healthy - limit - 5.0, healthy - limit - 30.0] {
        spoiled = Contents { ..sample, hazard: Hazard { medium, after } }
        if @deliver(envelope, volume, spoiled, seed) is some(arrived) {
          expect healthy - arrived <= limit
        }
      }
    }

    return
  }

  panic("it was refused with more than its own volume to spare")
}

test "a wide tolerance doesn't let late trouble hide near the point of a long cone" {
  liquid = Liquid { flow: 828, settle_ticks: 29 }
  method = Method { liquid, viscosity: 0.24, smallest: 25_253, largest: 25_253 }
  slender = Method { ..method, vessel: :conical(3_985, 38_059, 8_607) }
  seed = each(0..10)
  slender.expect_limit_when_low(method.learn_with_widest_tolerance(seed), 25_253, seed)
}

test "water is learned at the defaults up to a milliliter, and keeps its tighter limit" {
  method = Method { smallest: 1_000, largest: 1_000_000 }
  envelope = method.learn()
  for volume in [1_000, 130_000, 510_000, 999_999] {
    healthy = method.deliver(envelope, volume, water(2_000)) else panic("a healthy draw failed")
    after = (healthy - F64(250 + volume / 400)).to_int() else panic("it's a volume")
    for medium in [Medium.clot, :foam, :air] {
      expect method.deliver(envelope, volume, method.spoiled(medium, after - 60)) is none
    }
  }
}

test "whatever was learned, a transfer that passes lost at most 250 nL and 1%" (seed: Int) {
  set_time_limit(120s)
  var rng = random.new(seed)
  trial = any_trial(edit rng)

  // A deviant sample may rightly fail, and then the liquid that was learned is spoiled instead.
  deviant = trial.any_deviant(edit rng)
  (sample, healthy) = if trial.deliver(deviant) is some(arrived) {
    (deviant, arrived)
  } else {
    (trial.sample, trial.deliver(trial.sample) else panic("a healthy draw failed"))
  }

  limit = 250.0 + F64(trial.volume) / 100.0

  // The faintest trouble that matters begins just too early, or before there's any suction.
  for after in [1.0, healthy * rng.float(), healthy - 2.0 * limit, healthy - limit - 20.0] {
    for medium in [Medium.clot, :foam, :air] {
      spoiled = Contents { ..sample, hazard: Hazard { medium, after: max(after, 1.0) } }
      if trial.deliver(spoiled) is some(arrived) { expect healthy - arrived <= limit }
    }
  }
}

test "with the widest tolerance, the limit holds however near a cone's point a draw may go" (
  seed: Int,
) {
  set_time_limit(120s)
  var rng = random.new(seed)
  viscosity = scatter(edit rng, 40, 200)
  volume = scatter(edit rng, 8_000, 50_000)
  method = Method {
    liquid: Liquid { flow: scatter(edit rng, 40, 1_000), settle_ticks: 2 * viscosity },
    viscosity: F64(viscosity) / 100.0,
    smallest: volume,
    largest: volume,
    vessel: :flat(9_000, 6_000),
  }

  envelope = method.learn_with_widest_tolerance(rng.below(1_000))
  for _ in 0..3 {
    vessel = Vessel.conical(rng.between(3_000, 6_000), rng.between(20_000, 40_000), 6_000)
    Method { ..method, vessel }.expect_limit_when_low(envelope, volume, rng.below(1_000))
  }
}

test "a draw that's just over the limit doesn't lose more to foam, wherever the bubbles fall" (
  seed: Int,
) {
  set_time_limit(120s)
  var rng = random.new(seed)
  volume = rng.between(255, 330)
  viscosity = rng.between(200, 600)
  tolerance = rng.between(15, 90)

  // The blind start is a whole number of steps, so each flow brings it to a different volume.
  for flow in 12..30 {
    method = Method {
      liquid: Liquid { flow, settle_ticks: viscosity * 3 / 2, tolerance },
      viscosity: F64(viscosity) / 100.0,
      smallest: volume,
      largest: volume,
      vessel: :flat(5_000, 4_000),
    }

    envelope = method.learn(rng.below(1_000)) catch EnvelopeError(_) { continue }
    healthy = method.deliver(envelope, volume, method.filling(50)) else panic("it's healthy")

    // Each microliter moves the bubbles by about a tick.
    for microliters in 50..59 {
      frothy = Contents { ..method.spoiled(:foam, 1), nanoliters: F64(microliters * 1_000) }
      arrived = method.deliver(envelope, volume, frothy, rng.below(1_000)) else healthy
      expect healthy - arrived <= 250.0 + F64(volume) / 100.0
    }
  }
}
