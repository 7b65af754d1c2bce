// How much a transfer that passes can have lost, whatever settings it was learned with.

import pipette { Cause, Curve, Envelope, EnvelopeError, Liquid, Nanoliters }
import random
import pipette/hardware { Head }
import pipette/simulator { Contents, Hazard, Medium }
import ./lab { scatter, stock_site, water }
import ./methods { Method, Vessel }
import ./random_methods { any_accepted_method, any_spoiled, any_stack, any_trial, any_vessel }

// The sensor's noise can tip a faint fault either way, so this tries several seeds.
fn Method.is_refused_or_fails(self, volume: Nanoliters, medium: Medium, after: Int) -> Bool {
  envelope = @learn() catch EnvelopeError(_) { return true }
  for seed in 0..8 {
    if @deliver(envelope, volume, @spoiled(medium, after), seed) is not none { return false }
  }

  true
}

test "air isn't missed in a very slow draw" {
  expect Method { liquid: Liquid { flow: 5 } }.is_refused_or_fails(100_000, :air, 70_000)
}

test "slow water is learned, and passes unless it meets foam or air" {
  method = Method { liquid: Liquid { flow: 10 } }
  envelope = method.learn()
  for volume in [10_000, 100_000, 199_000] {
    expect method.deliver(envelope, volume, water(2_000)) is not none
  }

  expect method.deliver(envelope, 199_000, method.spoiled(:foam, 170_000)) is none
  expect method.deliver(envelope, 199_000, method.spoiled(:air, 190_000)) is none
}

test "foam isn't missed in a thin liquid" {
  method = Method { liquid: Liquid { flow: 20, settle_ticks: 100 }, viscosity: 0.4 }
  expect method.is_refused_or_fails(150_000, :foam, 75_000)
}

test "air isn't missed under the weight of a full milliliter" {
  method = Method { liquid: Liquid { flow: 15 }, smallest: 100_000, largest: 1_000_000 }
  expect method.is_refused_or_fails(1_000_000, :air, 900_000)
}

test "air isn't missed with a wide tolerance" {
  expect Method { liquid: Liquid { tolerance: 80 } }.is_refused_or_fails(100_000, :air, 20_000)
}

test "foam isn't missed in a stroke of two steps and a part" {
  method = Method {
    liquid: Liquid { flow: 293, settle_ticks: 143, tolerance: 13 },
    viscosity: 0.51,
    smallest: 124,
    largest: 836,
  }

  envelope = method.learn_from_kept_curves()

  // The level sets the tick at which the draw starts, and so where the first bubble falls.
  sample = Contents { ..method.spoiled(:foam, 1), nanoliters: 3_233.0 }
  expect method.deliver(envelope, 698, sample, each(0..20)) is none
}

test "air isn't missed in the partial step that ends a very short stroke" {
  method = Method {
    liquid: Liquid { flow: 103, settle_ticks: 28 },
    viscosity: 0.27,
    smallest: 175,
    largest: 488,
  }

  envelope = method.learn_from_kept_curves()
  expect method.deliver(envelope, 395, method.spoiled(:air, 71), each(0..50)) is none
}

test "trouble in a slow draw is named, and stops the plunger within half a microliter" {
  method = Method { liquid: Liquid { flow: 10 }, smallest: 100_000, largest: 100_000 }
  (medium, cause) = each((Medium.foam, Cause.foam), (:air, :air))
  var lab = method.lab(method.spoiled(medium, 80_000))
  fault = lab.fault_of(100_000, method.learn()) else panic("the transfer passed")

  // The liquid is 0.8 microliters behind the plunger by then.
  expect fault.cause == cause and fault.drawn < 81_300
}

// This leaves the least room under the limit. The method's own tolerance has to be accepted.
fn Method.learn_with_widest_tolerance(self, seed: Int) -> Envelope {
  var envelope = @learn(seed), accepted: Int = @liquid.tolerance, refused = 101
  while refused - accepted > 1 {
    tolerance = (accepted + refused) / 2
    wider = Method { ..self, liquid: Liquid { ..@liquid, tolerance } }
    envelope = wider.learn(seed) catch EnvelopeError(_) {
      refused = tolerance
      continue
    }

    accepted = tolerance
  }

  envelope
}

// Late trouble costs no more than the limit, in the first sample that isn't refused as too little.
fn Method.expect_limit_when_low(self, envelope: Envelope, volume: Nanoliters, seed: Int = 0) {
  limit = 250.0 + F64(volume) / 100.0
  var spare = 300
  while spare < volume + 20_000 {
    sample = Contents { ..@filling(0), nanoliters: F64(volume + spare) }
    spare += spare / 2
    var lab = @lab(sample, seed)
    if lab.refuses_healthy(volume, envelope) { continue }

    healthy = lab.volume_in(1)
    for medium in [Medium.clot, :foam, :air] {
      for after in [healthy - limit - 5.0, healthy - limit - 30.0] {
        spoiled = Contents { ..sample, hazard: Hazard { medium, after } }
        if @deliver(envelope, volume, spoiled, seed) is some(arrived) {
          expect healthy - arrived <= limit
        }
      }
    }

    return
  }

  panic("it was refused with more than its own volume to spare")
}

test "a wide tolerance doesn't let late trouble hide near the point of a long cone" {
  liquid = Liquid { flow: 828, settle_ticks: 29 }
  method = Method { liquid, viscosity: 0.24, smallest: 25_253, largest: 25_253 }
  slender = Method { ..method, vessel: :conical(3_985, 38_059, 8_607) }
  seed = each(0..10)
  slender.expect_limit_when_low(method.learn_with_widest_tolerance(seed), 25_253, seed)
}

test "nothing is learned as the level nears a vial's stem, since healthy draws would then fail" {
  // The stem holds 141 microliters, and the next tenth of a millimeter holds 126.
  method = Method { smallest: 40_000, largest: 40_000 }
  vial = Method { ..method, vessel: :stemmed(3_000, 20_000, 40_000, 5_000) }
  expect vial.learn_from(each(270_000, 280_000, 300_000)) is none
  expect vial.learn_from(600_000) is some(envelope)
    and method.deliver(envelope, 40_000, water(2_000)) is not none
}

test "nor where it would hide late air" {
  liquid = Liquid { flow: 125, settle_ticks: 12, tolerance: 73 }
  method = Method { liquid, viscosity: 0.1, smallest: 85_000, largest: 85_000 }
  vial = Method { ..method, vessel: :stemmed(4_000, 13_000, 34_000, 4_000) }
  expect vial.learn_from(266_000) is none
  expect vial.learn_from(700_000) is some(envelope)
    and method.deliver(envelope, 85_000, method.spoiled(:air, 82_200)) is none
}

test "nor so near the floor that a draw down a stem would then look like air" {
  liquid = Liquid { flow: 132, settle_ticks: 1_190, tolerance: 7 }
  vessel = Vessel.round(16_896, 4_862)
  method = Method { liquid, viscosity: 4.6, smallest: 1_418, largest: 1_418, vessel }
  expect method.learn_from(19_461) is none

  envelope = method.learn_from(50_000) else panic("that's 1.4 mm deep")
  vial = Method { ..method, vessel: :stemmed(1_637, 6_367, 21_516, 3_950) }
  var lab = vial.lab(Contents { ..method.filling(0), nanoliters: 47_222.0 }, each(0..10))
  expect lab.transfer(1_418, envelope: envelope) == 1_418
}

test "water is learned at the defaults up to a milliliter, and keeps its tighter limit" {
  method = Method { smallest: 1_000, largest: 1_000_000 }
  envelope = method.learn()
  for volume in [1_000, 130_000, 510_000, 999_999] {
    healthy = method.deliver(envelope, volume, water(2_000)) else panic("a healthy draw failed")
    after = (healthy - F64(250 + volume / 400)).to_int() else panic("it's a volume")
    for medium in [Medium.clot, :foam, :air] {
      expect method.deliver(envelope, volume, method.spoiled(medium, after - 60)) is none
    }
  }
}

test "whatever was learned, a transfer that passes lost at most 250 nL and 1%" (seed: Int) {
  set_time_limit(120s)
  var rng = random.new(seed)
  trial = any_trial(edit rng)

  // A deviant sample may rightly fail, and then the liquid that was learned is spoiled instead.
  deviant = trial.any_deviant(edit rng)
  (sample, healthy) = if trial.deliver(deviant) is some(arrived) {
    (deviant, arrived)
  } else {
    (trial.sample, trial.deliver(trial.sample) else panic("a healthy draw failed"))
  }

  limit = 250.0 + F64(trial.volume) / 100.0

  // The faintest trouble that matters begins just too early, or before there's any suction.
  for after in [1.0, healthy * rng.float(), healthy - 2.0 * limit, healthy - limit - 20.0] {
    for medium in [Medium.clot, :foam, :air] {
      spoiled = Contents { ..sample, hazard: Hazard { medium, after: max(after, 1.0) } }
      if trial.deliver(spoiled) is some(arrived) { expect healthy - arrived <= limit }
    }
  }
}

test "however low its stock runs, learning refuses it as too little or else suits any draw" (
  seed: Int,
) {
  set_time_limit(120s)
  var rng = random.new(seed)
  largest = scatter(edit rng, 1_000, 100_000)
  method = Method {
    liquid: Liquid { flow: scatter(edit rng, 50, 500), tolerance: rng.between(0, 25) },
    smallest: if rng.chance(0.5) { largest } else { largest / 2 + 500 },
    largest,
  }

  bore = scatter(edit rng, 1_500, 5_000)
  vessel = if rng.chance(0.3) {
    any_vessel(edit rng, 9 * largest + 100_000)
  } else {
    :stemmed(bore, scatter(edit rng, 2_000, 15_000), scatter(edit rng, 12_000, 60_000), 9_000)
  }

  // The stock starts with little more than will be used, and is raised until it's accepted.
  shape = vessel.shape()
  used = 3 * (if method.smallest == largest { largest } else { largest + method.smallest })
  var spare = scatter(edit rng, 1_000, 100_000)
  loop {
    stock = used + shape.volume_at(400) + spare
    if Method { ..method, vessel }.learn_from(stock, rng.below(1_000)) is some(envelope) {
      for volume in [method.smallest, largest] {
        expect method.deliver(envelope, volume, water(2_000), rng.below(1_000)) is not none
      }

      return
    }

    // A cone needs some of the largest volume to spare, and a stem has to stay covered.
    ample = match vessel {
      :stemmed(_, stem, _, _) => shape.volume_at(stem + 750)
      else => shape.volume_at(1_500) + shape.capacity() - shape.volume_at(shape.depth - 250)
    }

    expect spare < ample + largest + 20_000
    spare += spare / 2
  }
}

test "with the widest tolerance, the limit holds however near a cone's point a draw may go" (
  seed: Int,
) {
  set_time_limit(120s)
  var rng = random.new(seed)
  viscosity = scatter(edit rng, 40, 200)
  volume = scatter(edit rng, 8_000, 50_000)
  method = Method {
    liquid: Liquid { flow: scatter(edit rng, 40, 1_000), settle_ticks: 2 * viscosity },
    viscosity: F64(viscosity) / 100.0,
    smallest: volume,
    largest: volume,
    vessel: :flat(9_000, 6_000),
  }

  envelope = method.learn_with_widest_tolerance(rng.below(1_000))
  for _ in 0..3 {
    vessel = Vessel.conical(rng.between(3_000, 6_000), rng.between(20_000, 40_000), 6_000)
    Method { ..method, vessel }.expect_limit_when_low(envelope, volume, rng.below(1_000))
  }
}

test "a draw that's just over the limit doesn't lose more to foam, wherever the bubbles fall" (
  seed: Int,
) {
  set_time_limit(120s)
  var rng = random.new(seed)
  volume = rng.between(255, 330)
  viscosity = rng.between(200, 600)
  tolerance = rng.between(15, 90)

  // The blind start is a whole number of steps, so each flow brings it to a different volume.
  for flow in 12..30 {
    method = Method {
      liquid: Liquid { flow, settle_ticks: viscosity * 3 / 2, tolerance },
      viscosity: F64(viscosity) / 100.0,
      smallest: volume,
      largest: volume,
      vessel: :flat(5_000, 4_000),
    }

    envelope = method.learn(rng.below(1_000)) catch EnvelopeError(_) { continue }
    healthy = method.deliver(envelope, volume, method.filling(50)) else panic("it's healthy")

    // Each microliter moves the bubbles by about a tick.
    for microliters in 50..59 {
      frothy = Contents { ..method.spoiled(:foam, 1), nanoliters: F64(microliters * 1_000) }
      arrived = method.deliver(envelope, volume, frothy, rng.below(1_000)) else healthy
      expect healthy - arrived <= 250.0 + F64(volume) / 100.0
    }
  }
}

// The curve of the largest draw, and the nanoliters that it really got. The ticks that the head
// idles first decide where a foam's bubbles fall.
fn Method.record(self, sample: Contents, idle_ticks: Int, seed: Int) -> (Curve, F64) {
  var lab = @lab(sample, seed)
  curve = with Head = edit lab.bench {
    for _ in 0..idle_ticks { _ = Head.sample() }
    lab.driver.record(stock_site, @liquid, @largest)
  }

  (curve, lab.bench.wasted)
}

test "whatever is learned, air or foam cost none of its draws more than 250 nL and 1%" (seed: Int) {
  set_time_limit(120s)
  var rng = random.new(seed)
  viscosity = scatter(edit rng, 17, 1_000)
  flow = scatter(edit rng, 10, 1_000)
  volume = scatter(edit rng, 260, 100 * flow)
  method = Method {
    liquid: Liquid {
      flow,
      settle_ticks: scatter(edit rng, viscosity, viscosity * 2),
      tolerance: if rng.chance(0.5) { 15 } else { rng.between(0, 100) },
    },
    viscosity: F64(viscosity) / 100.0,
    smallest: volume,
    largest: volume,
    vessel: :flat(14_000, 2_500),
  }

  // An envelope's largest volume is checked the most, so half the time there's a good one above.
  double = Method { ..method, largest: 2 * volume, vessel: :flat(20_000, 2_500) }
  above = List.filled_by(3 * rng.below(2), noise => double.record(double.stock(), 0, noise).0)
  (_, healthy) = method.record(method.stock(), 0, 0)

  for _ in 0..20 {
    // It's most like a normal curve when the three draws meet the same trouble at the same tick.
    is_alike = rng.chance(0.7)
    var curves = copy above, least = healthy, sample = method.stock(), idle_ticks = 0
    for draw in 0..3 {
      if draw == 0 or not is_alike {
        sample = any_spoiled(edit rng, method, healthy)
        idle_ticks = rng.below(9)
      }

      (curve, got) = method.record(sample, idle_ticks, rng.below(1_000))
      curves.push(curve)
      least = min(least, got)
    }

    _ = Envelope.new(method.liquid, curves) catch EnvelopeError(_) { continue }
    expect healthy - least <= 250.0 + F64(volume) / 100.0
  }
}

test "in a tube of any shape, a healthy draw passes or is refused with nothing drawn" (seed: Int) {
  set_time_limit(120s)
  var rng = random.new(seed)
  (learned, envelope) = any_accepted_method(edit rng)
  for _ in 0..4 {
    volume = scatter(edit rng, learned.smallest, learned.largest)
    (vessel, stock) = any_stack(edit rng, volume + 70_000)
    method = Method { ..learned, vessel }
    var lab = method.lab(Contents { ..method.filling(0), nanoliters: F64(stock) }, rng.below(1_000))
    _ = lab.refuses_healthy(volume, envelope)
  }
}

test "learning in a tube of any shape is refused as too little, or else suits any draw" (
  seed: Int,
) {
  set_time_limit(120s)
  var rng = random.new(seed)
  volume = scatter(edit rng, 10_000, 60_000)
  liquid = Liquid { flow: scatter(edit rng, 20, 100), tolerance: rng.between(0, 15) }
  method = Method { liquid, smallest: volume, largest: volume }
  for _ in 0..4 {
    (vessel, stock) = any_stack(edit rng, 3 * volume)
    if Method { ..method, vessel }.learn_from(stock, rng.below(1_000)) is some(envelope) {
      expect method.deliver(envelope, volume, water(2_000), rng.below(1_000)) is not none
    }
  }
}
