// Generators of methods, tubes and samples.

import pipette { Envelope, EnvelopeError, Liquid, Nanoliters, Section }
import random { Rng }
import pipette/simulator { Contents, Fluid, Hazard, Medium }
import ./lab { scatter }
import ./methods { Method, Vessel }

// Half the time, it's one of the two ends.
pub fn any_edge(edit rng: Rng, low: Int, high: Int) -> Int {
  if rng.chance(0.5) { scatter(edit rng, low, high) } else if rng.chance(0.5) { low } else { high }
}

// A tube of any usual kind, 3 to 30 mm wide, that holds this much with 3 mm or more to spare.
pub fn any_vessel(edit rng: Rng, nanoliters: Int) -> Vessel {
  // Its wall is kept to about 100 mm, only so that the tests are quick.
  diameter = scatter(edit rng, max(3_000, (nanoliters * 13).isqrt()), 30_000)
  wall = nanoliters * 1_273_240 / (diameter * diameter) + rng.between(3_000, 6_000)
  match rng.below(3) {
    0 => :flat(diameter, wall)
    1 => :round(diameter, wall)
    else => :conical(diameter, scatter(edit rng, diameter / 4, 40_000), wall)
  }
}

// Up to four cones and cylinders of any width, on a wide base and under a wide top. It also returns
// a stock whose level reaches the bottom of one of them within this many nanoliters.
pub fn any_stack(edit rng: Rng, nanoliters: Int) -> (Vessel, Int) {
  var sections = List<Section>()
  sections.push(Section { height: 4_000, bottom_diameter: 30_000, top_diameter: 30_000 })
  for _ in 0..rng.between(1, 4) {
    top_diameter = scatter(edit rng, 500, 20_000)
    bottom_diameter = if rng.chance(0.6) { top_diameter } else { scatter(edit rng, 500, 20_000) }
    sections.push(Section { height: scatter(edit rng, 500, 20_000), bottom_diameter, top_diameter })
  }

  level = sections[..rng.between(1, sections.size)].sum(section => section.height)
  sections.push(Section { height: 8_000, bottom_diameter: 20_000, top_diameter: 20_000 })
  vessel = Vessel.stacked(sections)
  (vessel, vessel.shape().volume_at(level) + rng.below(nanoliters))
}

// A stroke is kept to 10,000 ticks, only so that the tests are quick.
pub fn any_method(edit rng: Rng) -> Method {
  viscosity = scatter(edit rng, 10, 1_000)
  flow = scatter(edit rng, 2, 1_000)
  largest = scatter(edit rng, 1_000, min(flow * 10_000, 1_000_000))
  Method {
    liquid: Liquid {
      flow,
      settle_ticks: scatter(edit rng, viscosity * 4 / 5, viscosity * 3),
      tolerance: if rng.chance(0.5) { 15 } else { rng.between(0, 100) },
    },
    viscosity: F64(viscosity) / 100.0,
    smallest: scatter(edit rng, 200, largest),
    largest,
    air_gap: scatter(edit rng, 175, 50_000),
    vessel: any_vessel(edit rng, 7 * largest + 50_000),
  }
}

// About half of all methods are learned, so thirty refusals in a row mean that something is wrong.
pub fn any_accepted_method(edit rng: Rng) -> (Method, Envelope) {
  for _ in 0..30 {
    method = any_method(edit rng)
    seed = rng.below(1_000)
    envelope = (if rng.chance(0.3) {
      method.learn_from_kept_curves(seed)
    } else {
      method.learn(seed)
    }) catch EnvelopeError(error) {
      expect error is :volumes_too_far_apart(_) or not method.is_ordinary()
      continue
    }

    return (method, envelope)
  }

  panic("learning refused thirty methods in a row")
}

// A draw of the learned liquid, from a tube that's not the one it was learned in.
pub data Trial {
  method: Method,
  envelope: Envelope,
  volume: Nanoliters,
  sample: Contents,
  seed: Int,
}

// The sample may be nearly used up. If it's refused as too little, it gets twice as much to spare.
pub fn any_trial(edit rng: Rng) -> Trial {
  (learned, envelope) = any_accepted_method(edit rng)
  volume = scatter(edit rng, learned.smallest, learned.largest)
  seed = rng.below(1_000)
  extra = scatter(edit rng, 500, 1_000_000)
  method = Method { ..learned, vessel: any_vessel(edit rng, volume + extra + 40_000) }

  // A film of under 0.4 mm may not be found at all.
  shape = method.vessel.shape()
  var spare = shape.volume_at(400) + extra

  // The bottom millimeter, the doubt about the level, and the point of a slender cone.
  ample = shape.volume_at(1_000) + shape.capacity() - shape.volume_at(shape.depth - 250) + 20_000
  loop {
    sample = Contents { ..method.filling(0), nanoliters: F64(volume + spare) }
    var lab = method.lab(sample, seed)
    if lab.refuses_healthy(volume, envelope) {
      expect spare < ample
      spare *= 2
      continue
    }

    return Trial { method, envelope, volume, sample, seed }
  }
}

pub fn Trial.deliver(self, sample: Contents) -> F64? {
  @method.deliver(@envelope, @volume, sample, @seed)
}

// The sample, but up to as thin or thick as the tolerance allows.
pub fn Trial.any_deviant(self, edit rng: Rng) -> Contents {
  deviation = F64(@method.liquid.tolerance * rng.between(-9, 10)) / 1_000.0
  Contents { ..@sample, fluid: Fluid { viscosity: @method.viscosity * (1.0 + deviation) } }
}

// Trouble is hardest to see before there's any drag, as the plunger stops, and near the limit.
pub fn any_spoiled(edit rng: Rng, method: Method, healthy: F64) -> Contents {
  flow = F64(method.liquid.flow)
  lag_ticks = 20.0 * method.viscosity
  at_stop = healthy - flow * lag_ticks * (1.0 - (-F64(method.largest) / flow / lag_ticks).exp())
  after = match rng.below(4) {
    0 => 0.0
    1 => at_stop + flow * (3.0 * rng.float() - 1.0)
    2 => healthy - 250.0 - F64(method.largest) / 100.0 - 100.0 * rng.float()
    else => healthy * rng.float()
  }

  // The search lets in up to 4 nL, and air that came sooner would leave the surface unconfirmed.
  medium = if rng.chance(0.5) { Medium.air } else { :foam }
  Contents { ..method.stock(), hazard: Hazard { medium, after: max(after, 5.0) } }
}
