// How much a transfer that passes can have lost, whatever settings it was learned with.

import pipette { Deck, Driver, Envelope, EnvelopeError, Fault, Liquid, Nanoliters, Shape, Tube }
import pipette/simulator { Bench, Contents, Fluid, Hazard, Medium }
import ./lab { Lab, water }

// How a liquid is learned.
data Method {
  liquid: Liquid = Liquid {},
  viscosity: F64 = 1.0,
  smallest: Nanoliters = 10_000,
  largest: Nanoliters = 199_000,
}

// A lab whose tip just holds the largest volume.
fn Method.lab(self, contents: Contents, seed: Int = 0) -> Lab {
  deck = Deck.new(List.filled(2, Tube { shape: Shape.conical(14_000, 20_000, 60_000), floor: 0 }))
  var bench = Bench.new(deck, @largest + 1_000, seed)
  bench.wells[0].contents = contents
  Lab { driver: Driver.new(deck, @largest + 1_000), bench }
}

fn Method.filling(self, microliters: Int) -> Contents {
  Contents { ..water(microliters), fluid: Fluid { viscosity: @viscosity } }
}

fn Method.learn(self, seed: Int = 0) -> Envelope {
  var lab = @lab(@filling(9_000), seed)
  lab.learn(@liquid, @smallest, @largest)
}

// The nanoliters that arrive, or none if the draw fails, which has to dispense nothing.
fn Method.deliver(
  self,
  envelope: Envelope,
  volume: Nanoliters,
  sample: Contents,
  seed: Int = 0,
) -> F64? {
  var lab = @lab(sample, seed)
  moved = lab.transfer(volume, envelope: envelope) catch fault {
    expect fault is Fault { cause: :clot | :foam | :air, dispensed: 0, .. }
    expect lab.volume_in(1) == 0.0
    return none
  }

  expect moved == volume
  lab.volume_in(1)
}

fn Method.spoiled(self, medium: Medium, after: Int) -> Contents {
  Contents { ..@filling(2_000), hazard: Hazard { medium, after: F64(after) } }
}

// The sensor's noise can tip a faint fault either way, so this tries several seeds.
fn Method.is_refused_or_fails(self, volume: Nanoliters, medium: Medium, after: Int) -> Bool {
  envelope = @learn() catch EnvelopeError(_) { return true }
  for seed in 0..8 {
    if @deliver(envelope, volume, @spoiled(medium, after), seed) is not none { return false }
  }

  true
}

test "air isn't missed in a very slow draw" {
  expect Method { liquid: Liquid { flow: 5 } }.is_refused_or_fails(100_000, :air, 70_000)
}

test "slow water is learned, and passes unless it meets foam or air" {
  method = Method { liquid: Liquid { flow: 10 } }
  envelope = method.learn()
  for volume in [10_000, 100_000, 199_000] {
    expect method.deliver(envelope, volume, water(2_000)) is not none
  }

  expect method.deliver(envelope, 199_000, method.spoiled(:foam, 170_000)) is none
  expect method.deliver(envelope, 199_000, method.spoiled(:air, 190_000)) is none
}

test "foam isn't missed in a thin liquid" {
  method = Method { liquid: Liquid { flow: 20, settle_ticks: 100 }, viscosity: 0.4 }
  expect method.is_refused_or_fails(150_000, :foam, 75_000)
}

test "air isn't missed under the weight of a full milliliter" {
  method = Method { liquid: Liquid { flow: 15 }, smallest: 100_000, largest: 1_000_000 }
  expect method.is_refused_or_fails(1_000_000, :air, 900_000)
}

test "air isn't missed with a wide tolerance" {
  expect Method { liquid: Liquid { tolerance: 80 } }.is_refused_or_fails(100_000, :air, 20_000)
}

test "samples that are a little thinner or thicker than the serum that was learned pass" {
  (tolerance, viscosity) = each((15, 1.4), (15, 1.6), (15, 1.8), (30, 1.3), (30, 2.0))
  method = Method { liquid: Liquid { settle_ticks: 300, tolerance }, viscosity: 1.6 }
  sample = Contents { ..water(2_000), fluid: Fluid { viscosity } }
  expect method.deliver(method.learn(), 50_000, sample) is not none
}
