// Ways of learning a liquid, for tests that vary the settings, the tip and the tube.

import pipette { AirGap, Curve, Envelope, Fault, Liquid, Microns, Nanoliters, Section, Shape }
import pipette/hardware { Head }
import pipette/simulator { Contents, Fluid, Hazard, Medium }
import ./lab { Lab, pair, stock_site, water }

// How a liquid is learned.
pub data Method {
  liquid: Liquid = Liquid {},
  viscosity: F64 = 1.0,
  smallest: Nanoliters = 10_000,
  largest: Nanoliters = 199_000,
  air_gap: AirGap = 1_000,
  vessel: Vessel = :conical(14_000, 20_000, 60_000),
}

// The arguments of a `Shape`, which a failing test can print. A stemmed vial is a narrow cylinder
// under a wide one, and has the diameter and height of each.
pub type Vessel =
  | flat(Microns, Microns)
  | conical(Microns, Microns, Microns)
  | round(Microns, Microns)
  | stemmed(Microns, Microns, Microns, Microns)
  | stacked(List<Section>)

pub fn Vessel.shape(self) -> Shape {
  match self {
    :flat(diameter, depth) => Shape.flat(diameter, depth)
    :conical(diameter, cone, wall) => Shape.conical(diameter, cone, wall)
    :round(diameter, wall) => Shape.round(diameter, wall)
    :stemmed(bore, stem, diameter, wall) => Shape.new([
      Section { height: stem, bottom_diameter: bore, top_diameter: bore },
      Section { height: wall, bottom_diameter: diameter, top_diameter: diameter },
    ])
    :stacked(sections) => Shape.new(sections)
  }
}

// A lab whose tip just holds the largest volume.
pub fn Method.lab(self, contents: Contents, seed: Int = 0) -> Lab {
  pair(@vessel.shape(), contents, @largest + @air_gap, @air_gap, seed)
}

pub fn Method.filling(self, microliters: Int) -> Contents {
  Contents { ..water(microliters), fluid: Fluid { viscosity: @viscosity } }
}

pub fn Method.stock(self) -> Contents {
  @filling(min(@vessel.shape().capacity() * 9 / 10_000, 9_000))
}

pub fn Method.spoiled(self, medium: Medium, after: Int) -> Contents {
  Contents { ..@filling(2_000), hazard: Hazard { medium, after: F64(after) } }
}

pub fn Method.learn(self, seed: Int = 0) -> Envelope {
  var lab = @lab(@stock(), seed)
  lab.learn(@liquid, @smallest, @largest)
}

// Returns none if the stock is refused as too little.
pub fn Method.learn_from(self, nanoliters: Int, seed: Int = 0) -> Envelope? {
  var lab = @lab(Contents { ..@filling(0), nanoliters: F64(nanoliters) }, seed)
  lab.learn(@liquid, @smallest, @largest) catch Fault { cause: :not_enough_liquid, .. } {
    return none
  }
}

// Only the two ends of the range are recorded, however far apart they are.
pub fn Method.learn_from_kept_curves(self, seed: Int = 0) -> Envelope {
  var lab = @lab(@stock(), seed), curves = List<Curve>()
  with Head = edit lab.bench {
    for volume in [@smallest, @largest] {
      for _ in 0..3 { curves.push(lab.driver.record(stock_site, @liquid, volume)) }
    }
  }

  Envelope.new(@liquid, curves)
}

// The nanoliters that arrive, or none if the draw fails, which has to dispense nothing.
pub fn Method.deliver(
  self,
  envelope: Envelope,
  volume: Nanoliters,
  sample: Contents,
  seed: Int = 0,
) -> F64? {
  var lab = @lab(sample, seed)
  if lab.fault_of(volume, envelope) is some(fault) {
    expect lab.volume_in(1) == 0.0
    if fault.dispensed == 0 { return none }

    // A clot that's too late to fail the draw still blocks the dispense. What the draw got is then
    // in the waste, and is held to the same limit.
    expect fault.cause == :blocked_tip and sample.hazard?.medium == :clot
    return lab.bench.wasted
  }

  lab.volume_in(1)
}

// Settings that are well clear of every refusal that README.md lists.
pub fn Method.is_ordinary(self) -> Bool {
  @viscosity >= 0.4
    and F64(@liquid.flow) * @viscosity >= 15.0
    and F64(@liquid.settle_ticks) >= 150.0 * @viscosity
    and @liquid.tolerance <= 25
    and @smallest >= 1_000
}
