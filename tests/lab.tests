// A driver and a simulated bench, for tests that use the package as its users do.

import pipette { AirGap, Deck, Driver, Envelope, Liquid, Nanoliters, Request, Section, Shape, Tube }
import random { Rng }
import pipette/hardware { Head }
import pipette/simulator { Bench, Contents, Fluid }

// On any deck, the stock is at this site, and a transfer goes from there to the next by default.
pub const stock_site = 0
pub const first_well = 1

pub unique type Lab { pub driver: Driver, pub bench: Bench }

// Every tube but the stock's starts empty.
pub fn Lab.new(
  take tubes: List<Tube>,
  stock: Contents,
  tip_capacity: Nanoliters = 200_000,
  air_gap: AirGap = 1_000,
  seed: Int = 0,
) -> Lab {
  deck = Deck.new(tubes)
  var bench = Bench.new(deck, tip_capacity, seed)
  bench.wells[stock_site].contents = stock
  Lab { driver: Driver.new(deck, tip_capacity, air_gap), bench }
}

// A conical stock, a flat well and a round tube, at three heights. The tip takes 100 microliters.
pub fn rack(stock: Contents, seed: Int = 0) -> Lab {
  tubes = [
    Tube { shape: Shape.conical(9_000, 18_000, 20_000), floor: 3_000 },
    Tube { shape: Shape.flat(6_500, 11_000), floor: 24_000 },
    Tube { shape: Shape.round(7_000, 10_000), floor: 0 },
  ]
  Lab.new(tubes, stock, 101_000, seed: seed)
}

// The site of a rack's round tube.
pub const round_tube = 2

// A stock and a well of one shape.
pub fn pair(
  shape: Shape,
  stock: Contents,
  tip_capacity: Nanoliters = 101_000,
  air_gap: AirGap = 1_000,
  seed: Int = 0,
) -> Lab {
  Lab.new(List.filled(2, Tube { shape, floor: 0 }), stock, tip_capacity, air_gap, seed)
}

// Each cylinder is given as its diameter and height, from the floor up.
pub fn stack(cylinders: [(Int, Int)]) -> Shape {
  Shape.new(cylinders.map(((diameter, height)) => {
    Section { height, bottom_diameter: diameter, top_diameter: diameter }
  }))
}

pub fn water(microliters: Int) -> Contents { Contents { nanoliters: F64(microliters * 1_000) } }

pub fn Lab.learn(edit self, liquid: Liquid, smallest: Nanoliters, largest: Nanoliters) -> Envelope {
  with Head = edit @bench { @driver.learn(stock_site, liquid, smallest, largest) }
}

// An envelope from 1 to 100 microliters, learned in another lab.
pub fn envelope_for(fluid: Fluid, liquid: Liquid) -> Envelope {
  var lab = rack(Contents { ..water(1_000), fluid })
  lab.learn(liquid, 1_000, 100_000)
}

pub const water_envelope = envelope_for(Fluid {}, Liquid {})

pub fn Lab.transfer(
  edit self,
  volume: Nanoliters,
  source: Int = stock_site,
  destination: Int = first_well,
  envelope: Envelope = water_envelope,
) -> Int {
  with Head = edit @bench {
    @driver.transfer(Request { source, destination, volume }, envelope)
  }
}

// The nanoliters that are really in a tube.
pub fn Lab.volume_in(self, site: Int) -> F64 { @bench.wells[site].contents.nanoliters }

// Drawn, dispensed, discarded and held.
pub fn Lab.totals(self) -> (Int, Int, Int, Int) {
  ledger = @driver.ledger()
  (ledger.drawn, ledger.dispensed, ledger.discarded, ledger.held)
}

// Each order of magnitude is as likely as the next.
pub fn scatter(edit rng: Rng, low: Int, high: Int) -> Int {
  (F64(low) * (F64(high + 1) / F64(low)).pow(rng.float())).to_int_clamped(low, high)
}
