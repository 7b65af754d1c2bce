// A driver and a simulated bench, for tests that use the package as its users do.

import pipette {
  AirGap, Deck, Driver, Envelope, Fault, Liquid, Nanoliters, Outcome, Portion, Report, Request,
  Section, Shape, Tube,
}
import random { Rng }
import pipette/hardware { Head }
import pipette/simulator { Bench, Contents, Fluid }

// On any deck, the stock is at this site, and a transfer goes from there to the next by default.
pub const stock_site = 0
pub const first_well = 1

pub unique type Lab { pub driver: Driver, pub bench: Bench }

// Every tube but the stock's starts empty.
pub fn Lab.new(
  take tubes: List<Tube>,
  stock: Contents,
  tip_capacity: Nanoliters = 200_000,
  air_gap: AirGap = 1_000,
  seed: Int = 0,
) -> Lab {
  deck = Deck.new(tubes)
  var bench = Bench.new(deck, tip_capacity, seed)
  bench.wells[stock_site].contents = stock
  Lab { driver: Driver.new(deck, tip_capacity, air_gap), bench }
}

// A conical stock, a flat well and a round tube, at three heights. The tip takes 100 microliters.
pub fn rack(stock: Contents, seed: Int = 0) -> Lab {
  tubes = [
    Tube { shape: Shape.conical(9_000, 18_000, 20_000), floor: 3_000 },
    Tube { shape: Shape.flat(6_500, 11_000), floor: 24_000 },
    Tube { shape: Shape.round(7_000, 10_000), floor: 0 },
  ]
  Lab.new(tubes, stock, 101_000, seed: seed)
}

// The site of a rack's round tube.
pub const round_tube = 2

// A stock and a well of one shape.
pub fn pair(
  shape: Shape,
  stock: Contents,
  tip_capacity: Nanoliters = 101_000,
  air_gap: AirGap = 1_000,
  seed: Int = 0,
) -> Lab {
  Lab.new(List.filled(2, Tube { shape, floor: 0 }), stock, tip_capacity, air_gap, seed)
}

// A stock, and then a plate of wells. The tip takes 199 microliters.
pub fn plate(
  wells: Size,
  stock: Contents = water(1_500),
  seed: Int = 0,
  well_shape: Shape? = none,
  source_shape: Shape? = none,
) -> Lab {
  source = Tube { shape: source_shape else Shape.conical(9_000, 18_000, 20_000), floor: 3_000 }
  well = Tube { shape: well_shape else Shape.flat(6_500, 11_000), floor: 4_000 }
  Lab.new([source] + List.filled(wells, well), stock, seed: seed)
}

// Each cylinder is given as its diameter and height, from the floor up.
pub fn stack(cylinders: [(Int, Int)]) -> Shape {
  Shape.new(cylinders.map(((diameter, height)) => {
    Section { height, bottom_diameter: diameter, top_diameter: diameter }
  }))
}

pub fn water(microliters: Int) -> Contents { Contents { nanoliters: F64(microliters * 1_000) } }

// The probe can't see it.
pub const oil_fluid = Fluid { conducts: false }

pub fn oil(microliters: Int) -> Contents { Contents { ..water(microliters), fluid: oil_fluid } }

pub fn Lab.learn(edit self, liquid: Liquid, smallest: Nanoliters, largest: Nanoliters) -> Envelope {
  with Head = edit @bench { @driver.learn(stock_site, liquid, smallest, largest) }
}

// An envelope from 1 to 199 microliters, learned in another lab.
pub fn envelope_for(liquid: Liquid, fluid: Fluid = Fluid {}) -> Envelope {
  var lab = plate(0, Contents { ..water(1_500), fluid })
  lab.learn(liquid, 1_000, 199_000)
}

pub const water_envelope = envelope_for(Liquid {})

pub fn Lab.transfer(
  edit self,
  volume: Nanoliters,
  source: Int = stock_site,
  destination: Int = first_well,
  envelope: Envelope = water_envelope,
) -> Int {
  with Head = edit @bench {
    @driver.transfer(Request { source, destination, volume }, envelope)
  }
}

// Makes a transfer from the stock, and returns its fault, or none if it returned its volume.
pub fn Lab.fault_of(
  edit self,
  volume: Nanoliters,
  envelope: Envelope = water_envelope,
  destination: Int = first_well,
) -> Fault? {
  moved = @transfer(volume, stock_site, destination, envelope) catch fault { return fault }
  expect moved == volume
  none
}

// A healthy transfer has to pass, or else be refused as too little with nothing drawn. This makes
// one, and returns whether it was refused.
pub fn Lab.refuses_healthy(
  edit self,
  volume: Nanoliters,
  envelope: Envelope = water_envelope,
) -> Bool {
  fault = @fault_of(volume, envelope) else return false
  expect fault.cause == :not_enough_liquid and fault.drawn == 0
  true
}

// One for each well in turn, and none of them marked.
pub fn portions_of(volumes: [Nanoliters]) -> List<Portion> {
  List.filled_by(volumes.size, index => Portion { destination: index + 1, volume: volumes[index] })
}

pub fn Lab.distribute(
  edit self,
  portions: [Portion],
  envelope: Envelope = water_envelope,
  save_leftover: Bool = false,
) -> Report {
  with Head = edit @bench {
    @driver.distribute(stock_site, portions, envelope, save_leftover)
  }
}

// Drawn, dispensed, discarded and held.
pub fn totals_of(report: Report) -> (Int, Int, Int, Int) {
  (report.drawn, report.dispensed, report.discarded, report.held)
}

pub fn is_all_delivered(report: Report, portions: [Portion]) -> Bool {
  report.fault is none
    and report.outcomes == portions.map(portion => Outcome.delivered(portion.volume))
}

// The nanoliters that are really in a tube.
pub fn Lab.volume_in(self, site: Int) -> F64 { @bench.wells[site].contents.nanoliters }

// Drawn, dispensed, discarded and held.
pub fn Lab.totals(self) -> (Int, Int, Int, Int) {
  ledger = @driver.ledger()
  (ledger.drawn, ledger.dispensed, ledger.discarded, ledger.held)
}

// Each order of magnitude is as likely as the next.
pub fn scatter(edit rng: Rng, low: Int, high: Int) -> Int {
  (F64(low) * (F64(high + 1) / F64(low)).pow(rng.float())).to_int_clamped(low, high)
}
