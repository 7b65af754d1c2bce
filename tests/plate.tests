// A source and a plate of wells, for tests of distributions.

import pipette { Envelope, Liquid, Nanoliters, Outcome, Portion, Report, Shape, Tube }
import pipette/hardware { Head, Place, Stall }
import pipette/simulator { Contents, Fluid }
import ./lab { Lab, water }

// The source is at site 0, and the empty wells come after it. The tip takes 199 microliters.
pub fn plate(
  wells: Size,
  stock: Contents = water(1_500),
  seed: Int = 0,
  well_shape: Shape? = none,
  source_shape: Shape? = none,
) -> Lab {
  source = Tube { shape: source_shape else Shape.conical(9_000, 18_000, 20_000), floor: 3_000 }
  well = Tube { shape: well_shape else Shape.flat(6_500, 11_000), floor: 4_000 }
  Lab.new([source] + List.filled(wells, well), stock, seed: seed)
}

// An envelope from 1 to 199 microliters.
pub fn learn(liquid: Liquid, fluid: Fluid = Fluid {}) -> Envelope {
  var lab = plate(0, Contents { ..water(1_500), fluid })
  lab.learn(liquid, 1_000, 199_000)
}

pub const water_envelope = learn(Liquid {})

// One for each well in turn, and none of them marked.
pub fn portions_of(volumes: [Nanoliters]) -> List<Portion> {
  List.filled_by(volumes.size, index => Portion { destination: index + 1, volume: volumes[index] })
}

pub fn distribute(
  edit lab: Lab,
  portions: [Portion],
  envelope: Envelope = water_envelope,
  save_leftover: Bool = false,
) -> Report {
  with Head = edit lab.bench { lab.driver.distribute(0, portions, envelope, save_leftover) }
}

// Drawn, dispensed, discarded and held.
pub fn totals_of(report: Report) -> (Int, Int, Int, Int) {
  (report.drawn, report.dispensed, report.discarded, report.held)
}

pub fn is_all_delivered(report: Report, portions: [Portion]) -> Bool {
  report.fault is none
    and report.outcomes == portions.map(portion => Outcome.delivered(portion.volume))
}

// What one tip did: the nanoliters that it drew, and the sites that it went to.
pub data Trip { drawn: Int = 0, sites: List<Int> = [] }

// A head that notes each tip's trip, which ends when the tip is dropped.
type Tracker { trips: List<Trip> = [], trip: Trip = Trip {} }

Tracker is Head {
  forward move_height, fit_tip, sample

  fn go_to(edit self, place: Place) fails Stall {
    Head.go_to(place)
    if place is :tube(site) { @trip.sites.push(site) }
  }

  fn move_plunger(edit self, nanoliters: Int) fails Stall {
    Head.move_plunger(nanoliters)
    @trip.drawn = max(@trip.drawn, nanoliters - 1_000)
  }

  fn drop_tip(edit self) fails Stall {
    Head.drop_tip()
    if not @trip.sites.is_empty() { @trips.push(@trip) }
    @trip = Trip {}
  }
}

// Distributes, and also returns the trips of the tips that reached the waste.
pub fn track(
  edit lab: Lab,
  portions: [Portion],
  save_leftover: Bool = false,
  envelope: Envelope = water_envelope,
) -> (Report, List<Trip>) {
  var tracker = Tracker {}
  report = with Head = edit lab.bench {
    with Head = edit tracker { lab.driver.distribute(0, portions, envelope, save_leftover) }
  }

  (report, tracker.trips)
}
