// Where each tip of a distribution goes, and how much it draws.

import pipette { Envelope, Portion, Report }
import pipette/hardware { Head, Place, Stall }
import ./lab { Lab, stock_site, water_envelope }

// What one tip did: the nanoliters that it drew, and the sites that it went to.
pub data Trip { drawn: Int = 0, sites: List<Int> = [] }

// A head that notes each tip's trip, which ends when the tip is dropped.
type Tracker { trips: List<Trip> = [], trip: Trip = Trip {} }

Tracker is Head {
  forward move_height, fit_tip, sample

  fn go_to(edit self, place: Place) fails Stall {
    Head.go_to(place)
    if place is :tube(site) { @trip.sites.push(site) }
  }

  fn move_plunger(edit self, nanoliters: Int) fails Stall {
    Head.move_plunger(nanoliters)
    @trip.drawn = max(@trip.drawn, nanoliters - 1_000)
  }

  fn drop_tip(edit self) fails Stall {
    Head.drop_tip()
    if not @trip.sites.is_empty() { @trips.push(@trip) }
    @trip = Trip {}
  }
}

// Distributes, and also returns the trips of the tips that reached the waste.
pub fn track(
  edit lab: Lab,
  portions: [Portion],
  save_leftover: Bool = false,
  envelope: Envelope = water_envelope,
) -> (Report, List<Trip>) {
  var tracker = Tracker {}
  report = with Head = edit lab.bench {
    with Head = edit tracker {
      lab.driver.distribute(stock_site, portions, envelope, save_leftover)
    }
  }

  (report, tracker.trips)
}
