// Where each tip of a distribution goes, and what the report says, whatever is on the plate.

import pipette { Outcome, Portion, Shape }
import pipette/simulator { Contents }
import ./lab { oil, plate, portions_of, totals_of, water }
import ./trips { Trip, track }

test "a tip that touches a sample goes to the waste, however shallow that is" {
  // The probe stops 0.2 mm above the floor, which is 6,637 nanoliters.
  var lab = plate(2)
  lab.bench.wells[1].contents.nanoliters = each(6_700.0, 8_000.0, 9_000.0, 10_500.0, 12_000.0)
  (report, trips) = track(edit lab, portions_of([5_000, 5_000]))
  expect trips.map(trip => trip.sites) == [[0, 1], [0, 2]] and report.dispensed == 10_000
}

test "a tip that only touches foam goes to the waste" {
  var lab = plate(2)
  lab.bench.wells[1].contents.foam = each(250.0, 3_000.0)
  (_, trips) = track(edit lab, portions_of([5_000, 5_000]))
  expect trips.map(trip => trip.sites) == [[0, 1], [0, 2]]
}

test "what the probe can't see has to be marked" {
  var lab = plate(2), portions = portions_of([5_000, 5_000])
  lab.bench.wells[1].contents = each(water(6), oil(100))
  portions[0].holds_liquid = each(false, true)
  (_, trips) = track(edit lab, portions)
  expect trips.size == if portions[0].holds_liquid { 2 } else { 1 }
}

test "a tip that's been in a sample or a marked well takes nothing back, and the next one does" {
  (contents, holds_liquid) = each(
    (Contents {}, true),
    (Contents { nanoliters: 6_700.0 }, false),
    (Contents { foam: 250.0 }, false),
    (water(360), false),
    (oil(340), false),
  )

  var lab = plate(2), portions = portions_of([5_000, 5_000])
  lab.bench.wells[1].contents = contents
  portions[0].holds_liquid = holds_liquid
  (report, trips) = track(edit lab, portions, save_leftover: true)
  expect trips.map(trip => trip.sites) == [[0, 1], [0, 2, 0]]
  expect report.returned == 1_100 and report.fault is none
}

test "a portion that's too large for its well is saved, but only if that was empty and unmarked" {
  (nanoliters, holds_liquid, is_saved) = each(
    (0.0, false, true),
    (0.0, true, false),
    (6_700.0, false, false),
    (9_000.0, false, false),
    (20_000.0, false, false),
  )

  var lab = plate(2, well_shape: Shape.flat(6_500, 3_000))
  lab.bench.wells[1].contents.nanoliters = nanoliters
  portions = [
    Portion { destination: 1, volume: 150_000, holds_liquid },
    Portion { destination: 2, volume: 5_000 },
  ]
  save_leftover = each(true, false)
  (report, trips) = track(edit lab, portions, save_leftover)
  expect report.outcomes == [:failed(:destination_full, 0), :delivered(5_000)]
  expect report.fault is none and lab.totals() == totals_of(report)

  (sites, returned): (List<List<Int>>, Int) = if not save_leftover {
    ([[0, 1], [0, 2]], 0)
  } else if is_saved {
    ([[0, 1, 0], [0, 2, 0]], 159_100 + 1_100)
  } else {
    ([[0, 1], [0, 2, 0]], 1_100)
  }

  expect trips.map(trip => trip.sites) == sites and report.returned == returned
}

test "a tip whose last portion went to the source leaves the rest there too" {
  var lab = plate(2)
  portions = [1, 0, 2].map(destination => Portion { destination, volume: 5_000 })
  (report, trips) = track(edit lab, portions, save_leftover: true)
  expect trips.map(trip => trip.sites) == [[0, 1, 0, 0], [0, 2, 0]]
  expect report.returned == 2_300 and totals_of(report) == (15_000, 15_000, 0, 0)
}

test "a surface that's unconfirmed ends the job only if it's the source's" {
  var lab = plate(2)
  lab.bench.wells[1].contents = oil(340)
  report = lab.distribute(portions_of([5_000, 5_000]))
  expect report.outcomes == [:failed(:surface_unconfirmed, 0), :delivered(5_000)]
  expect report.fault is none

  lab.bench.wells[0].contents = oil(1_500)
  again = lab.distribute(portions_of([5_000, 5_000]))
  expect again.outcomes == [:not_tried, :not_tried] and again.fault == :surface_unconfirmed
}

// What a well holds before the job. Only the full one has no room for its portions.
type Filling = nothing | sample | full | deep_oil

table Filling.contents(self) -> Contents {
  :nothing  => Contents {}
  :sample   => Contents { nanoliters: 8_000.0 }
  :full     => Contents { nanoliters: 1_320_000.0 }
  :deep_oil => oil(400)
}

// The tickets' rules, for wells that are 40 mm deep. Site 0 is the source. The last result is the
// volume that's returned.
fn model(
  portions: [Portion],
  fillings: [Filling],
  save_leftover: Bool,
) -> (List<Outcome>, List<Trip>, Int) {
  var outcomes = List<Outcome>(), trips = List<Trip>(), returned = 0
  while outcomes.size < portions.size {
    var end = outcomes.size + 1
    while end < portions.size
        and not is_marked(portions, end - 1)
        and drawn_for(portions[outcomes.size..end + 1]) <= 199_000 {
      end += 1
    }

    var trip = Trip { drawn: drawn_for(portions[outcomes.size..end]), sites: [0] }
    var left = trip.drawn, is_clean = true
    for portion in portions[outcomes.size..end] {
      filling = if portion.destination == 0 { :sample } else { fillings[portion.destination - 1] }
      if portion.destination != 0 and (filling != :nothing or is_marked(portions, outcomes.size)) {
        is_clean = false
      }

      trip.sites.push(portion.destination)
      outcomes.push(match filling {
        :nothing | :sample => :delivered(portion.volume)
        :full => :failed(:destination_full, 0)
        :deep_oil => :failed(:surface_unconfirmed, 0)
      })

      left -= outcomes[outcomes.size - 1].dispensed()
      if filling != :nothing { break }
    }

    if save_leftover and is_clean {
      trip.sites.push(0)
      returned += left
    }

    trips.push(trip)
  }

  (outcomes, trips, returned)
}

fn is_marked(portions: [Portion], index: Size) -> Bool {
  site = portions[index].destination
  portions[index].holds_liquid
    or site == 0
    or portions[..index].any(each => each.destination == site)
}

fn drawn_for(portions: [Portion]) -> Int {
  1_000 + (102 * portions.sum(portion => portion.volume) + 99) / 100
}

type Site = Int where 0 <= it <= 6
type Volume = Int where 1_000 <= it <= 120_000
type Orders = List<(Site, Volume, u8)> where it.size <= 8

test "the tips' trips and the outcomes are those of a plain model" (
  orders: Orders,
  kinds: [u8; 6],
  save_leftover: Bool,
) {
  // Most wells are empty and unmarked, so that a draw often serves several.
  fillings = kinds.map(kind => Filling.all[max(Int(kind) % 8 - 4, 0)])
  portions = orders.map(((destination, volume, mark)) => {
    Portion { destination, volume, holds_liquid: mark % 5 == 4 }
  })

  var lab = plate(6, well_shape: Shape.flat(6_500, 40_000))
  for index, filling in fillings { lab.bench.wells[index + 1].contents = filling.contents() }

  (report, trips) = track(edit lab, portions, save_leftover)
  expect (report.outcomes, trips, report.returned) == model(portions, fillings, save_leftover)
  drawn = trips.sum(trip => trip.drawn) - report.returned
  dispensed = report.outcomes.sum(outcome => outcome.dispensed())
  expect totals_of(report) == (drawn, dispensed, drawn - dispensed, 0)
  expect lab.totals() == totals_of(report) and report.fault is none
}
