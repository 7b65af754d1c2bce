// A distribution that gives its leftover back to the source.

import pipette { Liquid, Nanoliters, Outcome, Report, Shape }
import pipette/hardware { Head }
import pipette/simulator { Contents, Defects, Hazard }
import ./failing { Failing }
import ./lab { is_all_delivered, plate, portions_of, totals_of, water, water_envelope }
import ./trips { Trip, track }

const whole_plate = portions_of(List.filled(96, 10_000))

test "10 microliters to each of 96 wells use up just 960" {
  var lab = plate(96)
  (report, trips) = track(edit lab, whole_plate, save_leftover: true)
  expect is_all_delivered(report, whole_plate)
  expect trips.map(trip => trip.drawn) == List.filled(5, 194_800) + [11_200]
  expect report.returned == 25_200 and totals_of(report) == (960_000, 960_000, 0, 0)
  expect lab.totals() == totals_of(report) and lab.driver.ledger().returned == 25_200
  expect lab.volume_in(0) >= 540_000.0 and lab.bench.wasted == 0.0
}

test "nothing is saved unless that's asked for" {
  var lab = plate(96)
  report = with Head = edit lab.bench { lab.driver.distribute(0, whole_plate, water_envelope) }
  expect report.returned == 0 and totals_of(report) == (985_200, 960_000, 25_200, 0)
  expect lab.volume_in(0) < 520_000.0
}

test "each tip goes back to the source before it's dropped" {
  var lab = plate(4)
  portions = portions_of([100_000, 90_000, 5_000, 50_000])
  (report, trips) = track(edit lab, portions, save_leftover: true)
  expect is_all_delivered(report, portions)
  expect trips
    == [Trip { drawn: 194_800, sites: [0, 1, 2, 0] }, Trip { drawn: 57_100, sites: [0, 3, 4, 0] }]
  expect report.returned == 6_900 and totals_of(report) == (245_000, 245_000, 0, 0)
}

test "a leftover under the envelope's smallest volume is saved, and a report has only its own" {
  var lab = plate(1)
  envelope = plate(0).learn(Liquid {}, 10_000, 199_000)
  portions = portions_of([10_000])
  report = lab.distribute(portions, envelope, save_leftover: true)
  expect is_all_delivered(report, portions)
  expect report.returned == 1_200 and totals_of(report) == (10_000, 10_000, 0, 0)

  // The well now holds liquid, so the next job saves nothing.
  again = lab.distribute(portions, envelope, save_leftover: true)
  expect again.returned == 0 and totals_of(again) == (11_200, 10_000, 1_200, 0)
}

test "what was saved stays saved when the source runs low" {
  var lab = plate(30, water(250))
  report = lab.distribute(whole_plate[..30], save_leftover: true)
  expect report.outcomes
    == List.filled(19, Outcome.delivered(10_000)) + List.filled(11, Outcome.not_tried)
  expect report.fault == :not_enough_liquid
  expect report.returned == 4_800 and totals_of(report) == (190_000, 190_000, 0, 0)
}

test "a source that has no room gets nothing back, and that's no fault" {
  var lab = plate(1, water(1_650))
  portions = portions_of([2_000])
  report = lab.distribute(portions, save_leftover: true)
  expect is_all_delivered(report, portions)
  expect report.returned == 0 and totals_of(report) == (3_040, 2_000, 1_040, 0)
}

// The defects begin as the first tip sets out for the source again. The usual portions take two
// draws, whose leftovers are 4,800 and 1,200.
fn first_return_with(defects: Defects, volumes: [Nanoliters] = [190_000, 10_000]) -> Report {
  var lab = plate(volumes.size)
  with Head = Failing { bench: lab.bench, defects, site: 0, visit: 2 } {
    lab.driver.distribute(0, portions_of(volumes), water_envelope, save_leftover: true)
  }
}

test "a stall on the way back ends the job, and the portion stays delivered" {
  report = first_return_with(Defects { stalls: 1 }, [10_000])
  expect report.outcomes == [:delivered(10_000)] and report.fault == :stalled(:gantry)
  expect report.returned == 0 and totals_of(report) == (11_200, 10_000, 1_200, 0)
}

test "a failed draw isn't returned" {
  hazard = Hazard { medium: each(:clot, :foam, :air), after: 5_000.0 }
  var lab = plate(1, Contents { ..water(1_500), hazard })
  (report, trips) = track(edit lab, portions_of([10_000]), save_leftover: true)
  expect trips.map(trip => trip.sites) == [[0]]
  expect report.returned == 0 and report.discarded == report.drawn
}

test "a tip that's blocked in a return stops mid-stroke, and ends the job" {
  report = first_return_with(Defects { blocked_tips: true })
  expect report.outcomes == [:delivered(190_000), :not_tried] and report.fault == :blocked_tip
  expect 0 < report.returned < 1_500
  expect totals_of(report) == (194_800 - report.returned, 190_000, 4_800 - report.returned, 0)
}

test "a source whose surface is unconfirmed gets nothing back, and the job goes on" {
  report = first_return_with(Defects { dead_probe: true })
  expect report.outcomes == [:delivered(190_000), :delivered(10_000)] and report.fault is none
  expect report.returned == 1_200 and totals_of(report) == (204_800, 200_000, 4_800, 0)
}

test "a clot that's too late to fail the last portion ends the job in the return" {
  // A tip only meets a clot under a surface, so the well has a little that the probe can't see.
  var lab = plate(1)
  hazard = Hazard { medium: :clot, after: 20_700.0 }
  lab.bench.wells[1].contents = Contents { nanoliters: 6_500.0, hazard }
  report = lab.distribute(portions_of([21_000]), save_leftover: true)
  expect report.outcomes == [:delivered(21_000)] and report.fault == :blocked_tip
}

test "a clot that's too late to fail the draw blocks its return from a well that's too small" {
  stock = Contents { ..water(1_500), hazard: Hazard { medium: :clot, after: 10_950.0 } }
  var lab = plate(1, stock, well_shape: Shape.flat(1_500, 4_000))
  report = lab.distribute(portions_of([10_000]), save_leftover: true)
  expect report.outcomes == [:failed(:destination_full, 0)] and report.fault == :blocked_tip
  expect 0 < report.returned < 1_500
  expect totals_of(report) == (11_200 - report.returned, 0, 11_200 - report.returned, 0)
}

test "a return never fills its source to within 0.14 mm of the rim" {
  microliters = each(1_636..1_654)
  var lab = plate(1, water(microliters))
  report = lab.distribute(portions_of([2_000]), save_leftover: true)
  headroom = F64(lab.bench.wells[0].tube.rim()) - lab.bench.wells[0].surface()
  expect if report.returned == 0 { headroom < 300.0 } else { headroom >= 140.0 }
}
