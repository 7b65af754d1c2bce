import pipette { Outcome, Portion, Refusal }
import pipette/simulator { Contents, Hazard, Medium }
import ./lab { Lab, is_all_delivered, plate, portions_of, totals_of, water }
import ./trips { Trip, track }

test "10 microliters to each of 96 wells take six draws" {
  var lab = plate(96)
  portions = portions_of(List.filled(96, 10_000))
  (report, trips) = track(edit lab, portions)
  expect is_all_delivered(report, portions)
  expect trips.map(trip => (trip.drawn, trip.sites.size - 1))
    == List.filled(5, (194_800, 19)) + [(11_200, 1)]

  for site in 1..=96 { expect 9_500.0 <= lab.volume_in(site) <= 10_500.0 }
  expect totals_of(report) == (985_200, 960_000, 25_200, 0)
  expect lab.totals() == totals_of(report)
  expect lab.bench.ticks <= 115_000
}

test "portions are served in order, and never split" {
  var lab = plate(4)
  portions = portions_of([100_000, 90_000, 5_000, 50_000])
  (report, trips) = track(edit lab, portions)
  expect is_all_delivered(report, portions)
  expect trips
    == [Trip { drawn: 194_800, sites: [0, 1, 2] }, Trip { drawn: 57_100, sites: [0, 3, 4] }]
  expect totals_of(report) == (251_900, 245_000, 6_900, 0)
}

test "the largest portion fills the tip with its reserve" {
  var lab = plate(1)
  portions = portions_of([194_117])
  report = lab.distribute(portions)
  expect is_all_delivered(report, portions) and totals_of(report) == (199_000, 194_117, 4_883, 0)
}

test "a portion that's too large or too small refuses the whole job" {
  var lab = plate(2)
  expect lab.distribute(portions_of([10_000, 194_118])) fails Refusal {
    cause: :over_capacity,
    portion: 1,
  }

  expect lab.distribute(portions_of([10_000, 999])) fails Refusal {
    cause: :portion_too_small,
    portion: 1,
  }

  expect lab.bench.moves == 0
}

test "an empty list moves nothing" {
  var lab = plate(1)
  report = lab.distribute([])
  expect is_all_delivered(report, []) and totals_of(report) == (0, 0, 0, 0)
  expect lab.bench.moves == 0
}

test "a tip goes from a well that holds liquid to the waste, whether or not that's marked" {
  (is_marked, first_draw, discarded) = each((true, 41_800, 3_600), (false, 82_600, 44_400))
  var lab = plate(4), portions = portions_of(List.filled(4, 20_000))
  lab.bench.wells[2].contents = water(100)
  portions[1].holds_liquid = is_marked
  (report, trips) = track(edit lab, portions)
  expect is_all_delivered(report, portions)
  expect trips
    == [Trip { drawn: first_draw, sites: [0, 1, 2] }, Trip { drawn: 41_800, sites: [0, 3, 4] }]
  expect totals_of(report) == (first_draw + 41_800, 80_000, discarded, 0)
}

test "a well that's too full fails its portion, and the job goes on" {
  var lab = plate(4)
  lab.bench.wells[2].contents = water(360)
  report = lab.distribute(portions_of(List.filled(4, 20_000)))
  expect report.outcomes
    == [:delivered(20_000), :failed(:destination_full, 0), :delivered(20_000), :delivered(20_000)]
  expect report.fault is none and totals_of(report) == (124_400, 60_000, 64_400, 0)
}

test "a well that's served twice counts as marked the second time" {
  var lab = plate(2)
  portions = [1, 1, 2].map(destination => Portion { destination, volume: 20_000 })
  (report, trips) = track(edit lab, portions)
  expect is_all_delivered(report, portions)
  expect trips == [Trip { drawn: 41_800, sites: [0, 1, 1] }, Trip { drawn: 21_400, sites: [0, 2] }]
}

test "a source that runs low ends the job, and what was delivered stays so" {
  var lab = plate(30, water(250))
  report = lab.distribute(portions_of(List.filled(30, 10_000)))
  expect report.outcomes
    == List.filled(19, Outcome.delivered(10_000)) + List.filled(11, Outcome.not_tried)
  expect report.fault == :not_enough_liquid and totals_of(report) == (194_800, 190_000, 4_800, 0)
}

const five = portions_of(List.filled(5, 1_000))

fn spoiled(medium: Medium, after: F64) -> Lab {
  plate(5, Contents { ..water(1_500), hazard: Hazard { medium, after } }, each(0..10))
}

test "the portions of a draw that meets a clot aren't tried" {
  var lab = spoiled(:clot, 3_000.0)
  report = lab.distribute(five)
  expect report.fault == :clot and report.outcomes == List.filled(5, Outcome.not_tried)
  for site in 1..=5 { expect lab.volume_in(site) == 0.0 }
}

test "a clot that's too late to fail the draw fails the first portion" {
  var lab = spoiled(:clot, 5_900.0)
  report = lab.distribute(five)
  expect report.outcomes[1..] == List.filled(4, Outcome.not_tried)
  expect (report.fault, report.outcomes[0]) is (:clot, :not_tried)
    | (:blocked_tip, :failed(:blocked_tip, _))
}

test "air that's too late to fail the draw leaves every portion whole" {
  var lab = spoiled(:air, 5_900.0)
  report = lab.distribute(five)
  expect is_all_delivered(report, five) and report.drawn == 6_100
  for site in 1..=5 { expect 860.0 <= lab.volume_in(site) <= 1_140.0 }
}
