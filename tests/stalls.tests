// A distribution whose motors stall.

import pipette { Outcome, Portion, Shape }
import pipette/simulator { Defects }
import ./lab { Lab, plate, portions_of, totals_of, water }
import ./trips { track }

// The first tip serves an empty well and a sample, the second finds a full well, and the third
// serves the last.
const portions = portions_of([1_000, 1_200, 1_000, 1_000])

// The tubes are shallow, so that few of the moves are just a descent.
fn lab_stalling(first_stall: Size, stalls: Size) -> Lab {
  shape = Shape.flat(6_500, 2_000)
  var lab = plate(4, water(60), well_shape: shape, source_shape: shape)
  lab.bench.wells[2].contents = water(30)
  lab.bench.wells[3].contents = water(65)
  lab.bench.defects = Defects { first_stall, stalls }
  lab
}

fn healthy_moves() -> Size {
  var lab = lab_stalling(0, 0)
  _ = lab.distribute(portions)
  lab.bench.moves
}

const moves = healthy_moves()

const healthy: List<Outcome> = [
  :delivered(1_000),
  :delivered(1_200),
  :failed(:destination_full, 0),
  :delivered(1_000),
]

test "a stall at any move ends the job, with a report of what each portion got" {
  var lab = lab_stalling(each(0..moves), each(1, 2))
  before = lab.bench.wells.map(well => well.contents.nanoliters)
  report = lab.distribute(portions)
  cause = report.fault else panic("the job had no fault")
  expect cause is :stalled(_)

  // The outcomes are a healthy job's, then at most one that the stall failed, and no more tries.
  done = [1, 2, 3, 4].count(end => report.outcomes[..end] == healthy[..end])
  for index, outcome in report.outcomes {
    arrived = lab.volume_in(index + 1) - before[index + 1]
    match outcome {
      :delivered(volume) => expect index < done and (arrived - F64(volume)).abs() <= 140.0
      :failed(why, dispensed) => {
        expect index < done or (index == done and why == cause)
        expect dispensed <= portions[index].volume and arrived <= F64(dispensed) + 50.0
      }
      :not_tried => expect arrived == 0.0
    }
  }

  expect report.dispensed == report.outcomes.sum(outcome => outcome.dispensed())
  expect totals_of(report) == lab.totals()
}

test "a stall on the last trip to the waste leaves every portion as it was, and the reserve held" {
  var lab = lab_stalling(moves - each(1, 2, 3), 1)
  report = lab.distribute(portions)
  expect report.outcomes == healthy and report.fault is :stalled(_) and report.held == 1_020
}

test "what a stall left in the tip goes to the waste, and isn't counted as the next job's" {
  var lab = lab_stalling(moves - 1, 3)
  first = lab.distribute(portions)
  expect first.held == 1_020

  next = [Portion { destination: 1, volume: 1_000 }]
  stalled = lab.distribute(next)
  expect stalled.outcomes == [:not_tried] and totals_of(stalled) == (0, 0, 0, 0)
  expect lab.totals() == totals_of(first)

  (report, trips) = track(edit lab, next)
  expect trips.map(trip => trip.sites) == [[0, 1]] and totals_of(report) == (2_020, 1_000, 1_020, 0)
  expect lab.totals() == (first.drawn + 2_020, first.dispensed + 1_000, first.discarded + 2_040, 0)
}

// The first tip serves the source and leaves the rest there, the second finds a sample and saves
// nothing, and the third goes back from an empty well.
const saving = [0, 2, 1].map(destination => Portion { destination, volume: 1_000 })

// The source's level is lower here, since the usual one is too near its rim to take anything back.
fn saving_lab(first_stall: Size, stalls: Size) -> Lab {
  var lab = lab_stalling(first_stall, stalls)
  lab.bench.wells[0].contents = water(50)
  lab
}

fn moves_to_save() -> Size {
  var lab = saving_lab(0, 0)
  _ = lab.distribute(saving, save_leftover: true)
  lab.bench.moves
}

const saving_moves = moves_to_save()

test "a stall at any move ends a job that saves its leftover, and its volumes still agree" {
  var lab = saving_lab(each(0..saving_moves), each(1, 2))
  report = lab.distribute(saving, save_leftover: true)
  expect report.fault is :stalled(_)
  expect report.dispensed == report.outcomes.sum(outcome => outcome.dispensed())
  expect totals_of(report) == lab.totals() and report.returned == lab.driver.ledger().returned

  // A leftover only goes back after its portion has been delivered, and is whole by the next one.
  delivered = report.outcomes.count(outcome => outcome == :delivered(1_000))
  (least, most) = [(0, 0), (0, 1_020), (1_020, 1_020), (1_020, 2_040)][delivered]
  expect least <= report.returned <= most
}

test "a stall partway through a return discards the rest" {
  // After the last step come a lift, a blow-out and three moves to drop the tip.
  // That step is 20 nanoliters, and the tip that found the sample has discarded 2,040.
  var lab = saving_lab(saving_moves - 6, 1)
  report = lab.distribute(saving, save_leftover: true)
  expect report.outcomes == List.filled(3, Outcome.delivered(1_000))
  expect report.fault == :stalled(:plunger)
  expect report.returned == 2_020 and totals_of(report) == (5_060, 3_000, 2_060, 0)
}
