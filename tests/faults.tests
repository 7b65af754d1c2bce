import pipette { Cause, Fault, Request }
import pipette/hardware { Head }
import pipette/simulator { Contents, Defects, Hazard, Medium }
import ./failing { Failing }
import ./lab { Lab, first_well, plate, rack, round_tube, stock_site, water, water_envelope }

type Volume = Int where 1_000 <= it <= 100_000
type Permille = Int where 1 <= it <= 1_000

// `ticks` is how soon the plunger has to stop.
table Trouble | medium: Medium | cause: Cause | ticks: Int {
  clot        | :clot          | :clot        | 12
  foam        | :foam          | :foam        | 24
  air         | :air           | :air         | 16
}

fn lab_with(trouble: Trouble, after: Int, seed: Int = 0) -> Lab {
  hazard = Hazard { medium: trouble.medium, after: F64(after) }
  rack(Contents { ..water(300), hazard }, seed)
}

test "a clot, foam or air is named, stopped mid-stroke and thrown away" {
  trouble = each(Trouble.all)
  after = each(3_000, 20_000, 55_555, 90_000)
  var lab = lab_with(trouble, after)
  fault = lab.fault_of(100_000) else panic("the transfer passed")
  expect fault.cause == trouble.cause

  // Water lags a microliter behind the plunger, which moves 50 nanoliters a tick.
  expect after < fault.drawn <= after + 1_000 + 50 * trouble.ticks + after / 100 + 100
  expect lab.totals() == (fault.drawn, 0, fault.drawn, 0)
  expect lab.volume_in(first_well) == 0.0 and lab.bench.in_tip() == 0.0
}

// Returns how many nanoliters a transfer that passed left undelivered, beyond a healthy one.
fn shortfall(trouble: Trouble, volume: Volume, after: Int, seed: Int) -> F64 {
  var lab = lab_with(trouble, after, seed), healthy = rack(water(300))
  if lab.fault_of(volume) is not none {
    expect lab.volume_in(first_well) == 0.0
    return 0.0
  }

  _ = healthy.transfer(volume)
  healthy.volume_in(first_well) - lab.volume_in(first_well)
}

// The last of a draw comes in on so little suction that losing it stays inside the bands.
fn noise_floor(volume: Volume) -> F64 { F64(250 + volume / 400) }

test "trouble at any point gives a fault, or else nearly all of the volume" (
  trouble: Trouble,
  volume: Volume,
  onset: Permille,
  seed: Int,
) {
  expect shortfall(trouble, volume, volume * onset / 1_000, seed) <= noise_floor(volume)
}

test "trouble after the plunger has stopped gives a fault, or else nearly all of the volume" {
  volume: Volume = each(1_000, 1_500, 3_100, 12_000, 49_000, 99_000)
  after = volume - each(50, 100, 150, 200, 300, 500, 750, 1_000)
  expect shortfall(each(Trouble.all), volume, after, 0) <= noise_floor(volume)
}

test "a tip that blocks as it dispenses reports how far it got" {
  after = each(0, 10_000, 19_000)
  var lab = rack(water(300))
  lab.bench.wells[first_well].contents = Contents {
    ..water(100),
    hazard: Hazard { medium: :clot, after: F64(after) },
  }

  fault = lab.fault_of(20_000) else panic("the transfer passed")
  expect fault.cause == :blocked_tip
  expect after < fault.dispensed <= after + 2_500
  expect lab.totals() == (20_000, fault.dispensed, 20_000 - fault.dispensed, 0)
}

test "a blockage too late for the stroke to show is caught by the blow-out" {
  var lab = rack(water(300))
  hazard = Hazard { medium: :clot, after: 19_500.0 }
  lab.bench.wells[first_well].contents = Contents { ..water(100), hazard }
  expect lab.transfer(20_000) fails Fault { cause: :blocked_tip, dispensed: 20_000, .. }
}

test "a stall at any move of a failed draw keeps its liquid from both destinations" {
  var dry_run = lab_with(:foam, 1_000)
  _ = dry_run.fault_of(5_000)

  // Most moves before the last 150 are just the descent.
  var lab = lab_with(:foam, 1_000)
  lab.bench.wells[round_tube].contents = water(300)
  lab.bench.defects = Defects {
    first_stall: dry_run.bench.moves - each(1..150),
    stalls: each(1, 3),
  }

  fault = lab.fault_of(5_000) else panic("the transfer passed")
  expect lab.totals() == (fault.drawn, 0, fault.drawn - fault.held, fault.held)

  for _ in 0..4 {
    _ = lab.transfer(2_000, source: round_tube) catch Fault { cause: :stalled(_), .. } { continue }
    break
  }

  expect lab.totals() == (fault.drawn + 2_000, 2_000, fault.drawn, 0)
  expect (lab.volume_in(stock_site) + lab.bench.wasted - 300_000.0).abs() < 0.001
}

test "a stall at any move of a good transfer is reported, with what arrived" {
  var dry_run = rack(water(1_600))
  _ = dry_run.transfer(2_000)

  var lab = rack(water(1_600))
  lab.bench.defects = Defects { first_stall: each(0..dry_run.bench.moves), stalls: each(1, 2) }
  fault = lab.fault_of(2_000) else panic("the transfer passed")
  expect fault.cause is :stalled(_)
  expect lab.totals()
    == (fault.drawn, fault.dispensed, fault.drawn - fault.dispensed - fault.held, fault.held)
  expect lab.volume_in(first_well) <= F64(fault.dispensed)
}

test "a tip that a second stall keeps from the waste holds its liquid until it's discarded" {
  var lab = plate(1)
  var head = Failing { bench: lab.bench, defects: Defects { stalls: 2 }, site: first_well }
  request = Request { source: stock_site, destination: first_well, volume: 10_000 }
  with Head = edit head {
    expect lab.driver.transfer(request, water_envelope) fails Fault {
      cause: :stalled(:gantry),
      drawn: 10_000,
      dispensed: 0,
      held: 10_000,
    }

    expect lab.driver.discard_tip() succeeds
  }

  expect lab.totals() == (10_000, 0, 10_000, 0)
  expect head.bench.wells[first_well].contents.nanoliters == 0.0
}
