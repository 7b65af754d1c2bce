// A destination that holds oil, which only the pressure can show.

import pipette { Fault, Liquid, Outcome, Shape }
import random
import pipette/simulator { Contents, Fluid }
import ./lab {
  envelope_for, is_all_delivered, oil, oil_fluid, plate, portions_of, scatter, totals_of, water,
}
import ./trips { track }

test "a thick reagent isn't put on 9.9 mm of oil, and that tip goes only to the waste" {
  fluid = Fluid { viscosity: 6.0 }
  envelope = envelope_for(Liquid { settle_ticks: 1_200 }, fluid)
  var lab = plate(2, Contents { ..water(1_500), fluid })
  lab.bench.wells[1].contents = oil(330)
  portions = portions_of([100_000, 10_000])
  (report, trips) = track(edit lab, portions, save_leftover: true, envelope: envelope)
  expect report.outcomes == [Outcome.failed(:surface_unconfirmed, 0), :delivered(10_000)]
  expect trips.map(trip => trip.sites) == [[0, 1], [0, 2, 0]] and report.fault is none
  expect totals_of(report) == (123_200, 10_000, 113_200, 0) and report.returned == 1_200
}

test "just over 8 mm of oil stops a transfer, however thick its liquid" {
  viscosity = each(1, 3, 6, 10)
  fluid = Fluid { viscosity: F64(viscosity) }
  envelope = envelope_for(Liquid { settle_ticks: 200 * viscosity }, fluid)
  for volume in [1_000, 50_000] {
    var lab = plate(1, Contents { ..water(1_500), fluid })
    lab.bench.wells[1].contents = oil(266)
    expect lab.transfer(volume, envelope: envelope) fails Fault {
      cause: :surface_unconfirmed,
      dispensed: 0,
      ..,
    }
  }
}

test "5 mm of oil doesn't stop a portion, though the one before has left the tip less than full" {
  well = Shape.round(7_000, 10_000)
  var lab = plate(2, seed: each(0..4), well_shape: well)
  lab.bench.wells[2].contents = Contents {
    nanoliters: F64(well.volume_at(5_000)),
    fluid: oil_fluid,
  }

  portions = portions_of([1_941, 51_332])
  expect is_all_delivered(lab.distribute(portions), portions)
}

// A source that's nearly used up leaves the tip deep in its point, and so fuller than usual.
test "8 mm of oil or more is found, with any settings that are always learned and any source" (
  seed: Int,
) {
  set_time_limit(120s)
  var rng = random.new(seed)
  tenths = scatter(edit rng, 4, 100)
  fluid = Fluid { viscosity: F64(tenths) / 10.0 }
  liquid = Liquid {
    flow: scatter(edit rng, 150.ceil_div(tenths), 1_000),
    settle_ticks: scatter(edit rng, 15 * tenths, 30 * tenths),
    tolerance: rng.between(0, 25),
  }

  volume = scatter(edit rng, 1_000, min(liquid.flow * 1_000, 90_000))
  both = 2 * volume + 1_000 + volume.ceil_div(25)
  envelope = plate(0, Contents { ..water(1_500), fluid }).learn(liquid, volume, both)

  diameter = scatter(edit rng, 3_000, 16_000)
  well = if rng.chance(0.5) { Shape.flat(diameter, 20_000) } else { Shape.round(diameter, 20_000) }
  depth = if rng.chance(0.7) { 8_000 } else { rng.between(8_000, 20_000) }
  in_well = well.volume_at(depth) + 1
  cone = Shape.conical(rng.between(5_000, 9_000), rng.between(10_000, 60_000), 20_000)
  is_transfer = rng.chance(0.5)

  // The stock is raised until the draw isn't refused.
  var spare = scatter(edit rng, 500, 20_000)
  loop {
    stock = Contents { nanoliters: F64(spare + if is_transfer { volume } else { both }), fluid }
    var lab = plate(2, stock, rng.below(1_000), well, cone)
    lab.bench.wells[2].contents = Contents { nanoliters: F64(in_well), fluid: oil_fluid }
    spare *= 2

    if is_transfer {
      fault = lab.fault_of(volume, envelope, destination: 2) else panic("the transfer passed")
      if fault.cause == :not_enough_liquid { continue }
      expect fault == Fault { cause: :surface_unconfirmed, drawn: volume, dispensed: 0, held: 0 }
      return
    }

    report = lab.distribute(portions_of([volume, volume]), envelope)
    if report.fault == :not_enough_liquid { continue }
    expect report.outcomes == [Outcome.delivered(volume), :failed(:surface_unconfirmed, 0)]
    return
  }
}
