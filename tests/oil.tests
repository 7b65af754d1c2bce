// A destination that holds oil, which only the pressure can show.

import pipette { Fault, Liquid, Outcome }
import pipette/simulator { Contents, Fluid }
import ./lab { water }
import ./plate { learn, plate, portions_of, totals_of, track }

fn oil(nanoliters: Int) -> Contents {
  Contents { nanoliters: F64(nanoliters), fluid: Fluid { conducts: false } }
}

test "a thick reagent isn't put on 9.9 mm of oil, and that tip goes only to the waste" {
  fluid = Fluid { viscosity: 6.0 }
  envelope = learn(Liquid { settle_ticks: 1_200 }, fluid)
  var lab = plate(2, Contents { ..water(1_500), fluid })
  lab.bench.wells[1].contents = oil(330_000)
  portions = portions_of([100_000, 10_000])
  (report, trips) = track(edit lab, portions, save_leftover: true, envelope: envelope)
  expect report.outcomes == [Outcome.failed(:surface_unconfirmed, 0), :delivered(10_000)]
  expect trips.map(trip => trip.sites) == [[0, 1], [0, 2, 0]] and report.fault is none
  expect totals_of(report) == (123_200, 10_000, 113_200, 0) and report.returned == 1_200
}

test "just over 8 mm of oil stops a transfer, however thick its liquid" {
  viscosity = each(1, 3, 6, 10)
  fluid = Fluid { viscosity: F64(viscosity) }
  envelope = learn(Liquid { settle_ticks: 200 * viscosity }, fluid)
  for volume in [1_000, 50_000] {
    var lab = plate(1, Contents { ..water(1_500), fluid })
    lab.bench.wells[1].contents = oil(266_000)
    expect lab.transfer(volume, envelope: envelope) fails Fault {
      cause: :surface_unconfirmed,
      dispensed: 0,
      ..,
    }
  }
}
