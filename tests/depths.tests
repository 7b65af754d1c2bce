// Deep under a surface, the liquid's own weight pushes it into the tip, with no help from the
// plunger. So a sensor that misses the surface mustn't let the tip sink.

import pipette { AirGap, Fault, Nanoliters, Shape }
import pipette/simulator { Contents }
import ./lab { Lab, oil, oil_fluid, pair, water }

// Two tubes of 15 milliliters, in which 14 stand 99 mm deep.
fn lab_of(
  source: Contents,
  destination: Contents,
  tip_capacity: Nanoliters,
  air_gap: AirGap,
) -> Lab {
  var lab = pair(Shape.conical(14_500, 22_000, 95_000), source, tip_capacity, air_gap)
  lab.bench.wells[1].contents = destination
  lab
}

test "a full tip isn't overfilled by a destination of oil, and takes next to none of it" {
  var lab = lab_of(water(300), oil(14_000), 101_000, 1_000)
  expect lab.transfer(100_000) fails Fault { cause: :surface_unconfirmed, dispensed: 0, .. }
  expect lab.bench.wasted <= 101_000.0
  expect 14_000_000.0 - lab.volume_in(1) < 175.0
}

test "a small tip isn't overfilled by a source that only one sensor can find" {
  is_oil = each(true, false)
  var lab = lab_of(if is_oil { oil(14_000) } else { water(15_500) }, Contents {}, 2_000, 175)
  lab.bench.defects.dead_pressure_sensor = not is_oil
  expect lab.transfer(1_000) fails Fault { cause: :surface_unconfirmed, drawn: 0, .. }
  expect lab.bench.wasted <= 2_000.0
}

type Microliters = Int where 0 <= it <= 16_000
type Gap = Int where 175 <= it <= 2_000
type Blindness = nothing | oil_in_source | oil_in_destination | dead_probe | dead_pressure_sensor

// The simulator panics if the tip ever holds more than its capacity.
test "while either sensor can find the liquid, a tip that's just large enough isn't overfilled" (
  in_source: Microliters,
  in_destination: Microliters,
  air_gap: Gap,
) {
  (volume, blindness) = (each(1_000, 20_000), each(Blindness.all))
  var lab = lab_of(water(in_source), water(in_destination), volume + air_gap, air_gap)
  match blindness {
    :nothing => {}
    :oil_in_source => lab.bench.wells[0].contents.fluid = oil_fluid
    :oil_in_destination => lab.bench.wells[1].contents.fluid = oil_fluid
    :dead_probe => lab.bench.defects.dead_probe = true
    :dead_pressure_sensor => lab.bench.defects.dead_pressure_sensor = true
  }

  if lab.fault_of(volume) is some(fault) {
    // Nothing here blocks the tip, so no fault may come once the dispense has begun.
    expect fault.dispensed == 0
    expect blindness != :nothing or in_source < 30 or fault.cause == :destination_full
  }
}

test "a few millimeters of oil in a destination don't stop a transfer" {
  var lab = lab_of(water(300), oil(10), 101_000, 1_000)
  expect lab.transfer(each(1_000, 100_000)) succeeds
}

test "even a tip of 2 microliters finds the liquid under 70 mm of foam" {
  var lab = lab_of(Contents { ..water(300), foam: 70_000.0 }, Contents {}, 2_000, 1_000)
  expect lab.transfer(1_000) succeeds
}
