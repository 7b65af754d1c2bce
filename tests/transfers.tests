import pipette { AirGap, Cause, Fault, Liquid, Shape }
import pipette/simulator { Contents, Fluid }
import ./lab { envelope_for, first_well, plate, rack, round_tube, stock_site, water }

type Volume = Int where 1_000 <= it <= 100_000
type Site = Int where 0 <= it <= 2
type Spare = Int where 30 <= it <= 250

test "a transfer really moves its volume, between any tubes" (
  volume: Volume,
  source: Site,
  spare: Spare,
  seed: Int,
) {
  var lab = rack(Contents {}, seed)
  lab.bench.wells[source].contents = water(volume / 1_000 + spare)
  destination = (source + 1) % 3
  expect lab.transfer(volume, source, destination) == volume
  expect lab.totals() == (volume, volume, 0, 0)
  expect 0.94 < lab.volume_in(destination) / F64(volume) <= 1.0
  expect lab.bench.in_tip() == 0.0
}

test "the tip follows the level down a cone, until there's too little left" {
  var lab = rack(water(345))
  for _ in 0..3 { expect lab.transfer(100_000) == 100_000 }
  expect lab.transfer(50_000) fails Fault { cause: :not_enough_liquid, drawn: 0, .. }
  expect lab.transfer(44_000) == 44_000
  expect lab.volume_in(stock_site) < 5_000.0
}

test "liquid is drawn from under a layer of foam" {
  var lab = rack(Contents { ..water(300), foam: 3_000.0 })
  expect lab.transfer(50_000) == 50_000
  expect lab.volume_in(first_well) > 49_000.0
}

test "each liquid needs its own envelope" {
  serum = Fluid { viscosity: 2.0 }
  envelope = envelope_for(Liquid { settle_ticks: 300 }, serum)
  var lab = rack(Contents { ..water(300), fluid: serum })
  expect lab.transfer(30_000) fails Fault { cause: :clot, .. }
  expect lab.transfer(30_000, envelope: envelope) == 30_000

  lab.bench.wells[stock_site].contents = water(300)
  expect lab.transfer(30_000, envelope: envelope) fails Fault { cause: :air, .. }
}

test "a tube can be mixed, by making it its own destination" {
  var lab = rack(water(300))
  expect lab.transfer(100_000, stock_site, stock_site) == 100_000
  expect (lab.volume_in(stock_site) - 300_000.0).abs() < 0.001
}

test "a destination isn't filled over its rim" {
  var lab = rack(water(300))
  lab.bench.wells[round_tube].contents = water(400)
  expect lab.transfer(75_000, destination: round_tube) fails Fault {
    cause: :destination_full,
    drawn: 75_000,
    dispensed: 0,
    held: 0,
  }

  expect lab.transfer(65_000, destination: round_tube) == 65_000
}

test "a request that can't be met is refused before anything moves" {
  var lab = rack(water(300))
  expect lab.transfer(100_001) fails Fault { cause: :over_capacity, .. }
  expect lab.transfer(each(0, 999)) fails Fault { cause: :volume_not_learned, .. }
  expect lab.transfer(5_000, source: -1) fails Fault { cause: :no_such_site(-1), .. }
  expect lab.transfer(5_000, destination: 3) fails Fault { cause: :no_such_site(3), .. }
  expect lab.bench.moves == 0
}

test "an air gap that's too small to confirm a surface is refused" {
  expect AirGap.of(each(0, 115, 174)) is none and AirGap.of(175) == 175
}

test "a nearly empty source is refused with nothing drawn, for a cause that depends on its depth" {
  (microliters, cause) =
    each((6, Cause.no_liquid), (8, :surface_unconfirmed), (12, :not_enough_liquid))
  var lab = plate(1, water(microliters), source_shape: Shape.flat(6_500, 11_000))
  expect lab.fault_of(1_000) == Fault { cause, drawn: 0, dispensed: 0, held: 0 }
  expect lab.totals() == (0, 0, 0, 0)
}
