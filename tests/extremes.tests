import pipette { Fault, Liquid, Shape }
import pipette/simulator { Contents, Fluid, Hazard }
import ./lab { first_well, pair, rack, water }

type Volume = Int where 2_000 <= it <= 20_000

table Recipe | viscosity: F64 | flow: Int | settle_ticks: Int {
  solvent    | 0.4            | 100       | 100
  slow_water | 1.0            | 10        | 200
  fast_water | 1.0            | 500       | 200
  syrup      | 10.0           | 10        | 1_500
}

test "thin, thick, slow and fast liquids pass when they're good, and fail when they aren't" (
  recipe: Recipe,
  volume: Volume,
) {
  contents = Contents { ..water(400), fluid: Fluid { viscosity: recipe.viscosity } }
  var lab = rack(contents)
  envelope =
    lab.learn(Liquid { flow: recipe.flow, settle_ticks: recipe.settle_ticks }, 2_000, 20_000)
  expect lab.transfer(volume, envelope: envelope) == volume
  arrived = lab.volume_in(first_well)
  expect arrived > 0.95 * F64(volume)

  lab.bench.wells[0].contents.hazard = Hazard {
    medium: each(:clot, :foam, :air),
    after: F64(volume / 2),
  }

  expect lab.transfer(volume, envelope: envelope) fails Fault { dispensed: 0, .. }
  expect lab.volume_in(first_well) == arrived
}

test "a five milliliter tip follows the level down 30 mm" {
  var lab = pair(Shape.conical(27_000, 15_000, 100_000), water(50_000), 5_001_000)
  envelope = lab.learn(Liquid { flow: 1_000 }, 500_000, 5_000_000)
  var narrow = pair(Shape.conical(14_500, 22_000, 95_000), water(9_000), 5_001_000)
  expect narrow.transfer(5_000_000, envelope: envelope) == 5_000_000
}

test "a well of a 384-well plate can be nearly emptied" {
  var lab = pair(Shape.flat(3_500, 11_500), water(110))
  expect lab.transfer(100_000) == 100_000
}

test "a dish that's shallower than the tip's clearance is never touched" {
  var lab = pair(Shape.flat(30_000, 100), water(50))
  expect lab.transfer(5_000) fails Fault { cause: :no_liquid, .. }
}

test "a tube that's narrower than the deck says leaves the tip in air, or in its foam" {
  foam = each(0.0, 3_000.0)
  var lab = pair(Shape.flat(9_000, 40_000), Contents { ..water(200), foam })
  lab.bench.wells[0].tube.shape = Shape.flat(3_000, 40_000)
  fault = lab.fault_of(100_000) else panic("the transfer passed")
  expect fault.cause == if foam > 0.0 { :foam } else { :air }
  expect fault.drawn < 20_000 and lab.volume_in(first_well) == 0.0
}
