// What really arrives of a portion that's reported as delivered, and of a leftover that's returned.

import pipette { Liquid, Portion, Report, Section, Shape }
import pipette/simulator { Contents, Fluid, Hazard, Medium }
import ./lab { Lab, envelope_for, is_all_delivered, oil_fluid, plate, portions_of, water }

table Recipe   | viscosity: F64 | flow: Int | settle_ticks: Int | tolerance: Int {
  usual_water  | 1.0            | 50        | 200               | 15
  slow_water   | 1.0            | 10        | 200               | 15
  fast_water   | 1.0            | 1_000     | 150               | 25
  serum        | 1.6            | 50        | 300               | 15
  varied_serum | 1.6            | 50        | 300               | 30
}

const envelopes = Recipe.all.map(recipe => {
  liquid = Liquid {
    flow: recipe.flow,
    settle_ticks: recipe.settle_ticks,
    tolerance: recipe.tolerance,
  }

  envelope_for(liquid, Fluid { viscosity: recipe.viscosity })
})

fn Recipe.stock(self, microliters: Int = 1_500, hazard: Hazard? = none) -> Contents {
  Contents { ..water(microliters), fluid: Fluid { viscosity: @viscosity }, hazard }
}

// Each portion has a well of its own.
fn distribute_and_weigh(
  edit lab: Lab,
  portions: [Portion],
  recipe: Recipe,
  save_leftover: Bool = false,
) -> Report {
  before = lab.bench.wells.map(well => well.contents.nanoliters)
  report = lab.distribute(portions, envelopes[Int(recipe)], save_leftover)
  for index, outcome in report.outcomes {
    arrived = lab.volume_in(index + 1) - before[index + 1]
    if outcome is :delivered(volume) {
      expect (arrived - F64(volume)).abs() <= 100.0 + 0.04 * F64(volume)
    }

    if outcome is :not_tried { expect arrived == 0.0 }
  }

  report
}

type Small = Int where 1_000 <= it <= 5_000
type Middle = Int where 1_000 <= it <= 180_000

// Each takes 200 microliters on top of 7 mm of anything.
type Vessel = flat | wide | conical | round | necked

fn Vessel.shape(self) -> Shape {
  match self {
    :flat => Shape.flat(6_500, 14_000)
    :wide => Shape.flat(16_000, 9_000)
    :conical => Shape.conical(6_000, 12_000, 6_000)
    :round => Shape.round(7_000, 10_000)
    :necked => Shape.new([
      Section { height: 7_000, bottom_diameter: 12_000, top_diameter: 12_000 },
      Section { height: 30_000, bottom_diameter: 3_000, top_diameter: 3_000 },
    ])
  }
}

type Filling = nothing | liquid | foam | oil
type Depth = Int where 0 <= it <= 5_000

fn Filling.contents(self, shape: Shape, depth: Depth) -> Contents {
  nanoliters = F64(shape.volume_at(depth))
  match self {
    :nothing => Contents {}
    :liquid => Contents { nanoliters }
    :foam => Contents { foam: F64(depth) }
    :oil => Contents { nanoliters, fluid: oil_fluid }
  }
}

test "the first, the last and any other portion arrive, in any well and on top of anything" (
  recipe: Recipe,
  vessel: Vessel,
  volumes: (Small, Middle, Small),
  fillings: [(Filling, Depth); 3],
  seed: Int,
) {
  var lab = plate(3, recipe.stock(), seed, vessel.shape())
  for index, (filling, depth) in fillings {
    lab.bench.wells[index + 1].contents = filling.contents(vessel.shape(), depth)
  }

  portions = portions_of([volumes.0, volumes.1, volumes.2])
  expect is_all_delivered(distribute_and_weigh(edit lab, portions, recipe), portions)
}

type Trouble = Medium where it != :liquid
type Shortfall = Int where 0 <= it <= 2_000

test "portions arrive after trouble that's too late to fail the draw" (
  recipe: Recipe,
  medium: Trouble,
  volumes: (Small, Middle, Small),
  shortfall: Shortfall,
  seed: Int,
) {
  all = portions_of([volumes.0, volumes.2, volumes.1])
  portions = all[..each(1, 2, 3)]
  drawn = 1_000 + portions.sum(portion => portion.volume) * 102 / 100

  // A healthy draw stops this far short too, so only a hazard before that is ever met.
  after = F64(max(drawn - drawn / 250 - 100 - shortfall / each(1, 8), 0))
  var lab = plate(3, recipe.stock(hazard: Hazard { medium, after }), seed)
  report = distribute_and_weigh(edit lab, portions, recipe)

  // Air that's there from the very start keeps the surface from being confirmed.
  expect is_all_delivered(report, portions)
    or (after == 0.0 and report.fault == :surface_unconfirmed and report.drawn == 0)
    or (report.fault is :clot | :foam | :air and report.dispensed == 0)
    or (medium == :clot and report.outcomes[0] is :failed(:blocked_tip, _))
}

test "a tip that blocks in a well fails its portion, unless that had all but arrived" (
  recipe: Recipe,
  volume: Small,
  others: Middle,
  shortfall: Shortfall,
  seed: Int,
) {
  held_back = min(shortfall / each(1, 8), volume)
  hazard = Hazard { medium: :clot, after: F64(volume - held_back) }
  var lab = plate(2, recipe.stock(), seed)
  lab.bench.wells[1].contents = Contents { ..water(100), hazard }
  portions = portions_of([volume, others])
  report = distribute_and_weigh(edit lab, portions, recipe)
  if not is_all_delivered(report, portions) {
    expect report.fault == :blocked_tip
      and report.outcomes is [:failed(:blocked_tip, _), :not_tried]
  }
}

test "the smallest portion fails if a clot holds back just over its 140 nanoliters" {
  hazard = Hazard { medium: :clot, after: each(0.0, 500.0, 800.0, 845.0) }
  var lab = plate(2, seed: each(0..4))
  lab.bench.wells[1].contents = Contents { ..water(100), hazard }
  portions = portions_of([1_000, each(1_000, 190_000)])
  report = distribute_and_weigh(edit lab, portions, :usual_water)
  expect report.outcomes[0] is :failed(:blocked_tip, _)
}

type Slender = Int where 3_000 <= it <= 9_000
type Spare = Int where 1 <= it <= 40

test "the first portion isn't too large after a draw that ends deep in the point of a cone" (
  recipe: Recipe,
  diameter: Slender,
  spare: Spare,
  seed: Int,
) {
  cone = Shape.conical(diameter, 90_000, 10_000)
  var lab = plate(2, recipe.stock(195 + spare), seed, source_shape: cone)
  portions = portions_of([1_000, 189_000])
  report = distribute_and_weigh(edit lab, portions, recipe)
  expect is_all_delivered(report, portions)
    or (report.fault == :not_enough_liquid and report.drawn == 0)
}

test "a microliter of serum isn't 170 nanoliters over, after a draw that nearly empties a cone" {
  var lab =
    plate(2, Recipe.varied_serum.stock(196), source_shape: Shape.conical(3_000, 90_000, 10_000))
  portions = portions_of([1_000, 189_000])
  expect is_all_delivered(distribute_and_weigh(edit lab, portions, :varied_serum), portions)
}

// A thick sample settles late. The draw's bands can forgive that, where the portion's wouldn't.
test "a thick sample that passes its draw isn't then called a blocked tip" {
  (volume, viscosity) = each((11_998, 1.24), (23_986, 1.2), (48_961, 1.16))
  var lab = plate(2, Contents { ..water(1_500), fluid: Fluid { viscosity } })
  portions = portions_of([volume, 2_000])
  expect is_all_delivered(distribute_and_weigh(edit lab, portions, :fast_water), portions)
}

test "a large portion fails at a late clot, though 4% of it would be more" {
  var lab = plate(2)
  lab.bench.wells[1].contents = Contents {
    ..water(100),
    hazard: Hazard { medium: :clot, after: 49_000.0 },
  }

  portions = portions_of([50_000, 100_000])
  report = distribute_and_weigh(edit lab, portions, :usual_water)
  expect report.outcomes == [:failed(:blocked_tip, 50_000), :not_tried]
}

test "a leftover really goes back, and a draw that came up short isn't then called a blocked tip" (
  recipe: Recipe,
  volumes: (Small, Middle),
  is_foam: Bool,
  shortfall: Shortfall,
  seed: Int,
) {
  both = portions_of([volumes.0, volumes.1])
  portions = both[..each(1, 2)]
  total = portions.sum(portion => portion.volume)
  reserve = 1_000 + total.ceil_div(50)
  after = F64(max(total + reserve - shortfall, 1))
  hazard = each(none, some(Hazard { medium: if is_foam { :foam } else { :air }, after }))
  var lab = plate(2, recipe.stock(hazard: hazard), seed)
  report = distribute_and_weigh(edit lab, portions, recipe, save_leftover: true)
  if hazard is not none and report.fault is :foam | :air {
    expect report.returned == 0 and report.discarded == report.drawn
  } else {
    expect is_all_delivered(report, portions) and report.returned == reserve

    // The wells have their portions and the waste has nothing, so the rest is in the source.
    expect lab.bench.wasted == 0.0 and lab.bench.in_tip() == 0.0
  }
}

test "a whole draw really goes back from a well that's too small for it" (
  recipe: Recipe,
  volume: Middle,
  seed: Int,
) {
  var lab = plate(1, recipe.stock(), seed, Shape.flat(1_000, 1_000))
  portions = portions_of([volume])
  report = distribute_and_weigh(edit lab, portions, recipe, save_leftover: true)
  expect report.outcomes == [:failed(:destination_full, 0)] and report.fault is none
  expect report.drawn == 0 and report.returned == volume + 1_000 + volume.ceil_div(50)
  expect (lab.volume_in(0) - 1_500_000.0).abs() < 1.0
}
