// How full a transfer can leave its destination, by the simulator's own geometry.

import pipette { Cause, Fault, Section, Shape, Tube }
import pipette/simulator { Contents }
import ./lab { Lab, first_well, pair, plate, portions_of, stock_site, totals_of, water }

type Kind = flat | conical | round | vial
type Diameter = Int where 4_000 <= it <= 20_000
type Wall = Int where 8_000 <= it <= 12_000
type Volume = Int where 1_000 <= it <= 20_000

// How far under the rim the liquid would end up, in microns. It's negative if it would overflow.
type Headroom = Int where -300 <= it <= 800

// Each ends in a straight wall. A vial's is a neck that's half as wide as its body.
fn shape_of(kind: Kind, diameter: Diameter, wall: Wall) -> Shape {
  match kind {
    :flat => Shape.flat(diameter, wall)
    :conical => Shape.conical(diameter, 7_000, wall)
    :round => Shape.round(diameter, wall)
    :vial => Shape.new([
      Section { height: wall, bottom_diameter: diameter, top_diameter: diameter },
      Section { height: 3_001, bottom_diameter: diameter / 2, top_diameter: diameter / 2 },
    ])
  }
}

fn lab_into(shape: Shape, nanoliters: F64) -> Lab {
  tubes = [Tube { shape: Shape.flat(9_000, 5_000), floor: 0 }, Tube { shape, floor: 777 }]
  var lab = Lab.new(tubes, water(300), 101_000)
  lab.bench.wells[1].contents = Contents { nanoliters }
  lab
}

fn headroom_in(lab: Lab) -> F64 {
  F64(lab.bench.wells[1].tube.rim()) - lab.bench.wells[1].surface()
}

// What fills a shape to this far under its rim, as if its wall went on above that.
fn nanoliters_to(shape: Shape, headroom: Int) -> F64 {
  whole = shape.sections.sum(section => {
    (low, high) = (section.bottom_diameter, section.top_diameter)
    section.height * (low * low + low * high + high * high) / 3
  })

  mouth = shape.sections[shape.sections.size - 1].top_diameter
  F64(whole - headroom * mouth * mouth) / 1_273_240.0
}

test "a destination is filled to about 0.2 mm under its rim, and no further" (
  kind: Kind,
  diameter: Diameter,
  wall: Wall,
  volume: Volume,
  headroom: Headroom,
) {
  shape = shape_of(kind, diameter, wall)
  before = min(nanoliters_to(shape, headroom) - F64(volume), nanoliters_to(shape, 0))
  var lab = lab_into(shape, before)
  if lab.fault_of(volume) is some(fault) {
    expect fault == Fault { cause: :destination_full, drawn: volume, dispensed: 0, held: 0 }

    // A few nanoliters seep out as the tip touches the surface.
    expect 0.0 <= lab.volume_in(1) - before < 10.0

    // The level is only known to a tenth of a millimeter, and a vial's neck makes that four.
    expect headroom < if kind == :vial { 700 } else { 320 }
    return
  }

  expect headroom_in(lab) >= if kind == :vial { 50.0 } else { 140.0 }
}

test "an empty cone of 98.2 microliters isn't filled to its brim" {
  shape = Shape.conical(5_000, 6_000, 3_000)
  expect lab_into(shape, 0.0).transfer(98_000) fails Fault { cause: :destination_full, .. }
  expect lab_into(shape, 0.0).transfer(95_000) succeeds
}

test "a bottle isn't overfilled, though its shoulder falls between two steps of the level" {
  shape = Shape.new([
    Section { height: 3_326, bottom_diameter: 30_000, top_diameter: 30_000 },
    Section { height: 4_523, bottom_diameter: 3_000, top_diameter: 3_000 },
  ])
  volume = each(0..10) * 4_000 + 60_000
  var lab = lab_into(shape, nanoliters_to(shape, -300) - F64(volume))
  expect lab.transfer(volume) fails Fault { cause: :destination_full, .. }
}

test "a well that's topped up again and again is refused before it spills" {
  var lab = lab_into(Shape.flat(3_500, 11_500), 90_000.0)
  for _ in 0..30 {
    _ = lab.transfer(1_000) catch Fault { cause: :destination_full, .. } { continue }
  }

  // One more microliter would have taken 104 microns.
  expect 140.0 < headroom_in(lab) < 250.0 + 104.0
}

test "foam on a destination counts as liquid" {
  var lab = lab_into(Shape.flat(3_500, 11_500), 50_000.0)
  lab.bench.wells[1].contents.foam = each(6_000.0, 9_000.0)
  expect lab.transfer(10_000) fails Fault { cause: :destination_full, .. }
}

test "an empty dish of 63.6 microliters takes 28, and not 29" {
  dish = Shape.flat(9_000, 1_000)
  expect plate(1, well_shape: dish).transfer(28_000) == 28_000
  expect plate(1, well_shape: dish).fault_of(29_000)
    == Fault { cause: :destination_full, drawn: 29_000, dispensed: 0, held: 0 }
}

test "mixing a nearly full well fails for lack of room, and discards what was drawn" {
  well = Shape.flat(6_500, 11_000)
  expect pair(well, water(350), 200_000).transfer(199_000, destination: stock_site) == 199_000

  var lab = pair(well, water(358), 200_000)
  expect lab.fault_of(199_000, destination: stock_site)?.cause == :destination_full
  expect lab.totals() == (199_000, 0, 199_000, 0)
  expect (lab.volume_in(stock_site) - 160_000.0).abs() < 1_000.0
}

// From 10 mm, this foam stands 5 mm over every rim, and wets the probe as it's zeroed.
test "a well under tall foam fails its portion as full, or as unconfirmed if the foam hides it" {
  (foam, cause) = each((9_900.0, Cause.destination_full), (10_100.0, :surface_unconfirmed))
  tubes = [20_000, 6_500].map(diameter => Tube { shape: Shape.flat(diameter, 11_000), floor: 0 })
  var lab = Lab.new(tubes, water(1_500))
  lab.bench.wells[first_well].contents = Contents { ..water(200), foam }
  report = lab.distribute(portions_of([180_000]))
  expect report.outcomes == [:failed(cause, 0)] and report.fault is none
  expect totals_of(report) == (184_600, 0, 184_600, 0)
}
