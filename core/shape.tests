import math { pi }
import ../physics/well { Contents, Well }
import ./deck { Tube }

type Span = Int where 2_000 <= it <= 30_000

// The textbook volume of a cone without its point, in nanoliters.
fn frustum(section: Section) -> F64 {
  (a, b) = (F64(section.bottom_diameter) / 2.0, F64(section.top_diameter) / 2.0)
  pi * F64(section.height) * (a * a + a * b + b * b) / 3.0e6
}

fn is_near(volume: Int, exact: F64, share: F64) -> Bool {
  (F64(volume) - exact).abs() <= exact * share
}

test "the usual tubes hold what geometry says" {
  expect Shape.flat(10_000, 10_000).capacity() == 785_397
  expect is_near(Shape.conical(10_000, 15_000, 10_000).capacity(), 1_178_097.0, 0.001)
  expect is_near(Shape.conical(10_000, 15_000, 10_000).volume_at(7_500), 49_087.0, 0.001)
  expect is_near(Shape.round(10_000, 0).capacity(), 261_799.0, 0.005)
}

test "stacked sections hold the sum of their volumes" (a: Span, b: Span, c: Span, height: Span) {
  sections = [
    Section { height, bottom_diameter: a, top_diameter: b },
    Section { height: 40_000 - height, bottom_diameter: b, top_diameter: c },
  ]
  expect is_near(Shape.new(sections).capacity(), frustum(sections[0]) + frustum(sections[1]), 0.002)
}

type Rise = Int where 1 <= it <= 5_000
type Width = Int where 1_000 <= it <= 60_000

// The simulator's geometry is the judge. The table may be low by two nanoliters and a millionth.
test "in any stack of sections, the volume at each step fills the tube to that step" (
  stack: [(Rise, Width, Width); 4],
) {
  sections = stack.map(((height, bottom_diameter, top_diameter)) => {
    Section { height, bottom_diameter, top_diameter }
  })

  tube = Tube { shape: Shape.new(sections + [cylinder(9_000, 100)]), floor: 0 }
  for level in 0..tube.shape.depth by level_step {
    low = F64(tube.shape.volume_at(level))
    high = low * 1.000_001 + 2.0
    expect Well { tube, contents: Contents { nanoliters: low } }.surface() <= F64(level)
    expect Well { tube, contents: Contents { nanoliters: high } }.surface() >= F64(level)
  }
}

test "a volume's level is the highest step that it fills" (diameter: Span, percent: u8) {
  shape = Shape.conical(diameter, 10_000, 10_000)
  volume = shape.capacity() * percent / 100
  level = shape.level_of(volume)
  expect shape.volume_at(level) <= volume
  expect level == shape.depth or shape.volume_at(level + level_step) > volume
}

test "the largest shape doesn't overflow" {
  expect is_near(Shape.flat(1_000_000, 1_000_000).capacity(), pi / 4.0 * 1.0e12, 0.000_001)
}

test "a shape that no tip could work in is refused" {
  expect Shape.new([]) fails :holds_nothing
  expect Shape.flat(5_000, 0) fails :holds_nothing
  expect Shape.flat(0, 5_000) fails :closed_section(0)
  expect Shape.conical(5_000, 600_000, 400_001) fails :too_tall

  pinched = Section { height: 1_000, bottom_diameter: 0, top_diameter: 5_000 }
  expect Shape.new([cylinder(5_000, 1_000), pinched]) fails :closed_section(1)
}

test "a tube has a waist only if it's somewhere narrower than it is lower down" {
  usual = [Shape.flat(6_500, 900), Shape.conical(9_000, 900, 900), Shape.round(7_001, 900)]
  expect not usual.any(shape => shape.has_waist())
  expect not Shape.new([cylinder(2_000, 900), cylinder(9_000, 900)]).has_waist()
  expect Shape.new([cylinder(9_000, 900), cylinder(8_999, 900)]).has_waist()
  expect Shape.new([Section { height: 900, bottom_diameter: 9_000, top_diameter: 8_999 }])
    .has_waist()
}
