// The inside of a tube, and how its level and its volume relate.

import ./units { Microns, max_microns }

// A stretch of a tube with straight walls: a cylinder, or a cone with or without its point.
pub data Section { height: Microns, bottom_diameter: Microns, top_diameter: Microns }

pub type ShapeError = holds_nothing | closed_section(Int) | too_tall

// Levels are worked out to this many microns.
pub const level_step = 50

// A cylinder holds a nanoliter when its height times its diameter squared is this: 10^6 * 4 / pi.
const cylinder_per_nanoliter = 1_273_240

const sections_in_a_bowl = 16

// No tube is larger than a cubic meter.
type Volume = Int where 0 <= it <= 1_000_000_000_000

pub type Shape {
  pub readonly sections: List<Section>,
  pub readonly depth: Microns,

  // The volume up to each level step above the floor, so that a stroke needs no cube roots. The
  // wells of a plate all share one table.
  volumes: Frozen<List<Volume>>,
}
  claim @volumes.size * level_step <= @depth

// Makes a shape from its sections, listed from the floor up.
pub fn Shape.new(sections: [Section]) -> Shape fails ShapeError {
  var volumes = List<Volume>(), bottom: Microns = 0, total = 0
  for index, section in sections {
    if section.top_diameter == 0 or (index > 0 and section.bottom_diameter == 0) {
      fail :closed_section(index)
    }

    top = Microns.of(bottom + section.height) else fail :too_tall

    // Each step counts as a cylinder that's as wide as the tube is halfway up it.
    for step in steps_centered_below(bottom)..steps_centered_below(top) {
      invariant 0 <= total <= step * level_step * max_microns * max_microns

      diameter = section.diameter_at(step * level_step + level_step / 2 - bottom)
      total += diameter * diameter * level_step
      volumes.push(total / cylinder_per_nanoliter)
    }

    bottom = top
  }

  volumes.truncate(bottom / level_step)
  if volumes.all(volume => volume == 0) { fail :holds_nothing }
  Shape { sections, depth: bottom, volumes: Frozen.of(volumes) }
}

fn steps_centered_below(level: Microns) -> Int { (level + level_step / 2 - 1) / level_step }

fn Section.diameter_at(self, rise: Microns) -> Microns {
  require rise < @height

  @bottom_diameter + (@top_diameter - @bottom_diameter) * rise / @height
}

fn cylinder(diameter: Microns, height: Microns) -> Section {
  Section { height, bottom_diameter: diameter, top_diameter: diameter }
}

// A tube or a well with a flat floor.
pub fn Shape.flat(diameter: Microns, depth: Microns) -> Shape fails ShapeError {
  Shape.new([cylinder(diameter, depth)])
}

// A cone that stands on its point, with a straight wall above it.
pub fn Shape.conical(diameter: Microns, cone: Microns, wall: Microns) -> Shape fails ShapeError {
  point = Section { height: cone, bottom_diameter: 0, top_diameter: diameter }
  Shape.new([point, cylinder(diameter, wall)])
}

// Half a sphere, with a straight wall above it.
pub fn Shape.round(diameter: Microns, wall: Microns) -> Shape fails ShapeError {
  bowl = List.filled_by(sections_in_a_bowl, index => {
    low = diameter / 2 * index / sections_in_a_bowl
    high = diameter / 2 * (index + 1) / sections_in_a_bowl
    Section {
      height: high - low,
      bottom_diameter: sphere_width(diameter, low),
      top_diameter: sphere_width(diameter, high),
    }
  })

  Shape.new(bowl + [cylinder(diameter, wall)])
}

fn sphere_width(diameter: Microns, rise: Microns) -> Microns {
  require rise <= diameter

  (4 * rise * (diameter - rise)).isqrt()
}

// The nanoliters that fill the tube to a level above its floor, which is rounded down to a step.
// A level over the rim gives the whole tube's volume.
pub fn Shape.volume_at(self, level: Int) -> Volume {
  steps = min(level / level_step, @volumes.size)
  if steps <= 0 { 0 } else { @volumes[steps - 1] }
}

// The nanoliters that fill the tube to its rim.
pub fn Shape.capacity(self) -> Int { @volume_at(@depth) }

// How far above the floor a volume reaches, rounded down to a step.
pub fn Shape.level_of(self, volume: Int) -> Microns {
  @volumes.partition_point(below => below <= volume) * level_step
}
