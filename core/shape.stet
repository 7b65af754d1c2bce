// The inside of a tube, and how its level and its volume relate.

import ./units { Microns }

// A stretch of a tube with straight walls: a cylinder, or a cone with or without its point.
pub data Section { height: Microns, bottom_diameter: Microns, top_diameter: Microns }

pub type ShapeError = holds_nothing | closed_section(Int) | too_tall

// Levels are worked out to this many microns.
pub const level_step = 50

// A cylinder holds a nanoliter when its height times its diameter squared is this: 10^6 * 4 / pi.
const cylinder_per_nanoliter = 1_273_240.0

const sections_in_a_bowl = 16

// No tube is larger than a cubic meter.
const max_volume = 1_000_000_000_000

type Volume = Int where 0 <= it <= max_volume

pub type Shape {
  pub readonly sections: List<Section>,
  pub readonly depth: Microns,

  // The volume up to each level step above the floor, so that a stroke needs no cube roots. The
  // wells of a plate all share one table.
  volumes: Frozen<List<Volume>>,
}
  claim @volumes.size * level_step <= @depth

// Makes a shape from its sections, listed from the floor up.
pub fn Shape.new(sections: [Section]) -> Shape fails ShapeError {
  var volumes = List<Volume>(), bottom: Microns = 0, below = 0.0
  for index, section in sections {
    if section.top_diameter == 0 or (index > 0 and section.bottom_diameter == 0) {
      fail :closed_section(index)
    }

    top = Microns.of(bottom + section.height) else fail :too_tall

    for step in bottom / level_step..top / level_step {
      total = below + section.volume_to((step + 1) * level_step - bottom)
      volumes.push(total.to_int(0, max_volume) else panic("no tube is larger than a cubic meter"))
    }

    below += section.volume_to(section.height)
    bottom = top
  }

  if volumes.all(volume => volume == 0) { fail :holds_nothing }
  Shape { sections, depth: bottom, volumes: Frozen.of(volumes) }
}

// The nanoliters that fill a section to this far above its bottom. Nothing is rounded, since a few
// microns of a wide body would be millimeters of a narrow neck.
fn Section.volume_to(self, rise: Int) -> F64 {
  if rise == 0 { return 0.0 }

  low = F64(@bottom_diameter)
  high = low + F64(@top_diameter - @bottom_diameter) * F64(rise) / F64(@height)
  F64(rise) * (low * low + low * high + high * high) / 3.0 / cylinder_per_nanoliter
}

fn cylinder(diameter: Microns, height: Microns) -> Section {
  Section { height, bottom_diameter: diameter, top_diameter: diameter }
}

// A tube or a well with a flat floor.
pub fn Shape.flat(diameter: Microns, depth: Microns) -> Shape fails ShapeError {
  Shape.new([cylinder(diameter, depth)])
}

// A cone that stands on its point, with a straight wall above it.
pub fn Shape.conical(diameter: Microns, cone: Microns, wall: Microns) -> Shape fails ShapeError {
  point = Section { height: cone, bottom_diameter: 0, top_diameter: diameter }
  Shape.new([point, cylinder(diameter, wall)])
}

// Half a sphere, with a straight wall above it.
pub fn Shape.round(diameter: Microns, wall: Microns) -> Shape fails ShapeError {
  bowl = List.filled_by(sections_in_a_bowl, index => {
    low = diameter / 2 * index / sections_in_a_bowl
    high = diameter / 2 * (index + 1) / sections_in_a_bowl
    Section {
      height: high - low,
      bottom_diameter: sphere_width(diameter, low),
      top_diameter: sphere_width(diameter, high),
    }
  })

  Shape.new(bowl + [cylinder(diameter, wall)])
}

fn sphere_width(diameter: Microns, rise: Microns) -> Microns {
  require rise <= diameter

  (4 * rise * (diameter - rise)).isqrt()
}

// Whether the tube is anywhere narrower than it is lower down, as at a waist or a neck.
pub fn Shape.has_waist(self) -> Bool {
  var widest = 0
  for section in @sections {
    if not (widest <= section.bottom_diameter <= section.top_diameter) { return true }
    widest = section.top_diameter
  }

  false
}

// The nanoliters that fill the tube to a level above its floor, which is rounded down to a step.
// A level over the rim gives the whole tube's volume.
pub fn Shape.volume_at(self, level: Int) -> Volume {
  steps = min(level / level_step, @volumes.size)
  if steps <= 0 { 0 } else { @volumes[steps - 1] }
}

// The nanoliters that fill the tube to its rim.
pub fn Shape.capacity(self) -> Int { @volume_at(@depth) }

// How far above the floor a volume reaches, rounded down to a step.
pub fn Shape.level_of(self, volume: Int) -> Microns {
  @volumes.partition_point(below => below <= volume) * level_step
}
