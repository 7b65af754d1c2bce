// What a simulated tube really holds. Its geometry is worked out apart from the driver's tables, so
// that a mistake in those shows up as a tip in the wrong place.

import math { pi }
import ../core/deck { Tube }

// `viscosity` is relative to water's. The capacitance probe can't see a fluid that doesn't conduct.
pub data Fluid { viscosity: F64 = 1.0, conducts: Bool = true }

// What the end of the tip is in.
pub type Medium = air | foam | liquid | clot

// Once a tip has moved `after` nanoliters into or out of the tube, it meets this medium.
pub data Hazard { medium: Medium, after: F64 }

pub data Contents {
  nanoliters: F64 = 0.0,
  fluid: Fluid = Fluid {},

  // The microns of foam that lie on the liquid.
  foam: F64 = 0.0,
  hazard: Hazard? = none,
}

pub data Well { tube: Tube, contents: Contents = Contents {} }

// The height of the liquid's surface above the deck, in microns.
pub fn Well.surface(self) -> F64 {
  var height = F64(@tube.floor), left = @contents.nanoliters * 1.0e6
  for section in @tube.shape.sections {
    (low, high) = (F64(section.bottom_diameter) / 2.0, F64(section.top_diameter) / 2.0)
    whole = pi * F64(section.height) * (low * low + low * high + high * high) / 3.0
    if left < whole {
      return height + F64(section.height) * share_of_height(low, high, left / whole)
    }

    height += F64(section.height)
    left -= whole
  }

  height
}

// How far up a section with these radii a share of its volume reaches.
fn share_of_height(low: F64, high: F64, share: F64) -> F64 {
  if low == high { return share }
  radius = (low.powi(3) + share * (high.powi(3) - low.powi(3))).cbrt()
  (radius - low) / (high - low)
}

pub fn Well.medium_at(self, height: Int) -> Medium {
  gap = F64(height) - @surface()
  if gap < 0.0 { :liquid } else if gap < @contents.foam { :foam } else { :air }
}
