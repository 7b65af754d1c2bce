// A simulated air-displacement tip. The plunger stretches or squeezes a cushion of air, and the
// cushion's pressure drives liquid through the tip's narrow end.

import math { pi }

// The nanoliters that the cushion gives for each pascal, which suits 250 microliters of air.
const compliance = 2.5

// The pascals that drive a nanoliter of water through the tip's end in each tick.
const water_resistance = 8.0

// The pascals that it takes to blow a bubble under the surface.
const bubble_point = 300.0

const pascals_per_micron = 0.009_81

// `air` is what the cushion has gained since the plunger was at its stop. All are in nanoliters.
pub data Tip { plunger: F64 = 0.0, air: F64 = 0.0, liquid: F64 = 0.0 }

// In pascals above the room's.
pub fn Tip.pressure(self) -> F64 { (@air + @liquid - @plunger) / compliance }

// The height of the liquid in microns. The tip is a cone, 0.5 mm wide at its end.
fn Tip.column(self) -> F64 {
  slope = 0.05
  cut_off = 250.0 / slope
  (cut_off.powi(3) + 3.0e6 * @liquid / (pi * slope * slope)).cbrt() - cut_off
}

// The nanoliters that would flow in during a tick, with the tip's end `depth` microns under.
pub fn Tip.inflow(self, viscosity: F64, depth: F64) -> F64 {
  drive = (depth - @column()) * pascals_per_micron - @pressure()
  drive * compliance * (1.0 - (-1.0 / (viscosity * water_resistance * compliance)).exp())
}

// Lets air in or out through the tip's end, until the pressure is between two limits. Air can't
// leave while there's liquid below it.
fn Tip.vent(edit self, lowest: F64, highest: F64) {
  pressure = @pressure()
  if pressure < lowest { @air += (lowest - pressure) * compliance }
  if pressure > highest and @liquid == 0.0 { @air -= (pressure - highest) * compliance }
}

// In the open, only the suction that holds up the column is left.
pub fn Tip.vent_in_air(edit self) { @vent(-@column() * pascals_per_micron, 0.0) }

pub fn Tip.vent_in_liquid(edit self, depth: F64) {
  @vent(-F64.infinity(), bubble_point + depth * pascals_per_micron)
}
