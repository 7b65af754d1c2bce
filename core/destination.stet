// Searches a tube that's about to be filled, and says whether it has room. The probe finds its
// surface, but can't see oil, so a search that finds nothing goes on to feel for that by pressure.

import ../hardware { Head, Stall }
import ./deck { Tube }
import ./envelope { Liquid }
import ./fault { Cause }
import ./moves { drain }
import ./shape { level_step }
import ./streak { Streak }
import ./surface { Zero, descend, overshoot }
import ./units { Nanoliters }

// The fewest microns that a dispense leaves under the rim. Doubt about the level adds up to 100.
const headroom = 150

// Given time, 8 mm of oil raises a tip's pressure by over 50 pascals, if it has no drop to lose.
const oil_pascals = 45

// A tube that has just been searched. `in_open` is what the sensors read above it, with the tip
// already full, and `contact` is the height at which the probe got wet.
pub type Destination {
  pub readonly tube: read Tube,
  pub readonly in_open: Zero,
  pub readonly contact: Size?,
}

// Searches the tube that the tip is over, from its rim down, and leaves the tip where that ends.
pub fn search(tube: Tube, liquid: Liquid) -> Destination fails Cause | Stall {
  claim before descend(searched, _, start) {
    identical(searched, tube) and start == tube.floor + tube.shape.depth
  }

  // The probe keeps its first zero, since at the rim it could be wet.
  claim before descend(_, zero, _) {
    Zero.measure called
      and Zero.measure.calls[0].result is some(first)
      and zero.capacitance == first.capacitance
  }

  claim if succeeds {
    identical(result.tube, tube) and last descend returned contact and contact == result.contact
  }

  claim if succeeds and result.contact is none { descend never returned some(_) }
  claim if fails Cause(cause) { cause == :surface_unconfirmed }

  // Any liquid that can be learned gets seven eighths of the way to rest in this time.
  patience = liquid.settle_ticks / 2
  in_open = Zero.measure()
  contact = descend(tube, in_open, tube.rim())
  if contact is not none or not feels_oil(in_open, patience) {
    return Destination { tube, in_open, contact }
  }

  // Oil feels up to 2 mm deeper to a tip that held less than it could. This one no longer does, so
  // a second try tells shallow oil from deep.
  drain(tube, liquid)
  full = Zero { ..in_open, pressure: Zero.measure().pressure }
  again = descend(tube, full, tube.rim())
  if feels_oil(full, patience) { fail Cause.surface_unconfirmed }
  Destination { tube, in_open, contact: again }
}

// Waits where a descent ended, and says whether the pressure shows that the tip is deep in oil. Oil
// has to push its way in past the tip's own liquid, so with a thick one it lags far behind.
fn feels_oil(zero: Zero, ticks: Size) -> Bool {
  var sunk = Streak.new()
  for _ in 0..ticks {
    if sunk.confirms(zero.suction(Head.sample()) <= -oil_pascals) { return true }
  }

  false
}

// How far above the floor the search ended.
pub fn Destination.level(self) -> Int { (@contact else @tube.lowest()) - @tube.floor }

// Whether the probe got wet. In shallow liquid, the search gets as low as it may go before it has
// believed the probe, so this also takes what the sensors read at its end.
pub fn Destination.found_anything(self, at_end: Zero) -> Bool {
  @contact is not none or @in_open.is_wet(at_end.as_reading())
}

pub fn Destination.check_room(self, volume: Nanoliters) fails Cause {
  shape = @tube.shape
  most = shape.volume_at(@level() + overshoot + level_step)
  if most + volume > shape.volume_at(shape.depth - headroom) { fail Cause.destination_full }
}

// If the surface is up to 0.2 mm above where the search ended, the volume leaves it 0.15 mm under
// the rim.
pub spec fn has_room(into: Destination, volume: Int) -> Bool {
  tube = into.tube
  height = into.contact else tube.lowest()
  tube.shape.volume_at(height + 200 - tube.floor) + volume
    <= tube.shape.volume_at(tube.shape.depth - 150)
}
