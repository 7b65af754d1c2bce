// What the driver needs of a pipetting head. The simulator provides it, and so can your own code.

pub module

pub type Place = waste | tube(Int)

pub type Motor = gantry | height | plunger | ejector

// A motor didn't make its move.
pub data Stall { motor: Motor }

// The pressure in the tip in pascals, and the tip's capacitance in femtofarads. Either may have any
// offset, since the driver takes its own zero above each tube.
pub data Reading { pressure: i32, capacitance: i32 }

// Each move returns when it's done. Positions are absolute, so that errors can't add up.
pub port Head {
  // Moves sideways, to above a place.
  go_to(place: Place) fails Stall

  // Puts the end of the tip this far above the deck.
  move_height(microns: Int) fails Stall

  // Puts the plunger this far back from its stop, where the tip is empty.
  move_plunger(nanoliters: Int) fails Stall

  // Drops the tip, if there is one, and whatever is in it. The head is over the waste.
  drop_tip() fails Stall

  // Fetches a clean tip, and comes back to where it was.
  fit_tip() fails Stall

  // Reads both sensors at the next tick. Ticks are a millisecond apart, and pace every stroke.
  sample() -> Reading
}
