// Moves of the tip, up and down the tube that it's in.

import ../hardware { Head, Stall }
import ./deck { Tube }
import ./envelope { Liquid }
import ./units { Microns }

// Puts the tip `depth` microns under the level of a volume, or as near to that as the floor allows.
pub fn follow_level(tube: Tube, volume: Int, depth: Microns) fails Stall {
  Head.move_height(max(tube.floor + tube.shape.level_of(volume) - depth, tube.lowest()))
}

pub fn lift_to_rim(tube: Tube) fails Stall { Head.move_height(max(tube.rim(), tube.lowest())) }

// Lifts the tip to the rim, and lets any drop that it can't hold in the open fall into this tube.
pub fn drain(tube: Tube, liquid: Liquid) fails Stall {
  lift_to_rim(tube)
  for _ in 0..liquid.settle_ticks { _ = Head.sample() }
}
