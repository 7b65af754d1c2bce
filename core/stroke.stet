// Strokes of the plunger, with the tip following the level and the sensors read at every tick.

import ../hardware { Head, Stall }
import ./deck { Tube, floor_clearance }
import ./envelope { Liquid }
import ./fault { Cause }
import ./plunger { Plunger }
import ./surface { Zero, debounce_ticks }
import ./units { Nanoliters, Suction }

// How many microns under the surface the tip is kept, and the least that will do near the floor.
const immersion = 1_500
const least_immersion = 500

// The tube that the tip is in, the height of its surface, and the sensors' zero above it.
pub data Source { tube: read Tube, surface: Int, zero: Zero }

// Draws a volume, and shows `watch` the suction at each tick. It stops at once if that fails.
pub fn aspirate(
  edit plunger: Plunger,
  source: Source,
  liquid: Liquid,
  volume: Nanoliters,
  watch: fn(Size, Suction) fails Cause,
) fails Cause | Stall {
  require plunger.ledger.held == 0, volume <= plunger.room()

  shape = source.tube.shape
  available = shape.volume_at(source.surface - source.tube.floor)
  if available - volume < shape.volume_at(floor_clearance + least_immersion) {
    fail Cause.not_enough_liquid
  }

  var dry_ticks = 0
  for tick in 0..liquid.ticks_to_move(volume) {
    if plunger.ledger.held < volume {
      held = min(plunger.ledger.held + liquid.flow, volume)
      follow_level(source.tube, available - held, immersion)
      plunger.draw_to(held)
    }

    reading = Head.sample()
    dry_ticks = if source.zero.is_wet(reading) { 0 } else { dry_ticks + 1 }
    if dry_ticks == debounce_ticks { fail Cause.air }
    watch(tick, source.zero.suction(reading))
  }
}

// Puts the tip `depth` microns under the level of a volume, or as near to that as the floor allows.
fn follow_level(tube: Tube, volume: Int, depth: Int) fails Stall {
  Head.move_height(max(tube.floor + tube.shape.level_of(volume) - depth, tube.lowest()))
}
