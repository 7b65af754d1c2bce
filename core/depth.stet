// How deep under the surface the tip may go in a draw, which is checked before the draw starts.
//
// The tip follows the least that the source could hold, and the liquid lags behind the plunger. So
// the tip is deeper than it aims to be. Where a tube narrows, a few microliters stand so high that
// their pressure would make a healthy draw look like air, or hide some trouble in it.

import ./bubble { air_over_rest, depth_allowance, noise }
import ./deck { floor_clearance }
import ./envelope { Flow, Profile, band_around }
import ./fault { Cause }
import ./loss { depth_to_spare }
import ./shape { level_step }
import ./surface { Source, overshoot }
import ./units { Microns, Nanoliters, max_microns }

// How many microns under the surface the tip is kept, and the least that will do near the floor.
pub const immersion = 1_500
const least_immersion = 500

// How many microns from the usual depth a curve may be recorded at. Their pressure is learned as
// normal, so it has to be a small part of the margin that every band has.
const recording_microns = 500

// A tip can hold in the open all that it took from this many microns deeper than usual.
const holding_microns = 500

// A reading's noise, and the zero's.
const noise_with_zero = 1.5 * F64(noise)

// A moment in a draw. It's just after one of the stroke's whole steps, or else after the plunger
// has stopped, when this share of the drag is left.
type Stage = step(Size) | settling(F64)

// As the drag dies away, the liquid catches up and the tip gets shallower, but the band narrows
// too. So the worst moment can be at the stop, at rest or in between. Drag falls by a steady ratio,
// so each quartering takes as long as the last, and after two there's little left to change.
const settling_stages: List<Stage> = [
  :settling(1.0),
  :settling(0.25),
  :settling(0.0625),
  :settling(0.0),
]

// What to allow for at one stage: the most liquid that the stretched air has left in the source,
// and how much deeper than usual the tip may then be.
data Leeway { shortfall: Nanoliters, depth: Microns }

// No more can be short than has been drawn, and each pascal is a hundred microns of water.
fn Leeway.new(shortfall: F64, drawn: Nanoliters, pascals: F64) -> Leeway {
  Leeway {
    shortfall: shortfall.to_int_clamped(0, drawn),
    depth: (100.0 * pascals).to_int_clamped(0, max_microns),
  }
}

// Fails unless the source holds enough for a draw that the profile will judge.
pub fn check_draw(source: Source, profile: Profile) fails Cause {
  flow = profile.liquid.flow
  check(source, profile.volume, flow, least_immersion, stage => draw_leeway(profile, stage))
}

// Fails unless the source holds enough for a draw whose curve will be learned.
pub fn check_recording(source: Source, volume: Nanoliters, flow: Flow) fails Cause {
  check(source, volume, flow, immersion - recording_microns, recording_leeway)
}

// Whether the tip could come to rest so deep that it has taken more than it can hold in the open.
// One bad stage is enough to fail a draw, so `check` asks about any. But the tip only keeps what it
// has once the liquid has caught up, so here it has to be too deep at all of them.
pub fn may_leave_drop(source: Source, profile: Profile) -> Bool {
  settling_stages.all(stage => {
    leeway = Leeway { ..draw_leeway(profile, stage), depth: holding_microns }
    is_too_deep(source, profile.volume, leeway)
  })
}

// Fails unless the tip stays at least `least_depth` under the surface, and within every leeway.
fn check(
  source: Source,
  volume: Nanoliters,
  flow: Flow,
  least_depth: Microns,
  leeway_at: fn(Stage) -> Leeway,
) fails Cause {
  shape = source.tube.shape
  if source.least_volume() - volume < shape.volume_at(floor_clearance + least_depth)
      or settling_stages.any(stage => is_too_deep(source, volume, leeway_at(stage))) {
    fail Cause.not_enough_liquid
  }

  // In most tubes the tip is deepest near the end of a draw. But it goes down a waist ahead of the
  // liquid, and can be back at its usual depth by the end. So there, each step is checked.
  if not shape.has_waist() { return }
  for tick in 0..volume / flow {
    if is_too_deep(source, (tick + 1) * flow, leeway_at(:step(tick))) {
      fail Cause.not_enough_liquid
    }
  }
}

// Whether the tip could be deeper than a leeway allows, once the plunger has drawn a volume.
fn is_too_deep(source: Source, drawn: Nanoliters, leeway: Leeway) -> Bool {
  shape = source.tube.shape
  level = source.surface - source.tube.floor
  most_left = shape.volume_at(level + overshoot + level_step - 1) - drawn
  followed = max(shape.level_of(source.least_volume() - drawn), floor_clearance + immersion)
  shape.level_of(most_left + leeway.shortfall) - followed > leeway.depth
}

// How far the liquid lags isn't known until it's learned. A microliter rules out a waist that's
// under about 2 mm wide, where the lag would change the suction by more than any band has to allow.
fn recording_leeway(stage: Stage) -> Leeway {
  Leeway { shortfall: if stage is :step(_) { 1_000 } else { 0 }, depth: recording_microns }
}

// The tip may be as much deeper as leaves a healthy draw inside its band, and clear of any sign of
// a bubble.
fn draw_leeway(profile: Profile, stage: Stage) -> Leeway {
  require if stage is :step(tick) { tick < profile.volume / profile.liquid.flow }

  match stage {
    :step(tick) => step_leeway(profile, tick)
    :settling(share) => settling_leeway(profile, share)
  }
}

fn step_leeway(profile: Profile, tick: Size) -> Leeway {
  require tick < profile.volume / profile.liquid.flow

  // What was learned is never under the middle of its band.
  band = profile.band_at(tick)
  lowest = max(band.low, profile.signs.air_levels[tick] else band.low)
  pascals = F64((band.low + band.high) / 2 - lowest) - noise_with_zero
  Leeway.new(profile.above.compliance * F64(band.high), (tick + 1) * profile.liquid.flow, pascals)
}

fn settling_leeway(profile: Profile, share: F64) -> Leeway {
  rest = profile.below.rest
  drag = profile.above.drag
  suction = (F64(rest) + share * drag).to_int_clamped(0, 1 << 32)
  in_band = F64(suction - band_around(suction, profile.liquid.tolerance).low)
  in_watch = max(drag - F64(air_over_rest), F64(depth_allowance))

  // At rest, the depth also mustn't let late trouble hide.
  var pascals = min(in_band, in_watch) - noise_with_zero
  if share == 0.0 {
    spare = depth_to_spare(profile.liquid, profile.volume, profile.below, profile.above)
    pascals = min(pascals, spare)
  }

  // The suction takes a while to answer to the depth, so it's an earlier shortfall that counts. The
  // square root is the share that was left halfway between the stop and now.
  stretch = F64(rest) + share.sqrt() * drag
  Leeway.new(profile.above.compliance * stretch, profile.volume, pascals)
}
