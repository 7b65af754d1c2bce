// The three strokes that push liquid out of the tip, into a tube that has just been searched. Each
// checks for room, pushes out at the surface, and then makes sure that the liquid has left.
//
//                      pushes out    judges the pressure by          watches it    makes sure by
//   dispense           all of it     the room's                      to the end    a blow-out
//   dispense_portion   one portion   the tip's own, at the surface   in the steps  the pressure
//   give_back          all of it     the tip's own, in the open      in the steps  a blow-out

import ../hardware { Head, Stall }
import ./bubble { noise }
import ./deck { Tube }
import ./destination { Destination, has_room }
import ./envelope { Liquid, Profile }
import ./fault { Cause }
import ./moves { drain, follow_level, lift_to_rim }
import ./plunger { Plunger }
import ./streak { Streak, debounce_ticks }
import ./surface { Zero, back_pressure_pascals }
import ./units { Nanoliters }

// Liquid that doesn't leave when the plunger pushes it raises the tip's pressure by this much.
const pascals_per_microliter = 400

// Empties the tip. `in_room` is the zero from before the draw, since a tip with liquid in it
// doesn't feel the room's pressure.
pub fn dispense(edit plunger: Plunger, into: Destination, profile: Profile, in_room: Zero)
    fails Cause | Stall {
  require plunger.ledger.held == profile.volume
  claim if succeeds { plunger.ledger.held == 0 }
  claim if fails Cause(cause) { cause is :blocked_tip | :destination_full }
  claim plunger.ledger.drawn == old plunger.ledger.drawn
  claim plunger.ledger.discarded == old plunger.ledger.discarded

  // Nothing is dispensed unless it fits, and that's the only reason for calling the tube full.
  claim before Head.move_plunger(_) { has_room(into, profile.volume) }
  claim if fails Cause.destination_full { not has_room(into, profile.volume) }

  into.check_room(profile.volume)

  blockage = Blockage { profile, zero: in_room, watches_settling: true }
  push_out(edit plunger, into, profile.volume, blockage, Plunger.dispense_to)
  blow_out(plunger, into.tube, in_room, profile.liquid)
}

// Dispenses the profile's volume, and keeps the rest of what's in the tip. Returns whether the
// probe found anything in the tube.
pub fn dispense_portion(edit plunger: Plunger, into: Destination, profile: Profile) -> Bool
    fails Cause | Stall {
  require profile.volume <= plunger.ledger.held
  claim plunger.ledger.drawn == old plunger.ledger.drawn
  claim plunger.ledger.discarded == old plunger.ledger.discarded
  claim plunger.ledger.returned == old plunger.ledger.returned

  spec kept = old plunger.ledger.held - profile.volume
  claim kept <= plunger.ledger.held <= old plunger.ledger.held
  claim if succeeds { plunger.ledger.held == kept }
  claim if fails Cause(cause) {
    cause == :blocked_tip or (cause == :destination_full and plunger.ledger == old plunger.ledger)
  }

  claim before Head.move_plunger(_) { has_room(into, profile.volume) }
  claim if fails Cause.destination_full { not has_room(into, profile.volume) }

  // If the probe got wet, in the search or at its end, the caller is told.
  claim if succeeds and not result { into.contact is none and last Zero.is_wet returned false }

  into.check_room(profile.volume)

  // What's kept hangs in the tip, and its suction could hide a small portion's blockage. So each
  // pressure is judged against the tip's own, and not the room's. The steps repeat the start of the
  // draw, but a thick sample can have passed that and still settle too late for these bands.
  at_surface = Zero.measure()
  blockage = Blockage { profile, zero: at_surface, watches_settling: false }
  push_out(edit plunger, into, profile.volume, blockage, Plunger.dispense_to)

  // There's no blow-out to show that the tip is clear, but what didn't leave still presses on it.
  drain(into.tube, profile.liquid)
  rise = Int(Zero.measure().pressure) - into.in_open.pressure
  if rise >= blocked_rise(profile) { fail Cause.blocked_tip }

  into.found_anything(at_surface)
}

// Empties the tip into its source. `drawn` is the profile that filled it. A leftover of any size is
// judged by that, since a short stroke is the start of a longer one.
pub fn give_back(edit plunger: Plunger, into: Destination, drawn: Profile, in_room: Zero)
    fails Cause | Stall {
  require plunger.ledger.held <= drawn.volume

  // What leaves the tip is recorded as returned, and as nothing else.
  spec was = old plunger.ledger
  claim plunger.ledger.dispensed == was.dispensed and plunger.ledger.discarded == was.discarded
  claim plunger.ledger.held <= was.held
  claim plunger.ledger.returned - was.returned == was.held - plunger.ledger.held
  claim if succeeds { plunger.ledger.held == 0 }
  claim if fails Cause(cause) {
    cause == :blocked_tip or (cause == :destination_full and plunger.ledger == was)
  }

  claim before Head.move_plunger(_) { has_room(into, was.held) }
  claim if fails Cause.destination_full { not has_room(into, was.held) }

  leftover = plunger.ledger.held
  into.check_room(leftover)

  // If the draw came up short, it's air that's left to leave after the steps, which can take more
  // pressure than liquid. The blow-out shows a late blockage.
  blockage = Blockage { profile: drawn, zero: into.in_open, watches_settling: false }
  push_out(edit plunger, into, leftover, blockage, Plunger.return_to)
  blow_out(plunger, into.tube, in_room, drawn.liquid)
}

// When a stroke counts as blocked: once its pressure, measured from `zero`, is too far over the
// suction that the profile allows a draw. That's watched in the stroke's whole steps, and in the
// time that it takes to settle only if `watches_settling` is set.
data Blockage { profile: read Profile, zero: Zero, watches_settling: Bool }

// Pushes out a volume, rising with the surface, and waits for it to settle. `step_to` makes and
// records each of the moves.
fn push_out(
  edit plunger: Plunger,
  into: Destination,
  volume: Nanoliters,
  blockage: Blockage,
  step_to: fn(edit Plunger, Nanoliters) fails Stall,
) fails Cause | Stall {
  require volume <= plunger.ledger.held, volume <= blockage.profile.volume

  liquid = blockage.profile.liquid
  ticks = liquid.ticks_to_move(volume)
  watched_ticks = if blockage.watches_settling { ticks } else { volume / liquid.flow }
  kept = plunger.ledger.held - volume
  full = into.tube.shape.volume_at(into.level()) + volume
  var blocked = Streak.new()
  for tick in 0..ticks {
    invariant plunger.ledger.held == kept + max(volume - tick * liquid.flow, 0)

    if plunger.ledger.held > kept {
      to_go = max(plunger.ledger.held - kept - liquid.flow, 0)
      follow_level(into.tube, full - to_go, 0)
      step_to(edit plunger, kept + to_go)
    }

    // Its weight now helps, so liquid needs no more pressure to leave than it needed to come in.
    excess = -blockage.zero.suction(Head.sample()) - back_pressure_pascals
    is_high = tick < watched_ticks and excess > blockage.profile.band_at(tick).high
    if blocked.confirms(is_high) { fail Cause.blocked_tip }
  }
}

// Pushes the air gap out after the liquid. If the pressure falls again, the tip really is empty.
fn blow_out(plunger: Plunger, tube: Tube, zero: Zero, liquid: Liquid) fails Cause | Stall {
  require plunger.ledger.held == 0

  lift_to_rim(tube)
  plunger.set_air(0)

  var clear = Streak.new()
  for _ in 0..liquid.settle_ticks + debounce_ticks {
    if clear.confirms(not zero.has_back_pressure(Head.sample())) { return }
  }

  fail Cause.blocked_tip
}

// The rise in pascals that fails a portion: what could leave it short by 100 nL plus 4%, or else
// what would fail a transfer. A healthy portion gains some too, as the tip's column gets lighter,
// but at most 37 of the 52 that the smallest is allowed.
fn blocked_rise(profile: Profile) -> Int {
  spoiled = (100 + profile.volume / 25) * pascals_per_microliter / 1_000 - noise
  at_rest = profile.band_at(profile.liquid.ticks_to_move(profile.volume) - 1)
  min(spoiled, at_rest.high + back_pressure_pascals)
}
