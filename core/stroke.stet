// Strokes of the plunger, with the tip following the level and the sensors read at every tick.

import ../hardware { Head, Stall }
import ./bubble { Watch, noise }
import ./deck { Tube }
import ./depth { immersion }
import ./destination { find_room, fits, has_room, search }
import ./envelope { Flow, Liquid, Profile }
import ./fault { Cause }
import ./monitor { Diagnosis, Monitor }
import ./moves { drain, follow_level, lift_to_rim }
import ./plunger { Plunger }
import ./streak { Streak, debounce_ticks }
import ./surface { Source, Zero, back_pressure_pascals, descend }
import ./units { Nanoliters, Suction }

// Liquid that doesn't leave when the plunger pushes it raises the tip's pressure by this much.
const pascals_per_microliter = 400

// A draw that's under way. `available` is what the source held when it began.
type Intake { source: Source, flow: Flow, volume: Nanoliters, available: Size, dry: Streak }

fn Intake.new(source: Source, flow: Flow, volume: Nanoliters) -> Intake {
  Intake { source, flow, volume, available: source.least_volume(), dry: Streak.new() }
}

// Takes the next step, if there's any left to draw, and returns the tick's suction.
fn Intake.tick(edit self, edit plunger: Plunger) -> Suction fails Cause | Stall {
  require @volume <= plunger.room()

  if plunger.ledger.held < @volume {
    held = min(plunger.ledger.held + @flow, @volume)
    follow_level(@source.tube, @available - held, immersion)
    plunger.draw_to(held)
  }

  reading = Head.sample()
  if @dry.confirms(not @source.zero.is_wet(reading)) { fail Cause.air }
  @source.zero.suction(reading)
}

// Draws a volume with no envelope to judge it by, and returns the suction at each tick.
pub fn record(
  edit plunger: Plunger,
  source: Source,
  liquid: Liquid,
  volume: Nanoliters,
) -> List<Suction> fails Cause | Stall {
  require plunger.ledger.held == 0, volume <= plunger.room()
  claim if succeeds { plunger.ledger.held == volume }
  claim plunger.ledger.dispensed == old plunger.ledger.dispensed
  claim plunger.ledger.discarded == old plunger.ledger.discarded
  claim before Head.move_plunger(position) {
    position == old plunger.air_gap + next_held(liquid, volume)
  }

  depth.check_recording(source, volume, liquid.flow)

  var intake = Intake.new(source, liquid.flow, volume)
  var curve = List<Suction>()
  for tick in 0..liquid.ticks_to_move(volume) {
    invariant plunger.ledger.held == min(tick * liquid.flow, volume)

    curve.push(intake.tick(edit plunger))
  }

  curve
}

// Draws the profile's volume, unless the pressure leaves the profile's bands or shows a bubble.
pub fn draw(edit plunger: Plunger, source: Source, profile: Profile) fails Cause | Stall {
  require plunger.ledger.held == 0, profile.volume <= plunger.room()
  claim if succeeds { plunger.ledger.held == profile.volume }
  claim plunger.ledger.dispensed == old plunger.ledger.dispensed
  claim plunger.ledger.discarded == old plunger.ledger.discarded
  claim plunger.ledger.returned == old plunger.ledger.returned
  claim before Head.move_plunger(position) {
    position == old plunger.air_gap + next_held(profile.liquid, profile.volume)
  }

  // A draw passes only if the monitor saw every tick and found nothing.
  claim if succeeds {
    Monitor.observe.calls.size == profile.liquid.ticks_to_move(profile.volume)
  }

  claim if succeeds {
    Monitor.observe never returned some(_) and Monitor.finish returned none
  }

  // The same goes for the watch for bubbles.
  claim if succeeds {
    Watch.observe.calls.size == profile.liquid.ticks_to_move(profile.volume)
      and Watch.observe never returned some(_)
  }

  claim before Head.move_plunger(_) { Monitor.observe never returned some(_) }

  // Each tick takes one reading. The monitor gets it with that tick's band, and the watch gets it
  // with that tick's number.
  claim before Monitor.observe(_, suction, band) {
    tick = Monitor.observe.calls.size
    is_reading_of(tick, source.zero, suction)
      and tick < profile.liquid.ticks_to_move(profile.volume)
      and band == profile.band_at(tick)
  }

  claim before Watch.observe(_, tick, suction) {
    tick == Watch.observe.calls.size and is_reading_of(tick, source.zero, suction)
  }

  // The plunger takes at most 12 more steps once the watch has found a bubble.
  claim before Head.move_plunger(_) {
    every Watch.observe(_, tick, _) returned dip {
      dip is none or Head.sample.calls.size <= tick + 12
    }
  }

  // The same goes for the third reading in a row that's outside its band, and the draw then fails.
  claim before Head.move_plunger(_) {
    every tick in 2..Head.sample.calls.size - 12 { not is_third_stray(source.zero, profile, tick) }
  }

  claim if succeeds {
    every tick in 2..Head.sample.calls.size { not is_third_stray(source.zero, profile, tick) }
  }

  // Once it has begun, only a stall or something that the sensors showed can fail it.
  claim if fails Cause(_) {
    Head.sample never called
      or has_shown_trouble(source.zero, profile)
      or (last Head.sample returned reading and not source.zero.is_wet(reading))
  }

  depth.check_draw(source, profile)

  var intake = Intake.new(source, profile.liquid.flow, profile.volume)
  var monitor = Monitor.new(), bubbles = profile.watch()
  for tick in 0..profile.liquid.ticks_to_move(profile.volume) {
    invariant plunger.ledger.held == min(tick * profile.liquid.flow, profile.volume)
    invariant Head.sample.calls.size == tick
    invariant monitor.finish() is none or has_shown_trouble(source.zero, profile)
    invariant every Watch.observe(_, earlier, _) returned dip {
      dip is none or monitor.is_due_within(earlier + 13 - tick)
    }

    invariant every earlier in 2..tick {
      if is_third_stray(source.zero, profile, earlier) {
        monitor.is_due_within(earlier + 13 - tick)
      }
    }

    invariant if strays(source.zero, profile, tick - 1) {
      monitor.has_counted(if strays(source.zero, profile, tick - 2) { 2 } else { 1 })
    }

    suction = intake.tick(edit plunger)
    if monitor.observe(suction, profile.band_at(tick)) is some(found) { fail cause_of(found) }
    if bubbles.observe(tick, suction) is some(dip) { monitor.report_bubble(dip) }
  }

  if monitor.finish() is some(found) { fail cause_of(found) }
}

// The plunger takes one step for each reading, which is what keeps it in time with the bands.
spec fn next_held(liquid: Liquid, volume: Int) -> Int {
  min((Head.sample.calls.size + 1) * liquid.flow, volume)
}

// The latest reading is this tick's, and its pressure is this far below the zero.
spec fn is_reading_of(tick: Int, zero: Zero, suction: Int) -> Bool {
  Head.sample.calls.size == tick + 1
    and last Head.sample returned reading
    and suction == zero.pressure - reading.pressure
}

// The reading that was taken at this tick is outside the tick's band.
spec fn strays(zero: Zero, profile: Profile, tick: Int) -> Bool {
  0 <= tick < min(Head.sample.calls.size, profile.liquid.ticks_to_move(profile.volume))
    and Head.sample.calls[tick].result is some(reading)
    and not (profile.band_at(tick).low
      <= zero.pressure - reading.pressure
      <= profile.band_at(tick).high)
}

spec fn is_third_stray(zero: Zero, profile: Profile, tick: Int) -> Bool {
  strays(zero, profile, tick - 2)
    and strays(zero, profile, tick - 1)
    and strays(zero, profile, tick)
}

spec fn has_shown_trouble(zero: Zero, profile: Profile) -> Bool {
  Watch.observe returned some(_)
    or any tick in 0..Head.sample.calls.size { strays(zero, profile, tick) }
}

table cause_of(diagnosis: Diagnosis) -> Cause {
  :clot => :clot
  :foam => :foam
  :air  => :air
}

// Empties the tip into the tube below it, at the surface and rising with it. `room_pressure` comes
// from the source, since a tip with liquid in it doesn't feel the room's.
pub fn dispense(edit plunger: Plunger, tube: Tube, profile: Profile, room_pressure: i32)
    fails Cause | Stall {
  require plunger.ledger.held == profile.volume
  claim if succeeds { plunger.ledger.held == 0 }
  claim if fails Cause(cause) {
    cause is :blocked_tip | :destination_full | :surface_unconfirmed
  }

  claim plunger.ledger.drawn == old plunger.ledger.drawn
  claim plunger.ledger.discarded == old plunger.ledger.discarded

  // Nothing is dispensed until the probe has searched down from the rim, and the volume has been
  // found to fit. That's also the only reason for calling the tube full.
  claim before descend(searched, _, start) {
    identical(searched, tube) and start == tube.floor + tube.shape.depth
  }

  claim before Head.move_plunger(_) {
    last descend returned contact and has_room(tube, contact else tube.lowest(), profile.volume)
  }

  claim if fails Cause.destination_full {
    last descend returned contact and not has_room(tube, contact else tube.lowest(), profile.volume)
  }

  // The descent watches for a change from the pressure that the full tip has in the open.
  in_open = Zero.measure()
  zero = Zero { ..in_open, pressure: room_pressure }
  contact = find_room(tube, in_open, profile.liquid, profile.volume)
  ticks = profile.liquid.ticks_to_move(profile.volume)
  push_out(edit plunger, tube, contact, profile.volume, profile, zero, ticks, Plunger.dispense_to)
  blow_out(plunger, tube, zero, profile.liquid)
}

// A portion is too large for a tube in which the search found nothing. The tip is where that ended.
pub type TooLarge { in_open: Zero }

// In shallow liquid, the search gets as low as it may go before it has believed the probe.
pub fn TooLarge.is_tip_dry(self) -> Bool {
  claim if result { last Zero.is_wet returned false }

  not @in_open.is_wet(Zero.measure().as_reading())
}

// Dispenses the profile's volume into the tube below, and keeps the rest of what's in the tip.
// Returns whether the probe found anything there.
pub fn dispense_portion(edit plunger: Plunger, tube: Tube, profile: Profile) -> Bool
    fails Cause | Stall | TooLarge {
  require profile.volume <= plunger.ledger.held
  claim plunger.ledger.drawn == old plunger.ledger.drawn
  claim plunger.ledger.discarded == old plunger.ledger.discarded
  claim plunger.ledger.returned == old plunger.ledger.returned

  spec kept = old plunger.ledger.held - profile.volume
  claim kept <= plunger.ledger.held <= old plunger.ledger.held
  claim if succeeds { plunger.ledger.held == kept }
  claim if fails Cause(cause) {
    cause == :blocked_tip
      or (cause is :destination_full | :surface_unconfirmed
        and plunger.ledger == old plunger.ledger)
  }

  claim if fails TooLarge(_) { plunger.ledger == old plunger.ledger }

  // The tube is searched and checked as in `dispense`, for this portion alone.
  claim before descend(searched, _, start) {
    identical(searched, tube) and start == tube.floor + tube.shape.depth
  }

  claim before Head.move_plunger(_) {
    last descend returned contact and has_room(tube, contact else tube.lowest(), profile.volume)
  }

  claim if fails Cause.destination_full {
    last descend returned contact and not has_room(tube, contact else tube.lowest(), profile.volume)
  }

  claim if fails TooLarge(_) {
    descend never returned some(_) and not has_room(tube, tube.lowest(), profile.volume)
  }

  // If the probe got wet, in the search or at its end, the caller is told.
  claim if succeeds and not result {
    descend never returned some(_) and last Zero.is_wet returned false
  }

  // What's kept hangs in the tip, and its suction could hide a small portion's blockage. So each
  // pressure is judged against the tip's own, and not the room's.
  in_open = Zero.measure()
  contact = search(tube, in_open, profile.liquid)
  if not fits(tube, contact, profile.volume) {
    if contact is none { fail TooLarge { in_open } }
    fail Cause.destination_full
  }

  at_surface = Zero.measure()

  // Only the steps are watched. They repeat the start of the draw, but a thick sample can have
  // passed that and still settle too late for this volume's bands.
  steps = profile.volume / profile.liquid.flow
  push_out(
    edit plunger,
    tube,
    contact,
    profile.volume,
    profile,
    at_surface,
    steps,
    Plunger.dispense_to,
  )

  // There's no blow-out to show that the tip is clear, but what didn't leave still presses on it.
  drain(tube, profile.liquid)
  rise = Int(Zero.measure().pressure) - in_open.pressure
  if rise >= blocked_rise(profile) { fail Cause.blocked_tip }

  // In shallow liquid, the search gets as low as it may go before it has believed the probe.
  contact is not none or in_open.is_wet(at_surface.as_reading())
}

// The rise in pascals that fails a portion: what could leave it short by 100 nL plus 4%, or else
// what would fail a transfer. A healthy portion gains some too, as the tip's column gets lighter,
// but at most 37 of the 52 that the smallest is allowed.
fn blocked_rise(profile: Profile) -> Int {
  spoiled = (100 + profile.volume / 25) * pascals_per_microliter / 1_000 - noise
  at_rest = profile.band_at(profile.liquid.ticks_to_move(profile.volume) - 1)
  min(spoiled, at_rest.high + back_pressure_pascals)
}

// Empties the tip into its source, which it's over again. `drawn` is the profile that filled it.
// A leftover of any size is judged by that, since a short stroke is the start of a longer one.
pub fn give_back(edit plunger: Plunger, source: Source, drawn: Profile) fails Cause | Stall {
  require plunger.ledger.held <= drawn.volume

  // What leaves the tip is recorded as returned, and as nothing else.
  spec was = old plunger.ledger
  claim plunger.ledger.dispensed == was.dispensed and plunger.ledger.discarded == was.discarded
  claim plunger.ledger.held <= was.held
  claim plunger.ledger.returned - was.returned == was.held - plunger.ledger.held
  claim if succeeds { plunger.ledger.held == 0 }
  claim if fails Cause(cause) {
    cause == :blocked_tip
      or (cause is :destination_full | :surface_unconfirmed and plunger.ledger == was)
  }

  // The source is searched and checked as in `dispense`.
  claim before descend(searched, _, start) {
    identical(searched, source.tube) and start == source.tube.floor + source.tube.shape.depth
  }

  claim before Head.move_plunger(_) {
    last descend returned contact
      and has_room(source.tube, contact else source.tube.lowest(), was.held)
  }

  claim if fails Cause.destination_full {
    last descend returned contact
      and not has_room(source.tube, contact else source.tube.lowest(), was.held)
  }

  leftover = plunger.ledger.held
  in_open = Zero.measure()
  contact = find_room(source.tube, in_open, drawn.liquid, leftover)

  // Only the steps are watched. If the draw came up short, it's air that's left to leave after
  // them, which can take more pressure than liquid. The blow-out shows a late blockage.
  steps = leftover / drawn.liquid.flow
  push_out(edit plunger, source.tube, contact, leftover, drawn, in_open, steps, Plunger.return_to)
  blow_out(plunger, source.tube, source.zero, drawn.liquid)
}

// Pushes out a volume, rising with the surface, and waits for it to settle. For the first
// `watched_ticks`, too much pressure stops it. `step_to` makes and records each of the moves.
fn push_out(
  edit plunger: Plunger,
  tube: Tube,
  contact: Size?,
  volume: Nanoliters,
  profile: Profile,
  zero: Zero,
  watched_ticks: Size,
  step_to: fn(edit Plunger, Nanoliters) fails Stall,
) fails Cause | Stall {
  require volume <= plunger.ledger.held, volume <= profile.volume

  kept = plunger.ledger.held - volume
  full = tube.shape.volume_at((contact else tube.lowest()) - tube.floor) + volume
  var blocked = Streak.new()
  for tick in 0..profile.liquid.ticks_to_move(volume) {
    invariant plunger.ledger.held == kept + max(volume - tick * profile.liquid.flow, 0)

    if plunger.ledger.held > kept {
      to_go = max(plunger.ledger.held - kept - profile.liquid.flow, 0)
      follow_level(tube, full - to_go, 0)
      step_to(edit plunger, kept + to_go)
    }

    // Its weight now helps, so liquid needs no more pressure to leave than it needed to come in.
    pressure = -zero.suction(Head.sample())
    is_high = tick < watched_ticks and pressure - back_pressure_pascals > profile.band_at(tick).high
    if blocked.confirms(is_high) { fail Cause.blocked_tip }
  }
}

// Pushes the air gap out after the liquid. If the pressure falls again, the tip really is empty.
fn blow_out(plunger: Plunger, tube: Tube, zero: Zero, liquid: Liquid) fails Cause | Stall {
  require plunger.ledger.held == 0

  lift_to_rim(tube)
  plunger.set_air(0)

  var clear = Streak.new()
  for _ in 0..liquid.settle_ticks + debounce_ticks {
    if clear.confirms(not zero.has_back_pressure(Head.sample())) { return }
  }

  fail Cause.blocked_tip
}
