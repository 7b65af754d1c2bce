// Strokes that fill the tip, which follows the level down while the sensors are read at every tick.

import ../hardware { Head, Stall }
import ./bubble { Watch }
import ./depth { immersion }
import ./envelope { Flow, Liquid, Profile }
import ./fault { Cause }
import ./monitor { Diagnosis, Monitor }
import ./moves { follow_level }
import ./plunger { Plunger }
import ./streak { Streak }
import ./surface { Source, Zero }
import ./units { Nanoliters, Suction }

// A draw that's under way. `available` is what the source held when it began.
type Intake { source: Source, flow: Flow, volume: Nanoliters, available: Size, dry: Streak }

fn Intake.new(source: Source, flow: Flow, volume: Nanoliters) -> Intake {
  Intake { source, flow, volume, available: source.least_volume(), dry: Streak.new() }
}

// Takes the next step, if there's any left to draw, and returns the tick's suction.
fn Intake.tick(edit self, edit plunger: Plunger) -> Suction fails Cause | Stall {
  require @volume <= plunger.room()

  if plunger.ledger.held < @volume {
    held = min(plunger.ledger.held + @flow, @volume)
    follow_level(@source.tube, @available - held, immersion)
    plunger.draw_to(held)
  }

  reading = Head.sample()
  if @dry.confirms(not @source.zero.is_wet(reading)) { fail Cause.air }
  @source.zero.suction(reading)
}

// Draws a volume with no envelope to judge it by, and returns the suction at each tick.
pub fn record(
  edit plunger: Plunger,
  source: Source,
  liquid: Liquid,
  volume: Nanoliters,
) -> List<Suction> fails Cause | Stall {
  require plunger.ledger.held == 0, volume <= plunger.room()
  claim if succeeds { plunger.ledger.held == volume }
  claim plunger.ledger.dispensed == old plunger.ledger.dispensed
  claim plunger.ledger.discarded == old plunger.ledger.discarded
  claim before Head.move_plunger(position) {
    position == old plunger.air_gap + next_held(liquid, volume)
  }

  depth.check_recording(source, volume, liquid.flow)

  var intake = Intake.new(source, liquid.flow, volume)
  var curve = List<Suction>()
  for tick in 0..liquid.ticks_to_move(volume) {
    invariant plunger.ledger.held == min(tick * liquid.flow, volume)

    curve.push(intake.tick(edit plunger))
  }

  curve
}

// Draws the profile's volume, unless the pressure leaves the profile's bands or shows a bubble.
pub fn draw(edit plunger: Plunger, source: Source, profile: Profile) fails Cause | Stall {
  require plunger.ledger.held == 0, profile.volume <= plunger.room()
  claim if succeeds { plunger.ledger.held == profile.volume }
  claim plunger.ledger.dispensed == old plunger.ledger.dispensed
  claim plunger.ledger.discarded == old plunger.ledger.discarded
  claim plunger.ledger.returned == old plunger.ledger.returned
  claim before Head.move_plunger(position) {
    position == old plunger.air_gap + next_held(profile.liquid, profile.volume)
  }

  // A draw passes only if the monitor saw every tick and found nothing.
  claim if succeeds {
    Monitor.observe.calls.size == profile.liquid.ticks_to_move(profile.volume)
  }

  claim if succeeds {
    Monitor.observe never returned some(_) and Monitor.finish returned none
  }

  // The same goes for the watch for bubbles.
  claim if succeeds {
    Watch.observe.calls.size == profile.liquid.ticks_to_move(profile.volume)
      and Watch.observe never returned some(_)
  }

  claim before Head.move_plunger(_) { Monitor.observe never returned some(_) }

  // Each tick takes one reading. The monitor gets it with that tick's band, and the watch gets it
  // with that tick's number.
  claim before Monitor.observe(_, suction, band) {
    tick = Monitor.observe.calls.size
    is_reading_of(tick, source.zero, suction)
      and tick < profile.liquid.ticks_to_move(profile.volume)
      and band == profile.band_at(tick)
  }

  claim before Watch.observe(_, tick, suction) {
    tick == Watch.observe.calls.size and is_reading_of(tick, source.zero, suction)
  }

  // The plunger takes at most 12 more steps once the watch has found a bubble.
  claim before Head.move_plunger(_) {
    every Watch.observe(_, tick, _) returned dip {
      dip is none or Head.sample.calls.size <= tick + 12
    }
  }

  // The same goes for the third reading in a row that's outside its band, and the draw then fails.
  claim before Head.move_plunger(_) {
    every tick in 2..Head.sample.calls.size - 12 { not is_third_stray(source.zero, profile, tick) }
  }

  claim if succeeds {
    every tick in 2..Head.sample.calls.size { not is_third_stray(source.zero, profile, tick) }
  }

  // Once it has begun, only a stall or something that the sensors showed can fail it.
  claim if fails Cause(_) {
    Head.sample never called
      or has_shown_trouble(source.zero, profile)
      or (last Head.sample returned reading and not source.zero.is_wet(reading))
  }

  depth.check_draw(source, profile)

  var intake = Intake.new(source, profile.liquid.flow, profile.volume)
  var monitor = Monitor.new(), bubbles = profile.watch()
  for tick in 0..profile.liquid.ticks_to_move(profile.volume) {
    invariant plunger.ledger.held == min(tick * profile.liquid.flow, profile.volume)
    invariant Head.sample.calls.size == tick
    invariant monitor.finish() is none or has_shown_trouble(source.zero, profile)
    invariant every Watch.observe(_, earlier, _) returned dip {
      dip is none or monitor.is_due_within(earlier + 13 - tick)
    }

    invariant every earlier in 2..tick {
      if is_third_stray(source.zero, profile, earlier) {
        monitor.is_due_within(earlier + 13 - tick)
      }
    }

    invariant if strays(source.zero, profile, tick - 1) {
      monitor.has_counted(if strays(source.zero, profile, tick - 2) { 2 } else { 1 })
    }

    suction = intake.tick(edit plunger)
    if monitor.observe(suction, profile.band_at(tick)) is some(found) { fail cause_of(found) }
    if bubbles.observe(tick, suction) is some(dip) { monitor.report_bubble(dip) }
  }

  if monitor.finish() is some(found) { fail cause_of(found) }
}

// The plunger takes one step for each reading, which is what keeps it in time with the bands.
spec fn next_held(liquid: Liquid, volume: Int) -> Int {
  min((Head.sample.calls.size + 1) * liquid.flow, volume)
}

// The latest reading is this tick's, and its pressure is this far below the zero.
spec fn is_reading_of(tick: Int, zero: Zero, suction: Int) -> Bool {
  Head.sample.calls.size == tick + 1
    and last Head.sample returned reading
    and suction == zero.pressure - reading.pressure
}

// The reading that was taken at this tick is outside the tick's band.
spec fn strays(zero: Zero, profile: Profile, tick: Int) -> Bool {
  0 <= tick < min(Head.sample.calls.size, profile.liquid.ticks_to_move(profile.volume))
    and Head.sample.calls[tick].result is some(reading)
    and not (profile.band_at(tick).low
      <= zero.pressure - reading.pressure
      <= profile.band_at(tick).high)
}

spec fn is_third_stray(zero: Zero, profile: Profile, tick: Int) -> Bool {
  strays(zero, profile, tick - 2)
    and strays(zero, profile, tick - 1)
    and strays(zero, profile, tick)
}

spec fn has_shown_trouble(zero: Zero, profile: Profile) -> Bool {
  Watch.observe returned some(_)
    or any tick in 0..Head.sample.calls.size { strays(zero, profile, tick) }
}

table cause_of(diagnosis: Diagnosis) -> Cause {
  :clot => :clot
  :foam => :foam
  :air  => :air
}
