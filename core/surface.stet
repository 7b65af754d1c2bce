// Finds a liquid's surface. The capacitance probe is quick, but foam and static fool it too. So
// each contact is confirmed by a puff of air, which only liquid pushes back against.

import ../hardware { Head, Reading, Stall }
import ./deck { Tube }
import ./fault { Cause }
import ./plunger { Plunger }
import ./streak { Streak, debounce_ticks }
import ./units { Microns, Nanoliters, Suction }

const contact_femtofarads = 200
pub const back_pressure_pascals = 40

const descent_microns_per_tick = 50
const puff_nanoliters_per_tick = 25
const zeroing_ticks = 8

// Under a surface, the liquid's own weight pushes a nanoliter into the tip for each this many
// microns of depth.
const microns_per_nanoliter = 40

// It takes up to four puffs to build the back pressure, and three more to believe it. With less
// air, noise decides whether a surface is confirmed, and the search can end far under it.
pub type AirGap = Nanoliters where it >= (4 + debounce_ticks) * puff_nanoliters_per_tick

// How far under the surface the tip may be by the time that a contact is believed.
pub const overshoot = debounce_ticks * descent_microns_per_tick

// What the sensors read with the tip at rest, which is usually in the open air.
pub data Zero { pressure: i32, capacitance: i32 }

pub fn Zero.measure() -> Zero {
  var pressures: [i32; zeroing_ticks] = [0; zeroing_ticks], capacitances = pressures
  for tick in 0..zeroing_ticks {
    reading = Head.sample()
    pressures[tick] = reading.pressure
    capacitances[tick] = reading.capacitance
  }

  Zero { pressure: steady_mean(pressures), capacitance: steady_mean(capacitances) }
}

// It leaves out the two highest and the two lowest, since a spike would shift every later reading.
fn steady_mean(take samples: [i32; zeroing_ticks]) -> i32 {
  samples.sort()
  [_, _, a, b, c, d, _, _] = samples
  i32((Int(a) + b + c + d) / 4)
}

pub fn Zero.as_reading(self) -> Reading {
  Reading { pressure: @pressure, capacitance: @capacitance }
}

pub fn Zero.suction(self, reading: Reading) -> Suction { Int(@pressure) - reading.pressure }

pub fn Zero.is_wet(self, reading: Reading) -> Bool {
  Int(reading.capacitance) - @capacitance >= contact_femtofarads
}

pub fn Zero.has_back_pressure(self, reading: Reading) -> Bool {
  @suction(reading) <= -back_pressure_pascals
}

// Lowers the tip from `start` to just under where the probe gets wet, and returns that height.
// Returns none if the tip gets as low as it may go. It fails if the pressure shows that the tip has
// sunk into something that the probe can't see, which takes in less than the least air gap.
pub fn descend(tube: Tube, zero: Zero, start: Size) -> Size? fails Cause | Stall {
  claim if fails Cause(cause) {
    cause == :surface_unconfirmed
      and last Head.sample returned reading
      and reading.pressure >= zero.pressure + back_pressure_pascals
  }

  // Each reading follows one move, which says how high it was taken.
  claim before Head.sample() { Head.move_height.calls.size == Head.sample.calls.size + 1 }

  // The probe read wet at the height of a find, or at most 0.1 mm above it, and the tip ends there.
  claim if succeeds and result is some(found) {
    was_wet_between(zero, found, found + 100)
      and last Head.move_height(end) returned _
      and end == found
  }

  // It ends within 0.15 mm of its start, or of a height where the probe read dry for longer than a
  // spike lasts.
  claim if succeeds {
    end = result else tube.lowest()
    start <= end + 150 or was_dry_by(zero, end + 150)
  }

  // A low spike looks just like a surface that's further down, so the tip goes back up to check.
  var contact = lower_until_wet(tube, zero, start), height = contact else tube.lowest()
  while height + overshoot < start {
    invariant Head.move_height.calls.size == Head.sample.calls.size
    invariant if contact is some(found) {
      found == height and was_wet_between(zero, found, found + 100)
    }

    // A high spike mustn't make a find. Once there is one, it only errs on the safe side, and a
    // full tip seeps for as long as it waits under the surface.
    wet_limit = if contact is none { debounce_ticks } else { 1 }
    if is_dry_at(zero, height + overshoot, wet_limit) { break }
    height += descent_microns_per_tick
    contact = height
  }

  Head.move_height(height)
  contact
}

fn lower_until_wet(tube: Tube, zero: Zero, start: Size) -> Size? fails Cause | Stall {
  var height = start, wet = Streak.new(), sunk = Streak.new()
  loop {
    invariant Head.move_height.calls.size == Head.sample.calls.size

    height = max(height - descent_microns_per_tick, tube.lowest())
    Head.move_height(height)
    reading = Head.sample()
    if wet.confirms(zero.is_wet(reading)) { return height }
    if sunk.confirms(zero.has_back_pressure(reading)) { fail Cause.surface_unconfirmed }
    if height == tube.lowest() { return none }
  }
}

// Holds the tip at a height until the probe has read dry three times in a row, which no spike can
// make it do, or else wet `wet_limit` times in all.
fn is_dry_at(zero: Zero, height: Size, wet_limit: Size) -> Bool fails Stall {
  var dry = Streak.new(), wet_readings = 0
  while wet_readings < wet_limit {
    decreases (wet_limit - wet_readings) * (debounce_ticks + 1) - dry.ticks
    invariant Head.move_height.calls.size == Head.sample.calls.size
    invariant every back in 1..=dry.ticks { is_dry_by(zero, Head.sample.calls.size - back, height) }

    Head.move_height(height)
    is_wet = zero.is_wet(Head.sample())
    if dry.confirms(not is_wet) { return true }
    if is_wet { wet_readings += 1 }
  }

  false
}

spec fn was_wet_between(zero: Zero, low: Int, high: Int) -> Bool {
  any tick in 0..min(Head.sample.calls.size, Head.move_height.calls.size) {
    low <= Head.move_height.calls[tick].args.microns <= high
      and Head.sample.calls[tick].result is some(reading)
      and reading.capacitance >= zero.capacitance + contact_femtofarads
  }
}

// In a descent, where each reading follows one move, three in a row were dry this low or lower.
spec fn was_dry_by(zero: Zero, height: Int) -> Bool {
  any tick in 2..min(Head.sample.calls.size, Head.move_height.calls.size) {
    is_dry_by(zero, tick - 2, height)
      and is_dry_by(zero, tick - 1, height)
      and is_dry_by(zero, tick, height)
  }
}

spec fn is_dry_by(zero: Zero, tick: Int, height: Int) -> Bool {
  0 <= tick < min(Head.sample.calls.size, Head.move_height.calls.size)
    and Head.move_height.calls[tick].args.microns <= height
    and Head.sample.calls[tick].result is some(reading)
    and reading.capacitance < zero.capacitance + contact_femtofarads
}

// Pushes out the air gap, and says whether anything resisted. It stops as soon as something does,
// long before it would blow a bubble. The caller draws the air back.
fn puff_is_resisted(plunger: Plunger, zero: Zero) -> Bool fails Stall {
  require plunger.ledger.held == 0
  claim if succeeds and result {
    last Head.sample returned reading and reading.pressure >= zero.pressure + back_pressure_pascals
  }

  var air = plunger.air_gap, resisted = Streak.new()
  while air > 0 {
    air = max(air - puff_nanoliters_per_tick, 0)
    plunger.set_air(air)
    if resisted.confirms(zero.has_back_pressure(Head.sample())) { return true }
  }

  false
}

// The tube that the tip is in, the height of its surface, and the sensors' zero above it.
pub data Source { tube: read Tube, surface: Size, zero: Zero }

// The search ended just under the surface, so the source holds at least this many nanoliters.
pub fn Source.least_volume(self) -> Size { @tube.shape.volume_at(@surface - @tube.floor) }

// Returns a height just under the surface, and leaves the tip there. It starts at `above`.
pub fn find_surface(tube: Tube, plunger: Plunger, zero: Zero, above: Microns) -> Size
    fails Cause | Stall {
  require plunger.ledger.held == 0
  claim if succeeds { last descend returned some(height) and height == result }
  claim if succeeds { last puff_is_resisted returned true }

  // A blocked tip would confirm any surface at all.
  if puff_is_resisted(plunger, zero) { fail Cause.blocked_tip }

  var start = tube.rim(), first_contact: Size? = none
  loop {
    // Lost air is replaced above the tube, since down in foam the tip would fill with that.
    Head.move_height(above)
    plunger.set_air(plunger.air_gap)
    _ = Head.sample()

    contact = descend(tube, zero, start)
    is_resisted = puff_is_resisted(plunger, zero)
    height = contact else {
      was_wet = first_contact is not none
      fail if was_wet or is_resisted { Cause.surface_unconfirmed } else { Cause.no_liquid }
    }

    if is_resisted {
      plunger.set_air(plunger.air_gap)
      return height
    }

    // To a dead pressure sensor, liquid is just like foam. So the next try mustn't go so deep that
    // liquid would overfill the tip.
    top = first_contact else height
    next_depth = top - height + 2 * overshoot
    if next_depth > plunger.capacity * microns_per_nanoliter { fail Cause.surface_unconfirmed }

    start = height
    first_contact = top
  }
}
