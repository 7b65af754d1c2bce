// Reads a draw's pressure curve a sample at a time, and diagnoses one that leaves its envelope.

import ./units { Suction }

// The suction that's normal at one tick, in pascals.
pub data Band { low: Int, high: Int }

pub type Diagnosis = clot | foam | air

// A sample outside its band adds this much to the score, and one inside takes 1 off. So three bad
// samples in a row trip the monitor, as does a curve that keeps straying, but a glitch doesn't.
const stray_cost = 3
const trip_score = 9

// Air and foam both begin with a loss of suction. In foam it comes back between the bubbles, so
// the monitor waits this many ticks for it to rise by this many pascals.
const rebound_ticks = 12
const rebound_pascals = 12

type Score = Int where 0 <= it < trip_score
type Wait = Int where 0 <= it < rebound_ticks

// The suction has been lost, and `trough` is the least that it's been since.
data Collapse { trough: Suction, waited: Wait }

pub type Monitor { score: Score, collapse: Collapse? }

pub fn Monitor.new() -> Monitor { Monitor { score: 0, collapse: none } }

// Takes the next sample. A diagnosis means that the draw has failed, and the plunger has to stop.
pub fn Monitor.observe(edit self, suction: Suction, band: Band) -> Diagnosis? {
  claim never allocates
  claim never panics
  claim terminates

  // A healthy sample never fails a draw, and no sample rescues one.
  claim if old @collapse is none and band.low <= suction <= band.high {
    result is none and @finish() is none
  }

  claim if (old self).finish() is not none { @finish() is not none }

  if @collapse is some(collapse) {
    if suction - collapse.trough >= rebound_pascals { return :foam }
    waited = Wait.of(collapse.waited + 1) else return :air
    @collapse = Collapse { trough: min(collapse.trough, suction), waited }
  } else if band.low <= suction <= band.high {
    @score = max(@score - 1, 0)
  } else if @score + stray_cost < trip_score {
    @score += stray_cost
  } else if suction > band.high {
    return :clot
  } else {
    @collapse = Collapse { trough: suction, waited: 0 }
  }

  none
}

// The verdict once the samples have ended, which may be while a rebound was still awaited.
pub fn Monitor.finish(self) -> Diagnosis? {
  if @collapse is none { none } else { :air }
}

// Whether these samples fail a draw, when they follow the ones that the monitor has seen.
pub fn Monitor.rejects(take self, curve: [Suction], band_at: fn(Size) -> Band) -> Bool {
  for tick, suction in curve {
    if @observe(suction, band_at(tick)) is not none { return true }
  }

  @finish() is not none
}
