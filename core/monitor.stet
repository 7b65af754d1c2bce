// Reads a draw's pressure curve a sample at a time, and diagnoses one that leaves its envelope.

import ./units { Suction }

// The suction that's normal at one tick, in pascals.
pub data Band { low: Edge, high: Edge }

// Even the widest band around a suction has its edges in this range.
pub type Edge = Int where -(1 << 34) <= it <= 1 << 34

// Pascals that every band allows for sensor noise, and for how deep the tip happens to be.
pub const margin = 15

pub type Diagnosis = clot | foam | air

// A sample outside its band adds this much to the score, and one inside takes 1 off. So three bad
// samples in a row trip the monitor, as does a curve that keeps straying, but a glitch doesn't.
const stray_cost = 3
const trip_score = 9

// Air and foam both show as too little suction. With air it only falls, and with a leak it only
// rises, but in foam it does both, bubble by bubble. So the monitor waits this many ticks for it
// to swing each way by this many pascals.
const swing_ticks = 12
const swing_pascals = 12

type Score = Int where 0 <= it < trip_score
type Wait = Int where 0 <= it < swing_ticks

// What the suction has done since it was found to be too low.
data Collapse {
  trough: Suction,
  peak: Suction,
  has_risen: Bool = false,
  has_fallen: Bool = false,
  waited: Wait = 0,
}

fn Collapse.observe(edit self, suction: Suction) -> Diagnosis? {
  @trough = min(@trough, suction)
  @peak = max(@peak, suction)
  @has_risen = @has_risen or suction - @trough >= swing_pascals
  @has_fallen = @has_fallen or @peak - suction >= swing_pascals
  if @has_risen and @has_fallen { return :foam }

  @waited = Wait.of(@waited + 1) else return :air
  none
}

pub type Monitor { score: Score, collapse: Collapse? }

pub fn Monitor.new() -> Monitor { Monitor { score: 0, collapse: none } }

// The draw has failed, and the diagnosis will take at most this many more samples.
pub spec fn Monitor.is_due_within(self, samples: Int) -> Bool {
  @collapse is some(collapse) and swing_ticks - collapse.waited <= samples
}

// The draw has failed, or else this many samples outside their bands still count against it.
pub spec fn Monitor.has_counted(self, strays: Int) -> Bool {
  @collapse is not none or @score >= strays * stray_cost
}

// Takes the next sample. A diagnosis means that the draw has failed, and the plunger has to stop.
pub fn Monitor.observe(edit self, suction: Suction, band: Band) -> Diagnosis? {
  claim never allocates
  claim never panics
  claim terminates

  // A healthy sample never fails a draw, and no sample rescues one.
  claim if old @collapse is none and band.low <= suction <= band.high {
    result is none and @finish() is none
  }

  claim if (old self).finish() is not none { @finish() is not none }

  if edit @collapse is some(collapse) { return collapse.observe(suction) }

  if band.low <= suction <= band.high {
    @score = max(@score - 1, 0)
  } else if @score + stray_cost < trip_score {
    @score += stray_cost
  } else if suction > band.high {
    return :clot
  } else {
    @collapse = Collapse { trough: suction, peak: suction }
  }

  none
}

// Fails the draw for a bubble that left the suction at `dip`. The next samples tell foam from air.
pub fn Monitor.report_bubble(edit self, dip: Suction) {
  claim @finish() is not none

  if @collapse is none { @collapse = Collapse { trough: dip, peak: dip } }
}

// The verdict once the samples have ended, which may be while a swing was still awaited.
pub fn Monitor.finish(self) -> Diagnosis? {
  if @collapse is none { none } else { :air }
}

// Whether a whole curve fails a draw.
pub fn is_rejected(curve: [Suction], bands: [Band]) -> Bool {
  require curve.size == bands.size

  var monitor = Monitor.new()
  for tick, suction in curve {
    if monitor.observe(suction, bands[tick]) is not none { return true }
  }

  monitor.finish() is not none
}
