// Finds the moment when air gets into the tip, alone or as a bubble of foam.
//
// Suction has two parts: the weight of the liquid in the tip, and the drag of its flow. Air takes
// the drag away at once, and leaves the weight. The bands alone would miss that where the drag is
// the smaller part, or where a thin liquid is back inside them by the next tick.

import ./monitor { Band, Edge, margin }
import ./units { Percent, Suction }

// Pascals by which noise alone can make two samples differ.
pub const noise = 4

// Air leaves at most this many pascals more suction than liquid at rest, whose depth of 1.5 mm
// helps to push it in. That includes the noise.
pub const air_over_rest = 22

// A healthy draw can have this many pascals less suction than was learned, since the tip gets up
// to 4 mm deeper as it empties a cone.
pub const depth_allowance = 40

// A stroke of up to this many ticks is over before the suction stops climbing fast.
const short_stroke_ticks = 5

// How many ticks of a slow fall it takes to stand out from the noise.
const averaged_ticks = 8

// A healthy fall is at most three times the next one, and this many pascals. Noise makes up to half
// of them. A bubble that stays under that costs less than 250 nL.
const fall_allowance = 40

// Whether a recorded curve, or the median of its repeats, has a bubble in it. `Signs` can't tell
// that alone, since they'd take a bubble in the median for the way that the drag dies away.
pub fn has_sudden_fall(curve: [Suction], median: [Suction], stop: Size) -> Bool {
  require curve.size == median.size

  for tick in 1..curve.size - 2 {
    if falls_suddenly(median, stop, tick) { return true }

    // A spike falls suddenly too, but it's back at the median by its third reading.
    is_lasting = [tick, tick + 1, tick + 2].all(each => curve[each] < median[each] - margin)
    if is_lasting and falls_suddenly(curve, stop, tick) { return true }
  }

  false
}

// Suction doesn't fall before the whole steps end, at tick `stop`. After that, each fall is at
// least a third of the one before, for any liquid that's a twentieth as viscous as water.
fn falls_suddenly(curve: [Suction], stop: Size, tick: Size) -> Bool {
  require 1 <= tick < curve.size - 1

  next_fall = max(curve[tick] - curve[tick + 1], 0)
  most = if tick < stop { 2 * noise } else { 3 * next_fall + fall_allowance }
  curve[tick - 1] - curve[tick] > most
}

// What a bubble looks like in a draw of one liquid.
pub type Signs {
  // For each tick of the stroke, the suction under which there's no drag. It's none where a healthy
  // draw could be that low too.
  pub readonly air_levels: List<Suction?>,

  // After a bubble the suction starts over, and can climb this far in two ticks.
  rebound: Edge,

  // The most of its drag that the liquid loses in a tick, once the plunger has stopped.
  pub readonly decay: Percent,
}

// Learns them from the two parts of a good curve, and the bands around the whole of it.
pub fn Signs.new(
  stroke: [Suction],
  settling: [Suction],
  bands: [Band],
  tolerance: Percent,
) -> Signs {
  require settling.size >= 2, bands.size == stroke.size + settling.size

  air_levels = List.filled_by(stroke.size, tick => {
    level = stroke[tick] - least_drag(stroke, settling, tick) + air_over_rest
    is_clear = level <= max(bands[tick].low, stroke[tick] - depth_allowance)
    if is_clear { Suction.of(level) } else { none }
  })

  // A sample that's thinner by the whole tolerance loses its drag that much sooner.
  drag = (settling[0] - settling[settling.size - 1]) * (100 - tolerance) / 100
  fall = max(settling[0] - settling[1], 0) + noise
  decay = if fall < drag { (100 * fall).ceil_div(drag) } else { 100 }
  Signs { air_levels, rebound: bands[1].high, decay }
}

// The best of four estimates, none of which is too high.
fn least_drag(stroke: [Suction], settling: [Suction], tick: Size) -> Int {
  require tick < stroke.size, settling.size >= 1

  // Drag builds up after the start in just the way that it dies away after the stop.
  last = settling.size - 1
  peak = stroke[stroke.size - 1]
  mirrored = peak - settling[min(tick, last)]

  // A short stroke ends before it has its full drag, and then the fall has to be scaled up.
  fall = settling[0] - settling[min(tick + 1, last)] - noise
  whole_fall = settling[0] - settling[min(stroke.size, last)] + noise
  scaled = Suction.of(fall.mul_div(peak - settling[last], whole_fall, :floor) else 0) else 0

  // A thick liquid's first falls are lost in the noise, but are at least the mean of a longer run.
  run = max(tick + 1, averaged_ticks)
  run_fall = settling[0] - settling[min(run, last)] - noise
  run_drag = run_fall.mul_div(peak - settling[last], whole_fall, :floor) else 0
  averaged = Suction.of(run_drag.mul_div(tick + 1, run, :floor) else 0) else 0

  // The weight never gets beyond what it is at rest.
  max(max(mirrored, max(scaled, averaged)), stroke[tick] - settling[last])
}

// Follows one draw. `air_levels` are those of its own stroke.
pub type Watch {
  signs: read Signs,
  air_levels: [Suction?],
  least_rest: Edge,
  recent: [Suction; 5] = [0; 5],
}

// The draw's whole steps end at tick `stop`, and it can't settle lower than `least_rest`.
pub fn Watch.new(signs: Signs, stop: Size, least_rest: Edge) -> Watch {
  require stop <= signs.air_levels.size

  Watch { signs, air_levels: signs.air_levels[..stop], least_rest }
}

// Takes each sample in turn. Two ticks after a bubble, it returns the suction that the bubble left.
// Those ticks tell it from a glitch, which comes back faster than the plunger could pull it.
pub fn Watch.observe(edit self, tick: Size, suction: Suction) -> Suction? {
  claim never allocates

  [first, second, third, dip, next] = if tick == 0 { [suction; 5] } else { @recent }
  @recent = [second, third, dip, next, suction]
  if tick < 2 { return none }

  // It's the least of three so that the end of an upward glitch doesn't count as a fall.
  before = min(first, min(second, third))
  climb = max(next, suction) - dip
  is_bubble = if @air_levels.get(tick - 2) is some(air_level) {
    // The level catches air that comes before there's any drag to lose. The fall catches it even if
    // the level was learned too low, with the tip deep in the liquid.
    is_low = air_level is some(level) and dip < level
    (is_low or before - dip > @signs.rebound + noise) and climb <= @signs.rebound
  } else {
    // After a very short stroke, the suction was still climbing through those three.
    top = if tick - 2 <= short_stroke_ticks { min(third, before + @signs.rebound) } else { before }
    healthy_fall = max(top - @least_rest, 0) * @signs.decay / 100
    top - dip > healthy_fall + margin and climb <= noise
  }

  if is_bubble { dip } else { none }
}

// Whether a whole curve has a bubble in it.
pub fn Watch.finds_any(take self, curve: [Suction]) -> Bool {
  for tick, suction in curve {
    if @observe(tick, suction) is not none { return true }
  }

  false
}
