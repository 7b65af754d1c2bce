// Works out how much a clot, foam or air could take from a draw that still passes, so that learning
// can refuse the settings where that's too much. Each estimate errs on the high side.

import ./bubble { Signs, air_over_rest, noise }
import ./envelope { EnvelopeError, Liquid }
import ./monitor { Band, Edge, margin }
import ./units { Nanoliters, Percent, Suction }

// The most nanoliters that a transfer may lose unnoticed.
fn limit(volume: Nanoliters) -> F64 { 250.0 + F64(volume) / 100.0 }

// The pascals of depth that even a straight tube needs, for the doubt about its level.
const usual_doubt = 5.0

// How well the pressure shows a loss, at one learned volume.
pub type Sensitivity {
  volume: Nanoliters,

  // The nanoliters that are drawn before a bubble is sure to show.
  blind_start: F64,

  // The nanoliters that are still to come for each pascal of drag.
  pub readonly compliance: F64,

  // The drag when the plunger stops, and how fast that dies away.
  pub readonly drag: F64,
  decay: Percent,

  // The suction at the end, and how much of that is drag which a thinner sample has lost by then.
  pub readonly rest: Suction,
  unsettled: F64,

  // The least and the most suction that a draw can end with.
  least_rest: Edge,
  most_rest: Edge,
}

// It was measured at this volume, with these bands for settling and these signs of a bubble.
pub spec fn Sensitivity.describes(self, volume: Int, bands: [Band], signs: Signs) -> Bool {
  @volume == volume
    and @decay == signs.decay
    and bands.last() is some(band)
    and @least_rest == band.low
    and @most_rest >= band.high
}

// Measures it from the two parts of a good curve, and the bands of the second.
pub fn Sensitivity.new(
  liquid: Liquid,
  volume: Nanoliters,
  stroke: [Suction],
  settling: [Suction],
  bands: [Band],
  signs: Signs,
) -> Sensitivity {
  require settling.size >= 3, bands.size == settling.size
  claim result.describes(volume, bands, signs)

  flow = F64(liquid.flow)
  rest = settling[settling.size - 1]
  drag = max(stroke.last() else rest, settling[0]) - rest
  last_blind = signs.air_levels.find_last_where(level => level is none) else -1

  Sensitivity {
    volume,
    blind_start: F64(last_blind + 1) * flow,
    compliance: min(
      compliance_by_rise(flow, volume, stroke + settling),
      compliance_by_fall(flow, drag, settling),
    ),
    drag: F64(drag),
    decay: signs.decay,
    rest,

    // The second half of settling has at most an eighth of the first's fall, and so on after it.
    unsettled: F64(max(settling[settling.size / 2] - rest, 0)) / 7.0,
    least_rest: bands[bands.size - 1].low,

    // It takes three samples to fail a draw, and their bands may have slipped by a tick.
    most_rest: bands.last_items(4).map(band => band.high).max() else panic("there are three"),
  }
}

// Suction comes only from stretching the air in the tip, by no more than the plunger has moved.
// This is close when little liquid has come in yet, as in a short stroke.
fn compliance_by_rise(flow: F64, volume: Nanoliters, curve: [Suction]) -> F64 {
  var least = F64.infinity()
  for tick, suction in curve {
    moved = min(F64(tick + 1) * flow, F64(volume))
    if suction > noise { least = min(least, moved / F64(suction - noise)) }
  }

  least
}

// After the stop, the suction falls as liquid comes in. That's no faster than the plunger moved,
// and it slows along with the drag. This is close when the stroke was long enough to be steady.
fn compliance_by_fall(flow: F64, full_drag: Int, settling: [Suction]) -> F64 {
  [first, .., rest] = settling else return F64.infinity()
  if full_drag <= 0 { return F64.infinity() }

  // The samples' own noise evens out over a slow fall, but a quick one is over in one or two.
  var arrived = flow * F64(noise) / F64(full_drag)
  for suction in settling[1..] {
    arrived += flow * F64(suction - rest + noise / 2) / F64(full_drag)

    // Later samples would add more noise than anything else.
    if 4 * (suction - rest) < first - rest - 4 * noise {
      return arrived / F64(first - suction - noise)
    }
  }

  F64.infinity()
}

// All that's drawn before a bubble would show can be lost. If a draw's whole steps end by then, so
// can its partial one.
fn early_bubble(liquid: Liquid, smaller: Sensitivity, larger: Sensitivity) -> F64 {
  with_partial = larger.blind_start + F64(liquid.flow)
  if larger.blind_start == 0.0 or F64(smaller.volume) >= with_partial { return larger.blind_start }
  min(with_partial, F64(larger.volume))
}

// A clot holds back what the stretched air would still have drawn in.
fn late_clot(smaller: Sensitivity, larger: Sensitivity) -> F64 {
  highest = max(smaller.most_rest, larger.most_rest) + noise
  healthy = min(smaller.rest, larger.rest) - margin
  larger.compliance * (F64(highest - healthy) + smaller.unsettled)
}

// As the drag dies away, air takes less of it, until that's no more than liquid loses in a tick.
fn hidden_drag(smaller: Sensitivity, larger: Sensitivity) -> F64 {
  spread = F64(max(smaller.rest, larger.rest) - min(smaller.least_rest, larger.least_rest))
  (spread + F64(air_over_rest + margin)) / (1.0 - share(larger.decay)) - spread
}

fn thinnest_drag(liquid: Liquid, larger: Sensitivity) -> F64 {
  larger.drag * (1.0 - share(liquid.tolerance))
}

fn late_bubble(liquid: Liquid, smaller: Sensitivity, larger: Sensitivity) -> F64 {
  hidden = hidden_drag(smaller, larger)
  loss = larger.compliance * min(hidden, larger.drag * (1.0 + share(liquid.tolerance)))

  // If it's hidden from the very stop, the stroke's last, partial step can be lost too.
  if hidden >= thinnest_drag(liquid, larger) { loss + F64(liquid.flow) } else { loss }
}

// If so little is drawn after an early bubble that a late one could hide it, the whole draw can go.
// That takes bands so wide that they'd pass a draw with no more drag than can be hidden.
fn two_bubbles(liquid: Liquid, smaller: Sensitivity, larger: Sensitivity) -> F64 {
  if hidden_drag(smaller, larger) < thinnest_drag(liquid, larger) { return 0.0 }

  both = larger.blind_start + late_bubble(liquid, smaller, larger)
  if F64(smaller.volume) >= both { 0.0 } else { min(both, F64(larger.volume)) }
}

// The pascals by which the tip may be deeper than usual, before late trouble could hide more than a
// volume's limit. Depth lowers a healthy draw's suction, but not what a clot or air can leave.
pub fn depth_to_spare(
  liquid: Liquid,
  volume: Nanoliters,
  smaller: Sensitivity,
  larger: Sensitivity,
) -> F64 {
  allowed = limit(volume)
  if F64(volume) <= allowed { return F64.infinity() }

  // A clot's estimate already has the margin, of which the noise takes a part.
  for_clot = (allowed - late_clot(smaller, larger)) / larger.compliance + F64(margin - noise)

  // If the depth would let a bubble hide from the very stop, the partial step has to fit too.
  room = (allowed - late_bubble(liquid, smaller, larger)) / larger.compliance
  showing = thinnest_drag(liquid, larger) - hidden_drag(smaller, larger)
  with_partial = room - F64(liquid.flow) / larger.compliance
  for_bubble = if showing > 0.0 { min(room, max(showing, with_partial)) } else { room }
  min(for_clot, max(for_bubble * (1.0 - share(larger.decay)), usual_doubt))
}

fn share(percent: Percent) -> F64 { F64(percent) / 100.0 }

// No draw between two learned volumes is estimated to lose more than 250 nL and 1% of the smaller.
// The figures are repeated here so that a change to `limit` can't go unnoticed.
pub spec fn keeps_limit(liquid: Liquid, smaller: Sensitivity, larger: Sensitivity) -> Bool {
  allowed = 250.0 + F64(smaller.volume) / 100.0
  F64(larger.volume) <= allowed
    or (early_bubble(liquid, smaller, larger) <= allowed
      and late_clot(smaller, larger) <= allowed
      and late_bubble(liquid, smaller, larger) <= allowed
      and two_bubbles(liquid, smaller, larger) <= allowed)
}

// Fails unless every volume from the first to the last is within its limit. It names the largest
// volume that isn't, so that a range which starts above that one will do.
pub fn check_limit(liquid: Liquid, ascending: [Sensitivity]) fails EnvelopeError {
  claim succeeds == every index, larger in ascending {
    keeps_limit(liquid, ascending[max(index - 1, 0)], larger)
  }

  for index, larger in reverse ascending {
    smaller = ascending[max(index - 1, 0)]
    allowed = limit(smaller.volume)
    if F64(larger.volume) <= allowed { continue }

    // Each test is written so that an estimate that's NaN fails it.
    if not (early_bubble(liquid, smaller, larger) <= allowed) { fail :flow_too_slow }

    clot = late_clot(smaller, larger)
    if clot <= allowed and late_bubble(liquid, smaller, larger) <= allowed {
      if two_bubbles(liquid, smaller, larger) <= allowed { continue }
      fail :too_faint(smaller.volume)
    }

    // `learn` never leaves a gap wider than this, so it only comes from kept curves.
    if larger.volume / 2 > smaller.volume { fail :volumes_too_far_apart(smaller.volume) }

    from_tolerance = larger.compliance * F64(larger.rest) * share(liquid.tolerance)
    if allowed < clot <= allowed + from_tolerance { fail :tolerance_too_wide(smaller.volume) }
    fail :flow_too_fast(smaller.volume)
  }
}
