// What a good draw of one liquid looks like, learned from recordings at several volumes.

import ./bubble { Signs, Watch, depth_allowance, has_sudden_fall }
import ./loss { Sensitivity, check_limit, keeps_limit }
import ./monitor { Band, is_rejected, margin }
import ./units { Nanoliters, Percent, Suction }

pub type Flow = Nanoliters where it >= 1
pub type SettleTicks = Int where 1 <= it <= 3_600_000

// How to handle a liquid. The defaults suit water.
pub data Liquid {
  // Nanoliters a tick, which is also microliters a second.
  flow: Flow = 50,

  // How long the liquid is given to catch up with the plunger.
  settle_ticks: SettleTicks = 200,

  // How far the suction may be from what was learned.
  tolerance: Percent = 15,
}

// A stroke's last, partial step counts as the first tick of settling.
pub fn Liquid.ticks_to_move(self, volume: Nanoliters) -> Size { volume / @flow + @settle_ticks }

// The suction at each tick of one draw.
pub data Curve { volume: Nanoliters, suction: List<Suction> }

// Most cases hold the volume whose curves are at fault.
pub type EnvelopeError =
  | too_few_curves
  | wrong_length(Nanoliters)
  | curves_disagree(Nanoliters)
  | too_faint(Nanoliters)
  | never_settles
  | flow_too_slow
  | flow_too_fast(Nanoliters)
  | too_near_vacuum(Nanoliters)
  | tolerance_too_wide(Nanoliters)
  | volumes_too_far_apart(Nanoliters)

pub EnvelopeError is Shown {
  fn text(self) -> Text {
    match self {
      :too_few_curves => "each volume needs {curves_per_volume} curves"
      :wrong_length(volume) => "a curve of {volume} nL doesn't fit this flow and settle_ticks"
      :curves_disagree(volume) => "a draw of {volume} nL met trouble, or differed from the others"
      :too_faint(volume) =>
        "{volume} nL can't be told from air: raise the flow or the volume, or lower the tolerance"
      :never_settles =>
        "the suction didn't fall and level off: raise settle_ticks, or the flow if it's slow"
      :flow_too_slow => "the liquid resists too little for air or foam to show: raise the flow"
      :flow_too_fast(volume) =>
        "late trouble could hide in {volume} nL: lower the flow, or else the tolerance"
      :too_near_vacuum(volume) =>
        "{volume} nL takes too much suction for a clot to show: lower the flow or the tolerance"
      :tolerance_too_wide(volume) =>
        "a late clot could hide in {volume} nL: lower the tolerance, or learn only larger volumes"
      :volumes_too_far_apart(volume) =>
        "late trouble could hide between {volume} nL and the next volume: record volumes in between"
    }
  }
}

// With three curves of a volume, the median ignores one bad draw, which then stands out.
pub const curves_per_volume = 3

// It takes three samples to see the suction fall and then level off.
const least_settle_ticks = 3

// The suction of a vacuum, less a little for noise. A clot can't raise it any further.
const most_suction = 101_300

// The bands that were learned at one volume, while the plunger moved and after it had stopped.
type Rung {
  volume: Nanoliters,
  stroke: List<Band>,
  settling: List<Band>,
  signs: Signs,
  sensitivity: Sensitivity,
}

pub type Envelope { pub readonly liquid: Liquid, rungs: List<Rung> }
  claim every rung in @rungs {
    rung.stroke.size == rung.volume / @liquid.flow
      and rung.settling.size == @liquid.settle_ticks
      and rung.signs.air_levels.size == rung.stroke.size
  }

  // However it was made, it has passed the check of the limit on the loss, for every learned volume
  // and the gap below it, and with the bands and signs that its draws are judged by.
  claim every index, rung in @rungs {
    below = @rungs[max(index - 1, 0)]
    below.volume <= rung.volume and keeps_limit(@liquid, below.sensitivity, rung.sensitivity)
  }

  claim every rung in @rungs {
    rung.sensitivity.describes(rung.volume, rung.settling, rung.signs)
  }

  // A clot can get above every band, without more suction than the atmosphere has to give.
  claim every rung in @rungs {
    (every band in rung.stroke { band.high < 101_300 })
      and every band in rung.settling { band.high < 101_300 }
  }

// Learns an envelope for every volume from the curves' smallest to their largest. It's tighter
// where their volumes are close together. It fails if a draw could lose too much unnoticed.
pub fn Envelope.new(liquid: Liquid, curves: [Curve]) -> Envelope fails EnvelopeError {
  sorted = curves.sorted_by(curve => curve.volume)
  largest = sorted.last() else fail :too_few_curves
  if liquid.settle_ticks < least_settle_ticks { fail :never_settles }

  var rungs = List<Rung>()
  groups = sorted.chunks_by(curve => curve.volume)
  proof groups_ascend(sorted)
  for index, repeats in groups {
    invariant rungs.size == index
      and every at, rung in rungs { rung.volume == groups[at][0].volume }

    volume = repeats[0].volume
    typical = median_curve(liquid, volume, repeats)
    bands = typical.map(suction => band_around(suction, liquid.tolerance))
    if repeats.any(curve => is_rejected(curve.suction, bands)) { fail :curves_disagree(volume) }

    // An envelope that lets a draw of pure air pass would be worse than none.
    if not is_rejected(List.filled(bands.size, 0), bands) { fail :too_faint(volume) }

    stop = volume / liquid.flow
    if volume == largest.volume and not comes_to_rest(typical[stop..]) { fail :never_settles }

    // Air or foam that was in every draw would otherwise be learned as normal.
    if repeats.any(curve => has_sudden_fall(curve.suction, typical, stop)) {
      fail :curves_disagree(volume)
    }

    signs = Signs.new(typical[..stop], typical[stop..], bands, liquid.tolerance)
    watch = Watch.new(signs, stop, bands[bands.size - 1].low)
    if repeats.any(curve => watch.finds_any(curve.suction)) { fail :curves_disagree(volume) }

    if bands.any(band => band.high >= most_suction) { fail :too_near_vacuum(volume) }

    sensitivity =
      Sensitivity.new(liquid, volume, typical[..stop], typical[stop..], bands[stop..], signs)
    rungs.push(Rung { volume, stroke: bands[..stop], settling: bands[stop..], signs, sensitivity })
  }

  check_limit(liquid, rungs.map(rung => rung.sensitivity))
  Envelope { liquid, rungs }
}

// Sorted curves fall into groups whose volumes are sorted too.
proof fn groups_ascend(curves: [Curve]) {
  require every index in 1..curves.size { curves[index - 1].volume <= curves[index].volume }

  spec groups = curves.chunks_by(curve => curve.volume)
  claim every index in 1..groups.size { groups[index - 1][0].volume <= groups[index][0].volume }
  claim if curves.size > 0 { groups[0][0].volume == curves[0].volume }

  if curves.size > 0 {
    rest = curves[groups[0].size..]
    groups_ascend(rest)
  }
}

fn median_curve(liquid: Liquid, volume: Nanoliters, repeats: [Curve]) -> List<Suction>
    fails EnvelopeError {
  claim if succeeds { result.size == liquid.ticks_to_move(volume) }

  ticks = liquid.ticks_to_move(volume)
  if repeats.size < curves_per_volume { fail :too_few_curves }
  if repeats.any(curve => curve.suction.size != ticks) { fail :wrong_length(volume) }
  List.filled_by(
    ticks,
    tick => repeats.map(curve => curve.suction[tick]).sorted()[repeats.size / 2],
  )
}

pub fn band_around(suction: Suction, tolerance: Percent) -> Band {
  // The liquid lags behind the plunger, so in a narrow tube the tip runs deeper than in a wide one.
  // That changes the suction by under a hundredth, down to a width of 2 mm.
  slack = suction.abs() * max(tolerance, 1) / 100

  // However tight the tolerance, there's room for the tip to get deeper as it empties a cone. That
  // takes a large draw, and came to less than a twentieth of its suction in the simulator.
  deeper = min(suction.abs() / 20, depth_allowance)
  Band { low: suction - max(slack, deeper) - margin, high: suction + slack + margin }
}

// After the plunger stops, the suction has to fall and then level off. Otherwise liquid is still
// on its way in, or the tip is blocked, and every draw would come up short in the same way.
fn comes_to_rest(settling: [Suction]) -> Bool {
  [first, .., last] = settling else return false
  middle = settling[settling.size / 2]
  first - middle > margin and (middle - last) * 8 <= first - middle
}

// What to expect of one draw. A short stroke is the start of a longer one, and it settles somewhere
// between the learned volumes on either side of it.
pub type Profile {
  pub readonly volume: Nanoliters,
  pub readonly liquid: Liquid,
  stroke: [Band],
  smaller: [Band],
  larger: [Band],
  pub readonly signs: read Signs,

  // If its last step isn't the size of theirs, it can settle a tick sooner or later.
  slip: Size,

  // How well the pressure shows a loss, at each of those two volumes.
  pub readonly below: read Sensitivity,
  pub readonly above: read Sensitivity,
}
  claim @stroke.size == @volume / @liquid.flow and @stroke.size <= @signs.air_levels.size
  claim @smaller.size == @liquid.settle_ticks and @larger.size == @liquid.settle_ticks

// Whether a volume is inside the range that was learned.
pub fn covers(envelope: Envelope, volume: Int) -> Bool {
  envelope.rungs.any(rung => rung.volume <= volume)
    and envelope.rungs.any(rung => rung.volume >= volume)
}

// Returns none for a volume outside the range that was learned.
pub fn profile_of(envelope: Envelope, volume: Nanoliters) -> Profile? {
  claim if result is some(found) { found.volume == volume and found.liquid == envelope.liquid }
  claim (result is none)
    == (envelope.rungs.all(rung => rung.volume > volume)
      or envelope.rungs.all(rung => rung.volume < volume))

  claim (result is not none) == covers(envelope, volume)

  // Each tick of the stroke gets the band that was learned for that same tick.
  claim if result is some(found) {
    any rung in envelope.rungs {
      rung.volume >= volume and every tick in 0..volume / envelope.liquid.flow {
        found.band_at(tick) == rung.stroke[tick]
      }
    }
  }

  flow = envelope.liquid.flow
  below = try envelope.rungs.last_where(rung => rung.volume <= volume)
  above = try envelope.rungs.first_where(rung => rung.volume >= volume)
  Profile {
    volume,
    liquid: envelope.liquid,
    stroke: above.stroke[..volume / flow],
    smaller: below.settling,
    larger: above.settling,
    signs: above.signs,
    slip: if below.volume % flow == volume % flow == above.volume % flow { 0 } else { 1 },
    below: below.sensitivity,
    above: above.sensitivity,
  }
}

pub fn Profile.watch(self) -> Watch {
  Watch.new(@signs, @stroke.size, @band_at(@liquid.ticks_to_move(@volume) - 1).low)
}

pub fn Profile.band_at(self, tick: Size) -> Band {
  require tick < @liquid.ticks_to_move(@volume)
  claim never allocates

  if tick < @stroke.size { return @stroke[tick] }
  earlier = max(tick - @stroke.size - @slip, 0)
  later = min(tick - @stroke.size + @slip, @liquid.settle_ticks - 1)
  Band {
    low: min(@smaller[later].low, @larger[later].low),
    high: max(@smaller[earlier].high, @larger[earlier].high),
  }
}
