import random
import ./bubble { Watch }
import ./monitor { is_rejected }

const liquid = Liquid { flow: 50, settle_ticks: 200, tolerance: 10 }

// Round figures for 10 microliters, where the limit is 350 nanoliters.
const plain = Sensitivity {
  volume: 10_000,
  blind_start: 100.0,
  compliance: 2.0,
  drag: 400.0,
  decay: 20,
  rest: 100,
  unsettled: 1.0,
  least_rest: 75,
  most_rest: 125,
}

// The next volume up, which settles 50 pascals higher.
const heavier = Sensitivity { ..plain, volume: 20_000, rest: 150, least_rest: 120, most_rest: 180 }

expect limit(0) == 250.0 and limit(10_000) == 350.0 and limit(1_000_000) == 10_250.0

test "an early bubble can take all that's drawn before one would show" {
  expect early_bubble(liquid, plain, heavier) == 100.0
  expect early_bubble(liquid, plain, Sensitivity { ..heavier, blind_start: 250.0 }) == 250.0

  // Under 150 nanoliters there's no third whole step, so the partial one goes unseen too.
  of = [120, 149, 150].map(volume => Sensitivity { ..plain, volume })
  expect early_bubble(liquid, of[0], of[0]) == 120.0
  expect early_bubble(liquid, of[1], plain) == 150.0
  expect early_bubble(liquid, of[2], plain) == 100.0
  expect early_bubble(liquid, of[0], Sensitivity { ..plain, blind_start: 0.0 }) == 0.0
}

test "a late clot can hide between the lowest healthy end and the top of the highest band" {
  // That's 25 pascals, with 4 of noise, 15 of margin and 1 that hadn't settled.
  expect late_clot(plain, plain) == 90.0
  expect late_clot(plain, heavier) == 200.0
  expect late_clot(plain, Sensitivity { ..heavier, compliance: 3.0 }) == 300.0
}

test "a late bubble can hide in what the liquid might lose in a tick" {
  // (25 + 22 + 15) / 0.8 - 25 is 52.5 pascals, and with the heavier one, (75 + 37) / 0.8 - 75.
  expect late_bubble(liquid, plain, plain) == 105.0
  expect late_bubble(liquid, plain, heavier) == 130.0

  // If it could lose everything in a tick, that's a thick sample's whole drag and one more step.
  sudden = Sensitivity { ..plain, decay: 100 }
  expect (late_bubble(liquid, sudden, sudden) - 930.0).abs() < 0.001
}

test "two bubbles can take all of a draw that's too small to show either" {
  // An early one can take 200 nanoliters, and a late one 105 and a partial step.
  of = [354, 355].map(volume => Sensitivity { ..plain, volume, blind_start: 200.0, drag: 50.0 })
  expect two_bubbles(liquid, of[0], of[0]) == 354.0 and two_bubbles(liquid, of[1], of[1]) == 0.0
  expect check_limit(liquid, [of[0]]) fails :too_faint(354)
  expect check_limit(liquid, [of[1]]) succeeds

  // With more drag, the bands would notice that it had gone.
  expect check_limit(liquid, [Sensitivity { ..of[0], volume: 300, drag: 60.0 }]) succeeds
}

test "the tip may be as much deeper as the estimates leave room for under the limit" {
  // A bubble has (350 - 105) / 2 pascals, less the fifth that decays.
  expect depth_to_spare(liquid, 10_000, plain, plain) == 98.0

  // With little drag it could hide from the stop, and a partial step takes 25 of those pascals.
  faint = Sensitivity { ..plain, drag: 100.0 }
  expect depth_to_spare(liquid, 10_000, faint, faint) == 78.0

  sudden = Sensitivity { ..plain, decay: 69 }
  expect depth_to_spare(liquid, 10_000, sudden, sudden) == usual_doubt

  // With a higher band, a clot has less, which is (350 - 240) / 2 and 11 of the margin.
  loose = Sensitivity { ..plain, most_rest: 200 }
  expect depth_to_spare(liquid, 10_000, loose, loose) == 66.0
  expect depth_to_spare(liquid, 252, plain, plain) == F64.infinity()
}

test "each estimate may reach the limit, and the refusal says which went over" {
  expect check_limit(liquid, [Sensitivity { ..plain, blind_start: 350.0 }]) succeeds
  expect check_limit(liquid, [Sensitivity { ..plain, blind_start: 351.0 }]) fails :flow_too_slow

  // The tolerance accounts for 10 pascals of the band. Beyond that, lowering it wouldn't help.
  expect check_limit(liquid, [Sensitivity { ..plain, most_rest: 255 }]) succeeds
  expect check_limit(liquid, [
    Sensitivity { ..plain, most_rest: each(256, 265) },
  ]) fails :tolerance_too_wide(10_000)
  expect check_limit(liquid, [Sensitivity { ..plain, most_rest: 266 }]) fails :flow_too_fast(10_000)

  expect check_limit(liquid, [Sensitivity { ..plain, decay: 69 }]) succeeds
  expect check_limit(liquid, [Sensitivity { ..plain, decay: 70 }]) fails :flow_too_fast(10_000)
}

test "a gap between two volumes is held to the smaller one's limit" {
  larger = Sensitivity { ..heavier, most_rest: 260 }
  expect check_limit(liquid, [larger]) succeeds
  expect check_limit(liquid, [plain, larger]) fails :tolerance_too_wide(10_000)
  expect check_limit(liquid, [
    plain,
    Sensitivity { ..larger, volume: 20_002 },
  ]) fails :volumes_too_far_apart(10_000)
}

test "the largest volume that's over its limit is the one that's named" {
  blind = [plain, heavier].map(each => Sensitivity { ..each, decay: 100 })
  top = Sensitivity { ..heavier, volume: 40_000, decay: 100 }
  expect check_limit(liquid, blind + [top]) fails :flow_too_fast(20_000)
}

test "a volume that's under its own limit can't lose too much, but a NaN is refused" {
  nan = 0.0 / 0.0
  unknown =
    each(Sensitivity { ..plain, compliance: nan }, Sensitivity { ..plain, blind_start: nan })
  expect check_limit(liquid, [Sensitivity { ..unknown, volume: 252 }]) succeeds
  expect check_limit(liquid, [Sensitivity { ..unknown, volume: 253 }]) fails EnvelopeError(_)
}

// A tip whose true figures are known, and needn't be the simulator's. Its cushion gives
// `compliance` nanoliters for each pascal, and its drag falls by a factor of e in `lag_ticks`.
data Model { compliance: F64, lag_ticks: F64, flow: Nanoliters, volume: Nanoliters }

fn Model.liquid(self) -> Liquid {
  Liquid { flow: @flow, settle_ticks: (@lag_ticks * 10.0).to_int_clamped(3, 10_000) }
}

// The suction at each tick, with a pascal of noise either way. Air gets in from tick `air_from` on.
fn Model.curve(self, seed: Int, air_from: Int = Int.max_value()) -> List<Suction> {
  var rng = random.new(seed), arrived = 0.0, air = 0.0, curve = List<Suction>()
  for tick in 0..@liquid().ticks_to_move(@volume) {
    moved = F64(min((tick + 1) * @flow, @volume))

    // The tip is a cone without its point, and its depth helps liquid in by 15 pascals.
    weight = 7.0 * ((350.0 + arrived).cbrt() - 350.0.cbrt())
    shortfall = moved - arrived - air - weight * @compliance
    if tick >= air_from {
      air += max(shortfall, 0.0)
    } else {
      arrived += (shortfall + 15.0 * @compliance) * (1.0 - (-1.0 / @lag_ticks).exp())
    }

    suction = (moved - arrived - air) / @compliance
    curve.push(suction.round().to_int_clamped(-100, 1_000_000) + rng.between(-1, 1))
  }

  curve
}

fn bands_around(curve: [Suction]) -> List<Band> {
  curve.map(each => {
    slack = each.abs() * 15 / 100 + 15
    Band { low: each - slack, high: each + slack }
  })
}

fn Model.measure(self, seed: Int) -> (Sensitivity, Signs) {
  curve = @curve(seed)
  stop = @volume / @flow
  bands = bands_around(curve)
  signs = Signs.new(curve[..stop], curve[stop..], bands, 15)
  (Sensitivity.new(@liquid(), @volume, curve[..stop], curve[stop..], bands[stop..], signs), signs)
}

type Tenths = Int where 5 <= it <= 100
type Lag = Int where 1 <= it <= 60
type Flow = Int where 1 <= it <= 1_000
type Steps = Int where 0 <= it <= 600

test "the compliance is never understated, and after the blind start air always shows" (
  tenths: Tenths,
  lag: Lag,
  flow: Flow,
  steps: Steps,
  seed: Int,
) {
  // The check never reads these for a volume that's under the limit.
  volume = 250 + flow * steps + random.new(seed).between(1, flow)
  stop = volume / flow
  model = Model { compliance: F64(tenths) / 10.0, lag_ticks: F64(lag), flow, volume }
  (measured, signs) = model.measure(seed)
  expect measured.compliance >= model.compliance

  bands = bands_around(model.curve(seed))
  first = measured.blind_start.to_int_clamped(0, volume) / flow
  for tick in [first, first + 1, (first + stop) / 2, stop - 1] {
    if not (first <= tick < stop) { continue }
    spoiled = model.curve(seed, air_from: tick)
    watch = Watch.new(signs, stop, measured.least_rest)
    expect watch.finds_any(spoiled) or is_rejected(spoiled, bands)
  }
}

test "the compliance isn't understated by noise in a fall that's over in two ticks" {
  model = Model { compliance: 3.0, lag_ticks: 1.0, flow: 997, volume: 596_755 }
  expect model.measure(each(0..100)).0.compliance >= 3.0
}

test "the compliance isn't much overstated, in a short stroke or a long one" {
  model = Model {
    compliance: each(1.0, 2.5, 5.0),
    lag_ticks: each(10.0, 20.0, 50.0),
    flow: each(100, 500),
    volume: each(500, 2_000, 100_000),
  }

  // It's worst where the suction is faint, since the allowance for noise is then a large share.
  expect model.measure(0).0.compliance <= 1.5 * model.compliance
}

test "the drag, its decay and the rest are measured from the curve" {
  (measured, _) = Model { compliance: 2.5, lag_ticks: 20.0, flow: 50, volume: 27_000 }.measure(0)

  // The drag is just under 50 * 19.5 / 2.5 pascals, and loses 5% a tick. The weight is 161.
  expect 385.0 <= measured.drag <= 391.0 and 6 <= measured.decay <= 8
  expect 144 <= measured.rest <= 148 and measured.unsettled < 1.0
  expect measured.blind_start <= 150.0
}

test "a curve that's only noise shows nothing" {
  expect compliance_by_rise(50.0, 500, [0, 4, -4, 2]) == F64.infinity()
  expect compliance_by_fall(50.0, each(0, 4), [4, 2, 0, 2, 0]) == F64.infinity()
}
