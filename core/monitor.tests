const band = Band { low: 90, high: 110 }

// The diagnosis, and the number of samples that it took.
fn diagnose(curve: [Suction]) -> (Diagnosis, Int)? {
  var monitor = Monitor.new()
  for tick, suction in curve {
    if monitor.observe(suction, band) is some(diagnosis) { return (diagnosis, tick + 1) }
  }

  (try monitor.finish(), curve.size)
}

test "a curve on its band's edges passes, and so does a glitch" {
  expect diagnose([90, 90, 90, 110, 110, 110]) is none
  expect diagnose([100, 900, -900, 100, 100]) is none
}

test "too much suction is a clot, at the third sample" {
  expect diagnose([100, 111, 111, 111, 111]) == (:clot, 4)
}

test "a curve that keeps straying fails, though never twice in a row" {
  expect diagnose([111, 100, 111, 100, 111, 100, 111, 100]) == (:clot, 7)
}

test "lost suction is foam if it swings both ways, and air if it doesn't" {
  expect diagnose([100, 17, 17, 17, 5, 17]) == (:foam, 6)
  expect diagnose([0, 10, 20, 40, 60, 80]) == (:air, 6)
  expect diagnose([80, 70, 60, 40, 20, 0]) == (:air, 6)
  expect diagnose(List.filled(40, 10)) == (:air, 15)
}

test "suction that's lost at the very end still fails the draw" {
  expect diagnose([100, 100, 10, 10, 10]) == (:air, 5)
}

// The same rules, with the whole curve in hand.
fn plain_diagnosis(curve: [Suction]) -> (Diagnosis, Int)? {
  trip = try range_of(curve.size).first_where(end => {
    range_of(end + 1).any(start => {
      curve[start..end + 1].sum(each => if 90 <= each <= 110 { -1 } else { 3 }) >= 9
    })
  })

  if curve[trip] > 110 { return (:clot, trip + 1) }
  end = min(trip + 13, curve.size)
  for tick in trip + 1..end {
    since = curve[trip..tick + 1]
    if has_rise(since) and has_rise(since.reversed()) { return (:foam, tick + 1) }
  }

  (:air, end)
}

fn has_rise(curve: [Suction]) -> Bool {
  range_of(curve.size).any(tick => curve[..tick].any(earlier => curve[tick] >= earlier + 12))
}

fn range_of(size: Int) -> List<Int> { List.filled_by(size, index => index) }

type NearBand = Int where 80 <= it <= 115

test "the monitor agrees with a plain reading of the whole curve" (samples: List<NearBand>) {
  curve = samples.map(each => Suction(each))
  expect diagnose(curve) == plain_diagnosis(curve)
  expect is_rejected(curve, List.filled(curve.size, band)) == (plain_diagnosis(curve) is not none)
}
