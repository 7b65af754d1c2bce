// A slow draw with 80 pascals of drag over a weight of 300. Its bands would let all of that go.
const stroke: List<Suction> = [40, 60, 70, 375] + List.filled(8, 380)
const settling: List<Suction> = [360, 345, 334, 325, 318, 313, 309, 306, 304, 302, 301, 300]

fn learned_signs() -> Signs {
  bands = (stroke + settling).map(each => Band { low: each / 2, high: each + 15 })
  Signs.new(stroke, settling, bands, 10)
}

// The tick at which the first bubble is reported.
fn first_bubble(curve: [Suction]) -> Int? {
  signs = learned_signs()
  var watch = Watch.new(signs, stroke.size, 250)
  for tick, suction in curve {
    if watch.observe(tick, suction) is not none { return tick }
  }

  none
}

// The learned curve, with some of its samples replaced.
fn altered(from: Size, samples: [Suction]) -> List<Suction> {
  whole = stroke + settling
  whole[..from] + samples + whole[from + samples.size..]
}

test "a healthy curve has no bubble, whatever the weight" {
  extra = each(-20, 0, 200)
  expect first_bubble((stroke + settling).map(suction => suction + extra)) is none
}

test "air is found two ticks later, in the stroke or after it" {
  expect first_bubble(altered(9, [315, 315, 315])) == 11
  expect first_bubble(altered(12, [315, 315, 315])) == 14
}

test "one bubble is found, though the suction is back by the next tick" {
  expect first_bubble(altered(10, [315])) == 12
}

test "a draw that never had any drag is found by its level" {
  expect first_bubble(List.filled(24, 315)) is not none
}

test "a fall is found even if it stays above the level" {
  expect first_bubble(List.filled(8, 480) + List.filled(4, 400)) == 10
}

test "a glitch of one or two samples isn't a bubble" {
  glitch: List<Suction> = List.filled(each(1, 2), each(-900, 0, 900))
  expect first_bubble(altered(each(4..22), glitch)) is none
}

// For three draws that are all alike.
fn is_sudden(curve: [Suction], stop: Size = stroke.size) -> Bool {
  has_sudden_fall(curve, curve, stop)
}

test "a fall is sudden if it's over 8 pascals in the stroke, or if it stops short after that" {
  expect not is_sudden(altered(9, [372])) and is_sudden(altered(9, [371]))

  // The next fall is 5 pascals, so this one may be 55.
  expect not is_sudden(stroke + [360, 305, 300, 300]) and is_sudden(stroke + [361, 305, 300, 300])
}

test "a thin liquid's fall isn't sudden, however large" {
  expect not is_sudden([6_000, 8_000, 9_000, 3_000, 1_000, 333, 111, 37, 12, 4, 1], 3)
}

test "a sudden fall in just one curve counts if it lasts for three readings" {
  median = stroke + settling
  spike: List<Suction> = List.filled(each(1, 2), each(-900, 0, 900))
  expect not has_sudden_fall(altered(each(0..22), spike), median, stroke.size)
  expect has_sudden_fall(altered(6, [340, 355, 364]), median, stroke.size)
}
