// A slow draw with 80 pascals of drag over a weight of 300. Its bands would let all of that go.
const stroke: List<Suction> = [40, 60, 70, 375] + List.filled(8, 380)
const settling: List<Suction> = [360, 345, 334, 325, 318, 313, 309, 306, 304, 302, 301, 300]

fn learned_signs() -> Signs {
  bands = (stroke + settling).map(each => Band { low: each / 2, high: each + 15 })
  Signs.new(stroke, settling, bands, 10)
}

// The tick at which the first bubble is reported.
fn first_bubble(curve: [Suction]) -> Int? {
  signs = learned_signs()
  var watch = Watch.new(signs, stroke.size, 250)
  for tick, suction in curve {
    if watch.observe(tick, suction) is not none { return tick }
  }

  none
}

// The learned curve, with some of its samples replaced.
fn altered(from: Size, samples: [Suction]) -> List<Suction> {
  whole = stroke + settling
  whole[..from] + samples + whole[from + samples.size..]
}

test "a healthy curve has no bubble, whatever the weight" {
  extra = each(-20, 0, 200)
  expect first_bubble((stroke + settling).map(suction => suction + extra)) is none
}

test "air is found two ticks later, in the stroke or after it" {
  expect first_bubble(altered(9, [315, 315, 315])) == 11
  expect first_bubble(altered(12, [315, 315, 315])) == 14
}

test "one bubble is found, though the suction is back by the next tick" {
  expect first_bubble(altered(10, [315])) == 12
}

test "a draw that never had any drag is found by its level" {
  expect first_bubble(List.filled(24, 315)) is not none
}

test "a fall is found even if it stays above the level" {
  expect first_bubble(List.filled(8, 480) + List.filled(4, 400)) == 10
}

test "a glitch of one or two samples isn't a bubble" {
  glitch: List<Suction> = List.filled(each(1, 2), each(-900, 0, 900))
  expect first_bubble(altered(each(4..22), glitch)) is none
}
