const liquid = Liquid { flow: 100, settle_ticks: 5, tolerance: 10 }

const small = Curve { volume: 200, suction: [100, 200, 100, 40, 20, 20, 20] }
const large = Curve { volume: 400, suction: [100, 200, 300, 400, 200, 100, 60, 60, 60] }

fn thrice(curve: Curve) -> List<Curve> { [curve, curve, curve] }

fn bands_of(envelope: Envelope, volume: Nanoliters) -> List<(Int, Int)>? {
  found = try profile_of(envelope, volume)
  bands = List.filled_by(liquid.ticks_to_move(volume), tick => found.band_at(tick))
  bands.map(band => (band.low, band.high))
}

test "a learned volume's bands lie around its median curve" {
  spiked = Curve { volume: 200, suction: [100, 9_000, 100, 40, 20, 20, 20] }
  envelope = Envelope.new(liquid, [small, spiked, small])
  expect bands_of(envelope, 200)
    == [(75, 125), (165, 235), (75, 125), (21, 59), (3, 37), (3, 37), (3, 37)]
}

test "a volume between two that were learned settles between them, whatever their order" {
  envelope = Envelope.new(liquid, [large, small, large, small, small, large])
  expect bands_of(envelope, 300)
    == [(75, 125), (165, 235), (255, 345), (75, 235), (21, 125), (3, 81), (3, 81), (3, 81)]

  // Half a step more could put it a tick out from them.
  expect bands_of(envelope, 350)
    == [(75, 125), (165, 235), (255, 345), (21, 235), (3, 235), (3, 125), (3, 81), (3, 81)]
  expect bands_of(envelope, each(0, 199, 401)) is none
}

test "too few curves, or ones that were recorded another way, teach nothing" {
  expect Envelope.new(liquid, []) fails :too_few_curves
  expect Envelope.new(liquid, thrice(small) + [large, large]) fails :too_few_curves
  expect Envelope.new(Liquid { ..liquid, flow: 50 }, thrice(small)) fails :wrong_length(200)
}

test "a clot in one of the curves isn't learned" {
  clotted = Curve { volume: 200, suction: [100, 200, 200, 200, 200, 200, 200] }
  expect Envelope.new(liquid, [small, clotted, small]) fails :curves_disagree(200)
  expect Envelope.new(liquid, [clotted, clotted, small]) fails :curves_disagree(200)
  expect Envelope.new(liquid, thrice(clotted)) fails :never_settles
}

test "a draw that can't be told from air isn't learned" {
  faint = Curve { volume: 200, suction: [8, 16, 8, 4, 2, 2, 2] }
  expect Envelope.new(liquid, thrice(faint) + thrice(large)) fails :too_faint(200)
}

test "a liquid that's still flowing at the end isn't learned" {
  slow = Curve { volume: 200, suction: [100, 200, 180, 160, 145, 130, 120] }
  expect Envelope.new(liquid, thrice(slow)) fails :never_settles
}
