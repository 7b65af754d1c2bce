// A source with a waist or a stem, where the level falls far faster than elsewhere.

import pipette { Liquid, Shape }
import random
import pipette/simulator { Contents }
import ./lab { plate, scatter, stack, water }
import ./methods { Method, Vessel }
import ./random_methods { any_accepted_method, any_stack }

fn hourglass() -> Shape { stack([(20_000, 10_000), (2_000, 15_000), (20_000, 10_000)]) }

test "a healthy draw through a narrow waist passes, or is refused with nothing drawn" {
  set_time_limit(120s)
  for microliters in 3_100..=3_500 {
    var lab = plate(1, water(microliters), source_shape: hourglass())
    _ = lab.refuses_healthy(199_000)
  }
}

test "a draw that stays above the waist, or starts in it or under it, passes" {
  var lab = plate(1, water(each(3_000, 3_180, 3_500, 5_000)), source_shape: hourglass())
  expect lab.transfer(199_000) == 199_000
}

test "in a tube of any shape, a healthy draw passes or is refused with nothing drawn" (seed: Int) {
  set_time_limit(120s)
  var rng = random.new(seed)
  (learned, envelope) = any_accepted_method(edit rng)
  for _ in 0..4 {
    volume = scatter(edit rng, learned.smallest, learned.largest)
    (vessel, stock) = any_stack(edit rng, volume + 70_000)
    method = Method { ..learned, vessel }
    var lab = method.lab(Contents { ..method.filling(0), nanoliters: F64(stock) }, rng.below(1_000))
    _ = lab.refuses_healthy(volume, envelope)
  }
}

test "nothing is learned as the level nears a vial's stem, since healthy draws would then fail" {
  // The stem holds 141 microliters, and the next tenth of a millimeter holds 126.
  method = Method { smallest: 40_000, largest: 40_000 }
  vial = Method { ..method, vessel: :stemmed(3_000, 20_000, 40_000, 5_000) }
  expect vial.learn_from(each(270_000, 280_000, 300_000)) is none
  expect vial.learn_from(600_000) is some(envelope)
    and method.deliver(envelope, 40_000, water(2_000)) is not none
}

test "nothing is learned so near a vial's stem that it would hide late air" {
  liquid = Liquid { flow: 125, settle_ticks: 12, tolerance: 73 }
  method = Method { liquid, viscosity: 0.1, smallest: 85_000, largest: 85_000 }
  vial = Method { ..method, vessel: :stemmed(4_000, 13_000, 34_000, 4_000) }
  expect vial.learn_from(266_000) is none
  expect vial.learn_from(700_000) is some(envelope)
    and method.deliver(envelope, 85_000, method.spoiled(:air, 82_200)) is none
}

test "nothing is learned so near the floor that a draw down a stem would then look like air" {
  liquid = Liquid { flow: 132, settle_ticks: 1_190, tolerance: 7 }
  vessel = Vessel.round(16_896, 4_862)
  method = Method { liquid, viscosity: 4.6, smallest: 1_418, largest: 1_418, vessel }
  expect method.learn_from(19_461) is none

  envelope = method.learn_from(50_000) else panic("that's 1.4 mm deep")
  vial = Method { ..method, vessel: :stemmed(1_637, 6_367, 21_516, 3_950) }
  var lab = vial.lab(Contents { ..method.filling(0), nanoliters: 47_222.0 }, each(0..10))
  expect lab.transfer(1_418, envelope: envelope) == 1_418
}

test "learning in a tube of any shape is refused as too little, or else suits any draw" (
  seed: Int,
) {
  set_time_limit(120s)
  var rng = random.new(seed)
  volume = scatter(edit rng, 10_000, 60_000)
  liquid = Liquid { flow: scatter(edit rng, 20, 100), tolerance: rng.between(0, 15) }
  method = Method { liquid, smallest: volume, largest: volume }
  for _ in 0..4 {
    (vessel, stock) = any_stack(edit rng, 3 * volume)
    if Method { ..method, vessel }.learn_from(stock, rng.below(1_000)) is some(envelope) {
      expect method.deliver(envelope, volume, water(2_000), rng.below(1_000)) is not none
    }
  }
}
