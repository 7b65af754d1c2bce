import pipette { Liquid }
import ../tests/lab { portions_of, rack, water }

fn learn(smallest: Nanoliters, largest: Nanoliters) -> Envelope {
  var lab = rack(water(1_000))
  lab.learn(Liquid {}, smallest, largest)
}

const wide = learn(500, 100_000)
const narrow = learn(5_000, 52_000)

fn limits(room: Nanoliters = 100_000, learned: Envelope = wide) -> Limits {
  Limits { sites: 10, room, learned }
}

test with_reserve {
  1_000   => 2_020
  1_001   => 2_022
  190_000 => 194_800
  194_117 => 199_000
  194_118 => 199_001
}

test "a draw takes what fits both the tip and the envelope, with its reserve" {
  waiting = portions_of([20_000, 30_000, 1_000, 60_000, 1_000])
  expect limits().next_draw(waiting) == Draw { count: 3, volume: 53_020 }
  expect limits(52_000).next_draw(waiting) == Draw { count: 2, volume: 52_000 }
  expect limits(51_999).next_draw(waiting) == Draw { count: 1, volume: 21_400 }
  expect limits(learned: narrow).next_draw(waiting) == Draw { count: 2, volume: 52_000 }
}

test "a draw ends with the first marked portion" {
  var waiting = portions_of([10_000, 10_000, 10_000])
  marked = each(0..3)
  waiting[marked].holds_liquid = true
  expect limits().next_draw(waiting).count == marked + 1
}

test "the source and a tube that came earlier count as marked" {
  var portions = [3, 0, 4, 3, 5, 6].map(destination => Portion { destination, volume: 1_000 })
  portions[4].holds_liquid = true
  expect with_implied_marks(0, portions).map(portion => portion.holds_liquid)
    == [false, true, false, true, true, false]
}

test "a refusal names the first portion at fault, and its cause" {
  (within, volume, cause) = each(
    (limits(), 0, Cause.portion_too_small),
    (limits(), 999, Cause.portion_too_small),
    (limits(), 97_059, Cause.over_capacity),
    (limits(), 1_000_000_000, Cause.over_capacity),
    (limits(learned: narrow), 4_999, Cause.volume_not_learned),
    (limits(learned: narrow), 50_001, Cause.volume_not_learned),
  )

  expect within.check(0, portions_of([10_000, volume, 0])) fails Refusal { cause, portion: 1 }
}

test "the smallest and the largest portions aren't refused" {
  expect limits().check(0, portions_of([1_000, 97_058])) succeeds
  expect limits(learned: narrow).check(9, portions_of([5_000, 50_000])) succeeds
}

test "an unknown site is refused, and the source's has no portion" {
  site = each(-1, 10)
  lost = Portion { destination: site, volume: 0 }
  cause = Cause.no_such_site(site)
  expect limits().check(0, [lost]) fails Refusal { cause, portion: 0 }
  expect limits().check(site, each([lost], [])) fails Refusal { cause, portion: none }
}

expect "{Refusal { cause: :portion_too_small, portion: 1 }}"
  == "portion 1: a portion has to be at least 1 µL"

expect "{Refusal { cause: :no_such_site(7), portion: none }}"
  == "the source: there's no tube at site 7"
