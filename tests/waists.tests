// A source that's narrow part of the way down, where the level falls far faster than elsewhere.

import pipette { Shape }
import ./lab { plate, stack, water }

fn hourglass() -> Shape { stack([(20_000, 10_000), (2_000, 15_000), (20_000, 10_000)]) }

test "a healthy draw through a narrow waist passes, or is refused with nothing drawn" {
  set_time_limit(120s)
  for microliters in 3_100..=3_500 {
    var lab = plate(1, water(microliters), source_shape: hourglass())
    _ = lab.refuses_healthy(199_000)
  }
}

test "one that stays above the waist, or starts in it or under it, passes" {
  var lab = plate(1, water(each(3_000, 3_180, 3_500, 5_000)), source_shape: hourglass())
  expect lab.transfer(199_000) == 199_000
}
