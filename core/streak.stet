// A sensor is believed when it says the same for three ticks in a row, so that a spike of one or
// two readings is ignored.

pub const debounce_ticks = 3

type Ticks = Int where 0 <= it <= debounce_ticks

// For how many ticks in a row the readings have shown one thing, such as that the probe is wet.
pub type Streak { pub readonly ticks: Ticks }

pub fn Streak.new() -> Streak { Streak { ticks: 0 } }

// Takes whether the next reading shows it, and returns whether it's now believed.
pub fn Streak.confirms(edit self, is_shown: Bool) -> Bool {
  claim @ticks == if is_shown { min(old @ticks + 1, 3) } else { 0 }
  claim result == (@ticks == 3)

  @ticks = if is_shown { min(@ticks + 1, debounce_ticks) } else { 0 }
  @ticks == debounce_ticks
}
