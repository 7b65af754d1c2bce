// Claims about several calls in a row.

import ./core/monitor { Band, Monitor }
import ./core/units { Suction }

// Whatever came before, three samples in a row outside their bands fail the draw, and the
// diagnosis comes within 15 ticks of the first of them. A healthy curve gets none.
pub fn is_diagnosed(edit monitor: Monitor, curve: [Suction; 15], bands: [Band; 15]) -> Bool {
  claim if every tick in 0..3 {
    curve[tick] < bands[tick].low or curve[tick] > bands[tick].high
  } {
    result
  }

  claim if identical(old monitor, Monitor.new())
      and every tick in 0..15 { bands[tick].low <= curve[tick] <= bands[tick].high } {
    not result
  }

  for tick in 0..15 {
    if monitor.observe(curve[tick], bands[tick]) is not none { return true }
  }

  false
}
