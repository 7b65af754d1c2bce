// Claims about several calls in a row.

import ./core/monitor { Band, Monitor }
import ./core/plunger { Plunger }
import ./core/units { Suction }
import ./hardware { Head }
import ./pipette { Driver, Liquid, Portion, Request }

// Whatever came before, three samples in a row outside their bands fail the draw, and the
// diagnosis comes within 15 ticks of the first of them. A healthy curve gets none.
pub fn is_diagnosed(edit monitor: Monitor, curve: [Suction; 15], bands: [Band; 15]) -> Bool {
  claim if every tick in 0..3 {
    curve[tick] < bands[tick].low or curve[tick] > bands[tick].high
  } {
    result
  }

  claim if identical(old monitor, Monitor.new())
      and every tick in 0..15 { bands[tick].low <= curve[tick] <= bands[tick].high } {
    not result
  }

  for tick in 0..15 {
    if monitor.observe(curve[tick], bands[tick]) is not none { return true }
  }

  false
}

// No job moves the plunger except by the four methods that keep the ledger in step with it. This
// isn't claimed of `Driver` itself, since that would rule out a `Head` that wraps another.
pub fn run_each_job(
  edit driver: Driver,
  request: Request,
  portions: [Portion],
  liquid: Liquid,
  save_leftover: Bool,
) {
  claim never uses Head.move_plunger except [
    Plunger.draw_to,
    Plunger.dispense_to,
    Plunger.return_to,
    Plunger.set_air,
  ]

  envelope = driver.learn(request.source, liquid, request.volume, request.volume)
  _ = driver.record(request.source, liquid, request.volume)
  _ = driver.transfer(request, envelope)
  _ = driver.distribute(request.source, portions, envelope, save_leftover)
  driver.discard_tip()
}
