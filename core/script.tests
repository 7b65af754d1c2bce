// A scripted head, and a small draw that was learned, for testing the strokes a tick at a time.

import ../hardware { Head, Place, Reading, Stall }
import ./deck { Tube }
import ./envelope { Curve, Envelope, Liquid }
import ./plunger { Plunger }
import ./shape { Shape }
import ./surface { Zero }
import ./units { Suction }

// A head that plays back readings, and then repeats the last. It notes each move along with the
// number of readings that came before it.
pub data Script {
  readings: List<Reading>,
  samples: Size = 0,
  heights: List<(Int, Int)> = [],
  positions: List<(Int, Int)> = [],
  stalls_at: Int? = none,
}

pub Script is Head {
  fn go_to(self, _place: Place) { panic("a stroke stays in its tube") }
  fn drop_tip(self) { panic("a stroke keeps its tip") }
  fn fit_tip(self) { panic("a stroke keeps its tip") }
  fn move_height(edit self, microns: Int) { @heights.push((@samples, microns)) }

  fn move_plunger(edit self, nanoliters: Int) fails Stall {
    if @stalls_at == nanoliters { fail Stall { motor: :plunger } }
    @positions.push((@samples, nanoliters))
  }

  fn sample(edit self) -> Reading {
    @samples += 1
    @readings[min(@samples, @readings.size) - 1]
  }
}

pub const zero = Zero { pressure: 100_000, capacitance: 4_000 }

pub fn wet(suction: Int) -> Reading {
  Reading { pressure: i32(100_000 - suction), capacitance: 4_600 }
}

pub fn dry(suction: Int) -> Reading { Reading { ..wet(suction), capacitance: 4_000 } }

// Its floor is at 1 mm and its rim at 11 mm, and each 50 microns of it hold 250.002 nanoliters.
pub fn narrow_tube() -> Tube { Tube { shape: Shape.flat(2_523, 10_000), floor: 1_000 } }

// A draw of 40 whole steps and a half, with 400 pascals of drag over a weight of 100.
pub const liquid = Liquid { flow: 100, settle_ticks: 30, tolerance: 15 }
pub const volume = 4_050

pub const healthy = List.filled_by(70, tick => {
  drag = if tick < 40 { 1.0 - 0.8.powi(tick + 1) } else { 0.9 * 0.8.powi(tick - 40) }
  Suction(min(tick, 40) * 5 / 2 + (400.0 * drag).to_int_clamped(0, 400))
})

pub const curves = List.filled(3, Curve { volume, suction: healthy })
pub const learned = Envelope.new(liquid, curves)

// The plunger's air gap is 1,000 nanoliters.
pub data Rig { head: Script, plunger: Plunger = Plunger.new(10_000, 1_000) }

pub fn Rig.new(readings: [Reading]) -> Rig { Rig { head: Script { readings } } }
