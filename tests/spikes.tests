// A sensor that's wrong for a reading or two.

import pipette { Deck, Driver, Fault, Request, Shape, Tube }
import pipette/hardware { Head, Reading, Stall }
import pipette/simulator { Bench }
import ./lab { Lab, water, water_envelope }

// It adds to `ticks` readings in a row, of which the first is number `start`.
data Spike { start: Int, ticks: Int = 1, pascals: i16 = 0, femtofarads: i16 = 0 }

// `position` is where the plunger was when the spike began.
type Spiky { spike: Spike, samples: Int = 0, position: Int = 0 }

Spiky is Head {
  forward go_to, move_height, drop_tip, fit_tip

  fn move_plunger(edit self, nanoliters: Int) fails Stall {
    Head.move_plunger(nanoliters)
    if @samples <= @spike.start { @position = nanoliters }
  }

  fn sample(edit self) -> Reading {
    reading = Head.sample()
    @samples += 1
    if not (0 < @samples - @spike.start <= @spike.ticks) { return reading }
    Reading {
      pressure: reading.pressure + @spike.pascals,
      capacitance: reading.capacitance + @spike.femtofarads,
    }
  }
}

const volume = 10_000

fn transfer(edit lab: Lab, edit head: Spiky) -> Fault? {
  request = Request { source: 0, destination: 1, volume }
  with Head = edit lab.bench {
    with Head = edit head {
      _ = lab.driver.transfer(request, water_envelope) catch fault { return fault }
    }
  }

  none
}

// A well that's 5 mm deep, and holds 166 microliters.
fn lab_into(microliters: Int) -> Lab {
  deck = Deck.new(List.filled(2, Tube { shape: Shape.flat(6_500, 5_000), floor: 0 }))
  var bench = Bench.new(deck, 101_000)
  bench.wells[0].contents = water(150)
  bench.wells[1].contents = water(microliters)
  Lab { driver: Driver.new(deck, 101_000), bench }
}

test "a spike as the sensors are zeroed doesn't fail a healthy draw" {
  var lab = lab_into(0)
  var head = Spiky { spike: Spike { start: each(0..8), pascals: each(400, -400) } }
  expect transfer(edit lab, edit head) is none
}

test "a spike as the probe is zeroed doesn't hide a full destination" {
  var rehearsal = lab_into(160), quiet = Spiky { spike: Spike { start: 0 } }
  expect transfer(edit rehearsal, edit quiet)?.cause == :destination_full

  // The last 14 readings are the zero's and the descent's.
  var lab = lab_into(160)
  var head = Spiky { spike: Spike { start: quiet.samples - each(1..=14), femtofarads: 4_000 } }
  expect transfer(edit lab, edit head)?.cause == :destination_full
}

type Ticks = Int where 1 <= it <= 2

test "a spike at any tick changes nothing, unless it looks like a bubble at either end of a draw" (
  when: u16,
  ticks: Ticks,
  pascals: i16,
  femtofarads: i16,
  is_full: Bool,
) {
  microliters = if is_full { 160 } else { 50 }
  var rehearsal = lab_into(microliters), quiet = Spiky { spike: Spike { start: 0 } }
  expected = transfer(edit rehearsal, edit quiet)

  // The first and the last few ticks get more than their share, as does the draw's stop at 270.
  start = each(when % quiet.samples, when % 32, 264 + when % 12, quiet.samples - 1 - when % 16)
  var lab = lab_into(microliters)
  var head = Spiky { spike: Spike { start, ticks, pascals, femtofarads } }
  outcome = transfer(edit lab, edit head)
  if outcome is some(Fault { cause: :air | :foam, .. }) {
    // The plunger was in its first two steps past the air gap, or had stopped.
    expect [50, 100, volume].has(head.position - 1_000)
    expect lab.volume_in(1) == water(microliters).nanoliters
  } else {
    expect outcome == expected
  }
}
