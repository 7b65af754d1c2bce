// A sensor that's wrong for a reading or two.

import pipette { Fault, Nanoliters, Portion, Request, Shape }
import random
import pipette/hardware { Head, Place, Reading, Stall }
import ./lab { Lab, pair, plate, stack, water, water_envelope }

// It adds to `ticks` readings in a row, of which the first is number `start`.
data Spike { start: Int, ticks: Int = 1, pascals: i16 = 0, femtofarads: i16 = 0 }

// `position` is where the plunger was when the spike began, and `arrival` is the number of the
// first reading over site 1.
type Spiky { spike: Spike, samples: Int = 0, position: Int = 0, arrival: Int = 0 }

Spiky is Head {
  forward move_height, drop_tip, fit_tip

  fn go_to(edit self, place: Place) fails Stall {
    Head.go_to(place)
    if place == :tube(1) { @arrival = @samples }
  }

  fn move_plunger(edit self, nanoliters: Int) fails Stall {
    Head.move_plunger(nanoliters)
    if @samples <= @spike.start { @position = nanoliters }
  }

  fn sample(edit self) -> Reading {
    reading = Head.sample()
    @samples += 1
    if not (0 < @samples - @spike.start <= @spike.ticks) { return reading }
    Reading {
      pressure: reading.pressure + @spike.pascals,
      capacitance: reading.capacitance + @spike.femtofarads,
    }
  }
}

const volume = 10_000

fn transfer(edit lab: Lab, edit head: Spiky, nanoliters: Nanoliters = volume) -> Fault? {
  request = Request { source: 0, destination: 1, volume: nanoliters }
  with Head = edit lab.bench {
    with Head = edit head {
      _ = lab.driver.transfer(request, water_envelope) catch fault { return fault }
    }
  }

  none
}

// A well that's 5 mm deep, and holds 166 microliters.
fn lab_into(microliters: Int) -> Lab {
  var lab = pair(Shape.flat(6_500, 5_000), water(150))
  lab.bench.wells[1].contents = water(microliters)
  lab
}

test "a spike as the sensors are zeroed doesn't fail a healthy draw" {
  var lab = lab_into(0)
  var head = Spiky { spike: Spike { start: each(0..8), pascals: each(400, -400) } }
  expect transfer(edit lab, edit head) is none
}

test "a spike as the probe is zeroed doesn't hide a full destination" {
  var rehearsal = lab_into(160), quiet = Spiky { spike: Spike { start: 0 } }
  expect transfer(edit rehearsal, edit quiet)?.cause == :destination_full

  // The last 17 readings are the zero's and the descent's.
  var lab = lab_into(160)
  var head = Spiky { spike: Spike { start: quiet.samples - each(1..=17), femtofarads: 4_000 } }
  expect transfer(edit lab, edit head)?.cause == :destination_full
}

type Ticks = Int where 1 <= it <= 2

test "a spike at any tick changes nothing, unless it looks like a bubble at either end of a draw" (
  when: u16,
  ticks: Ticks,
  pascals: i16,
  femtofarads: i16,
  is_full: Bool,
) {
  microliters = if is_full { 160 } else { 50 }
  var rehearsal = lab_into(microliters), quiet = Spiky { spike: Spike { start: 0 } }
  expected = transfer(edit rehearsal, edit quiet)

  // The first and the last few ticks get more than their share, as does the draw's stop at 273.
  start = each(when % quiet.samples, when % 32, 267 + when % 12, quiet.samples - 1 - when % 16)
  var lab = lab_into(microliters)
  var head = Spiky { spike: Spike { start, ticks, pascals, femtofarads } }
  outcome = transfer(edit lab, edit head)
  if outcome is some(Fault { cause: :air | :foam, .. }) {
    // The plunger was in its first two steps past the air gap, or had stopped.
    expect [50, 100, volume].has(head.position - 1_000)
    expect lab.volume_in(1) == water(microliters).nanoliters
  } else {
    expect outcome == expected
  }
}

test "low readings as the probe searches a vial don't let it overflow, or refuse one with room" {
  set_time_limit(120s)
  (microliters, ticks) = (each(2_900, 3_024, 3_032), each(1, 2))
  shape = stack([(14_000, 20_000), (6_000, 5_000)])
  var quiet = Spiky { spike: Spike { start: 0 } }, rehearsal = plate(1, well_shape: shape)
  _ = transfer(edit rehearsal, edit quiet, 199_000)

  // The deepest of these surfaces is 124 steps under the rim.
  for start in quiet.arrival..quiet.arrival + 150 {
    var lab = plate(1, well_shape: shape)
    lab.bench.wells[1].contents = water(microliters)
    var head = Spiky { spike: Spike { start, ticks, femtofarads: -600 } }
    fault = transfer(edit lab, edit head, 199_000)
    if microliters == 2_900 {
      expect fault is none
    } else {
      expect fault == Fault { cause: :destination_full, drawn: 199_000, dispensed: 0, held: 0 }
    }
  }
}

// The neck holds less than 0.05 mm of the body does, so any error in the level can spill.
test "no spike lets a transfer or a portion overflow a vial, however shallow its liquid" (
  seed: Int,
) {
  set_time_limit(120s)
  var rng = random.new(seed)
  (diameter, height) = (rng.between(10_000, 16_000), rng.between(400, 1_200))
  shape = stack([(diameter, height), (2_000, 1_000)])
  nanoliters = rng.between(10_000, 30_000)
  before = F64(shape.capacity() - nanoliters + rng.between(1_000, 5_000))
  (ticks, is_transfer) = (rng.between(1, 2), rng.chance(0.5))
  (pascals, femtofarads) = (i16(rng.between(-900, 900)), i16(rng.between(-900, 0)))

  // The first run has no spike, and counts the readings over the vial.
  var spike = Spike { start: 0, ticks: 0 }, last = 0
  while spike.start <= last {
    var lab = plate(1, water(60), seed, shape, Shape.flat(6_500, 2_000))
    var head = Spiky { spike }
    lab.bench.wells[1].contents.nanoliters = before
    if is_transfer {
      _ = transfer(edit lab, edit head, nanoliters)
    } else {
      portion = Portion { destination: 1, volume: nanoliters }
      with Head = edit lab.bench {
        with Head = edit head { _ = lab.driver.distribute(0, [portion], water_envelope) }
      }
    }

    expect lab.volume_in(1) <= F64(shape.capacity())
    if spike.ticks == 0 { last = head.samples }
    spike = Spike { start: max(spike.start + 1, head.arrival), ticks, pascals, femtofarads }
  }
}

test "low readings don't lower the surface that's found in a source" {
  // The draw would be refused if the surface seemed 0.2 mm lower.
  var lab = lab_into(0)
  lab.bench.wells[0].contents.nanoliters = 39_000.0
  var head = Spiky { spike: Spike { start: each(120..140), ticks: each(1, 2), femtofarads: -600 } }
  expect transfer(edit lab, edit head) is none
}
