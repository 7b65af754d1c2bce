// Times the driver's own work in each tick, against a head that only plays back recorded readings.

import pipette { Deck, Driver, Liquid, Request, Shape, Tube }
import pipette/hardware { Head, Place, Reading }
import pipette/simulator { Bench, Contents }

const volume = 1_000_000
const tip_capacity = volume + 1_000
const rounds = 1_000

type Recorder { readings: List<Reading> = [] }

Recorder is Head {
  forward go_to, move_height, move_plunger, drop_tip, fit_tip

  fn sample(edit self) -> Reading {
    reading = Head.sample()
    @readings.push(reading)
    reading
  }
}

// The commands are added up, so that the work of computing them can't be optimized away.
type Player { readings: List<Reading>, next: Size = 0, checksum: Int = 0 }

Player is Head {
  fn go_to(self, _place: Place) {}
  fn move_height(edit self, microns: Int) { @checksum += microns }
  fn move_plunger(edit self, nanoliters: Int) { @checksum += nanoliters }
  fn drop_tip(self) {}
  fn fit_tip(edit self) { @next = 0 }

  fn sample(edit self) -> Reading {
    @next += 1
    @readings[@next - 1]
  }
}

fn main() {
  tube = Tube { shape: Shape.conical(27_000, 15_000, 100_000), floor: 2_000 }
  deck = Deck.new([tube, tube])
  request = Request { source: 0, destination: 1, volume }
  var driver = Driver.new(deck, tip_capacity), bench = Bench.new(deck, tip_capacity)
  bench.wells[0].contents = Contents { nanoliters: 40_000_000.0 }

  learning = Clock.monotonic()
  envelope = with Head = edit bench { driver.learn(0, Liquid {}, 1_000, volume) }
  Console.print("learned 1 to 1,000 microliters in {Clock.monotonic() - learning}")

  var recorder = Recorder {}
  with Head = edit bench {
    with Head = edit recorder { _ = driver.transfer(request, envelope) }
  }

  ticks = recorder.readings.size * rounds
  var player = Player { readings: recorder.readings }
  playing = Clock.monotonic()
  with Head = edit player {
    for _ in 0..rounds { _ = driver.transfer(request, envelope) }
  }

  nanoseconds = (Clock.monotonic() - playing).float_seconds() * 1.0e9 / F64(ticks)
  Console.print("{ticks} ticks at {nanoseconds.to_fixed(1)} ns each (checksum {player.checksum})")
}
