// Learns a liquid on the simulator, and then pipettes six samples of it into a plate.

import pipette { Deck, Driver, Liquid, Request, Shape, Tube }
import pipette/hardware { Head }
import pipette/simulator { Bench, Contents, Fluid, Hazard }

const tip_capacity = 200_000
const serum = Contents { nanoliters: 900_000.0, fluid: Fluid { viscosity: 1.5 } }

const samples: List<(Text, Contents)> = [
  ("clean", serum),
  ("foam on top", Contents { ..serum, foam: 2_000.0 }),
  ("clotted", Contents { ..serum, hazard: Hazard { medium: :clot, after: 20_000.0 } }),
  ("frothy", Contents { ..serum, hazard: Hazard { medium: :foam, after: 5_000.0 } }),
  ("air pocket", Contents { ..serum, hazard: Hazard { medium: :air, after: 35_000.0 } }),
  ("nearly dry", Contents { ..serum, nanoliters: 30_000.0 }),
]

fn main() {
  // The samples' tubes are at sites 0 to 5, and a well for each comes after them.
  tube = Tube { shape: Shape.conical(9_000, 18_000, 20_000), floor: 3_000 }
  well = Tube { shape: Shape.flat(6_500, 11_000), floor: 4_000 }
  deck = Deck.new(List.filled(samples.size, tube) + List.filled(samples.size, well))

  var driver = Driver.new(deck, tip_capacity), bench = Bench.new(deck, tip_capacity)
  for site, (_, contents) in samples { bench.wells[site].contents = contents }

  with Head = edit bench {
    envelope = driver.learn(0, Liquid { settle_ticks: 300 }, 2_000, 100_000)
    for source, (name, _) in samples {
      request = Request { source, destination: samples.size + source, volume: 50_000 }
      moved = driver.transfer(request, envelope) catch fault {
        Console.print("{name}: {fault}")
        continue
      }

      Console.print("{name}: moved {moved} nL")
    }
  }

  ledger = driver.ledger()
  Console.print(
    "{ledger.drawn} nL drawn = {ledger.dispensed} dispensed + {ledger.discarded} discarded + {ledger.held} held"
  )

  arrived = bench.wells[samples.size..].map(each => each.contents.nanoliters.round())
  Console.print("really in the wells: {arrived}")
}
