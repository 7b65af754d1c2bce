// The tubes that the head can reach, and how high they stand.

import ./shape { Shape }
import ./units { Microns }

// The gap that's kept between the tip and a floor, so that the floor can't seal the tip.
pub const floor_clearance = 200

// The gap that's kept between the tip and the highest rim when the head moves sideways.
const rim_clearance = 5_000

// `floor` is the height of the lowest point inside the tube.
pub data Tube { shape: Shape, floor: Microns }

pub fn Tube.rim(self) -> Int { @floor + @shape.depth }

// The lowest that the tip may go in this tube.
pub fn Tube.lowest(self) -> Int { @floor + floor_clearance }

// The head couldn't rise clear of the tube at this site.
pub data TooHigh { site: Int }

// A tube's site is its position in `tubes`.
pub type Deck { pub readonly tubes: List<Tube>, pub readonly travel_height: Microns }
  claim every tube in @tubes {
    tube.floor + tube.shape.depth + rim_clearance <= @travel_height
  }

pub fn Deck.new(take tubes: List<Tube>) -> Deck fails TooHigh {
  claim if succeeds { identical(result.tubes, tubes) }

  var travel_height: Microns = rim_clearance
  for site, tube in tubes {
    clear = Microns.of(tube.rim() + rim_clearance) else fail TooHigh { site }
    travel_height = max(travel_height, clear)
  }

  Deck { tubes, travel_height }
}
