// Why a transfer can fail.

import ../hardware { Motor }

pub type Cause =
  | no_such_site(Int)
  | over_capacity
  | blocked_tip
  | no_liquid
  | surface_unconfirmed
  | not_enough_liquid
  | air
  | stalled(Motor)

pub Cause is Shown {
  fn text(self) -> Text {
    match self {
      :no_such_site(site) => "there's no tube at site {site}"
      :over_capacity => "the tip can't hold that much"
      :blocked_tip => "the tip is blocked"
      :no_liquid => "neither sensor found any liquid"
      :surface_unconfirmed => "only one of the two sensors found a surface"
      :not_enough_liquid => "the source holds too little"
      :air => "the tip sucked air"
      :stalled(motor) => "the {motor.name} motor stalled"
    }
  }
}

// The volumes are the failed call's, in nanoliters. `dispensed` is 0 unless the draw was good and
// the fault came later. `held` is 0 unless a stall kept the tip from the waste.
pub data Fault { cause: Cause, drawn: Int, dispensed: Int, held: Int }

pub Fault is Shown {
  fn text(self) -> Text {
    "{@cause} ({@drawn} nL drawn, {@dispensed} dispensed, {@held} still held)"
  }
}
