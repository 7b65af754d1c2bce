// Why a job can fail.

import ../hardware { Motor, Stall }

pub type Cause =
  | no_such_site(Int)
  | over_capacity
  | volume_not_learned
  | portion_too_small
  | blocked_tip
  | no_liquid
  | surface_unconfirmed
  | not_enough_liquid
  | clot
  | foam
  | air
  | destination_full
  | stalled(Motor)

pub Cause is Shown {
  fn text(self) -> Text {
    match self {
      :no_such_site(site) => "there's no tube at site {site}"
      :over_capacity => "the tip can't hold that much"
      :volume_not_learned => "the envelope doesn't cover that volume"
      :portion_too_small => "a portion has to be at least 1 µL"
      :blocked_tip => "the tip is blocked"
      :no_liquid => "neither sensor found any liquid"
      :surface_unconfirmed => "only one of the two sensors found a surface"
      :not_enough_liquid => "the source holds too little"
      :clot => "a clot blocked the draw"
      :foam => "the tip drew foam"
      :air => "the tip sucked air"
      :destination_full => "the destination would overflow"
      :stalled(motor) => "the {motor.name} motor stalled"
    }
  }
}

// Runs part of a job. If a motor stalls, it fails with that as its cause.
pub fn stall_as_cause<T>(work: fn() -> T fails Cause | Stall) -> T fails Cause {
  work() catch Stall(stall) { fail :stalled(stall.motor) }
}

// The volumes are the failed call's, in nanoliters. `dispensed` is 0 unless the draw was good and
// the fault came later. `held` is 0 unless a stall has kept a tip from the waste.
pub data Fault { cause: Cause, drawn: Int, dispensed: Int, held: Int }

pub Fault is Shown {
  fn text(self) -> Text {
    "{@cause} ({@drawn} nL drawn, {@dispensed} dispensed, {@held} still held)"
  }
}
