// Why a transfer can fail.

import ../hardware { Motor }

pub type Cause = blocked_tip | no_liquid | surface_unconfirmed | stalled(Motor)

pub Cause is Shown {
  fn text(self) -> Text {
    match self {
      :blocked_tip => "the tip is blocked"
      :no_liquid => "neither sensor found any liquid"
      :surface_unconfirmed => "only one of the two sensors found a surface"
      :stalled(motor) => "the {motor.name} motor stalled"
    }
  }
}
