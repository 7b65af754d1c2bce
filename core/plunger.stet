// The plunger, and the record of the liquid that it has moved. No other module moves the plunger,
// and each move is recorded only once the motor has made it.

import ../hardware { Head, Stall }
import ./units { Nanoliters }

// Totals since the driver was made, in nanoliters. What's returned to its source no longer counts
// as drawn.
pub type Ledger {
  pub readonly drawn: Int,
  pub readonly dispensed: Int,
  pub readonly discarded: Int,
  pub readonly held: Nanoliters,
  pub readonly returned: Int,
}
  claim @drawn == @dispensed + @discarded + @held
  claim @dispensed >= 0 and @discarded >= 0 and @returned >= 0

// `air_gap` is drawn into each new tip ahead of any liquid. It's the air that tests for the
// surface, and that blows out the last drop.
pub type Plunger {
  pub readonly capacity: Nanoliters,
  pub readonly air_gap: Nanoliters,
  pub readonly ledger: Ledger,
}
  claim @air_gap + @ledger.held <= @capacity

pub fn Plunger.new(capacity: Nanoliters, air_gap: Nanoliters) -> Plunger {
  require air_gap <= capacity

  ledger = Ledger { drawn: 0, dispensed: 0, discarded: 0, held: 0, returned: 0 }
  Plunger { capacity, air_gap, ledger }
}

// The most liquid that a tip takes.
pub fn Plunger.room(self) -> Int { @capacity - @air_gap }

// Draws until the tip holds `held` nanoliters.
pub fn Plunger.draw_to(edit self, held: Nanoliters) fails Stall {
  require @ledger.held <= held <= @room()
  claim before Head.move_plunger(position) { position == old @air_gap + held }
  claim if succeeds {
    Head.move_plunger returned _ and @ledger.held == held
  } else {
    @ledger == old @ledger
  }

  claim @ledger.dispensed == old @ledger.dispensed and @ledger.discarded == old @ledger.discarded
  claim @ledger.returned == old @ledger.returned

  drawn =
    @ledger.drawn.checked_add(held - @ledger.held) else panic("nine billion liters were drawn")
  Head.move_plunger(@air_gap + held)
  @ledger = Ledger { ..@ledger, drawn, held }
}

// Dispenses until the tip holds `held` nanoliters.
pub fn Plunger.dispense_to(edit self, held: Nanoliters) fails Stall {
  require held <= @ledger.held
  claim before Head.move_plunger(position) { position == old @air_gap + held }
  claim if succeeds {
    Head.move_plunger returned _ and @ledger.held == held
  } else {
    @ledger == old @ledger
  }

  claim @ledger.drawn == old @ledger.drawn and @ledger.discarded == old @ledger.discarded
  claim @ledger.returned == old @ledger.returned

  Head.move_plunger(@air_gap + held)
  @ledger = Ledger { ..@ledger, dispensed: @ledger.dispensed + (@ledger.held - held), held }
}

// Gives liquid back to its source, until the tip holds `held` nanoliters.
pub fn Plunger.return_to(edit self, held: Nanoliters) fails Stall {
  require held <= @ledger.held
  claim before Head.move_plunger(position) { position == old @air_gap + held }
  claim if succeeds {
    Head.move_plunger returned _ and @ledger.held == held
  } else {
    @ledger == old @ledger
  }

  claim @ledger.dispensed == old @ledger.dispensed and @ledger.discarded == old @ledger.discarded
  claim @ledger.returned - old @ledger.returned == old @ledger.held - @ledger.held

  step = @ledger.held - held
  returned = @ledger.returned.checked_add(step) else panic("nine billion liters were returned")
  Head.move_plunger(@air_gap + held)
  @ledger = Ledger { ..@ledger, drawn: @ledger.drawn - step, held, returned }
}

// Pushes out or draws back air, until `air` nanoliters of the gap are left.
pub fn Plunger.set_air(self, air: Nanoliters) fails Stall {
  require @ledger.held == 0, air <= @air_gap

  Head.move_plunger(air)
}

// Throws the liquid away along with its tip, which works even if the tip is blocked.
pub fn Plunger.drop_tip(edit self) fails Stall {
  claim if succeeds {
    Head.drop_tip returned _ and @ledger.held == 0
  } else {
    @ledger == old @ledger
  }

  claim @ledger.drawn == old @ledger.drawn and @ledger.dispensed == old @ledger.dispensed
  claim @ledger.returned == old @ledger.returned

  Head.drop_tip()
  @ledger = Ledger { ..@ledger, discarded: @ledger.discarded + @ledger.held, held: 0 }
}

pub fn Plunger.fit_tip(self) fails Stall {
  require @ledger.held == 0

  @set_air(0)
  Head.fit_tip()
  @set_air(@air_gap)
}
