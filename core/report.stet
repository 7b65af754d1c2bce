// What a distribution did.

import ./fault { Cause }
import ./plunger { Ledger }
import ./units { Nanoliters }

// What one portion got. The volumes are the nanoliters that the plunger dispensed.
pub type Outcome = delivered(Nanoliters) | failed(Cause, Nanoliters) | not_tried

pub fn Outcome.dispensed(self) -> Nanoliters {
  match self {
    :delivered(volume) | :failed(_, volume) => volume
    :not_tried => 0
  }
}

pub spec fn dispensed_by(outcomes: [Outcome]) -> Int {
  outcomes.sum(outcome => outcome.dispensed())
}

// No more than a portion's volume was dispensed, and all of it if that was delivered.
pub spec fn Outcome.is_within(self, volume: Int) -> Bool {
  if self is :delivered(moved) { moved == volume } else { @dispensed() <= volume }
}

pub spec fn Outcome.lets_job_go_on(self) -> Bool {
  self is :delivered(_) | :failed(:destination_full | :surface_unconfirmed, 0)
}

// There's an outcome for each portion, in order. `fault` is what ended the job, and a portion can
// fail without one. The volumes are the job's own, in nanoliters. `returned` went back to the
// source, and has been taken off `drawn`.
pub data Report {
  outcomes: List<Outcome>,
  fault: Cause?,
  drawn: Int,
  dispensed: Int,
  discarded: Int,
  held: Int,
  returned: Int,
}

// Takes its volumes from the ledger, as it was at the job's start and as it is now.
pub fn report_of(
  take outcomes: List<Outcome>,
  fault: Cause?,
  start: Ledger,
  now: Ledger,
) -> Report {
  drawn = now.drawn - start.drawn
  dispensed = now.dispensed - start.dispensed
  returned = now.returned - start.returned

  // A stall can leave an earlier job's liquid in the tip, but only until this one's first draw.
  held = if drawn == 0 and returned == 0 { 0 } else { now.held }
  Report { outcomes, fault, drawn, dispensed, discarded: drawn - dispensed - held, held, returned }
}
