# Notes

## Open questions
- Does a tip's capacity include the air that's drawn ahead of the liquid? We assume so, since the
  tip then can't overfill even if liquid takes that air's place. The largest transfer is the
  capacity less the air gap.
- May liquid from a failed draw go back to its source? We assume not, and send it to the waste.
- Is a volume what the plunger displaced, or what a balance would weigh? We record the first. The
  air in the tip stretches, so a little less liquid moves, and nothing corrects for that.
- Will it drive real hardware? We assume a simulated head, as the spec says. `Head`'s operations
  have no timeouts, so a provider can't wait on a timer or a socket, and the sensors' thresholds
  are constants that suit the simulator.

## Rules that must always hold
1. The tip is never commanded below a tube's floor.
2. The tip is never filled beyond its capacity.
3. Liquid from a failed draw is never dispensed into the destination.
4. Recorded volumes drawn equal those dispensed, discarded and still held, in whole nanoliters.
5. Nothing is drawn until both sensors have confirmed the surface.
6. A clot, foam or sucked air stops the plunger mid-stroke, and is never reported as a volume,
   unless it comes so late that the loss is too small for the pressure to show.
7. The tip never moves sideways while it's inside a tube.

## Other rules
- Every transfer and every recorded draw takes a new tip.
- A request for an unknown site, or for a volume that's over capacity or outside the envelope's
  range, is refused before anything moves. It's never split, and a fault is never retried.
- A tube may be its own destination, which mixes it.
- Foam on top of a liquid isn't a fault, since the search goes on to the liquid under it. A liquid
  that only one sensor can find, such as oil, is refused.
- The tip stays 1.5 mm under the surface, and at least 0.2 mm above the floor. A draw that would
  leave less than 0.7 mm of liquid is refused before it starts.
- Too much suction is a clot. Too little is foam if it swings both ways, and otherwise air. So a
  liquid that's thicker than its envelope's reads as a clot, and a thinner one as air. A probe that
  goes dry during a draw is also air.
- Liquid is dispensed at the destination's surface, which the probe alone finds, so contents that
  don't conduct count as none. If it would come within about 0.2 mm of the rim, it's discarded.
- A fault while dispensing reports the plunger's travel as dispensed, and less may have arrived.
- A move that stalls isn't recorded. If a stall keeps a tip from the waste, its liquid stays held
  until the next job discards it.
- Learning needs three draws of each volume, and discards them all. It fails if they disagree,
  can't be told from air, or haven't come to rest. An envelope only suits the kind of tip that it
  was learned with.
