# Notes

## Open questions
- Does a tip's capacity include the air that's drawn ahead of the liquid? We assume so, since the
  tip then can't overfill even if liquid takes that air's place. The largest transfer is the
  capacity less the air gap.
- May liquid from a failed draw go back to its source? We assume not, and send it to the waste.
- Is a volume what the plunger displaced, or what a balance would weigh? We record the first. The
  air in the tip stretches, so a little less liquid moves, and nothing corrects for that.

## Rules that must always hold
1. The tip is never commanded below a tube's floor.
2. The tip is never filled beyond its capacity.
3. Liquid from a failed draw is never dispensed into the destination.
4. Recorded volumes drawn equal those dispensed, discarded and still held, in whole nanoliters.
5. Nothing is drawn until both sensors have confirmed the surface.
6. A clot, foam or sucked air stops the plunger mid-stroke, and is never reported as a volume,
   unless it comes so late that the loss is too small for the pressure to show.
7. The tip never moves sideways while it's inside a tube.
