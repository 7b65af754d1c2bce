# Notes

## Open questions
None.

## Rules that must always hold
1. The tip is never commanded below a tube's floor, and never moves sideways inside a tube.
2. The tip is never filled beyond its capacity, if either sensor can find the liquid that it's in.
3. Nothing is drawn until both sensors have confirmed the surface.
4. Liquid from a failed draw goes to the waste, and never to a destination or back to its source.
5. Recorded volumes drawn equal those dispensed, discarded and still held, in whole nanoliters. A
   fault's or a report's volumes are those of the whole call, and agree with the ledger. A report's
   balance too, and its portions' add up to what it dispensed.
   - A report leaves out liquid that a stall left in an earlier job's tip. The ledger shows that
     liquid as discarded or held.
6. A clot, foam or sucked air stops the plunger mid-stroke. A draw that passes has lost at most
   250 nL plus 1% of its volume to them, whatever settings it was learned with, if the sample is at
   least a sixth as viscous as water. For water at the defaults, it's 250 nL plus 0.25%.
7. A healthy draw of the learned liquid passes, in a tube of any shape, or else it's refused as
   `not_enough_liquid` with nothing drawn.
   - Curves that are recorded in a tube under 2 mm wide have a little less suction than others. With
     a tolerance of a few percent, a healthy draw from a wider tube can then fail as a clot.
   - A source that's under 0.2 mm deep is `no_liquid`. From there to 0.3 mm it's
     `surface_unconfirmed`, though both sensors work.
8. Learning fails if air or foam costs one of its draws more than 250 nL plus 1%. That's for draws
   of 1 µL or more, of a liquid that's at least a sixth as viscous as water.
   - It can take a smaller loss as normal, or the same late clot in all three draws of a volume.
     Rules 6, 7 and 11 then aren't assured.
9. A destination isn't filled over its rim, if the probe can see what it holds, or if that's 8 mm
   of oil or more where the tube is at least 1 mm wide. A spike of one or two readings doesn't
   change that.
   - Oil is anything that doesn't conduct. It usually shows from about 7 mm, and can from 4.7. Where
     it doesn't, it counts as none.
   - Foam that stands 5 mm over the deck's tallest rim wets the probe as it's zeroed. That tube's
     contents then count as oil.
10. A tip that has been in a marked destination, or one where the probe found anything, never enters
    another tube. The probe has found something even if it's only wet at the very end of its search,
    0.2 mm above the floor.
11. No portion is dispensed twice, or beyond its volume. In the simulator, one of water or serum
    that's reported as delivered has really arrived, to within 100 nL plus 4% of its volume. A
    blocked tip fails the portion that it spoils.
    - A blockage that comes so late that its portion is still within that limit needn't fail it. The
      tip's next portion then fails, or else its return does.
12. A job makes no move to return its leftover, and returns 0, unless it's asked to save it. What's
    reported as returned was dispensed into the job's source, and nowhere else. It's taken off the
    volume drawn, and isn't counted as dispensed.
    - A return that a fault interrupts reports the plunger's travel, though less may have arrived,
      or none if the tip was blocked. The rest is discarded.

## Other rules
### Any job
- Every draw takes a new tip. The largest is the tip's capacity less its air gap.
- A transfer for an unknown site, or for a volume that's over capacity or outside the envelope's
  range, is refused before anything moves. It's never split.
- A move that stalls isn't recorded. If a stall keeps a tip from the waste, its liquid stays held
  until `discard_tip` or the next job discards it.
- A spike of one or two readings is ignored, and isn't a find, with two exceptions. A high one in
  the probe can make a surface seem up to 0.1 mm higher, so that a destination with little room to
  spare is refused. And the end of one in the pressure can look like a bubble and fail a draw, at
  its very first tick or while the drag dies away after the plunger stops. For 400 Pa in water,
  that's one tick after the stop at the defaults, and 44 at 500 µL/s.
- `Head`'s operations have no timeouts, and the sensors' thresholds are constants that suit the
  simulator.

### Learning
- From 1 µL up, these are always learned: water at 10 µL/s to 199 µL, water at the defaults to 1 mL,
  and serum of viscosity 1.6 at 50 µL/s, with 300 ms of settling and a tolerance of 15% or 30%.
- So is any range within 1 µL to 1 mL, with strokes of up to 10 s, if the viscosity is 0.4 to 10,
  the flow times the viscosity is at least 15 µL/s, the flow is at most 1 mL/s, settling takes 150 to
  300 ms times the viscosity, and the tolerance is at most 25%. For the thinnest of those at its
  slowest flow, noise still refuses about one try in 100,000.
- Learning needs three draws of each volume, and discards them all. It fails if they disagree or
  show a bubble. A liquid that's under a twentieth as viscous as water can look like air, and fail.
- A recorded draw is refused if the tip could end over 0.5 mm from its usual depth. So in a cone,
  learning has to leave about a third of its last volume. A vial's stem has to stay covered, and so
  does a narrow waist, unless the level is already under it.
- A tolerance of 0 is taken as 1%, since the tube's width alone can change the suction so much.
  However tight it is, the suction may be 5% low, up to 40 Pa, since the tip gets deeper as it
  empties a cone.

### Drawing
- Foam on top of a liquid isn't a fault, since the search goes on to the liquid under it, at a puff
  of the whole air gap for each 0.15 mm. A liquid that only one sensor can find, such as oil, is
  refused. So is foam that's deeper than 40 mm for each microliter of the tip's capacity, since it
  could be liquid that a dead sensor has missed.
- The tip stays 1.5 mm under the surface, and at least 0.2 mm above the floor. A draw that would
  leave less than 0.7 mm of liquid is refused before it starts.
- So is a draw in which the tip could get deeper than its envelope allows for, which is least when
  the tolerance is near the widest that's accepted. That happens near the point of a long, slender
  cone, in a vial's stem, and if the level could be in a narrow waist or neck at any step, however
  much is under that. Most of those draws would have passed.
- Too much suction is a clot. Too little is foam if it swings both ways, and otherwise air. So a
  liquid that's thicker than its envelope's reads as a clot, and a thinner one as air. A probe that
  goes dry during a draw is also air, and so is foam at under 10 µL/s.
- A sudden loss of the liquid's drag is air or foam, even inside the tolerance. So a sample that's
  thin enough to look like air fails, however wide the tolerance is.
- The tip waits at the rim for `settle_ticks`, so that a drop which it can't hold falls back into
  that tube and not into the next. A distribution does that after each draw and each portion. A
  transfer does it if its draw may have ended over 0.5 mm deeper than usual.

### Dispensing
- Liquid is dispensed at the destination's surface, which the probe alone finds. An empty tube
  counts as filled to 0.4 mm, and a vial's neck needs room for up to 0.1 mm of its body as well. If
  there's no room, a few nanoliters may still have seeped out as the tip touched the surface.
- If the probe finds nothing, the tip waits at the bottom for half of `settle_ticks`, to feel for
  oil. If it feels some, it drains at the rim and searches once more.
- A clot that comes too late to fail the draw shows up as a blocked tip in the dispense.
- A portion can also fail as a blocked tip if it pushes oil far up a narrow neck, above the tip. So
  can a portion or a transfer that pushes any liquid up a neck that's under 1 mm wide.

### Distributions
- The source is checked first, even if the list is empty, and then each portion in turn. For one
  portion, the causes rank as `no_such_site`, `portion_too_small` (under 1 µL), `over_capacity` and
  `volume_not_learned`.
- The reserve's 2% is of the draw's portions, and is rounded up to a nanoliter.
- A tube that came earlier in the list counts as marked even if that earlier portion failed.
- A portion is being tried from when the tip sets out for its tube, until the pressure has shown
  that it left the tip. A stall in that time fails the portion, and any other fails only the job.
- If the source's surface is unconfirmed for a draw, the job ends.
- A job that has moved ends by taking its tip to the waste. If that stalls, the stall is the job's
  fault, unless it already has one.
- A leftover goes back whole or not at all, unless a fault interrupts it. It's pushed out at the
  source's surface, and the tip is then blown out at the rim, as in a transfer.
- After a portion that failed, a tip only returns its leftover if the portion was too large for an
  empty, unmarked well.
- A stall or a blocked tip in a return fails no portion. It ends the job, and is its fault even
  after the last portion.
