# Notes

## Open questions
None.

## Rules that must always hold
Rules 1 to 9 hold for transfers and distributions alike.
1. The tip is never commanded below a tube's floor.
2. The tip is never filled beyond its capacity, if either sensor can find the liquid that it's in.
3. Liquid from a failed draw is never dispensed into the destination.
4. Recorded volumes drawn equal those dispensed, discarded and still held, in whole nanoliters.
5. Nothing is drawn until both sensors have confirmed the surface.
6. A clot, foam or sucked air stops the plunger mid-stroke. A draw that passes has lost at most
   250 nL plus 1% of its volume to them, whatever settings it was learned with, if the sample is at
   least a sixth as viscous as water. For water at the defaults, it's 250 nL plus 0.25%.
7. The tip never moves sideways while it's inside a tube.
8. A healthy draw of the learned liquid passes, in a tube of any shape, or else it's refused as
   `not_enough_liquid` with nothing drawn.
9. A destination isn't filled over its rim, if the probe can see what it holds, or if that's 8 mm
   of oil or more. A spike of one or two readings doesn't change that.
10. A tip that has been in a marked destination, or one where the probe found anything, never enters
    another tube.
11. No portion is dispensed twice, or beyond its volume. The portions' dispensed volumes add up to
    the job's, and the job's volumes balance and agree with the ledger, to the nanoliter.
12. In the simulator, a portion of water or serum that's reported as delivered has really arrived,
    to within 100 nL plus 4% of its volume. A blocked tip fails the portion that it spoils.
13. Liquid that's reported as returned was dispensed into the job's source, and nowhere else. It's
    taken off the volume drawn, and isn't counted as dispensed.
14. Unless a job is asked to save its leftover, it makes no move to return any, and returns 0.
15. Learning fails if air or foam costs one of its draws more than 250 nL plus 1%. That's for draws
    of 1 µL or more, of a liquid that's at least a sixth as viscous as water.
16. A fault's volumes are those of the whole call, and agree with the ledger to the nanoliter. That
    goes for learning as it does for a transfer.

## Other rules
- A tip's capacity includes the air gap, so the largest transfer is the capacity less that gap.
  An `AirGap` is at least 175 nL, since less can't be relied on to confirm a surface.
- Liquid from a failed draw goes to the waste, and never back to its source.
- A recorded volume is what the plunger displaced. The air in the tip stretches, so a little less
  liquid moves, and nothing corrects for that. Of a transfer of 10 µL of water, 9.78 arrive, and
  smaller ones can be 12% short.
- Only a simulated head is needed. `Head`'s operations have no timeouts, and the sensors'
  thresholds are constants that suit the simulator.
- From 1 µL up, these are always learned: water at 10 µL/s to 199 µL, water at the defaults to 1 mL,
  and serum of viscosity 1.6 at 50 µL/s, with 300 ms of settling and a tolerance of 15% or 30%.
- So is any range within 1 µL to 1 mL, with strokes of up to 10 s, if the viscosity is 0.4 to 10,
  the flow times the viscosity is at least 15 µL/s, the flow is at most 1 mL/s, settling takes 150 to
  300 ms times the viscosity, and the tolerance is at most 25%. For the thinnest of those at its
  slowest flow, noise still refuses about one try in 100,000.
- Every draw takes a new tip.
- A transfer for an unknown site, or for a volume that's over capacity or outside the envelope's
  range, is refused before anything moves. It's never split, and a fault is never retried.
- A destination's room is only checked after the draw, even if the whole tube is too small.
- A tube may be its own destination, which mixes it. It needs room like any other, so mixing a
  nearly full one fails as `destination_full`, and discards what was drawn.
- Foam on top of a liquid isn't a fault, since the search goes on to the liquid under it. A liquid
  that only one sensor can find, such as oil, is refused. So is foam that's deeper than 40 mm for
  each microliter of the tip's capacity, since it could be liquid that a dead sensor has missed.
- Each 0.15 mm of a source's foam costs a puff of the whole air gap. So under 10 mm of foam, a
  transfer of 10 µL takes 4 s with a gap of 1 µL, 28 s with 10 µL, and 135 s with 50 µL.
- Foam that stands 5 mm over the deck's tallest rim wets the probe as it's zeroed, so the probe
  can't see that tube's contents. They then count as if they didn't conduct.
- A source that's under 0.2 mm deep is `no_liquid`. From there to 0.3 mm it's `surface_unconfirmed`,
  though both sensors work.
- The tip stays 1.5 mm under the surface, and at least 0.2 mm above the floor. A draw that would
  leave less than 0.7 mm of liquid is refused before it starts. So is one that would end so near
  the point of a long, slender cone that the tip could get deeper than its envelope allows for,
  which is least when the tolerance is near the widest that's accepted. The same goes for any tube
  that narrows, such as a vial with a stem, and for a draw whose level could be in a narrow waist or
  neck at any step, however much is under that. Most of those draws would have passed.
- A recorded draw is refused if the tip could end over 0.5 mm from its usual depth. So learning has
  to leave 1.2 mm of liquid, and in a cone about a third of its last volume. A vial's stem has to
  stay covered, and so does a narrow waist, unless the level is already under it.
- Curves that are recorded in a tube under 2 mm wide have a little less suction than others. With a
  tolerance of a few percent, a healthy draw from a wider tube can then fail as a clot.
- Learning can take the same late clot in all three draws of a volume as normal. It can do the same
  with air or foam that costs less than rule 15's limit. Rules 6, 8 and 12 then aren't assured.
- A liquid that's under a twentieth as viscous as water can look like air, and fail to be learned.
- Too much suction is a clot. Too little is foam if it swings both ways, and otherwise air. So a
  liquid that's thicker than its envelope's reads as a clot, and a thinner one as air. A probe that
  goes dry during a draw is also air, and so is foam at under 10 µL/s.
- A sudden loss of the liquid's drag is air or foam, even inside the tolerance. So a sample that's
  thin enough to look like air fails, however wide the tolerance is.
- A spike of one or two readings is ignored. At a draw's very first tick, or while the drag dies
  away after the plunger stops, its end can look like a bubble, and then the draw fails. For 400 Pa
  in water, that's one tick after the stop at the defaults, and 44 at 500 µL/s.
- A high spike in the probe can make a surface seem up to 0.1 mm higher, so that a destination with
  little room to spare is refused.
- A tolerance of 0 is taken as 1%, since the tube's width alone can change the suction so much.
- However tight the tolerance, the suction may be 5% low, up to 40 Pa, since the tip
  gets deeper as it empties a cone.
- Liquid is dispensed at the destination's surface, which the probe alone finds. If it would come
  within about 0.2 mm of the rim, it's discarded, though a few nanoliters may have seeped out as the
  tip touched the surface. An empty tube counts as filled to 0.4 mm, so a flat one needs 0.55 mm
  under its rim. A vial's neck needs room for up to 0.1 mm of its body as well.
- Contents that don't conduct, such as oil, fail a transfer or a portion as `surface_unconfirmed`
  if they're 8 mm deep or more, in a destination that's at least 1 mm wide there. Shallower oil
  usually shows from about 7 mm, and can from 4.7. Where it doesn't, it counts as none.
- If the probe finds nothing in a destination, the tip waits at the bottom for half of
  `settle_ticks`, to feel for oil. If it feels some, it drains at the rim and searches once more.
- A transfer whose draw may have ended over 0.5 mm deeper than usual waits at the source's rim for
  `settle_ticks`, so that a drop which it can't hold falls back.
- A fault while dispensing reports the plunger's travel as dispensed, and less may have arrived. A
  clot that comes too late to fail the draw shows up this way, as a blocked tip.
- A move that stalls isn't recorded. If a stall keeps a tip from the waste, its liquid stays held
  until the next job discards it.
- Learning needs three draws of each volume, and discards them all. It fails if they disagree or
  show a bubble, as well as for the settings that README.md lists, which it only judges after the
  last draw. An envelope only suits the kind of tip that it was learned with.

### Distributions
- Portions are served in order, and never split. A draw takes as many of the next ones as fit the
  tip and the envelope's range with their reserve, but none past a marked one.
- The reserve is 1 µL plus 2% of the draw's portions, rounded up to a nanoliter. It's discarded,
  unless it's saved.
- A report leaves out liquid that a stall left in an earlier job's tip, so that its volumes always
  balance. The ledger shows that liquid as discarded or held.
- A blockage that comes so late that its portion is still within 100 nL plus 4% needn't fail that
  portion. The tip's next portion then fails, or else its return does.
- After a draw and after each portion, the tip waits at the rim for `settle_ticks`, so that a drop
  which it can't hold falls back into that tube and not into the next.
- A portion counts as marked if its tube is the source or came earlier in the list, even if that
  earlier portion failed.
- The probe has found something even if it's only wet at the very end of its search, 0.2 mm above
  the floor. A spike of one or two readings isn't a find.
- The source is checked first, even if the list is empty, and then each portion in turn. For one
  portion, the causes rank as `no_such_site`, `portion_too_small` (under 1 µL), `over_capacity` and
  `volume_not_learned`. A refused job has no report.
- Only a destination's `destination_full` or `surface_unconfirmed` lets the job go on. If it's the
  source's surface that's unconfirmed, the job ends.
- A portion can also fail as a blocked tip if it pushes oil far up a narrow neck, above the tip. So
  can a portion or a transfer that pushes any liquid up a neck that's under 1 mm wide.
- A portion is being tried from when the tip sets out for its tube, until the pressure has shown
  that it left the tip. A stall in that time fails the portion, and any other fails only the job.
- A job that has moved ends by taking its tip to the waste. If that stalls, the stall is the job's
  fault, unless it already has one.

### Saving the leftover
- A leftover goes back whole or not at all, unless a fault interrupts it. It's pushed out at the
  source's surface, and the tip is then blown out at the rim, as in a transfer.
- A tip returns nothing after a fault that ends the job, or after a well whose surface is
  unconfirmed. Nor does one that has been in a marked tube, or one where anything was found, unless
  that's the source. It does after a portion that's too large for its empty, unmarked well.
- A stall or a blocked tip in a return fails no portion. It's the job's fault even after the last.
- A return that a fault interrupts reports the plunger's travel as returned. Less may have
  arrived, or none if the tip was blocked. The rest is discarded.
