# Reviews

The five bugs below have since been fixed, and the owner has settled their questions as the driver
behaved. NOTES.md has the rules as they are today.

## 2027-01-08, at 58abf7f
I tried the library from callers that aren't committed, against the simulator.
- About 64,000 random distributions that save their leftover, most of them followed by a transfer.
  They had tips of 10 µL to 5 mL, air gaps from 175 nL, viscosities of 0.4 to 10, four shapes of
  tube, foam, low stocks, filled wells and stalls. None panicked or called a healthy tip blocked.
  Every report agreed with the ledger, and every delivered portion was within 100 nL plus 4%.
- By hand: oil at each depth, shallow samples and sources, brimming and tiny wells, late clots, dead
  sensors, the source as a destination, the same well twice, and learning that fails partway.
- A spike at every tick of a job that saves, which never upset the portion or the return.
- 1,536 wells, which took under a second.

Below, the tip is 200 µL, and water is learned at the defaults for 1 to 199 µL, unless a case says
otherwise. The source is `Shape.conical(9_000, 18_000, 20_000)` with 1.5 mL, and the wells are
`Shape.flat(6_500, 11_000)`, which take 365 µL.

### Bugs
1. **With a thick reagent, 10 mm of oil goes unseen, and the well overflows with no fault.**
   - Input: the source has viscosity 6, like an enzyme in glycerol, and is learned with
     `Liquid { settle_ticks: 1_200 }`. Well 1 holds 330 µL of `Fluid { conducts: false }`, which is
     9.9 mm deep. Distribute 100 µL to well 1 and 10 µL to well 2, unmarked, and save the leftover.
   - Right answer: the first portion fails as `surface_unconfirmed`, and its tip goes to the waste,
     as it does with water. NOTES.md says that past about 7 mm, "the pressure shows them, and the
     transfer or the portion fails". README.md gives 7 mm too.
   - What it did: both were `delivered`, with no fault, and well 1 ended with 430 µL. The tip that
     had been in the oil went on to well 2, and then returned 3,200 nL to the source. The well
     overflows even if it's marked, and a transfer returns 100,000 and overflows it too.
   - In a deeper tube, the oil first showed at 7.2 mm with water, 8.6 mm at viscosity 3, 10.9 mm at
     6, and 12.5 mm at 10.
2. **A fault from `learn` leaves out what that call drew before its last draw.**
   - Input: a new driver, 1,000 µL of water in the source, and
     `driver.learn(0, Liquid {}, 1_000, 199_000)`.
   - Right answer: `not_enough_liquid`, with 945,250 nL drawn. README.md says that a fault's volumes
     agree with the ledger, and `Fault` says that they're "the failed call's".
   - What it did: it failed with "the source holds too little (0 nL drawn, 0 dispensed, 0 still
     held)". The ledger had 945,250 drawn and discarded, and the source was down to 60 µL. A caller
     that goes by the fault would think its stock was untouched.

### For the owner to decide
These look deliberate, or could fairly be wanted, but could hurt a user.
- **Should a tube that this driver has already dispensed into count as marked?** Transfer 5 µL of a
  sample to a well, and then distribute to that well and another, unmarked, saving the leftover. The
  tip goes from the sample to the next well and into the stock, with no warning. The probe misses
  anything under 0.2 mm, so 35 µL in a well 15.6 mm wide does the same. README.md warns of this.
- **Should a well of shallow oil be able to overflow?** With 200 µL of oil in a well, 180 µL of water
  is delivered, and makes 379 µL. NOTES.md allows it.
- **Should a blocked return count as returned?** With a clot from 10,950 nL into the draw, distribute
  10 µL to a `Shape.flat(1_500, 4_000)`, which is too small, and save the leftover. The job ends as
  `blocked_tip` with 750 nL returned, but all of it went to the waste. That's the plunger's volume,
  as the ticket asks, though the ticket also says that what's returned went into the source.
- **Should an empty well need 0.55 mm under its rim?** NOTES.md gives about 0.2 mm. An empty
  `Shape.flat(1_700, 4_800)` holds 10.9 µL and refuses 9.7, and a `Shape.flat(9_000, 1_000)` holds
  63.6 µL and refuses 30, as "the destination would overflow".
- **Should a nearly empty source blame the sensors?** 7 to 9 µL in a well, or 2 mL in a flat dish
  100 mm wide, fails as "only one of the two sensors found a surface", though both work. A little
  less is `no_liquid`, and a little more is `not_enough_liquid`.
- **Is it enough that learning trusts its liquid?** A stock that clots at 9,700 nL in every draw was
  learned for 1 to 10 µL without complaint. NOTES.md warns of that.

## 2027-01-09, at 1139560
The last review was mostly of distributions, so this one is mostly of learning, transfers and odd
tubes. I added the package to a project that isn't committed, and ran it against the simulator. No
code has changed since that review, so its two bugs are still open.
- About 637,000 spoiled transfers, with 8,100 envelopes that were learned from good liquid. They had
  volumes to 10 mL, viscosities of 0.17 to 100, flows to 10 mL/s, kept curves with uneven gaps, and
  samples beyond the tolerance. None lost more than 250 nL plus 1%.
- 3,000 settings that NOTES.md says are always learned, most at an edge of its ranges. All were.
- 53,000 transfers between random stacks of cones and cylinders. None overflowed or failed mid-draw.
- 51,000 distributions of water and serum, with any accepted settings, tips to 5 mL and late
  trouble. Every delivered portion was within 100 nL plus 4%. A job of 30,720 portions was fine too.
- 40,000 tries at learning from bad liquid, the naming of faults, foam on sources and destinations,
  pressure spikes of 20 sizes at every tick of a transfer, and spikes in the probe's search.

The cases below have the same tip, envelope, source and wells as the last review's, unless they say
otherwise. The bench's seed is 0.

### Bugs
1. **Learning takes sucked air as normal if it comes just as the plunger stops, and a transfer that
   gets 60% of its volume then succeeds.**
   - Input: the source has `Hazard { medium: :air, after: 5_850.0 }`. Call
     `driver.learn(0, Liquid { flow: 250 }, 1_000, 10_000)`, and then transfer 10 µL with the result.
   - Right answer: learning fails. NOTES.md says that it does if its draws "show a bubble". It warns
     only of a late clot, and of foam in draws of a microliter or less. An envelope from good water
     fails this same draw as `air`.
   - What it did: it returned an envelope. The transfer returned 10,000, and 5,905 nL arrived, where
     a healthy one delivers 9,779. That envelope then failed 10 µL of good water as a clot.
   - It happens at the defaults too. Learn 1 to 2 µL with air after 1,160 nL, and a transfer of 2,000
     delivers 1,188. The air has to begin within about one step of the stop, in all three draws.
     Foam was learned in the same way a few times, in draws of 1.6 to 39 µL.
2. **A spike in the probe lets a vial overflow, with no fault.**
   - Input: the destination is a cylinder 14 mm wide and 20 mm high, under a neck 6 mm wide and 5 mm
     high. It takes 3,220 µL and holds 3,032. Transfer 199 µL, through a `Head` that takes 600 fF off
     two readings, as `Spiky` in tests/spikes.tests does. They begin with the one that would have
     ended the search of the destination, which is number 4,402, counting from 0.
   - Right answer: `destination_full`, which it gives without the spike. NOTES.md says that "a spike
     of one or two readings is ignored", and its rule 9 that a destination isn't filled over its rim.
   - What it did: it returned 199,000, and the vial ended with 3,230 µL, which is 10 µL too many.
   - A spike of one reading overflows it by 2 µL, from 3,024 µL. Two overflow a vial 10 mm wide with
     a 6 mm neck by 1 µL, and leave a flat well just 0.03 mm under its rim.
3. **A healthy draw through a narrow waist fails as air, and the sample is thrown away.**
   - Input: the source is three cylinders, 20 mm wide and 10 mm high, then 2 mm wide and 15 mm high,
     and then as the first. It holds 3,345 µL of water. Transfer 199 µL.
   - Right answer: it passes, by rule 8, or else it's refused with nothing drawn, as NOTES.md says
     of "any tube that narrows". README.md says that `Shape.new` takes any stack.
   - What it did: "the tip sucked air (150100 nL drawn, 0 dispensed, 0 still held)". So did 106 of
     the whole-microliter stocks from 3,219 to 3,345 µL.
   - It takes an unusual tube. At the default tolerance, a waist of 2.5 mm passed. At 5%, one of 3 mm
     in a tube 16 mm wide failed.

### For the owner to decide
These look deliberate, or could fairly be wanted, but could hurt a user.
- **Should a transfer that can't fit be refused before it draws?** 150 µL into an empty
  `Shape.flat(3_500, 11_500)`, which takes 111 µL, is drawn and then discarded. So a mistyped site
  costs the sample, though the deck alone shows that it can't fit.
- **Should mixing a nearly full well throw away the sample?** Mixing 199 µL in a well that holds 358
  fails as `destination_full`, and leaves 160 µL. All of it had just come out of that well.
- **Should foam that stands 5 mm over the tallest rim hide a well?** The probe is then wet as its
  zero is taken. Use a `Shape.flat(20_000, 11_000)` as the source, with all floors level, and put
  200 µL under 10.1 mm of foam in a well. A portion of 180 µL is delivered, and makes 379 µL. If the
  well is unmarked, that tip goes on to the next one and back to the source. With 9.9 mm it's refused.
- **Should learning check its settings before it uses the stock?** With `settle_ticks: 2`, which is
  never accepted, learning 1 to 199 µL discards 1,162 µL before it says so.
- **Should foam take so long to get through with a large air gap?** Under 10 mm of foam, a transfer
  of 10 µL takes 4 s of ticks with a gap of 1 µL, 28 s with 10 µL, and 135 s with 50 µL.
- **How long is "just after the plunger stops"?** At 500 µL/s, a spike of 400 Pa for two readings
  fails a healthy 10 µL draw at any of the 44 ticks after the stop. At the defaults, it's one tick.
