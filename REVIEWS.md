# Reviews

## 2027-01-08, at 58abf7f
I tried the library from callers that aren't committed, against the simulator.
- About 64,000 random distributions that save their leftover, most of them followed by a transfer.
  They had tips of 10 µL to 5 mL, air gaps from 175 nL, viscosities of 0.4 to 10, four shapes of
  tube, foam, low stocks, filled wells and stalls. None panicked or called a healthy tip blocked.
  Every report agreed with the ledger, and every delivered portion was within 100 nL plus 4%.
- By hand: oil at each depth, shallow samples and sources, brimming and tiny wells, late clots, dead
  sensors, the source as a destination, the same well twice, and learning that fails partway.
- A spike at every tick of a job that saves, which never upset the portion or the return.
- 1,536 wells, which took under a second.

Below, the tip is 200 µL, and water is learned at the defaults for 1 to 199 µL, unless a case says
otherwise. The source is `Shape.conical(9_000, 18_000, 20_000)` with 1.5 mL, and the wells are
`Shape.flat(6_500, 11_000)`, which take 365 µL.

### Bugs
1. **With a thick reagent, 10 mm of oil goes unseen, and the well overflows with no fault.**
   - Input: the source has viscosity 6, like an enzyme in glycerol, and is learned with
     `Liquid { settle_ticks: 1_200 }`. Well 1 holds 330 µL of `Fluid { conducts: false }`, which is
     9.9 mm deep. Distribute 100 µL to well 1 and 10 µL to well 2, unmarked, and save the leftover.
   - Right answer: the first portion fails as `surface_unconfirmed`, and its tip goes to the waste,
     as it does with water. NOTES.md says that past about 7 mm, "the pressure shows them, and the
     transfer or the portion fails". README.md gives 7 mm too.
   - What it did: both were `delivered`, with no fault, and well 1 ended with 430 µL. The tip that
     had been in the oil went on to well 2, and then returned 3,200 nL to the source. The well
     overflows even if it's marked, and a transfer returns 100,000 and overflows it too.
   - In a deeper tube, the oil first showed at 7.2 mm with water, 8.6 mm at viscosity 3, 10.9 mm at
     6, and 12.5 mm at 10.
2. **A fault from `learn` leaves out what that call drew before its last draw.**
   - Input: a new driver, 1,000 µL of water in the source, and
     `driver.learn(0, Liquid {}, 1_000, 199_000)`.
   - Right answer: `not_enough_liquid`, with 945,250 nL drawn. README.md says that a fault's volumes
     agree with the ledger, and `Fault` says that they're "the failed call's".
   - What it did: it failed with "the source holds too little (0 nL drawn, 0 dispensed, 0 still
     held)". The ledger had 945,250 drawn and discarded, and the source was down to 60 µL. A caller
     that goes by the fault would think its stock was untouched.

### For the owner to decide
These look deliberate, or could fairly be wanted, but could hurt a user.
- **Should a tube that this driver has already dispensed into count as marked?** Transfer 5 µL of a
  sample to a well, and then distribute to that well and another, unmarked, saving the leftover. The
  tip goes from the sample to the next well and into the stock, with no warning. The probe misses
  anything under 0.2 mm, so 35 µL in a well 15.6 mm wide does the same. README.md warns of this.
- **Should a well of shallow oil be able to overflow?** With 200 µL of oil in a well, 180 µL of water
  is delivered, and makes 379 µL. NOTES.md allows it.
- **Should a blocked return count as returned?** With a clot from 10,950 nL into the draw, distribute
  10 µL to a `Shape.flat(1_500, 4_000)`, which is too small, and save the leftover. The job ends as
  `blocked_tip` with 750 nL returned, but all of it went to the waste. That's the plunger's volume,
  as the ticket asks, though the ticket also says that what's returned went into the source.
- **Should an empty well need 0.55 mm under its rim?** NOTES.md gives about 0.2 mm. An empty
  `Shape.flat(1_700, 4_800)` holds 10.9 µL and refuses 9.7, and a `Shape.flat(9_000, 1_000)` holds
  63.6 µL and refuses 30, as "the destination would overflow".
- **Should a nearly empty source blame the sensors?** 7 to 9 µL in a well, or 2 mL in a flat dish
  100 mm wide, fails as "only one of the two sensors found a surface", though both work. A little
  less is `no_liquid`, and a little more is `not_enough_liquid`.
- **Is it enough that learning trusts its liquid?** A stock that clots at 9,700 nL in every draw was
  learned for 1 to 10 µL without complaint. NOTES.md warns of that.
