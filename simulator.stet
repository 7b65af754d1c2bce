// A simulated head over a deck of tubes. It panics at a command that would damage a real one.

pub module

import random
import ./hardware { Head, Motor, Place, Reading, Stall }
import ./physics/tip { Tip }
import ./physics/well
import ./pipette { Deck, Nanoliters }

pub type Contents = well.Contents
pub type Fluid = well.Fluid
pub type Hazard = well.Hazard
pub type Medium = well.Medium
pub type Well = well.Well

const room_pressure = 101_325.0
const dry_capacitance = 4_000.0
const wet_capacitance = 4_600.0

// In the open, surface tension holds liquid in the tip as well as this many microns of depth would.
const meniscus = 2_000.0

// Foam reaches the tip as a bubble in one of this many ticks, and as liquid in the rest.
const foam_period = 9

pub data Defects {
  dead_probe: Bool = false,
  dead_pressure_sensor: Bool = false,
  blocked_tips: Bool = false,

  // Counting every motor's moves from 0, `stalls` moves in a row fail, beginning at `first_stall`.
  first_stall: Size = 0,
  stalls: Size = 0,
}

pub type Bench {
  // One for each site. Change them to fill a tube, or to make it differ from what the deck says.
  pub wells: List<Well>,
  pub defects: Defects = Defects {},
  pub readonly place: Place = :waste,
  pub readonly height: Int,
  pub readonly ticks: Int = 0,
  pub readonly moves: Int = 0,

  // The nanoliters that have gone to the waste.
  pub readonly wasted: F64 = 0.0,
  has_tip: Bool = true,
  tip: Tip = Tip {},
  tip_capacity: Nanoliters,
  fluid_in_tip: Fluid = Fluid {},

  // What the tip held when it came to this place, and the hazard that it has met since. A clot
  // stays in the tip when it leaves.
  arrived_with: F64 = 0.0,
  met: Medium? = none,
  noise: random.Rng,
}

// Every tube starts empty. The same seed gives the same sensor noise.
pub fn Bench.new(deck: Deck, tip_capacity: Nanoliters, seed: Int = 0) -> Bench {
  wells = deck.tubes.map(tube => Well { tube })
  Bench { wells, height: deck.travel_height, tip_capacity, noise: random.new(seed) }
}

// The nanoliters of liquid that are really in the tip.
pub fn Bench.in_tip(self) -> F64 { @tip.liquid }

pub Bench is Head {
  fn go_to(edit self, place: Place) fails Stall {
    if @wells.any(each => @height <= each.tube.rim()) { panic("the tip hit the side of a tube") }
    if place is not :waste and not @has_tip { panic("the head went to a tube with no tip") }
    @run(:gantry)
    @place = place
    @arrived_with = @tip.liquid
    if @met != :clot { @met = none }
  }

  fn move_height(edit self, microns: Int) fails Stall {
    if @place is :tube(site) and microns < @wells[site].tube.floor { panic("the tip hit a floor") }
    @run(:height)
    @height = microns
  }

  fn move_plunger(edit self, nanoliters: Int) fails Stall {
    if not (0 <= nanoliters <= @tip_capacity) { panic("the plunger went beyond the tip's range") }
    @run(:plunger)
    @tip.plunger = F64(nanoliters)
  }

  fn drop_tip(edit self) fails Stall {
    if @place is not :waste { panic("a tip was dropped into a tube") }
    @run(:ejector)
    @wasted += @tip.liquid
    @tip = Tip { plunger: @tip.plunger, air: @tip.plunger }
    @has_tip = false
    @met = none
  }

  fn fit_tip(edit self) fails Stall {
    if @has_tip { panic("a tip was fitted over another") }
    @run(:gantry)
    @tip = Tip { plunger: @tip.plunger, air: @tip.plunger }
    @has_tip = true
  }

  fn sample(edit self) -> Reading {
    @ticks += 1
    @flow()

    pressure = room_pressure + if @defects.dead_pressure_sensor { 0.0 } else { @tip.pressure() }
    capacitance = if @probe_is_wet() { wet_capacitance } else { dry_capacitance }
    Reading { pressure: @measure(pressure, 2), capacitance: @measure(capacitance, 20) }
  }
}

fn Bench.run(edit self, motor: Motor) fails Stall {
  since_first_stall = @moves - @defects.first_stall
  @moves += 1
  if 0 <= since_first_stall < @defects.stalls { fail Stall { motor } }
}

// A sensor saturates at the ends of its range.
fn Bench.measure(edit self, value: F64, noise: Int) -> i32 {
  i32(value.round().to_int_clamped(0, 1_000_000) + @noise.below(2 * noise + 1) - noise)
}

fn Bench.probe_is_wet(self) -> Bool {
  :tube(site) = @place else return false
  here = @wells[site]
  not @defects.dead_probe and here.contents.fluid.conducts and here.medium_at(@height) is not :air
}

// Moves a tick's worth of liquid and air.
fn Bench.flow(edit self) {
  if @defects.blocked_tips or @met == :clot { return }
  :tube(site) = @place else {
    @wasted += @drip()
    return
  }

  medium = @meet(site)
  if medium is :air or (medium is :foam and (@tip.pressure() > 0.0 or @ticks % foam_period == 0)) {
    @pour(site, @drip())
  } else if medium is not :clot {
    @flow_submerged(site)
  }
}

// What the end of the tip is in. A hazard stays with it for as long as it's under the surface.
fn Bench.meet(edit self, site: Int) -> Medium {
  around = @wells[site].medium_at(@height)
  if around is not :liquid { return around }
  moved = (@tip.liquid - @arrived_with).abs()
  if @wells[site].contents.hazard is some(hazard) and moved >= hazard.after { @met = hazard.medium }

  @met else :liquid
}

// Returns the nanoliters that leave a tip in the open.
fn Bench.drip(edit self) -> F64 {
  @tip.vent_in_air()
  out = (-@tip.inflow(@fluid_in_tip.viscosity, meniscus)).clamp(0.0, @tip.liquid)
  @tip.liquid -= out
  out
}

fn Bench.flow_submerged(edit self, site: Int) {
  contents = @wells[site].contents
  if @tip.liquid == 0.0 { @fluid_in_tip = contents.fluid }

  depth = max(@wells[site].surface() - F64(@height), 0.0)
  inflow = @tip.inflow(@fluid_in_tip.viscosity, depth).clamp(-@tip.liquid, contents.nanoliters)
  @tip.liquid += inflow
  if @tip.liquid > F64(@tip_capacity) { panic("the tip was filled beyond its capacity") }
  @wells[site].contents.nanoliters -= inflow
  @tip.vent_in_liquid(depth)
}

// Fluids don't mix: a tube keeps the properties of the first one that it held.
fn Bench.pour(edit self, site: Int, nanoliters: F64) {
  edit contents = @wells[site].contents
  if contents.nanoliters == 0.0 and nanoliters > 0.0 { contents.fluid = @fluid_in_tip }
  contents.nanoliters += nanoliters
}
