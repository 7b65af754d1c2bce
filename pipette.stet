// A pipetting driver that senses a liquid's surface, follows it downward, and reads the pressure
// curve for clots, foam and sucked air.

pub module

import ./core/deck
import ./core/envelope { Profile, curves_per_volume, profile_of }
import ./core/fault
import ./core/plunger { Plunger }
import ./core/shape
import ./core/stroke { Source }
import ./core/surface { Zero, find_surface }
import ./core/units
import ./hardware { Head, Place, Stall }

pub type Microns = units.Microns
pub type Nanoliters = units.Nanoliters
pub type Suction = units.Suction

pub type Section = shape.Section
pub type Shape = shape.Shape
pub type ShapeError = shape.ShapeError

pub type Deck = deck.Deck
pub type TooHigh = deck.TooHigh
pub type Tube = deck.Tube

pub type Curve = envelope.Curve
pub type Envelope = envelope.Envelope
pub type EnvelopeError = envelope.EnvelopeError
pub type Flow = envelope.Flow
pub type Liquid = envelope.Liquid
pub type Percent = envelope.Percent
pub type SettleTicks = envelope.SettleTicks

pub type Cause = fault.Cause
pub type Fault = fault.Fault
pub type Ledger = plunger.Ledger

// The source and the destination are sites on the deck.
pub data Request { source: Int, destination: Int, volume: Nanoliters }

// It's unique because a copy would keep a second ledger for the same head.
pub unique type Driver { pub readonly deck: Deck, plunger: Plunger }

// The air gap takes up part of the tip. Nothing moves until the first job.
pub fn Driver.new(
  take deck: Deck,
  tip_capacity: Nanoliters,
  air_gap: Nanoliters = 1_000,
) -> Driver {
  require air_gap <= tip_capacity

  Driver { deck, plunger: Plunger.new(tip_capacity, air_gap) }
}

pub fn Driver.ledger(self) -> Ledger { @plunger.ledger }

// Moves liquid with a clean tip, and returns the nanoliters that were dispensed.
pub fn Driver.transfer(edit self, request: Request, learned: Envelope) -> Int fails Fault
    uses Head {
  start = @ledger()
  refusal =
    @refusal(request.source, request.volume) else @refusal(request.destination, request.volume)
  if refusal is some(cause) { fail @fault(cause, start) }
  profile = profile_of(learned, request.volume) else fail @fault(:volume_not_learned, start)

  carry(@deck, edit @plunger, request, profile) catch trouble {
    match trouble {
      Cause(cause) => fail @abandon(cause, start)
      Stall(stall) => fail @abandon(:stalled(stall.motor), start)
    }
  }

  @ledger().dispensed - start.dispensed
}

// Learns an envelope for every volume in a range, from a tube of good liquid. It records three
// draws of the largest, three of half that and so on, which uses up about six times the largest.
pub fn Driver.learn(
  edit self,
  source: Int,
  liquid: Liquid,
  smallest: Nanoliters,
  largest: Nanoliters,
) -> Envelope fails Fault | EnvelopeError uses Head {
  require smallest <= largest

  var curves = List<Curve>(), volume = largest
  loop {
    for _ in 0..curves_per_volume { curves.push(@record(source, liquid, volume)) }
    if volume == smallest { return Envelope.new(liquid, curves) }
    volume = max(volume / 2, smallest)
  }
}

// Records the pressure curve of one draw. No envelope vouches for the liquid, so it's discarded.
pub fn Driver.record(edit self, source: Int, liquid: Liquid, volume: Nanoliters) -> Curve
    fails Fault uses Head {
  start = @ledger()
  if @refusal(source, volume) is some(cause) { fail @fault(cause, start) }

  var suction = List<Suction>()
  {
    found = enter_source(@deck, edit @plunger, source)
    stroke.aspirate(edit @plunger, found, liquid, volume, (_, sample) => suction.push(sample))
    discard(@deck, edit @plunger)
  } catch trouble {
    match trouble {
      Cause(cause) => fail @abandon(cause, start)
      Stall(stall) => fail @abandon(:stalled(stall.motor), start)
    }
  }

  Curve { volume, suction }
}

// Drops the tip and anything in it into the waste. Every job begins with this, so it's only needed
// after the last one.
pub fn Driver.discard_tip(edit self) fails Stall uses Head { discard(@deck, edit @plunger) }

// Why a volume can't be moved at a site, if that's known before anything moves.
fn Driver.refusal(self, site: Int, volume: Nanoliters) -> Cause? {
  if not (0 <= site < @deck.tubes.size) { return :no_such_site(site) }
  if volume > @plunger.room() { :over_capacity } else { none }
}

// Sends the tip to the waste. If that stalls too, the first cause is still the one to report. The
// fault then shows the liquid as held, and the next job discards it before it does anything else.
fn Driver.abandon(edit self, cause: Cause, start: Ledger) -> Fault {
  @discard_tip() catch Stall(_) {}
  @fault(cause, start)
}

fn Driver.fault(self, cause: Cause, start: Ledger) -> Fault {
  now = @ledger()
  Fault {
    cause,
    drawn: now.drawn - start.drawn,
    dispensed: now.dispensed - start.dispensed,
    held: now.held,
  }
}

fn carry(deck: Deck, edit plunger: Plunger, request: Request, profile: Profile)
    fails Cause | Stall {
  require 0 <= request.source < deck.tubes.size, 0 <= request.destination < deck.tubes.size
  require profile.volume <= plunger.room()

  source = enter_source(deck, edit plunger, request.source)
  stroke.draw(edit plunger, source, profile)
  travel(deck, :tube(request.destination))
  stroke.dispense(edit plunger, deck.tubes[request.destination], profile, source.zero.pressure)
  Head.move_height(deck.travel_height)
}

// Takes a clean tip to just under the surface at a site.
fn enter_source(deck: Deck, edit plunger: Plunger, site: Int) -> Source fails Cause | Stall {
  require 0 <= site < deck.tubes.size

  discard(deck, edit plunger)
  plunger.fit_tip()
  travel(deck, :tube(site))

  zero = Zero.measure()
  height = find_surface(deck.tubes[site], plunger, zero, deck.travel_height)
  Source { tube: deck.tubes[site], surface: height, zero }
}

fn discard(deck: Deck, edit plunger: Plunger) fails Stall {
  travel(deck, :waste)
  plunger.drop_tip()
}

fn travel(deck: Deck, place: Place) fails Stall {
  Head.move_height(deck.travel_height)
  Head.go_to(place)
}
