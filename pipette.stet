// A pipetting driver that senses a liquid's surface, follows it downward, and reads the pressure
// curve for clots, foam and sucked air.

pub module

// A panic in mid-stroke would leave a tip in a tube, and lose the ledger.
must only panic explicitly

import ./core/deck
import ./core/depth { may_leave_drop }
import ./core/destination { Destination, search }
import ./core/envelope { Profile, curves_per_volume, profile_of }
import ./core/fault { stall_as_cause }
import ./core/intake
import ./core/moves { drain }
import ./core/outflow
import ./core/plunger { Plunger }
import ./core/portions { Limits, counts_as_marked, total_of, with_implied_marks }
import ./core/report { dispensed_by, report_of }
import ./core/shape
import ./core/surface { Source, Zero, descend, find_surface }
import ./core/units
import ./hardware { Head, Place, Stall }

pub type AirGap = surface.AirGap
pub type Microns = units.Microns
pub type Nanoliters = units.Nanoliters
pub type Percent = units.Percent
pub type Suction = units.Suction

pub type Section = shape.Section
pub type Shape = shape.Shape
pub type ShapeError = shape.ShapeError

pub type Deck = deck.Deck
pub type TooHigh = deck.TooHigh
pub type Tube = deck.Tube

pub type Curve = envelope.Curve
pub type Envelope = envelope.Envelope
pub type EnvelopeError = envelope.EnvelopeError
pub type Flow = envelope.Flow
pub type Liquid = envelope.Liquid
pub type SettleTicks = envelope.SettleTicks

pub type Cause = fault.Cause
pub type Fault = fault.Fault
pub type Ledger = plunger.Ledger

pub type Outcome = report.Outcome
pub type Portion = portions.Portion
pub type Refusal = portions.Refusal
pub type Report = report.Report

// The source and the destination are sites on the deck.
pub data Request { source: Int, destination: Int, volume: Nanoliters }

// It's unique because a copy would keep a second ledger for the same head.
pub unique type Driver { pub readonly deck: Deck, plunger: Plunger }
  claim every pub method {
    identical(@deck, old @deck) and @plunger.capacity == old @plunger.capacity
  }

  // These hold for every job, including any that's added later. Fetching a tip is a sideways move.
  claim every pub method {
    before Head.move_height(height) { is_above_floor(old @deck, height) }
  }
  claim every pub method {
    before Head.go_to(_) { is_clear_of_rims(old @deck) }
  }
  claim every pub method {
    before Head.fit_tip() { is_clear_of_rims(old @deck) }
  }
  claim every pub method {
    before Head.move_plunger(position) { 0 <= position <= old @plunger.capacity }
  }
  claim every pub method {
    before Head.move_plunger(_) { Head.drop_tip returned _ }
  }
  claim every pub method {
    before Head.drop_tip() { is_over(:waste) }
  }

  // A fault's volumes are those of the whole call. The two that are excepted never fail with one.
  claim every pub method except [distribute, discard_tip] {
    if fails Fault(found) {
      @ledger().drawn == (old self).ledger().drawn + found.drawn
        and @ledger().dispensed == (old self).ledger().dispensed + found.dispensed
        and @ledger().held == found.held
    }
  }

// The air gap takes up part of the tip, and is at least 175 nL. Nothing moves until the first job.
pub fn Driver.new(take deck: Deck, tip_capacity: Nanoliters, air_gap: AirGap = 1_000) -> Driver {
  require air_gap <= tip_capacity
  claim identical(result.deck, deck) and result.plunger.capacity == tip_capacity

  Driver { deck, plunger: Plunger.new(tip_capacity, air_gap) }
}

pub fn Driver.ledger(self) -> Ledger { @plunger.ledger }

// Moves liquid with a clean tip, and returns the nanoliters that were dispensed.
pub fn Driver.transfer(edit self, request: Request, learned: Envelope) -> Int fails Fault
    uses Head {
  // Once a draw has begun, the tip goes to a tube only if that draw passed. If it failed, the
  // plunger doesn't move again.
  claim before Head.go_to(place) {
    place == :waste
      or (place == :tube(request.source) and has_new_tip() and intake.draw never called)
      or (place == :tube(request.destination) and intake.draw returned _)
  }

  claim before Head.move_plunger(_) { intake.draw never failed }
  claim before Plunger.dispense_to(_, _) {
    intake.draw returned _ and is_over(:tube(request.destination))
  }

  claim before Plunger.draw_to(_, _) { find_surface returned _ and is_over(:tube(request.source)) }

  // The draw is judged by what was learned for this volume, and by a zero from the open air.
  claim before intake.draw(_, source, profile) {
    identical(profile_of(learned, request.volume), some(profile))
      and last Zero.measure returned source.zero
  }

  // The first two zeros are taken above every rim. The only other is for the second search for oil,
  // and is taken at the destination's rim.
  claim before Zero.measure() {
    if Zero.measure.calls.size < 2 {
      is_clear_of_rims(old @deck)
    } else {
      Zero.measure.calls.size == 2
        and intake.draw returned _
        and destination.feels_oil returned true
        and is_at_rim(old @deck, request.destination)
    }
  }

  claim never uses Plunger.return_to

  // Only `dispense` puts liquid in a tube, and it judges the room by a search of the destination
  // that's made after the draw.
  claim never uses Plunger.dispense_to except [outflow.dispense]
  claim before enter_destination(_, _, _) { intake.draw returned _ }
  claim before outflow.dispense(_, into, _, _) { has_entered(old @deck, request.destination, into) }

  // The answer agrees with the ledger.
  spec was = (old self).ledger()
  claim if succeeds {
    result == request.volume
      and @ledger().held == 0
      and @ledger().drawn == was.drawn + result
      and @ledger().dispensed == was.dispensed + result
  }

  // A fault for a clot, foam or air has put nothing in the destination.
  claim if fails Fault(found) and found.cause is :clot | :foam | :air { found.dispensed == 0 }

  start = @ledger()
  obstacle =
    @obstacle(request.source, request.volume) else @obstacle(request.destination, request.volume)
  if obstacle is some(cause) { fail @fault(cause, start) }
  profile = profile_of(learned, request.volume) else fail @fault(:volume_not_learned, start)

  stall_as_cause(() => carry(@deck, edit @plunger, request, profile)) catch cause {
    fail @abandon(cause, start)
  }

  @ledger().dispensed - start.dispensed
}

// Serves the portions in order, drawing for as many at once as it can, and reports what each got.
// It fails only to refuse the whole job, before anything moves. So check the report for faults.
// With `save_leftover`, what's left of each draw goes back to the source, if its tip is clean.
pub fn Driver.distribute(
  edit self,
  source: Int,
  portions: [Portion],
  learned: Envelope,
  save_leftover: Bool = false,
) -> Report fails Refusal uses Head {
  // Only `serve_next_draw` takes a tip to a tube, so its claims cover every tip. It's given the
  // portions as they were asked for, and with every mark that counts.
  claim never uses Head except [serve_next_draw, Driver.discard_tip]
  claim before serve_next_draw(_, _, from, given, _, _, _) {
    from == source and given.size == portions.size and every index, portion in portions {
      given[index] == Portion { ..portion, holds_liquid: counts_as_marked(source, portions, index) }
    }
  }

  // Nothing goes back to the source unless that's asked for.
  claim before serve_next_draw(_, _, _, _, _, saves, _) { saves == save_leftover }
  claim if succeeds and not save_leftover { result.returned == 0 }

  // The portions are tried in order, and each at most once.
  claim never uses Plunger.dispense_to except [serve]
  claim before serve(_, _, portion, _, _) {
    index = serve.calls.size
    index < portions.size
      and portion.destination == portions[index].destination
      and portion.volume == portions[index].volume
  }

  // Nothing moves for a job that's refused or empty, and nothing is drawn once a draw has failed.
  spec allowed = Limits { sites: old @deck.tubes.size, room: (old @plunger).room(), learned }
  claim succeeds
    == (0 <= source < allowed.sites and every portion in portions { allowed.allows(portion) })
  claim if fails or portions.is_empty() {
    serve_next_draw never called and Driver.discard_tip never called
  }

  claim before serve_next_draw(_, _, _, _, _, _, _) { serve_next_draw never failed }

  // The report has each portion's outcome, and only a fault leaves one untried or liquid held.
  claim if succeeds {
    result.outcomes.size == portions.size
      and every index, outcome in result.outcomes { outcome.is_within(portions[index].volume) }
  }

  claim if succeeds and result.fault is none {
    result.held == 0 and every outcome in result.outcomes { outcome.lets_job_go_on() }
  }

  // Its volumes balance, and agree with the outcomes and the ledger.
  spec was = (old self).ledger()
  claim if succeeds {
    result.dispensed == dispensed_by(result.outcomes)
      and result.drawn == result.dispensed + result.discarded + result.held
      and @ledger().drawn == was.drawn + result.drawn
      and @ledger().dispensed == was.dispensed + result.dispensed
      and @ledger().returned == was.returned + result.returned
  }

  claim if succeeds and was.held == 0 {
    @ledger().discarded == was.discarded + result.discarded and @ledger().held == result.held
  }

  limits = Limits { sites: @deck.tubes.size, room: @plunger.room(), learned }
  limits.check(source, portions)

  start = @ledger()
  marked = with_implied_marks(source, portions)
  var outcomes = List<Outcome>(), fault: Cause? = none
  while outcomes.size < marked.size and fault is none {
    invariant outcomes.size == serve.calls.size and outcomes.size <= marked.size
    invariant dispensed_by(outcomes) == @ledger().dispensed - start.dispensed
    invariant @ledger().drawn >= start.drawn
    invariant save_leftover or @ledger().returned == start.returned
    invariant if @ledger().drawn == start.drawn { @ledger().held <= start.held }

    stall_as_cause(() => {
      serve_next_draw(@deck, edit @plunger, source, marked, limits, save_leftover, edit outcomes)
    }) catch cause {
      fault = cause
    }
  }

  if not portions.is_empty() {
    stall_as_cause(() => @discard_tip()) catch cause { fault = fault else cause }
  }

  // This step and the invariant below spare the proofs about the report a long search.
  prove if fault is none { @ledger().held == 0 or @ledger() == start }
  while outcomes.size < portions.size {
    invariant dispensed_by(outcomes) == @ledger().dispensed - start.dispensed

    outcomes.push(:not_tried)
  }

  report_of(outcomes, fault, start, @ledger())
}

// Learns an envelope for every volume in a range, from a tube of good liquid. It records three
// draws of the largest, three of half that and so on, which uses up about six times the largest.
pub fn Driver.learn(
  edit self,
  source: Int,
  liquid: Liquid,
  smallest: Nanoliters,
  largest: Nanoliters,
) -> Envelope fails Fault | EnvelopeError uses Head {
  require smallest <= largest
  claim never uses Head except [Driver.record]

  start = @ledger()
  var curves = List<Curve>(), volume = largest
  loop {
    for _ in 0..curves_per_volume {
      curve = @record(source, liquid, volume) catch fault { fail @fault(fault.cause, start) }
      curves.push(curve)
    }

    if volume == smallest { return Envelope.new(liquid, curves) }
    volume = max(volume / 2, smallest)
  }
}

// Records the pressure curve of one draw. No envelope vouches for the liquid, so it's discarded.
pub fn Driver.record(edit self, source: Int, liquid: Liquid, volume: Nanoliters) -> Curve
    fails Fault uses Head {
  claim before Head.go_to(place) {
    place == :waste or (place == :tube(source) and has_new_tip() and intake.record never called)
  }

  claim before Plunger.draw_to(_, _) { find_surface returned _ and is_over(:tube(source)) }

  start = @ledger()
  if @obstacle(source, volume) is some(cause) { fail @fault(cause, start) }

  stall_as_cause(() => {
    found = enter_source(@deck, edit @plunger, source)
    suction = intake.record(edit @plunger, found, liquid, volume)
    discard(@deck, edit @plunger)
    Curve { volume, suction }
  }) catch cause {
    fail @abandon(cause, start)
  }
}

// Drops the tip and anything in it into the waste. Every job begins with this, so it's only needed
// after the last one.
pub fn Driver.discard_tip(edit self) fails Stall uses Head {
  claim before Head.go_to(place) { place == :waste }
  claim never uses Head.move_plunger

  discard(@deck, edit @plunger)
}

// A height is above every floor, or else above the floor of the tube that the head last went to.
spec fn is_above_floor(deck: Deck, height: Int) -> Bool {
  (every tube in deck.tubes { height > tube.floor })
    or (last Head.go_to(place) returned _
      and place is :tube(site)
      and 0 <= site < deck.tubes.size
      and height > deck.tubes[site].floor)
}

spec fn is_clear_of_rims(deck: Deck) -> Bool {
  last Head.move_height(height) returned _
    and every tube in deck.tubes { height > tube.floor + tube.shape.depth }
}

// The tip is level with this tube's rim, or as low as it may go in a dish that's shallower.
spec fn is_at_rim(deck: Deck, site: Int) -> Bool {
  is_over(:tube(site))
    and 0 <= site < deck.tubes.size
    and last Head.move_height(height) returned _
    and height == deck.tubes[site].floor + max(deck.tubes[site].shape.depth, 200)
}

spec fn is_over(place: Place) -> Bool { last Head.go_to(latest) returned _ and latest == place }

// The tip is at this site, and this is what its latest search found, in that tube's own shape.
spec fn has_entered(deck: Deck, site: Int, into: Destination) -> Bool {
  is_over(:tube(site))
    and 0 <= site < deck.tubes.size
    and identical(into.tube, deck.tubes[site])
    and last enter_destination(_, entered, _) returned found
    and entered == site
    and identical(found, into)
}

spec fn has_new_tip() -> Bool { Head.drop_tip returned _ and Head.fit_tip returned _ }

// Why a volume can't be moved at a site, if that's known before anything moves.
fn Driver.obstacle(self, site: Int, volume: Nanoliters) -> Cause? {
  if not (0 <= site < @deck.tubes.size) { return :no_such_site(site) }
  if volume > @plunger.room() { :over_capacity } else { none }
}

// Sends the tip to the waste. If that stalls too, the first cause is still the one to report. The
// fault then shows the liquid as held, and the next job discards it before it does anything else.
fn Driver.abandon(edit self, cause: Cause, start: Ledger) -> Fault {
  @discard_tip() catch Stall(_) {}
  @fault(cause, start)
}

fn Driver.fault(self, cause: Cause, start: Ledger) -> Fault {
  now = @ledger()
  Fault {
    cause,
    drawn: now.drawn - start.drawn,
    dispensed: now.dispensed - start.dispensed,
    held: now.held,
  }
}

fn carry(deck: Deck, edit plunger: Plunger, request: Request, profile: Profile)
    fails Cause | Stall {
  require 0 <= request.source < deck.tubes.size, 0 <= request.destination < deck.tubes.size
  require profile.volume <= plunger.room()
  claim if succeeds {
    plunger.ledger.held == 0
      and plunger.ledger.drawn == old plunger.ledger.drawn + profile.volume
      and plunger.ledger.dispensed == old plunger.ledger.dispensed + profile.volume
  }

  claim if fails Cause(cause) and cause is :clot | :foam | :air {
    plunger.ledger.dispensed == old plunger.ledger.dispensed
  }

  source = enter_source(deck, edit plunger, request.source)
  intake.draw(edit plunger, source, profile)

  // A drop that's yet to fall has already raised the tip's pressure, which would hide oil.
  if may_leave_drop(source, profile) { drain(source.tube, profile.liquid) }

  into = enter_destination(deck, request.destination, profile.liquid)
  outflow.dispense(edit plunger, into, profile, source.zero)
  Head.move_height(deck.travel_height)
}

// Fills a clean tip for the first portions that have no outcome yet, and adds one for each that it
// tries. Then it saves the leftover, if it's asked to and it can. That tip may go nowhere but the
// waste afterward. A failure is one that ends the job.
fn serve_next_draw(
  deck: Deck,
  edit plunger: Plunger,
  source: Int,
  portions: [Portion],
  limits: Limits,
  save_leftover: Bool,
  edit outcomes: List<Outcome>,
) fails Cause | Stall {
  require outcomes.size < portions.size
  require limits.sites == deck.tubes.size, limits.room == plunger.room()

  // These come from `Limits.check`. With a plain `require`, `stet add` can't prove the first.
  proved require 0 <= source < deck.tubes.size
  proved require every portion in portions { limits.allows(portion) }

  // A new tip goes to the source. It goes on to a portion's tube only if its draw has passed, and
  // each tube before that one was unmarked, and served with nothing found in it. It may go back to
  // the source once, if the same goes for its last tube, or if that was the source itself.
  spec start = old outcomes.size
  claim before Head.go_to(place) {
    next = start + serve.calls.size
    place == :waste
      or (place == :tube(source)
        and has_new_tip()
        and intake.draw never called
        and serve never called)
      or (intake.draw returned _
        and return_leftover never called
        and has_stayed_clean(portions, start, next)
        and (every serve returned visit { visit.outcome is :delivered(_) })
        and next < portions.size
        and place == :tube(portions[next].destination))
      or (place == :tube(source)
        and save_leftover
        and intake.draw returned _
        and return_leftover never called
        and (is_over(:tube(source)) or has_stayed_clean(portions, start, next)))
  }

  // Liquid is only returned from a draw that passed, and to the source.
  claim never uses Plunger.return_to except [return_leftover]
  claim before return_leftover(on, _, site, _, _) {
    save_leftover and intake.draw returned _ and identical(on, deck) and site == source
  }

  // After a portion that failed, only a clean tip returns any, even if it's already in the source.
  claim before return_leftover(_, _, _, _, _) {
    every serve returned visit { visit.is_tip_clean or visit.outcome is :delivered(_) }
  }

  claim before Head.move_plunger(_) { intake.draw never failed }
  claim before Plunger.draw_to(_, _) { find_surface returned _ and is_over(:tube(source)) }
  claim before Zero.measure() { find_surface called or is_clear_of_rims(deck) }
  claim before intake.draw(_, found, profile) {
    identical(profile_of(limits.learned, limits.next_draw(portions[start..]).volume), some(profile))
      and last Zero.measure returned found.zero
  }

  // Each portion that it tries is the next one, and gets an outcome that agrees with the ledger.
  claim before serve(_, _, portion, _, _) {
    start + serve.calls.size < portions.size and portion == portions[start + serve.calls.size]
  }

  claim outcomes.size == start + serve.calls.size and outcomes.size <= portions.size
  claim outcomes[..start] == old outcomes
  claim every index in start..outcomes.size { outcomes[index].is_within(portions[index].volume) }
  claim if succeeds {
    outcomes.size > start
      and every index in start..outcomes.size { outcomes[index].lets_job_go_on() }
  }

  spec was = old plunger.ledger
  claim dispensed_by(outcomes) - dispensed_by(old outcomes)
    == plunger.ledger.dispensed - was.dispensed
  claim plunger.ledger.drawn >= was.drawn
  claim if not save_leftover { plunger.ledger.returned == was.returned }
  claim if plunger.ledger.drawn == was.drawn { plunger.ledger.held <= was.held }

  first = outcomes.size
  draw = limits.next_draw(portions[first..])
  profile = checked_profile(limits.learned, draw.volume)
  found = enter_source(deck, edit plunger, source)
  intake.draw(edit plunger, found, profile)

  // A tip that ends deep in a cone has taken more than it can hold in the open. That would be added
  // to the first portion.
  drain(found.tube, limits.learned.liquid)

  var may_go_back = true
  for index in first..first + draw.count {
    invariant outcomes.size == index and serve.calls.size == index - first
    invariant dispensed_by(outcomes) - dispensed_by(old outcomes)
      == plunger.ledger.dispensed - was.dispensed
    invariant plunger.ledger.held >= total_of(portions[index..first + draw.count])
    invariant every serve returned visit { visit.is_tip_clean and visit.outcome is :delivered(_) }
    invariant every earlier in first..index { not portions[earlier].holds_liquid }

    portion = portions[index]
    Visit { outcome, is_tip_clean } =
      serve(deck, edit plunger, portion, limits.learned, save_leftover)
    outcomes.push(outcome)
    if outcome is :failed(cause, _) and cause is not :destination_full | :surface_unconfirmed {
      fail cause
    }

    // What the tip has touched can only go to the source if it came from there.
    is_delivered = outcome is :delivered(_)
    may_go_on = is_tip_clean and is_delivered
    may_go_back = is_tip_clean or (is_delivered and portion.destination == source)
    if not may_go_on { break }
  }

  if save_leftover and may_go_back {
    return_leftover(deck, edit plunger, source, profile, found.zero)
  }
}

// None of these portions is marked, and the tip has come clean from every tube that it has served.
spec fn has_stayed_clean(portions: [Portion], start: Int, end: Int) -> Bool {
  0 <= start <= end <= portions.size
    and (every index in start..end { not portions[index].holds_liquid })
    and every serve returned visit { visit.is_tip_clean }
}

// What came of a portion, and whether the tip is known to have touched nothing in its tube.
data Visit { outcome: Outcome, is_tip_clean: Bool }

// Takes a portion to its tube. Whatever goes wrong there is the portion's outcome.
fn serve(
  deck: Deck,
  edit plunger: Plunger,
  portion: Portion,
  learned: Envelope,
  save_leftover: Bool,
) -> Visit {
  require 0 <= portion.destination < deck.tubes.size, portion.volume <= plunger.ledger.held

  spec was = old plunger.ledger
  claim plunger.ledger.drawn == was.drawn and plunger.ledger.discarded == was.discarded
  claim plunger.ledger.returned == was.returned
  claim plunger.ledger.held == was.held - result.outcome.dispensed()
  claim result.outcome.is_within(portion.volume) and result.outcome != :not_tried
  claim (result.outcome is :delivered(_)) == outflow.dispense_portion returned _
  claim if result.outcome is :failed(cause, _) and cause is not :blocked_tip | :stalled(_) {
    plunger.ledger == was
  }

  // The tip goes to that tube alone. Only `dispense_portion` puts liquid there, after a search.
  claim before Head.go_to(place) { place == :tube(portion.destination) and search never called }
  claim never uses Plunger.dispense_to except [outflow.dispense_portion]
  claim before outflow.dispense_portion(_, into, profile) {
    has_entered(deck, portion.destination, into) and profile.volume == portion.volume
  }

  // A tip is only clean if the tube is unmarked, and the probe stayed dry to the search's end. If
  // its portion failed, that was for lack of room.
  claim if result.is_tip_clean {
    not portion.holds_liquid
      and descend never returned some(_)
      and last Zero.is_wet returned false
      and (outflow.dispense_portion returned _
        or outflow.dispense_portion failed Cause.destination_full)
  }

  had = plunger.ledger.held
  stall_as_cause(() => {
    into = enter_destination(deck, portion.destination, learned.liquid)
    profile = checked_profile(learned, portion.volume)
    was_wet = outflow.dispense_portion(edit plunger, into, profile) catch Cause.destination_full {
      // A well that's too small, but empty, has left the tip clean. It takes a few ticks to be sure
      // of that, so they're only spent if they could save the leftover.
      could_save = save_leftover and not portion.holds_liquid and into.contact is none
      is_tip_clean = could_save and not into.found_anything(Zero.measure())
      return Visit { outcome: :failed(:destination_full, 0), is_tip_clean }
    }

    is_tip_clean = not (was_wet or portion.holds_liquid)
    Visit { outcome: :delivered(portion.volume), is_tip_clean }
  }) catch cause {
    Visit { outcome: :failed(cause, had - plunger.ledger.held), is_tip_clean: false }
  }
}

// Takes what's left of a draw back to its source. If that has no room, or its surface is
// unconfirmed, the leftover stays in the tip, and that's no fault.
fn return_leftover(deck: Deck, edit plunger: Plunger, source: Int, drawn: Profile, in_room: Zero)
    fails Cause | Stall {
  require 0 <= source < deck.tubes.size, plunger.ledger.held <= drawn.volume

  // The tip goes to the source alone. Only `give_back` returns liquid there, after a search.
  claim before Head.go_to(place) { place == :tube(source) and search never called }
  claim never uses Plunger.return_to except [outflow.give_back]
  claim before Plunger.return_to(_, _) { is_over(:tube(source)) }
  claim before outflow.give_back(_, into, _, _) { has_entered(deck, source, into) }

  {
    into = enter_destination(deck, source, drawn.liquid)
    outflow.give_back(edit plunger, into, drawn, in_room)
  } catch Cause.destination_full | Cause.surface_unconfirmed {}
}

fn checked_profile(learned: Envelope, volume: Nanoliters) -> Profile {
  claim result.volume == volume

  profile_of(learned, volume) else panic("the job would have been refused")
}

// Takes a clean tip to just under the surface at a site.
fn enter_source(deck: Deck, edit plunger: Plunger, site: Int) -> Source fails Cause | Stall {
  require 0 <= site < deck.tubes.size
  claim if succeeds {
    plunger.ledger.held == 0
  } else {
    plunger.ledger.held <= old plunger.ledger.held
  }

  claim plunger.ledger.drawn == old plunger.ledger.drawn
  claim plunger.ledger.dispensed == old plunger.ledger.dispensed
  claim plunger.ledger.returned == old plunger.ledger.returned

  discard(deck, edit plunger)
  plunger.fit_tip()
  travel(deck, :tube(site))

  zero = Zero.measure()
  height = find_surface(deck.tubes[site], plunger, zero, deck.travel_height)
  Source { tube: deck.tubes[site], surface: height, zero }
}

// Takes a tip that holds liquid to a site, and searches the tube there.
fn enter_destination(deck: Deck, site: Int, liquid: Liquid) -> Destination fails Cause | Stall {
  require 0 <= site < deck.tubes.size
  claim before search(tube, _) { is_over(:tube(site)) and identical(tube, deck.tubes[site]) }
  claim if succeeds { last search returned found and identical(found, result) }

  travel(deck, :tube(site))
  search(deck.tubes[site], liquid)
}

fn discard(deck: Deck, edit plunger: Plunger) fails Stall {
  travel(deck, :waste)
  plunger.drop_tip()
}

fn travel(deck: Deck, place: Place) fails Stall {
  Head.move_height(deck.travel_height)
  Head.go_to(place)
}
