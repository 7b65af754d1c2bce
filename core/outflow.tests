import ../hardware { Reading }
import ./destination { search }
import ./envelope { profile_of }
import ./script { Rig, dry, learned, liquid, narrow_tube, volume, wet, zero }
import ./shape { level_step }

// A search whose probe first reads wet `dry_steps` steps under the rim. It takes 3 readings to
// believe the contact, and 3 more to check that it's dry above that.
fn finding(dry_steps: Size, suction: Int) -> List<Reading> {
  List.filled(dry_steps, dry(suction)) + List.filled(3, wet(suction)) + List.filled(3, dry(suction))
}

// A full tip over a tube. `pressures` follow the zero's 8 readings and the search.
fn Rig.over(dry_steps: Size, pressures: [Int]) -> Rig {
  var rig = Rig.new(finding(8 + dry_steps, 100) + pressures.map(each => wet(-each)))

  with Head = edit rig.head { rig.plunger.draw_to(volume) }
  rig.head.positions.clear()
  rig
}

fn Rig.dispense(edit self) {
  profile = profile_of(learned, volume) else panic("it was learned")
  with Head = edit @head {
    dispense(edit @plunger, search(narrow_tube(), liquid), profile, zero)
  }
}

test "a dispense takes a step before each reading, settles, and then blows out at the rim" {
  var rig = Rig.over(97, [0])
  rig.dispense()
  steps = List.filled_by(40, tick => (111 + tick, 4_950 - 100 * tick))
  expect rig.head.positions == steps + [(151, 1_000), (181, 0)]
  expect rig.head.heights.last() == (181, 11_000) and rig.head.samples == 184
  expect rig.plunger.ledger.dispensed == volume and rig.plunger.ledger.held == 0
}

test "the tip rises with the level, from the surface or from just above an empty floor" {
  (dry_steps, start) = each((97, 6_000), (196 + 3 + 15, 1_200))
  var rig = Rig.over(dry_steps, [0])
  rig.dispense()
  heights = rig.head.heights.last_items(42)[..41]
  for tick, (_, height) in heights {
    expect 0 <= start + min(100 * (tick + 1), volume) / 5 - height <= level_step
  }
}

test "a destination that's too full gets nothing" {
  var rig = Rig.over(each(0, 10, 17), [0])
  expect rig.dispense() fails Cause.destination_full
  expect rig.head.positions.is_empty() and rig.plunger.ledger.held == volume
}

test "a dispense is blocked at its third reading of over 40 pascals above the draw's band" {
  profile = profile_of(learned, volume) else panic("it was learned")
  most = List.filled_by(70, tick => profile.band_at(tick).high + 40)
  expect Rig.over(97, most + [0]).dispense() succeeds
  expect Rig.over(97, most[..20] + [900, 900, 0, 900, 900, 0]).dispense() succeeds

  from = each(0, 20, 67)
  var rig = Rig.over(97, most[..from] + most[from..].map(pressure => pressure + 1) + [0])
  expect rig.dispense() fails Cause.blocked_tip
  expect rig.head.samples == 111 + from + 3
  expect rig.plunger.ledger.dispensed == min(100 * (from + 3), volume)
}

test "a blow-out has as long as the liquid takes to settle, to read clear three times in a row" {
  quiet = List.filled(70, 0)
  expect Rig.over(97, quiet + List.filled(30, 40) + [39]).dispense() succeeds
  expect Rig.over(97, quiet + List.filled(31, 40) + [39]).dispense() fails Cause.blocked_tip

  flickering = List.filled_by(33, tick => if tick % 3 == 2 { 40 } else { 0 })
  var rig = Rig.over(97, quiet + flickering + [0])
  expect rig.dispense() fails Cause.blocked_tip
  expect rig.plunger.ledger.dispensed == volume
}

test "a stall in a dispense or a blow-out leaves the ledger at the last step that was made" {
  (position, held) = each((4_950, 4_050), (2_950, 2_050), (0, 0))
  var rig = Rig.over(97, [0])
  rig.head.stalls_at = position
  expect rig.dispense() fails Stall { motor: :plunger }
  expect rig.plunger.ledger.held == held and rig.plunger.ledger.dispensed == volume - held
}

// A tip that holds 9,000 nanoliters under 300 pascals of suction. `search` is the readings of its
// descent and 8 more, and the stroke's `rises` in pressure follow those.
fn Rig.serving(search: [Reading], rises: [Int]) -> Rig {
  var rig = Rig.new(List.filled(8, dry(300)) + search + rises.map(rise => wet(300 - rise)))
  with Head = edit rig.head { rig.plunger.draw_to(9_000) }
  rig.head.positions.clear()
  rig
}

// The search takes 196 steps to get as low as it may, 3 to check, and half the settling time.
const empty_tube = List.filled(196 + 3 + 15 + 8, dry(300))

fn Rig.dispense_portion(edit self) -> Bool {
  profile = profile_of(learned, volume) else panic("it was learned")
  with Head = edit @head {
    dispense_portion(edit @plunger, search(narrow_tube(), liquid), profile)
  }
}

test "a portion leaves the rest in the tip, which drains at the rim and isn't blown out" {
  var rig = Rig.serving(empty_tube, [0])
  expect not rig.dispense_portion()
  steps = List.filled_by(40, tick => (230 + tick, 9_900 - 100 * tick))
  expect rig.head.positions == steps + [(270, 5_950)]
  expect rig.head.heights.last() == (300, 11_000) and rig.head.samples == 300 + 30 + 8
  expect rig.plunger.ledger.dispensed == volume and rig.plunger.ledger.held == 9_000 - volume
}

test "a portion's tube needs room for that portion alone" {
  expect Rig.serving(finding(21, 300), [0]).dispense_portion()

  var rig = Rig.serving(finding(20, 300), [0])
  expect rig.dispense_portion() fails Cause.destination_full
  expect rig.head.positions.is_empty()
}

test "the probe has found liquid even if it only gets wet at the search's last step" {
  wet_steps = each(1, 2, 3, 100)
  search = List.filled(196 - wet_steps, dry(300)) + List.filled(min(wet_steps, 3), wet(300))
  expect Rig.serving(search + List.filled(3, dry(300)), [0]).dispense_portion()
}

test "a spike in the probe neither makes a find nor hides one" {
  // A spike in the check makes it take up to 4 more readings.
  start = each(190..221)
  var empty = empty_tube + List.filled(4, dry(300))
  var shallow = empty_tube[..195] + [wet(300)] + empty_tube[..3] + List.filled(15 + 8, wet(300))
  for tick in start..start + 2 {
    empty[tick] = wet(300)
    shallow[tick] = dry(300)
  }

  expect not Rig.serving(empty, [0]).dispense_portion()
  expect Rig.serving(shallow, [0]).dispense_portion()
}

test "oil is 45 pascals for three readings in the wait, and again once the tip has drained" {
  first = empty_tube[..211] + List.filled(3, dry(255)) + List.filled(30 + 8 + 199 + 12, dry(280))
  var rig = Rig.serving(first + List.filled(3, dry(235)), [0])
  expect rig.dispense_portion() fails Cause.surface_unconfirmed
  expect rig.head.positions.is_empty()

  expect Rig.serving(first + List.filled(3 + 8, dry(236)), [0]).dispense_portion() succeeds
}

test "a blocked portion stops the plunger, though the pressure is still under the room's" {
  var rig = Rig.serving(empty_tube, List.filled(3, 290) + [0])
  expect rig.dispense_portion() fails Cause.blocked_tip
  expect rig.plunger.ledger.dispensed == 300
}

test "a portion is blocked if the pressure that's left could hold back 100 nL plus 4%" {
  // That's 262 nanoliters, or 104 pascals, of which noise could hide 4.
  quiet = List.filled(70 + 30, 0)
  expect Rig.serving(empty_tube, quiet + [99]).dispense_portion() succeeds
  expect Rig.serving(empty_tube, quiet + [100]).dispense_portion() fails Cause.blocked_tip
}

// A tip with a leftover in it under 30 pascals of suction, whose probe first reads wet `dry_steps`
// steps under the source's rim. The stroke's `rises` in pressure follow the search.
fn Rig.returning(leftover: Nanoliters, dry_steps: Size, rises: [Int]) -> Rig {
  var rig = Rig.new(finding(8 + dry_steps, 30) + rises.map(rise => wet(30 - rise)))
  with Head = edit rig.head { rig.plunger.draw_to(leftover) }
  rig.head.positions.clear()
  rig
}

// The envelope has no profile for any volume but the draw's.
fn Rig.give_back(edit self) {
  drawn = profile_of(learned, volume) else panic("it was learned")
  with Head = edit @head {
    give_back(edit @plunger, search(narrow_tube(), liquid), drawn, zero)
  }
}

// Drawn, dispensed, returned and held.
fn Rig.totals(self) -> (Int, Int, Int, Int) {
  ledger = @plunger.ledger
  (ledger.drawn, ledger.dispensed, ledger.returned, ledger.held)
}

test "a leftover goes back at the surface that's found now, settles, and is blown out" {
  var rig = Rig.returning(1_050, 97, [0])
  rig.give_back()
  steps = List.filled_by(10, tick => (111 + tick, 1_950 - 100 * tick))
  expect rig.head.positions == steps + [(121, 1_000), (151, 0)]
  expect rig.head.heights.last_items(2) == [(121, 6_200), (151, 11_000)]
  expect rig.totals() == (0, 0, 1_050, 0)
}

test "a source needs room for the leftover alone, or it gets nothing" {
  expect Rig.returning(1_050, 9, [0]).give_back() succeeds

  var rig = Rig.returning(1_050, 8, [0])
  expect rig.give_back() fails Cause.destination_full
  expect rig.head.positions.is_empty() and rig.totals() == (1_050, 0, 0, 1_050)
}

test "a blocked return stops the plunger, and only its travel counts as returned" {
  var rig = Rig.returning(1_050, 97, List.filled(3, 900) + [0])
  expect rig.give_back() fails Cause.blocked_tip
  expect rig.totals() == (750, 0, 300, 750)
}

test "pressure after a return's last step is a blockage only if it outlasts the blow-out" {
  in_last_steps = List.filled(7, 0) + [900, 900, 900, 0]
  expect Rig.returning(1_050, 97, in_last_steps).give_back() fails Cause.blocked_tip

  late = List.filled(8, 0) + List.filled(32, 900)
  expect Rig.returning(1_050, 97, late + [30 + 39]).give_back() succeeds
  expect Rig.returning(1_050, 97, late + [30 + 40]).give_back() fails Cause.blocked_tip
}
