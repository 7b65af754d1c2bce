import ../hardware { Reading }
import ./envelope { Envelope, profile_of }
import ./script { Rig, curves, dry, healthy, learned, liquid, narrow_tube, volume, wet, zero }
import ./shape { level_step }

// The healthy readings, with some of them replaced.
fn altered(from: Size, readings: [Reading]) -> List<Reading> {
  whole = healthy.map(suction => wet(suction))
  whole[..from] + readings + whole[min(from + readings.size, whole.size)..]
}

fn Rig.draw(edit self, surface: Size = 9_000, envelope: Envelope = learned) {
  profile = profile_of(envelope, volume) else panic("it was learned")
  with Head = edit @head {
    draw(edit @plunger, Source { tube: narrow_tube(), surface, zero }, profile)
  }
}

test "a draw takes a step before each reading, ends on a part of one, and waits to settle" {
  var rig = Rig.new(altered(0, []))
  rig.draw()
  expect rig.head.positions
    == List.filled_by(40, tick => (tick, 1_100 + 100 * tick)) + [(40, 5_050)]
  expect rig.head.samples == 70 and rig.plunger.ledger.held == volume
}

test "the tip stays 1.5 mm under the level as it falls, and 0.2 mm above the floor" {
  var rig = Rig.new(altered(0, []))
  surface = each(2_600, 3_000, 9_000)
  rig.draw(surface)
  expect rig.head.heights.size == 41
  for (tick, height) in rig.head.heights {
    level = surface - min(100 * (tick + 1), volume) / 5
    expect height >= 1_200 and 0 <= max(level - 1_500, 1_200) - height <= level_step
  }
}

test "a draw that would leave less than 0.7 mm is refused before anything moves" {
  var rig = Rig.new(altered(0, []))
  expect rig.draw(each(0, 1_000, 2_500)) fails Cause.not_enough_liquid
  expect rig.head.heights.is_empty() and rig.head.positions.is_empty()
  expect rig.draw(2_550) succeeds
}

test "a clot stops the plunger at its third reading, and fails the draw even at the very end" {
  from = each(0..68)
  var rig = Rig.new(altered(from, List.filled(3, wet(900))))
  expect rig.draw() fails Cause.clot
  expect rig.head.samples == from + 3 and rig.plunger.ledger.held == min(100 * (from + 3), volume)
}

test "air stops the plunger 12 steps after its third reading" {
  from = each(0..40)
  var rig = Rig.new(altered(from, List.filled(70, wet(10))))
  expect rig.draw() fails Cause.air
  expect rig.head.samples == from + 15 and rig.plunger.ledger.held == min(100 * (from + 15), volume)
}

test "suction that's lost in the last three ticks still fails the draw" {
  expect Rig.new(altered(67, List.filled(3, wet(60)))).draw() fails Cause.air
}

test "a bubble that the bands would let pass stops the plunger" {
  // The suction drops to the weight and starts over, but this tolerance forgives all but one tick.
  lenient = Envelope.new(Liquid { ..liquid, tolerance: 60 }, curves)
  readings = altered(20, [wet(60), wet(185), wet(200), wet(250), wet(60)])
  var rig = Rig.new(readings)
  expect rig.draw(envelope: lenient) fails Cause.foam
  expect rig.head.samples == 25

  // Here it never swings back down, so the diagnosis takes as long as it may.
  rig = Rig.new(altered(20, [wet(60)] + List.filled(50, wet(185))))
  expect rig.draw(envelope: lenient) fails Cause.air
  expect rig.head.samples == 35 and rig.plunger.ledger.held == 3_500
}

test "a spike of two readings in mid-stroke doesn't stop the plunger" {
  expect Rig.new(altered(each(1..39), [wet(2_000), wet(2_000)])).draw() succeeds
}

test "a probe that's dry only twice in a row doesn't fail a draw" {
  readings = List.filled_by(70, tick => {
    if tick % 3 == 0 { wet(healthy[tick]) } else { dry(healthy[tick]) }
  })

  expect Rig.new(readings).draw() succeeds
}

test "a probe that's dry three times in a row is air, whatever the pressure" {
  from = each(0, 20, 67)
  var rig = Rig.new(altered(from, healthy[from..].map(suction => dry(suction))))
  expect rig.draw() fails Cause.air
  expect rig.head.samples == from + 3
}

test "a step that stalls ends the draw, and isn't recorded" {
  var rig = Rig.new(altered(0, []))
  rig.head.stalls_at = 2_000
  expect rig.draw() fails Stall { motor: :plunger }
  expect rig.head.samples == 9 and rig.plunger.ledger.held == 900
}

test "a recording has each tick's suction, however odd" {
  var rig = Rig.new(altered(10, List.filled(5, wet(-7))))
  curve = with Head = edit rig.head {
    record(edit rig.plunger, Source { tube: narrow_tube(), surface: 9_000, zero }, liquid, volume)
  }

  expect curve == healthy[..10] + [-7, -7, -7, -7, -7] + healthy[15..]
  expect rig.head.positions.size == 41 and rig.plunger.ledger.held == volume
}
