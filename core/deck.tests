test "the head travels above the highest rim" {
  short = Tube { shape: Shape.flat(6_000, 10_000), floor: 40_000 }
  tall = Tube { shape: Shape.flat(6_000, 45_000), floor: 1_000 }
  expect Deck.new([tall, short, tall]).travel_height == 55_000
}

test "a tube that the head can't clear is refused" {
  shape = Shape.flat(6_000, 10_000)
  tubes: List<Tube> = [Tube { shape, floor: 985_000 }, Tube { shape, floor: 985_001 }]
  expect Deck.new(tubes) fails TooHigh { site: 1 }
}
