import ./lane { Attempt }

test "a seed always gives the same lanes, and the next seed gives others" (seed: u32) {
  expect plant(seed) == plant(seed) and plant(seed) != plant(u64(seed) + 1)
}

test "each lane has its road's cards and ten trees" (seed: u64) {
  lanes = plant(seed)
  expect lanes.size == 5
  for index, each_lane in lanes {
    start = Attempt.new(each_lane).ride
    expect start.cards == roads[index].cards and start.cards.size == 16
    expect start.tree_count() == 10
  }
}

test "a higher bough is worth more, and the top two are on opposite sides" (seed: u64) {
  var rng = random.new(seed)
  for position in 0..trees_per_lane {
    [top, middle, low] = grow_boughs(edit rng, position)
    expect top.fruit.points() > middle.fruit.points() > low.fruit.points() > 0
    expect top.reach * middle.reach < 0 and top.fruit.weight() <= 5
  }
}

// The chance of falling is only exact if no card is likelier to come up than another. The
// statistics in lane.tests don't cover this test. They read the deck, where this draws from it as a
// rider does, and they allow more: a card that comes first 30% too often would likely fail here
// and pass there.
test "every card is as likely as any other to come first" {
  var seen = Map<Card, Int>()
  for seed in 0..3200 {
    var attempt = Attempt.new(plant(u64(seed))[0])
    attempt.play(:ride_on)
    seen.increment(attempt.ride.drawn[0])
  }

  // Each copy is expected 200 times, and these bounds are about four standard deviations.
  expect seen.size == 11
  for card, times in seen {
    copies = roads[0].cards.count(other => other == card)
    expect (times - 200 * copies).abs() < if copies == 1 { 55 } else { 75 }
  }
}
