import ./balance { Bough, Chance, Fruit }
import ./ride { Pick }

const bough = Bough { reach: 1, fruit: Fruit { red: 2 } }

fn attempt_at(deck: [Card]) -> Attempt {
  Attempt.new(Lane.new("Test Lane", List.filled(deck.size, [bough; 3]), deck))
}

test "cards come up in the lane's order, though the ride lists them sorted" {
  var attempt = attempt_at([1, -3, 0])
  expect attempt.ride.cards == [-3, 0, 1]
  attempt.play(:ride_on)
  attempt.play(:pick(Pick { bough: 0, basket: :left }))
  attempt.play(:ride_on)
  expect attempt.ride.drawn == [1, -3] and attempt.ride.cards == [0]
  expect attempt.ride.balance.lean == -3
}

test "the chance is what comes of riding on with each remaining card on top" (
  deck: [Card; 8],
  picks: [Pick; 7],
) {
  var attempt = attempt_at(deck)
  for pick in picks {
    attempt.play(:ride_on)
    if attempt.ride.is_over() { return }
    attempt.play(:pick(pick))

    used = attempt.ride.drawn.size
    var falls = 0
    for top in used..8 {
      var reordered = deck
      reordered.swap(used, top)
      var replay = attempt_at(reordered)
      for earlier in picks[..used] {
        replay.play(:ride_on)
        replay.play(:pick(earlier))
      }

      expect replay.ride == attempt.ride
      replay.play(:ride_on)
      if replay.ride.stage is :fallen { falls += 1 }
    }

    expect attempt.ride.chance_of_falling() == Chance { falls, out_of: 8 - used }
  }
}
