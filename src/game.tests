import ./balance
import ./orchard
import ./test_helpers/rigged { pick_right, short_lane }

fn Game.play_all(edit self, moves: [Move]) {
  for move in moves { @play(move) }
  while @turn() is :rivals { @move_rival() }
}

test "a fall loses the baskets and leaves the store" {
  var game = Game.new([short_lane([0, 0]), short_lane([0, 5])])
  game.play_all([:ride_on, pick_right, :dismount])
  expect game.turn() is :lane_over and game.your_store() == 3 and game.rivals_store() == 6

  game.next_lane()
  game.play_all([:ride_on, pick_right, :ride_on])
  expect game.turn() is :game_over and game.your_store() == 3 and game.rivals_store() == 12
  expect game.results().map(each => each.you) == [
    Outcome { stored: 3, has_fallen: false, trees: 1 },
    Outcome { stored: 0, has_fallen: true, trees: 2 },
  ]
}

test "a new lane starts upright, with empty baskets and all its cards" {
  var game = Game.new([short_lane([4, 0]), short_lane([4, 0])])
  game.play_all([:ride_on, pick_right, :dismount])
  game.next_lane()
  expect game.you.ride.balance == balance.Balance {} and game.you.ride.cards == [0, 4]
  expect game.turn() is :yours and game.results().size == 1
}

test "a player who makes the rival's moves ties with it in every lane" (seed: u64) {
  var game = Game.new(orchard.plant(seed))
  loop {
    match game.turn() {
      :yours => game.play(rival.choose(game.you.ride))
      :rivals => game.move_rival()
      :lane_over => game.next_lane()
      :game_over => break
    }
  }

  expect game.results().size == 5 and game.results().all(each => each.you == each.rival)
}

const pick_left: Move = :pick(Pick { bough: 1, basket: :left })

test "a dismount, a tip and a pick are taken back in turn, and the card before them isn't" {
  var game = Game.new(orchard.plant(7)), earlier = List<Game>()
  game.play_all([:ride_on, pick_right, :ride_on])
  for move in [pick_left, :tip, :dismount] {
    earlier.push(game)
    game.play_all([move])
  }

  expect game.turn() is :lane_over and game.your_store() == 5
  for before in reverse earlier {
    expect game.pick_made_here() == Pick { bough: 1, basket: :left }
    game.take_back()
    expect game == before
  }

  expect game.pick_made_here() is none
}
