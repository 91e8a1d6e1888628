import ./lane { Attempt, Lane }
import ./test_helpers/rigged { pick_right, short_lane }

// Only this module can build an App whose lanes don't come from its seed.
pub fn on_lanes(lanes: [Lane], seed: u64 = 0, is_seed_given: Bool = false) -> App {
  App { seed, is_seed_given, game: Game.new(lanes) }
}

const all_picks: List<Pick> = [
  Pick { bough: 0, basket: :left },
  Pick { bough: 0, basket: :right },
  Pick { bough: 1, basket: :left },
  Pick { bough: 1, basket: :right },
  Pick { bough: 2, basket: :left },
  Pick { bough: 2, basket: :right },
]

// Takes the safest picks and never stops by choice, so as to see more cards than the rival will.
fn App.ride_far(edit self) {
  while @can_play(:ride_on) {
    @play(:ride_on)
    ride = @ride()
    if ride.is_over() { return }
    safest = all_picks.min_by(pick => ride.balance_after(pick).chance_of_falling(ride.cards).falls)
    @play(:pick(safest else panic("there are picks")))
  }

  @play(:dismount)
}

test "watched or skipped, the rival rides as it would alone, whatever the player's ride showed" {
  var watched = App.new(u64(each(0..30)))
  var alone = Attempt.new(watched.game.you.lane)
  watched.ride_far()
  watched.watch_rival()
  var skipped = copy watched
  skipped.skip_rival()
  while not alone.ride.is_over() {
    alone.play(rival.choose(alone.ride))
    watched.move_rival()
    expect watched.ride() == alone.ride
  }

  expect skipped.ride() == alone.ride
}

// Makes these moves, and lets the rival ride to the end.
fn App.play_all(edit self, moves: [Move]) {
  for move in moves { @play(move) }
  while @game.turn() is :rivals { @move_rival() }
}

test "nothing can be taken back after a fall, or from the lane before" {
  var app = on_lanes([short_lane([5, 5]), short_lane([0, 5])])
  app.play_all([:ride_on, pick_right, :ride_on])
  expect app.game.you.ride.stage is :fallen and app.take_back_status() is :no_move

  app = on_lanes([short_lane([0, 0]), short_lane([0, 0])])
  app.play_all([:ride_on, pick_right, :ride_on, pick_right, :dismount])
  expect app.take_back_status() is :allowed
  app.release_scoreboard()
  app.next_lane()
  expect app.game.past.size == 1 and app.take_back_status() is :no_move
}

test "a dismount stands once the rival has drawn a card that the player hasn't" {
  var app = on_lanes([short_lane([0, 0])])
  for move in [Move.ride_on, pick_right, :dismount] { app.play(move) }
  for _ in 0..3 {
    expect app.take_back_status() is :allowed
    app.move_rival()
  }

  expect app.game.rival.ride.drawn.size == 2 and app.take_back_status() is :next_card_shown
}
