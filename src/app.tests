import ./lane { Attempt, Lane }

// Only this module can build an App whose lanes don't come from its seed.
pub fn on_lanes(lanes: [Lane], seed: u64 = 0, is_seed_given: Bool = false) -> App {
  App { seed, is_seed_given, game: Game.new(lanes) }
}

const all_picks: List<Pick> = [
  Pick { bough: 0, basket: :left },
  Pick { bough: 0, basket: :right },
  Pick { bough: 1, basket: :left },
  Pick { bough: 1, basket: :right },
  Pick { bough: 2, basket: :left },
  Pick { bough: 2, basket: :right },
]

// Takes the safest picks and never stops by choice, so as to see more cards than the rival will.
fn App.ride_far(edit self) {
  while @can_play(:ride_on) {
    @play(:ride_on)
    ride = @ride()
    if ride.is_over() { return }
    safest = all_picks.min_by(pick => ride.balance_after(pick).chance_of_falling(ride.cards).falls)
    @play(:pick(safest else panic("there are picks")))
  }

  @play(:dismount)
}

test "watched or skipped, the rival rides as it would alone, whatever the player's ride showed" {
  var watched = App.new(u64(each(0..30)))
  var alone = Attempt.new(watched.game.you.lane)
  watched.ride_far()
  watched.go_on()
  var skipped = copy watched
  skipped.go_on()
  while not alone.ride.is_over() {
    alone.play(rival.choose(alone.ride))
    watched.move_rival()
    expect watched.ride() == alone.ride
  }

  expect skipped.ride() == alone.ride
}
