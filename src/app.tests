import random { Rng }
import ./balance { Card }
import ./lane { Attempt, Lane }
import ./test_helpers/keystrokes { left, right }
import ./test_helpers/player { Player, bottom_line, sit_down_to }
import ./test_helpers/rigged { lane_of, tree_of }

// Only this module can build an App whose lanes don't come from its seed.
pub fn on_lanes(lanes: [Lane], seed: u64 = 0, is_seed_given: Bool = false) -> App {
  App { seed, is_seed_given, game: Game.new(lanes) }
}

fn heavy_lane(deck: [Card]) -> Lane { lane_of(List.filled(10, tree_of(red: 5)), deck) }

test "the screen is the same however the cards that remain are ordered" (deck: [Card; 16]) {
  (keys, drawn) = each(("", 0), ("r", 1), ("r ", 1), ("r r", 2), ("r d", 1))
  var reordered = deck
  reordered[drawn..].reverse()
  var a = sit_down_to([heavy_lane(deck)]), b = sit_down_to([heavy_lane(reordered)])
  expect a.press(keys) == b.press(keys)
}

// Sits down to two lanes, whose decks begin with `known` and are otherwise shuffled by the seed.
fn sit_down_knowing(seed: u64, known: [Card], unknown: [Card]) -> Player {
  var rng = random.new(seed)
  trees = List.filled(10, tree_of(red: 1))
  first = Lane.new("First Lane", trees, known + shuffled(edit rng, unknown))
  second = Lane.new("Second Lane", trees, shuffled(edit rng, known + unknown))
  sit_down_to([first, second], seed)
}

fn shuffled(edit rng: Rng, cards: [Card]) -> List<Card> {
  var deck = copy cards
  rng.shuffle(edit deck)
  deck
}

// The proof in view.stet is about one picture. This also covers what keys and timers do to it.
test "two shuffles look alike, in color and in motion, until a different card is drawn" (
  seed: u32,
) {
  var rng = random.new(seed)
  deck = shuffled(edit rng, [-5, -3, -2, -1, -1, -1, 0, 0, 0, 0, 1, 1, 1, 2, 3, 5])
  (known, unknown) = (deck[..seed % 11], deck[seed % 11..])
  var a = sit_down_knowing(rng.next(), known, unknown)
  var b = sit_down_knowing(rng.next(), known, unknown)

  // Rides on until the known cards run out, and then watches the rival up to the next lane.
  var script: List<Text> = ["", "?", "?"]
  for tree in 0..known.size {
    script.append(["r", if tree % 2 == 0 { left } else { right }, " "])
  }

  script.append(["d", " "] + List.filled(22, "") + [" "])
  for keys in script {
    (on_a, on_b) = (a.look(keys, after: 1s).runs(), b.look(keys, after: 1s).runs())
    (in_a, in_b) = (a.state.game, b.state.game)
    if in_a.you.ride.drawn != in_b.you.ride.drawn { return }
    if in_a.rival.ride.drawn != in_b.rival.ride.drawn { return }
    expect on_a == on_b and a.session.active_events() == b.session.active_events()
  }
}

test "the heaviest load can be carried to the last tree, where no chance is shown" {
  var player = sit_down_to([heavy_lane([0, 5, 0, 5, 0, 5, 0, 5, 0, 5])])
  screen = player.press("r{left} r{right} ".repeat(4) + "r{left} r{right}")
  expect screen.contains("Tree 10/10") and screen.contains("With this pick: 50 points")
  expect not screen.contains("Chance") and not screen.contains("FALL")
  expect player.press(" r").contains("The end of the lane!")
  expect player.press("d").contains("Stored: you 50")
}

test "the longest warning fits on the screen" {
  var player = sit_down_to([heavy_lane([-1; 16])])
  expect player.press("r ").contains("Ride on   15 in 15 to spill the baskets")
}

test "a fall at the last tree fits on the scoreboard, with all that was tipped before it" {
  trees = List.filled(10, tree_of(golden: 1, cart: :left))
  var player =
    sit_down_to([Lane.new("Cider Cobbles", trees, [0, 0, 0, 0, 0, 0, 0, 0, 5, 5, -5, -5])])
  expect player.press("r t".repeat(9) + "r  ").contains("Cider Cobbles  45 fell ♣10  45 fell ♣10")
}

const all_picks: List<Pick> = [
  Pick { bough: 0, basket: :left },
  Pick { bough: 0, basket: :right },
  Pick { bough: 1, basket: :left },
  Pick { bough: 1, basket: :right },
  Pick { bough: 2, basket: :left },
  Pick { bough: 2, basket: :right },
]

// Takes the safest picks and never stops by choice, so as to see more cards than the rival will.
fn App.ride_far(edit self) {
  while @can_play(:ride_on) {
    @play(:ride_on)
    ride = @ride()
    if ride.is_over() { return }
    safest = all_picks.min_by(pick => ride.balance_after(pick).chance_of_falling(ride.cards).falls)
    @play(:pick(safest else panic("there are picks")))
  }

  @play(:dismount)
}

test "watched or skipped, the rival rides as it would alone, whatever the player's ride showed" {
  var watched = App.new(u64(each(0..30)))
  var alone = Attempt.new(watched.game.you.lane)
  watched.ride_far()
  watched.go_on()
  var skipped = copy watched
  skipped.go_on()
  while not alone.ride.is_over() {
    alone.play(rival.choose(alone.ride))
    watched.move_rival()
    expect watched.ride() == alone.ride
  }

  expect skipped.ride() == alone.ride
}
