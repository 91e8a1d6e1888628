// Nothing on the screen gives away the order of the face-down cards.
import random { Rng }
import ../balance { Card }
import ../lane { Lane }
import ../test_helpers/keystrokes { left, right }
import ../test_helpers/player { Player, sit_down_to }
import ../test_helpers/rigged { heavy_lane, tree_of }

test "the screen is the same however the cards that remain are ordered" (deck: [Card; 16]) {
  (keys, drawn) = each(("", 0), ("r", 1), ("r ", 1), ("r r", 2), ("r d", 1))
  var reordered = deck
  reordered[drawn..].reverse()
  var a = sit_down_to([heavy_lane(deck)]), b = sit_down_to([heavy_lane(reordered)])
  expect a.press(keys) == b.press(keys)
}

// Sits down to two lanes, whose decks begin with `known` and are otherwise shuffled by the seed.
fn sit_down_knowing(seed: u64, known: [Card], unknown: [Card]) -> Player {
  var rng = random.new(seed)
  trees = List.filled(10, tree_of(red: 1))
  first = Lane.new("First Lane", trees, known + shuffled(edit rng, unknown))
  second = Lane.new("Second Lane", trees, shuffled(edit rng, known + unknown))
  sit_down_to([first, second], seed)
}

fn shuffled(edit rng: Rng, cards: [Card]) -> List<Card> {
  var deck = copy cards
  rng.shuffle(edit deck)
  deck
}

// The proof in screen.stet is about one picture. This also covers what keys and timers do to it.
test "two shuffles look alike, in color and in motion, until a different card is drawn" (
  seed: u32,
) {
  var rng = random.new(seed)
  deck = shuffled(edit rng, [-5, -3, -2, -1, -1, -1, 0, 0, 0, 0, 1, 1, 1, 2, 3, 5])
  (known, unknown) = (deck[..seed % 11], deck[seed % 11..])
  var a = sit_down_knowing(rng.next(), known, unknown)
  var b = sit_down_knowing(rng.next(), known, unknown)

  // Rides on until the known cards run out, and then watches the rival up to the next lane.
  var script: List<Text> = ["", "?", "?"]
  for tree in 0..known.size {
    script.append(["r", if tree % 2 == 0 { left } else { right }, " "])
  }

  script.append(["d", " "] + List.filled(22, "") + [" "])
  for keys in script {
    (on_a, on_b) = (a.look(keys, after: 1s).runs(), b.look(keys, after: 1s).runs())
    (in_a, in_b) = (a.state.game, b.state.game)
    if in_a.you.ride.drawn != in_b.you.ride.drawn { return }
    if in_a.rival.ride.drawn != in_b.rival.ride.drawn { return }
    expect on_a == on_b and a.session.active_events() == b.session.active_events()
  }
}
