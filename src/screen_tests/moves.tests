// The keys that pick, ride on and dismount, and when each of them acts.
import random
import ../ride { Pick }
import ../test_helpers/keystrokes { down, left, right, to_right, up }
import ../test_helpers/onlooker { part }
import ../test_helpers/player { bottom_line, sit_down }

test "the arrows and digits move the cursor, which stops at the edges" {
  var player = sit_down(1)
  player.press("r{up}{up}{right}{right}")
  expect player.state.cursor == Pick { bough: 0, basket: :right }
  player.press("{down}{down}{down}{left}")
  expect player.state.cursor == Pick { bough: 2, basket: :left }
  expect player.press("1").contains("With this pick: 3 points")
}

test "space or Enter picks, and a second press doesn't ride on" {
  var player = sit_down(1)
  confirm = each(" ", "\r")
  expect player.press("r1{confirm}{confirm}").contains("Ride on with 3 points at stake")
  expect player.press("d").contains("Stored: you 3, rival 0")
}

test "a rider has to pick before riding on or dismounting" {
  var player = sit_down(1)
  expect player.press("drrd").contains("Tree 1/10") and player.state.ride().stage is :picking
}

// The keys that can change the game, each with the hint that offers it.
const keys_and_hints: List<(Text, Text)> = [
  ("r", "r ride on"),
  ("t", "t tip"),
  ("d", "d dismount"),
  ("u", "u take back"),
  ("n", "n new game"),
  (" ", "space "),
  ("\r", "space "),
]

test "all through a game, a key changes it just if the bottom line offers that key" (seed: u64) {
  set_time_limit(120s)
  var player = sit_down(seed), rng = random.stream(seed, 1)
  var screen = player.press("")
  while player.state.seed == seed {
    before = player.state
    (key, hint) = rng.choice(keys_and_hints) else panic("there are keys")
    is_offered = bottom_line(screen).contains(hint)
    screen = player.press(key)
    expect (player.state != before) == is_offered
    expect player.state.seed == seed or before.game.results().size == 5
  }
}

test "no key but u takes anything out of the store, until a new game" (
  seed: u64,
  choices: [u8; 150],
) {
  var player = sit_down(seed)
  player.press("")
  for choice in choices {
    before = player.state
    events = player.session.active_events().filter(event => event is not :key(:char('q' | 'Q'), _))
    sent = events[choice % events.size]
    player.session.send_event(sent)
    player.press("")
    expect player.state.seed != before.seed
      or (sent is :key(:char('u' | 'U'), _) and player.state.game.past == before.game.past)
      or player.state.game.your_store() >= before.game.your_store()
  }
}

test "the cursor stays where it was from tree to tree, and starts each lane on 2 left" {
  var player = sit_down(7)
  expect part(player.press("{to_right(3)}r"), 6, 67, 80).starts_with("[")
  screen = player.press(" d   r")
  expect screen.contains("Lane 2 of 5") and part(screen, 5, 55, 66).starts_with("[")
}
