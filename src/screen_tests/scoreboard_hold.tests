// The second after the rival's ride ends by itself, in which space and Enter do nothing.
import random
import ../test_helpers/keystrokes { one_of, past_the_cart, quick_lane, to_left }
import ../test_helpers/onlooker { part }
import ../test_helpers/player { bottom_line, expect_shown, sit_down }

test "a space that's meant to skip, and comes just too late, leaves the scoreboard up" {
  var player = sit_down(7)
  player.press("{past_the_cart}d ")
  for _ in 0..3 { player.next_beat() }
  player.session.advance(100ms)
  screen = player.press(" ")
  expect part(screen, 5, 55, 67) == "5 ♣3" and part(screen, 5, 67, 80) == "0 fell ♣2"
  expect bottom_line(screen) == "u take back   ? rules   q quit"

  expect bottom_line(player.wait(2s)) == "space next lane   u take back   ? rules   q quit"
  expect_shown(player.press("u"), ["Tree 3/10", "Stored: you 2,", "Carrying: 3 points"])
  expect_shown(player.press("d   "), ["Lane 2 of 5", "Stored: you 5,"])
}

test "the scoreboard's first second runs out behind the question" {
  var player = sit_down(7)
  player.press("{to_left(2)}d")
  player.watch_rival()
  player.press("q")
  player.session.advance(1s)
  expect bottom_line(player.press(" ")).starts_with("space next lane")
}

test "u doesn't wait for the scoreboard's second, and a skip after it isn't held up" {
  var player = sit_down(7)
  player.press("{past_the_cart}d")
  player.watch_rival()
  expect_shown(player.press("u"), ["Tree 3/10", "Carrying: 3 points"])
  expect player.press("d   ").contains("Lane 2 of 5")
}

type LateBy = Int where 0 <= it < 1000

test "for just one second after a ride that ends by itself, space and Enter do nothing" (
  seed: u64,
  late_by: LateBy,
) {
  var player = sit_down(seed), rng = random.stream(seed, 1)
  player.press(quick_lane.repeat(rng.below(4)) + "r d ")
  while player.state.is_rival_riding() { player.next_beat() }
  scores = player.state.game

  // A look at the rules or at the question neither ends that second nor makes it longer.
  (away, back) = rng.choice([("", ""), ("?", " "), ("q", " ")]) else panic("there are three")
  player.press(away)
  player.session.advance(Duration.from_ms(late_by))
  player.press(back + one_of(edit rng, [" ", "\r", " \r "]))
  screen = player.wait(Duration.from_ms(999 - late_by))
  expect player.state.game == scores and screen.contains("the tree where the ride ended")
  expect not bottom_line(screen).contains("space")

  expect bottom_line(player.wait(1ms)).starts_with("space next lane")
    and player.state.game == scores
  player.press(one_of(edit rng, [" ", "\r"]))
  expect player.state.game.past.size == scores.past.size + 1
}

test "n doesn't wait after the rival's last ride" {
  var player = sit_down(7)
  player.press(quick_lane.repeat(4) + "{to_left(2)}d")
  player.watch_rival()
  expect_shown(player.look("n", after: 100ms).text(), ["Lane 1 of 5", "Stored: you 0, rival 0"])
}

test "the scoreboard's second runs out on a terminal that's too small, or has no room at all" {
  var player = sit_down(7)
  player.press("{to_left(2)}d")
  player.watch_rival()
  player.session.resize(each((79, 24), (0, 0)))
  player.wait(999ms)
  expect player.state.is_scoreboard_held
  player.wait(1ms)
  expect not player.state.is_scoreboard_held
}
