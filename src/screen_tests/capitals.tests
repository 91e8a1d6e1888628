// Capital letters do the same as small ones.
import random
import ../test_helpers/keystrokes { left }
import ../test_helpers/player { bottom_line, sit_down }

test "R rides on and D dismounts, but not when they only end another key's escape sequence" {
  var player = sit_down(7)
  screen = player.press("R")
  expect screen.contains("Tree 1/10") and screen.contains("card ←1")
  deciding = player.press("3{left} ")
  expect deciding.contains("Ride on   1 in 15 to spill the baskets")
  expect bottom_line(deciding) == "r ride on   d dismount   u take back   ? rules   q quit"

  // These are ←, F2, F3 and F4 as various terminals send them, some with Shift or Ctrl.
  other_key = each(left, "\x1bOD", "\x1b[1;5D", "\x1bOQ", "\x1bOR", "\x1b[1;2R", "\x1b[[D")
  expect player.press("{other_key}N") == deciding and not player.session.has_quit()
  expect player.press("D").contains("Stored: you 1, rival 0")
}

test "behind the rules or on a small terminal, R doesn't ride on, and Q still quits" {
  var player = sit_down(1)
  (keys, size) = each(("?R", (80, 24)), ("R", (79, 24)))
  player.session.resize(size)
  player.press(keys)
  expect player.state.ride().drawn.is_empty() and not player.session.has_quit()
  player.press("Q")
  expect player.session.has_quit()
}

test "Caps Lock makes no difference to any screen of a whole game" (seed: u64) {
  set_time_limit(120s)
  var small = sit_down(seed), capital = sit_down(seed), rng = random.stream(seed, 1)
  while small.state.seed == seed {
    key = rng.choice("rrttddunn    13?".char_list()) else panic("there are keys")
    size = (if rng.chance(0.1) { 79 } else { 80 }, 24)
    small.session.resize(size)
    capital.session.resize(size)
    expect small.press("{key}") == capital.press("{key.upper_ascii()}")
    expect small.state == capital.state
  }
}
