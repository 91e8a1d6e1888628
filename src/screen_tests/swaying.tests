// How the bicycle moves, and how it looks once it has come to rest.
import ../sway
import ../test_helpers/keystrokes { past_the_cart, to_left, to_right }
import ../test_helpers/player { expect_shown, sit_down }

test "the bicycle sways to its new lean, and then nothing is left running" {
  var player = sit_down(1)
  before = player.press("r ")
  for _ in 0..30 { player.wait(sway.tick) }
  expect player.press("") != before and player.state.sway.tilt < 0.0
  expect player.session.next_timeout() is none
}

test "at a steep lean, the whole cart and both baskets show" {
  (seed, keys, shown) = each(
    (u64(3), to_left(2) + to_left(1), ["Lean ←7", "╰─5─╯", "╰─0─╯"]),
    (u64(7), "{past_the_cart}{to_right(3)}{to_right(1)}", ["Lean 8→", "╰─2─╯", "╰─3─╯"]),
  )

  var player = sit_down(seed)
  player.press(keys)
  expect_shown(player.settle(), ["╓────╖", "║cart║", "╚O══O╝", shown[0], shown[1], shown[2]])
}
