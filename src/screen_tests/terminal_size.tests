// Terminals that are smaller or larger than the picture.
import extra/tui
import ../test_helpers/keystrokes { to_the_cart }
import ../test_helpers/player { sit_down }

test "on a small terminal the game waits, and q still quits" {
  var player = sit_down(1)
  player.session.resize(each((79, 24), (80, 23)))
  expect player.press("r").contains("at least 80 by 24") and player.state.ride().drawn.is_empty()
  player.press("q")
  expect player.session.has_quit()
}

test "a screen of any size can be drawn" (columns: u8, rows: u8) {
  var player = sit_down(1)
  player.session.resize((Int(columns), Int(rows)))
  expect player.press("r").contains("Pick a bough") == (columns >= 80 and rows >= 24)
}

test "on a larger terminal the same picture is in the middle, with nothing around it" {
  var player = sit_down(7), expected = tui.Frame.new((101, 31))
  player.press(to_the_cart)
  player.settle()
  expected.put_frame(10, 3, player.look())
  player.session.resize((101, 31))
  expect player.look().runs() == expected.runs()
}
