// Arrows and function keys that arrive in parts. A Session takes the end of each `press` as a pause
// that's long enough to split a key. main.tests splits them by the clock.
import random { Rng }
import ../ride { Pick }
import ../test_helpers/keystrokes { one_of, quick_game, right, to_the_cart }
import ../test_helpers/player { sit_down }

test "the digit in a split key doesn't move the cursor, and one that only follows Esc does" {
  var player = sit_down(7)
  player.press("r\x1b")
  player.press("[3~")
  expect player.state.cursor == Pick { bough: 1, basket: :left }
  player.press(right)
  expect player.state.cursor == Pick { bough: 1, basket: :right }

  player.press("?\x1b")
  player.session.advance(1s)
  expect player.press("3").contains("Pick a bough")
  expect player.state.cursor == Pick { bough: 2, basket: :right }
}

test "typing that looks like a split key is ignored up to its last key, whatever that is" {
  var player = sit_down(7)
  picking = player.press("r\x1b")
  player.press(each("[", "O", "o", "[12;[3"))
  expect player.press(each(" ", "\r", "q", "?", right)) == picking
  expect player.press(" ").contains("Carrying: 2 points")
}

test "an Esc that ends one split key may begin another" {
  var player = sit_down(7)
  at_cart = player.press(to_the_cart)
  for piece in ["\x1b", "[", "\x1b", "[", "D"] { expect player.press(piece) == at_cart }
}

test "a whole key acts after Esc, and what's typed after that counts" {
  var player = sit_down(7)
  player.press("r\x1b")
  player.press("{right}o1")
  expect player.state.cursor == Pick { bough: 0, basket: :right }
}

// Returns an arrow or a function key in the style of xterm, rxvt or the Linux console, perhaps with
// Shift, Ctrl or Alt. The keypad's 9 is here too, since it ends in y.
fn any_special_key(edit rng: Rng) -> Text {
  start = one_of(edit rng, ["\x1b", "\x1b", "\x1b\x1b"])
  middle =
    one_of(edit rng, ["[", "O", "o", "[[", "[3", "[13", "[1;2", "[1;5", "O2", "O1;3", "[23;2"])
  start + middle + one_of(edit rng, ["D", "Q", "R", "d", "y", "A", "C", "~"])
}

test "an arrow or a function key never moves or quits, on any screen, wherever it's split" (
  seed: u64,
) {
  var rng = random.new(seed), player = sit_down(7)
  player.press(one_of(edit rng, ["", "?", "r", to_the_cart, to_the_cart + "q", "r d ", quick_game]))
  if rng.chance(0.1) { player.session.resize((79, 24)) }

  game = player.state.game
  for _ in 0..3 {
    var piece = ""
    for char in any_special_key(edit rng).chars {
      if rng.chance(0.5) { player.press(replace(edit piece, "")) }
      piece.push_char(char)
    }

    player.press(piece)
    expect player.state.game == game and not player.session.has_quit()
  }

  // Once the key has ended, typing counts again.
  player.session.resize((80, 24))
  screen = player.press("")
  expect player.press("?") != screen
}
