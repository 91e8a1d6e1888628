// When `q` quits, when it asks first, and what answers the question.
import random { Rng }
import extra/tui
import ../app { App }
import ../test_helpers/keystrokes { fumbled_keys, one_of, quick_game, to_left, to_the_cart }
import ../test_helpers/player { Player, bottom_line, expect_shown, sit_down }

const quit_question = "Quit this game?   y quit   any other key play on"

test "in the middle of a game q asks, and only y then quits" {
  var player = sit_down(7)
  at_cart = player.press(to_the_cart)
  expect_shown(at_cart, ["Tree 2/10", "Road cards remaining: 14", "Ride on   3 in 14"])
  expect bottom_line(player.press("q")) == quit_question and not player.session.has_quit()
  expect player.press("r") == at_cart
  expect player.press("QQy") == at_cart and not player.session.has_quit()
  expect player.press("t").contains("Stored: you 2,")

  screen = player.press("?q")
  expect screen.contains("Past 5 either way") and bottom_line(screen) == quit_question
  player.press("Y")
  expect player.session.has_quit()
}

test "the rival waits for the answer, and the space that puts the question away skips nothing" {
  var player = sit_down(7)
  player.press("{to_left(2)}d q")
  screen = player.wait(5s)
  expect screen.contains("Tree 0/10") and bottom_line(screen) == quit_question
  expect_shown(player.press(" "), ["Tree 0/10", "space skip"])
  expect_shown(player.next_beat(), ["Tree 1/10", "The rival reaches up"])

  expect player.press(" " + " r d  ".repeat(4)).contains("n new game")
  player.press("q")
  expect player.session.has_quit()
}

// Returns what would come of one more event, and leaves this player as they are.
fn Player.after(self, event: tui.Event) -> Player {
  var next = copy self
  next.session.send_event(event)
  next.press("")
  next
}

test "on a small terminal q quits at once in mid-ride, and a hidden question waits" {
  var player = sit_down(7)
  screen = player.press(to_the_cart + each("", "q"))
  player.session.resize((79, 24))
  expect player.after(:key(:char('q'), :plain)).session.has_quit()
  player.press("yr")
  player.session.resize((80, 24))
  expect player.press("") == screen and not player.session.has_quit()
}

// Sits down somewhere in a quick game, which has every kind of screen from the first to the last.
fn sit_down_anywhere(seed: u64, edit rng: Rng) -> Player {
  var player = sit_down(seed)
  player.press(quick_game[..rng.between(0, quick_game.size)])
  player
}

// Takes one step of a game that's played at random, with the rules now and then open.
fn Player.fumble(edit self, edit rng: Rng) {
  @press_or_wait(one_of(edit rng, fumbled_keys + ["?", "n"]))
}

fn any_character(edit rng: Rng) -> tui.Event { :key(:char(Char(u8(rng.between(32, 126)))), :plain) }

test "one key quits just if it's q and there's no game to lose, wherever it's pressed" (seed: u64) {
  var rng = random.stream(seed, 1), player = sit_down_anywhere(seed, edit rng)
  for _ in 0..12 {
    unplayed = App.new(player.state.seed).game
    is_under_way = player.state.game != unplayed and player.state.game.results().size < 5
    listened_for = rng.choice(player.session.active_events()) else panic("there's always Tab")
    for event in [:key(:char('q'), :plain), listened_for, any_character(edit rng)] {
      is_q = event is :key(:char('q' | 'Q'), _)
      expect player.after(event).session.has_quit() == (is_q and not is_under_way)
    }

    player.fumble(edit rng)
  }
}

test "any key but y only puts the question away, wherever it was asked" (seed: u64) {
  var rng = random.stream(seed, 1), player = sit_down_anywhere(seed, edit rng)

  // After Esc come Tab, F1, the keypad's 5, Alt-y and Ctrl-Y.
  keys = fumbled_keys.filter(key => not key.is_empty())
    + ["q", "Q", "n", "?", "\r", "\x1b", "\t", "\x1bOP", "\x1b[E", "\x1by", "\x19"]
  for _ in 0..12 {
    if not player.state.game.is_under_way() { return }
    var asked = copy player
    screen = asked.press("")
    question = asked.press("q")
    expect question.lines()[..23] == screen.lines()[..23] and bottom_line(question) == quit_question
    expect asked.after(:key(:char('y'), :plain)).session.has_quit()

    // All that happens in the meantime is that a scoreboard's first second runs out.
    asked.session.advance(1m)
    newly_offered = if player.state.is_scoreboard_held { "space next lane   " } else { "" }
    answered = asked.press(one_of(edit rng, keys))
    expect answered.lines()[..23] == screen.lines()[..23]
    expect bottom_line(answered) == newly_offered + bottom_line(screen)
    expect asked.state.game == player.state.game and not asked.session.has_quit()
    player.fumble(edit rng)
  }
}

fn pasted(text: Str) -> Text { "\x1b[200~{text}\x1b[201~" }

test "a paste makes no move, and a pasted y only puts the question away" {
  var player = sit_down(7)
  at_cart = player.press(to_the_cart)
  before = player.state
  expect player.press(pasted("tdq")) == at_cart and player.state == before
  expect bottom_line(player.press("q")) == quit_question
  expect player.press(pasted("y")) == at_cart and player.state == before
  expect not player.session.has_quit()
}
