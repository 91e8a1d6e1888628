// What `u` takes back, when it's too late, and what the bottom line says of it.
import random
import ../app { App }
import ../balance { Card }
import ../ride { Pick }
import ../sway
import ../test_helpers/keystrokes {
  fumbled_keys, left, one_of, past_the_cart, quick_lane, right, to_left, to_right, to_the_cart,
}
import ../test_helpers/onlooker { number_after, part }
import ../test_helpers/player { Player, beat, bottom_line, expect_shown, sit_down, sit_down_to }
import ../test_helpers/rigged { lane_of, tree_of }

fn offers_take_back(screen: Str) -> Bool { bottom_line(screen).contains("u take back") }

fn Player.expect_no_take_back(edit self) {
  (screen, before) = (@press(""), @state)
  expect not offers_take_back(screen)
  expect @press("uU") == screen and @state == before
}

test "a pick is taken back to the table, with the cursor on it, and its card isn't" {
  var player = sit_down(7)
  player.expect_no_take_back()
  picking = player.press("r1{left}")
  player.expect_no_take_back()
  expect_shown(player.press(" "), [
    "Carrying: 3 points", "Lean 2→", "Basket pull ←3", "u take back",
  ])

  expect player.press("U") == picking and player.state.cursor == Pick { bough: 0, basket: :left }
  expect_shown(picking, ["Tree 1/10", "Pick a bough", "Road cards remaining: 15"])
  player.expect_no_take_back()
  expect_shown(player.press("3{right} "), ["Carrying: 1 point", "Lean 0", "Basket pull 1→"])
}

test "u takes back the dismount, then the tip, then the pick" {
  var player = sit_down(7)
  expect player.press("{to_right(3)}{to_left(2)}td").contains("Stored: you 3,")
  expect_shown(player.press("u"), [
    "Stored: you 2,",
    "Carrying: 1 point",
    "Chance of falling: 0 in 14",
  ])
  player.expect_no_tip()
  expect_shown(player.press("u"), [
    "Stored: you 0,", "Carrying: 3 points", "Ride on   2 in 14", "t tip",
  ])
  expect_shown(player.press("u"), ["Tree 2/10", "A tip would store 2 and leave 0 in 14"])
  expect player.state.cursor == Pick { bough: 1, basket: :left }
  player.expect_no_take_back()
}

test "tipping and taking back over and over stores nothing twice" {
  var player = sit_down(7)
  expect player.press("{to_the_cart}tutut").contains("Stored: you 2,")
  expect_shown(player.press("ur"), ["card 1→ = 4→. Pick a bough", "Stored: you 0,"])
  player.expect_no_take_back()
}

test "u stops the rival, puts the cursor back, and has the rival start again at its usual pace" {
  var player = sit_down(7)
  saddle = player.press(to_left(3))
  before = player.state
  player.press("d ")
  expect offers_take_back(player.next_beat()) and player.state.cursor != before.cursor
  player.session.advance(beat / 2)
  expect player.press("u") == saddle and player.state == before

  player.press("d ")
  expect player.wait(beat / 2).contains("The rival sets off")
}

test "u on the scoreboard wipes the lane's row, and does nothing in the next lane" {
  var player = sit_down(7)
  player.press("{past_the_cart}d")
  player.watch_rival()
  expect part(player.press(""), 5, 55, 67) == "5 ♣3"
  expect_shown(player.press("u"), [
    "Tree 3/10", "Stored: you 2,", "Carrying: 3 points", "Ride on   1 in 13",
  ])
  expect player.press("u").contains("Pick a bough")
  expect player.state.cursor == Pick { bough: 1, basket: :left }

  player.press("1{right} d")
  player.watch_rival()
  screen = player.press("")
  expect part(screen, 5, 55, 67) == "6 ♣3" and part(screen, 5, 67, 80) == "0 fell ♣2"
  expect part(screen, 6, 55, 80) == ""
  expect_shown(player.leave_scoreboard(), ["Lane 2 of 5", "Stored: you 6,"])
  player.expect_no_take_back()
}

test "u wipes what the rival stored in this lane, and it stores the same again" {
  var player = sit_down(7)
  expect player.press(quick_lane.repeat(3)).contains("Stored: you 6, rival 20")
  scores = player.press("{to_left(2)}{to_right(1)}t{to_right(2)}{to_left(2)}{to_left(1)}d  ")
  expect scores.contains("Stored: you 21, rival 24")
  expect_shown(player.press("u"), [
    "Stored: you 10, rival 20",
    "Carrying: 11 points",
    "Ride on   11 in 11",
    "Tip       store 9 points, then 3 in 11",
  ])
  expect player.press("d  ") == scores
}

// The sway is only for show, and goes by the time that has passed.
fn without_sway(take state: App) -> App {
  state.sway = sway.Sway {}
  state
}

// When u acts is worked out from the screen, and the keys since the move are then struck out.
test "a game full of slips ends just as one in which only the kept keys are typed" (seed: u64) {
  set_time_limit(120s)
  var player = sit_down(seed), rng = random.stream(seed, 1), screen = player.press("")
  var kept = List<Text>(), before_moves = List<(App, Size)>(), unseen_cards = 16
  while not screen.contains("n new game") or rng.chance(0.8) {
    key = one_of(edit rng, fumbled_keys)
    hints = bottom_line(screen)
    is_move = (key == " " and hints.contains("space pick"))
      or (key == "t" and hints.contains("t tip"))
      or (key == "d" and hints.contains("d dismount"))
    is_leaving =
      (key == "r" and hints.contains("r ride on")) or (key == " " and hints.contains("next lane"))
    may_take_back =
      not before_moves.is_empty() and number_after(screen, "remaining: ") >= unseen_cards
    expect offers_take_back(screen) == may_take_back and hints.ends_with("q quit")

    if is_move { before_moves.push((player.state, kept.size)) }
    screen = player.press_or_wait(key)
    if is_leaving {
      (before_moves, unseen_cards) = ([], number_after(screen, "remaining: "))
    }

    if key != "u" {
      kept.push(key)
    } else if may_take_back {
      (before, key_count) = before_moves.pop() else panic("there's a move to take back")
      kept.truncate(key_count)
      expect without_sway(player.state) == without_sway(before)
    }
  }

  var careful = sit_down(seed)
  for key in kept { careful.press_or_wait(key) }
  expect without_sway(player.state) == without_sway(careful.state)
}

test "u waits behind the rules and on a small terminal" {
  var player = sit_down(7)
  before = player.press(to_left(2))
  (keys, size) = each(("?uU?", (80, 24)), ("uU", (79, 24)), ("uU", (80, 23)))
  player.session.resize(size)
  player.press(keys)
  player.session.resize((80, 24))
  expect player.press("") == before
}

test "a fall can't be taken back, then or on the scoreboard" {
  var player = sit_down(7)
  expect_shown(player.press("{to_the_cart}tr"), ["You fall", "Tree 3/10", "Stored: you 2,"])
  player.expect_no_take_back()
  expect player.press("  ").contains("next lane")
  player.expect_no_take_back()
}

test "after a fall, the bottom line doesn't mention u" {
  var player = sit_down(7)
  screen = player.press("{to_the_cart}tr")
  expect_shown(screen, ["You fall", "Tree 3/10"])
  expect bottom_line(screen) == "space watch the rival   ? rules   q quit"
  expect bottom_line(player.press("  ")) == "space next lane   ? rules   q quit"
}

test "u stops working when the rival shows the player's next card, watched or skipped" {
  var player = sit_down(7)
  player.press("{to_left(2)}d ")
  for _ in 0..2 { expect offers_take_back(player.next_beat()) }
  screen = if each(true, false) { player.next_beat() } else { player.press(" ") }
  expect screen.contains("Tree 2/10")
  player.expect_no_take_back()
}

test "once the rival has shown the next card, the bottom line says that it's too late for u" {
  var player = sit_down(7)
  player.press("{to_left(2)}d ")
  for _ in 0..2 {
    expect_shown(player.next_beat(), ["Tree 1/10", "u take back"])
  }

  expect_shown(player.next_beat(), ["Tree 2/10", "The rival falls"])
  expect bottom_line(player.wait(2s))
    == "space next lane   too late for u: next card shown   ? rules   q quit"
  player.expect_no_take_back()
  expect bottom_line(player.press(" ")) == "r ride on   ? rules   q quit"
}

test "u works on the last screen, unless a seed that's new to the player gives their next card" {
  (trees, is_seed_given, does_work) = each((2, false, false), (2, true, true), (1, false, true))
  short_lane = lane_of(List.filled(trees, tree_of(red: 6)), [0, 0])
  var player = sit_down_to([short_lane], is_seed_given: is_seed_given)
  in_the_saddle = player.press("r ")
  last = player.press("d  ")
  expect last.contains("Seed 0") and last.count("6 ♣1") == 2
  expect last.contains("n new game   u take back   ? rules   q quit") == does_work
  expect player.press("u") == if does_work { in_the_saddle } else { last }
}

type FewTrees = Int where 1 <= it <= 3

// A game of one short lane often ends in each of the ways that matter here.
test "after any ride, the bottom line offers u, or says why it's too late, unless it was a fall" (
  deck: [Card; 3],
  trees: FewTrees,
  wanted: FewTrees,
  is_seed_given: Bool,
) {
  short_lane = lane_of(List.filled(trees, tree_of(red: 2)), deck)
  var player = sit_down_to([short_lane], is_seed_given: is_seed_given)
  var screen = player.press("r")
  for _ in 1..min(wanted, trees) {
    if not screen.contains("You fall") { screen = player.press(" r") }
  }

  has_fallen = screen.contains("You fall")
  if not has_fallen { screen = player.press(" d") }
  your_cards = number_after(screen, "remaining: ")

  // This watches the rival, a move at a time, and stays on the last screen.
  for move in 0..9 {
    about_u = if has_fallen {
      ""
    } else if number_after(screen, "remaining: ") < your_cards {
      "too late for u: next card shown   "
    } else if screen.contains("Seed 0") and not is_seed_given and wanted < trees {
      "too late for u: seed shown   "
    } else {
      "u take back   "
    }

    (_, after_first_hint) = bottom_line(screen).cut_text("   ")
    expect after_first_hint == "{about_u}? rules   q quit"
    var tried = copy player
    expect tried.press("u").contains("d dismount") == about_u.starts_with("u take back")
    screen = player.look(if move == 0 { " " } else { "" }, after: 1s).text()
  }

  expect screen.contains("Seed 0")
}
