// A Session runs the view with no terminal.
import random { Rng }
import ./ride { Pick }
import ./test_helpers/keystrokes {
  down, fumbled_keys, left, one_of, past_the_cart, quick_game, quick_lane, right, to_left, to_right,
  to_the_cart, up,
}
import ./test_helpers/onlooker { Onlooker, number_after, part }
import ./test_helpers/player { Player, beat, bottom_line, expect_shown, sit_down }

// In the game with seed 1, the first cards are 0, 3 and 1, and the first tree has three apples at
// 3, two at -2 and one at -1.
test "each bough and basket shows its own chance of falling" {
  var player = sit_down(1)
  screen = player.press("r")
  expect screen.contains("1 ●●●    3→      0 in 15     8 in 15")
  expect screen.contains("2 ●●    ←2     [ 5 in 15 ]   0 in 15")
  expect screen.contains("3 ●     ←1       2 in 15     0 in 15")
}

test "the arrows and digits move the cursor, which stops at the edges" {
  var player = sit_down(1)
  player.press("r{up}{up}{right}{right}")
  expect player.state.cursor == Pick { bough: 0, basket: :right }
  player.press("{down}{down}{down}{left}")
  expect player.state.cursor == Pick { bough: 2, basket: :left }
  expect player.press("1").contains("With this pick: 3 points")
}

test "space or Enter picks, and a second press doesn't ride on" {
  var player = sit_down(1)
  confirm = each(" ", "\r")
  expect player.press("r1{confirm}{confirm}").contains("Ride on with 3 points at stake")
  expect player.press("d").contains("Stored: you 3, rival 0")
}

test "a rider has to pick before riding on or dismounting" {
  var player = sit_down(1)
  expect player.press("drrd").contains("Tree 1/10") and player.state.ride().stage is :picking
}

test "a fall is explained by its sum" {
  var player = sit_down(1)
  screen = player.press("r r1 r")
  expect screen.contains("Lean ←4 + pull ←5 + card 1→ = ←8, past 5. You fall and spill 5 points!")
  expect screen.contains("Stored: you 0") and screen.contains("Spilled: 5 points")
}

test "the cards that would throw the rider are marked, and follow the cursor" {
  var player = sit_down(1)
  expect player.press("r").lines()[17..21].map(line => line.trim_end()) == [
    " Road cards remaining: 15                 Chance of falling: 5 in 15 (≈33%)",
    "┏━━┓ ┏━━┓ ┏━━┓ ┏━━┓ ┏━━┓ ╭──╮ ╭──╮ ╭──╮      ╭──╮ ╭──╮ ╭──╮ ╭──╮ ╭──╮ ╭──╮ ╭──╮",
    "┃←5┃ ┃←4┃ ┃←3┃ ┃←2┃ ┃←2┃ │←1│ │←1│ │ 0│   0  │1→│ │1→│ │2→│ │2→│ │3→│ │4→│ │5→│",
    "FALL FALL FALL FALL FALL ╰──╯ ╰──╯ ╰──╯      ╰──╯ ╰──╯ ╰──╯ ╰──╯ ╰──╯ ╰──╯ ╰──╯",
  ]
  screen = player.press(right)
  expect screen.contains("Chance of falling: 0 in 15 (0%)") and not screen.contains("FALL")
}

// Works the chance out as a player would, from nothing but the screen.
fn expect_honest_chance(screen: Str) {
  drift = number_after(screen, "Lean ") + number_after(screen, "Basket pull ")
  faces = screen.lines()[19].replace("┃", "│").split_text("│").list()
  var cards = List<Int>()
  for at in 1..faces.size by 2 { cards.push(number_after(":{faces[at]}", ":")) }
  falls = cards.count(card => drift + card > 5 or drift + card < -5)
  expect screen.contains("Chance of falling: {falls} in {cards.size} (")
  expect screen.count("FALL") == falls
}

test "the chance on the screen follows from the cards, lean and pull on the screen" (
  seed: u64,
  picks: [Pick; 9],
) {
  var player = sit_down(seed)
  expect_honest_chance(player.press(""))
  for pick in picks {
    if player.press("r").contains("You fall") { return }
    basket_key = if pick.basket is :left { left } else { right }
    expect_honest_chance(player.press("{pick.bough + 1}{basket_key}"))
    expect_honest_chance(player.press(" "))
  }
}

// Moves the cursor at random until it's on a safe pick, or patience runs out, and returns the
// screen. Picks that are wholly random seldom get far down a lane.
fn Player.browse(edit self, edit rng: Rng) -> Text {
  var screen = ""
  for _ in 0..rng.between(1, 8) {
    screen = @press("{rng.between(1, 3)}{if rng.chance(0.5) { left } else { right }}")
    if screen.count("FALL") <= 1 { break }
  }

  screen
}

fn Player.ride_lane(edit self, edit rng: Rng) -> Onlooker {
  var onlooker = Onlooker.new(@press(""))
  loop {
    onlooker.see_wobble(@press("r"))
    if onlooker.has_fallen { return onlooker }
    before = @browse(edit rng)
    onlooker.see_pick(before, @press(" "))
    if onlooker.may_tip() and rng.chance(0.6) { onlooker.see_tip(@press(""), @press("t"), "you ") }
    if not onlooker.has_next_card() or rng.chance(0.1) { break }
  }

  @press("d")
  onlooker
}

// How the scoreboard has to put a ride.
fn score_of(ride: Onlooker) -> Text {
  "{ride.points()}{if ride.has_fallen { " fell" } else { "" }} ♣{ride.drawn.size}"
}

const lane_names: List<Text> = [
  "Pippin Walk", "Ditchside", "Russet Row", "Windmill Bank", "Cider Cobbles",
]

test "an onlooker agrees with every chance, card and store of a whole game" (seed: u64) {
  set_time_limit(120s)
  var player = sit_down(seed), rng = random.stream(seed, 1), yours = 0, rivals = 0
  for lane, name in lane_names {
    expect part(player.press(""), 0, 0, 30) == "Lane {lane + 1} of 5: {name}"
    you = player.ride_lane(edit rng)
    yours += you.points()
    expect player.press("").contains("Stored: you {yours}, rival {rivals}")

    rival = player.watch_rival()
    rivals += rival.points()
    screen = player.press("")
    expect screen.contains("Stored: you {yours}, rival {rivals}")
    expect part(screen, 5 + lane, 55, 67) == score_of(you)
    expect part(screen, 5 + lane, 67, 80) == score_of(rival)
    expect part(screen, 11, 55, 66) == "{yours}" and part(screen, 11, 67, 80) == "{rivals}"

    // They met the same cards and trees, for as far as both got.
    expect you.drawn.first_items(rival.drawn.size) == rival.drawn.first_items(you.drawn.size)
    expect you.trees.first_items(rival.trees.size) == rival.trees.first_items(you.trees.size)
    player.leave_scoreboard()
  }
}

test "the rival waits for space, and then rides at a pace that can be followed" {
  var player = sit_down(1)
  player.press("r1 d")
  expect player.wait(1m).contains("You step down") and player.state.game.rival.ride.drawn.is_empty()
  expect player.press(" ").contains("The rival sets off")

  // The cursor shows the pick that it goes on to make.
  expect player.next_beat().contains("The rival reaches up")
  shown = player.state.next_balance()
  expect player.next_beat().contains("The rival has") and player.state.ride().balance == shown
}

test "watching the rival and skipping its ride end the same way, whatever keys are tried" {
  var watcher = sit_down(1), skipper = sit_down(1)
  watcher.press("r1 d ")
  for _ in 0..30 {
    watcher.session.advance(beat)
    watcher.press("3rtdn{right}")
  }

  expect skipper.press("r1 d  ").contains("next lane") and skipper.state.game == watcher.state.game
}

test "five lanes end in a verdict, and n starts a game on other lanes" {
  var player = sit_down(1)
  screen = player.press("r3 d   ".repeat(5))
  rivals = player.state.game.rivals_store()
  expect screen.contains("The rival wins, {rivals} to 5") and screen.contains("Seed 1")
  expect screen.contains("Cider Cobbles   1 ♣1")
  expect player.press("n").contains("Stored: you 0, rival 0") and player.state == App.new(2)
}

test "no key but u takes anything out of the store, until a new game" (
  seed: u64,
  choices: [u8; 150],
) {
  var player = sit_down(seed)
  player.press("")
  for choice in choices {
    before = player.state
    events = player.session.active_events().filter(event => event is not :key(:char('q' | 'Q'), _))
    sent = events[choice % events.size]
    player.session.send_event(sent)
    player.press("")
    expect player.state.seed != before.seed
      or (sent is :key(:char('u' | 'U'), _) and player.state.game.past == before.game.past)
      or player.state.game.your_store() >= before.game.your_store()
  }
}

// The keys that can change the game, each with the hint that offers it.
const keys_and_hints: List<(Text, Text)> = [
  ("r", "r ride on"),
  ("t", "t tip"),
  ("d", "d dismount"),
  ("u", "u take back"),
  ("n", "n new game"),
  (" ", "space "),
  ("\r", "space "),
]

test "all through a game, a key changes it just if the bottom line offers that key" (seed: u64) {
  set_time_limit(120s)
  var player = sit_down(seed), rng = random.stream(seed, 1)
  var screen = player.press("")
  while player.state.seed == seed {
    before = player.state
    (key, hint) = rng.choice(keys_and_hints) else panic("there are keys")
    is_offered = bottom_line(screen).contains(hint)
    screen = player.press(key)
    expect (player.state != before) == is_offered
    expect player.state.seed == seed or before.game.results().size == 5
  }
}

test "the bicycle sways to its new lean, and then nothing is left running" {
  var player = sit_down(1)
  before = player.press("r ")
  for _ in 0..30 { player.wait(sway.tick) }

  expect player.press("") != before and player.state.sway.tilt < 0.0
  expect player.session.next_timeout() is none
}

test "the rules can be read in the middle of a turn, and the game waits" {
  var player = sit_down(1)
  before = player.press("r")
  expect player.press("?1rd").contains("Past 5 either way, you fall.")
  expect player.press(each(" ", "\r", "?", "\x1b")) == before
}

test "on a small terminal the game waits, and q still quits" {
  var player = sit_down(1)
  player.session.resize(each((79, 24), (80, 23)))
  expect player.press("r").contains("at least 80 by 24") and player.state.ride().drawn.is_empty()
  player.press("q")
  expect player.session.has_quit()
}

test "the rival waits too, behind the rules or on a small terminal, and then rides on" {
  var player = sit_down(1)
  player.press("r1 d ")
  (key, size) = each(("?", (80, 24)), ("", (79, 24)))
  player.session.resize(size)
  player.press(key)
  for _ in 0..3 { player.next_beat() }

  player.session.resize((80, 24))
  expect player.press(key).contains("The rival sets off")
  expect player.next_beat().contains("The rival reaches up")
}

test "a screen of any size can be drawn" (columns: u8, rows: u8) {
  var player = sit_down(1)
  player.session.resize((Int(columns), Int(rows)))
  expect player.press("r").contains("Pick a bough") == (columns >= 80 and rows >= 24)
}

test "on seed 7 the rival is seen to tip in three lanes, and wins 39 to 10" {
  var player = sit_down(7), tips = List<Text>(), endings = List<Text>()
  for lane in 1..=5 {
    player.press("{to_left(2)}d ")
    while player.state.is_rival_riding() {
      screen = player.next_beat()
      if screen.contains("The rival tips") {
        tips.push("Lane {lane}, {part(screen, 0, 41, 51)}: {number_after(screen, "stores ")}")
      }
    }

    endings.push(player.press(""))
    player.leave_scoreboard()
  }

  expect tips == ["Lane 3, Tree 2/10: 6", "Lane 4, Tree 2/10: 4", "Lane 5, Tree 2/10: 3"]
  expect endings[3].contains("falls and spills 6 points") and endings[4].contains("wins, 39 to 10")
  expect List.filled_by(5, lane => part(endings[4], 5 + lane, 67, 80))
    == ["0 fell ♣2", "0 fell ♣2", "20 ♣5", "4 fell ♣4", "15 ♣5"]
}

test "the rules explain carts, and their longest lines fit" {
  var player = sit_down(7)
  expect_shown(player.press("?"), [
    "Carts stand at trees 2, 5 and 8.",
    "press t to tip",
    "not your lean.",
    "until it's tipped.",
  ])
}

test "the rules explain taking back" {
  var player = sit_down(7)
  expect part(player.press("?"), 19, 0, 80)
    == "Take back a pick, tip or dismount with u, until a new card or seed is shown."
}

test "at a steep lean, the whole cart and both baskets show" {
  (seed, keys, shown) = each(
    (u64(3), to_left(2) + to_left(1), ["Lean ←7", "╰─5─╯", "╰─0─╯"]),
    (u64(7), "{past_the_cart}{to_right(3)}{to_right(1)}", ["Lean 8→", "╰─2─╯", "╰─3─╯"]),
  )

  var player = sit_down(seed)
  player.press(keys)
  while player.session.next_timeout() is some(wait) { player.wait(wait) }

  expect_shown(player.press(""), ["╓────╖", "║cart║", "╚O══O╝", shown[0], shown[1], shown[2]])
}
