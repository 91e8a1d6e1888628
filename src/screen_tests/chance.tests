// The chance of falling, the marked cards and the sum behind a wobble.
import ../ride { Pick }
import ../test_helpers/keystrokes { left, right }
import ../test_helpers/onlooker { number_after }
import ../test_helpers/player { sit_down, sit_down_to }
import ../test_helpers/rigged { heavy_lane }

// In the game with seed 1, the first cards are 0, 3 and 1, and the first tree has three apples at
// 3, two at -2 and one at -1.
test "each bough and basket shows its own chance of falling" {
  var player = sit_down(1)
  screen = player.press("r")
  expect screen.contains("1 ●●●    3→      0 in 15     8 in 15")
  expect screen.contains("2 ●●    ←2     [ 5 in 15 ]   0 in 15")
  expect screen.contains("3 ●     ←1       2 in 15     0 in 15")
}

test "the cards that would throw the rider are marked, and follow the cursor" {
  var player = sit_down(1)
  expect player.press("r").lines()[17..21].map(line => line.trim_end()) == [
    " Road cards remaining: 15                 Chance of falling: 5 in 15 (≈33%)",
    "┏━━┓ ┏━━┓ ┏━━┓ ┏━━┓ ┏━━┓ ╭──╮ ╭──╮ ╭──╮      ╭──╮ ╭──╮ ╭──╮ ╭──╮ ╭──╮ ╭──╮ ╭──╮",
    "┃←5┃ ┃←4┃ ┃←3┃ ┃←2┃ ┃←2┃ │←1│ │←1│ │ 0│   0  │1→│ │1→│ │2→│ │2→│ │3→│ │4→│ │5→│",
    "FALL FALL FALL FALL FALL ╰──╯ ╰──╯ ╰──╯      ╰──╯ ╰──╯ ╰──╯ ╰──╯ ╰──╯ ╰──╯ ╰──╯",
  ]
  screen = player.press(right)
  expect screen.contains("Chance of falling: 0 in 15 (0%)") and not screen.contains("FALL")
}

test "a fall is explained by its sum" {
  var player = sit_down(1)
  screen = player.press("r r1 r")
  expect screen.contains("Lean ←4 + pull ←5 + card 1→ = ←8, past 5. You fall and spill 5 points!")
  expect screen.contains("Stored: you 0") and screen.contains("Spilled: 5 points")
}

test "the longest warning fits on the screen" {
  var player = sit_down_to([heavy_lane([-1; 16])])
  expect player.press("r ").contains("Ride on   15 in 15 to spill the baskets")
}

test "the heaviest load can be carried to the last tree, where no chance is shown" {
  var player = sit_down_to([heavy_lane([0, 5, 0, 5, 0, 5, 0, 5, 0, 5])])
  screen = player.press("r{left} r{right} ".repeat(4) + "r{left} r{right}")
  expect screen.contains("Tree 10/10") and screen.contains("With this pick: 50 points")
  expect not screen.contains("Chance") and not screen.contains("FALL")
  expect player.press(" r").contains("The end of the lane!")
  expect player.press("d").contains("Stored: you 50")
}

// Works the chance out as a player would, from nothing but the screen.
fn expect_honest_chance(screen: Str) {
  drift = number_after(screen, "Lean ") + number_after(screen, "Basket pull ")
  faces = screen.lines()[19].replace("┃", "│").split_text("│").list()
  var cards = List<Int>()
  for at in 1..faces.size by 2 { cards.push(number_after(":{faces[at]}", ":")) }
  falls = cards.count(card => drift + card > 5 or drift + card < -5)
  expect screen.contains("Chance of falling: {falls} in {cards.size} (")
  expect screen.count("FALL") == falls
}

test "the chance on the screen follows from the cards, lean and pull on the screen" (
  seed: u64,
  picks: [Pick; 9],
) {
  var player = sit_down(seed)
  expect_honest_chance(player.press(""))
  for pick in picks {
    if player.press("r").contains("You fall") { return }
    basket_key = if pick.basket is :left { left } else { right }
    expect_honest_chance(player.press("{pick.bough + 1}{basket_key}"))
    expect_honest_chance(player.press(" "))
  }
}
