// Carts, and tipping a basket into one.
import ../test_helpers/keystrokes {
  left, past_the_cart, quick_lane, right, to_left, to_right, to_the_cart,
}
import ../test_helpers/onlooker { part }
import ../test_helpers/player { bottom_line, expect_shown, sit_down, sit_down_to }
import ../test_helpers/rigged { lane_of, tree_of }

fn carts_ahead(screen: Str) -> (Text, Text) { (part(screen, 12, 42, 58), part(screen, 12, 58, 80)) }

test "each tree ahead says whether it has a cart, and on which side" {
  var player = sit_down(7)
  expect carts_ahead(player.press("")) == ("no cart", "cart on left")
  expect carts_ahead(player.press("r")) == ("cart on left", "no cart")
  expect carts_ahead(player.press(" d   ")) == ("no cart", "cart on right")
}

test "a tip is foretold before the pick and after it, and does just what was foretold" {
  var player = sit_down(7)
  expect_shown(player.press("{to_right(3)}r2{left}"), [
    "[ 2 in 14 ]",
    "A tip would store 2 and leave 0 in 14",
  ])
  player.expect_no_tip()

  screen = player.press(" ")
  expect_shown(screen, [
    "Ride on   2 in 14",
    "┃←4┃ ┃←3┃ │←2│",
    "Tip       store 2 points, then 0 in 14",
  ])
  expect bottom_line(screen) == "r ride on   t tip   d dismount   u take back   ? rules   q quit"
  expect player.press(" \r") == screen and player.press("?t?") == screen

  expect_shown(player.press(each("t", "T")), [
    "Stored: you 2,",
    "Carrying: 1 point",
    "Lean ←2",
    "Basket pull 1→",
    "Chance of falling: 0 in 14",
    "You tip the basket and store 2 points.",
  ])
  player.expect_no_tip()
}

test "a ride with two tips and a dismount scores all three" {
  var player = sit_down(7)
  screen = player.press(past_the_cart)
  expect screen.contains("Tree 3/10") and not screen.contains("You tip")
  player.expect_no_tip()
  expect_shown(player.press(to_right(1).repeat(2)), [
    "Ride on   6 in 11",
    "Right 1● 2★",
    "Tip       store 11 points, then 2 in 11",
  ])
  expect_shown(player.press("t"), [
    "store 11 points.", "Stored: you 13,", "Ride on   2 in 11", "Lean 5→", "Basket pull ←2",
  ])
  expect player.press("d").contains("Stored: you 15,")
  expect part(player.press("  "), 5, 55, 67) == "15 ♣5"
}

test "a tip can raise the chance, and the fall spills only what's still in the baskets" {
  var player = sit_down(7)
  expect_shown(player.press(to_the_cart), [
    "Ride on   3 in 14",
    "Tip       store 2 points, then 7 in 14",
  ])
  expect_shown(player.press("tr"), [
    "card 1→",
    "You fall and spill 3 points!",
    "Stored: you 2,",
    "Already stored by tipping: 2 points",
  ])
  expect part(player.press("  "), 5, 55, 67) == "2 fell ♣3"
}

test "there's no tip for an empty basket" {
  var player = sit_down(7)
  expect player.press("{to_right(3)}r3{right}").contains("There'd be nothing to tip on the left")
  player.press(" ")
  player.expect_no_tip()
}

test "a tip doesn't throw a rider who leans past 5" {
  var player = sit_down(7)
  expect_shown(player.press("{to_right(3)}{to_left(1)}"), ["Lean ←6", "Ride on   11 in 14"])
  expect_shown(player.press("t"), ["Stored: you 3,", "Lean ←6", "Ride on   5 in 14"])
}

test "a ride that has ended at a cart can't tip what it spilled or stored" {
  var player = sit_down(7)
  (keys, ending) =
    each(("{to_left(2)}r", "You fall"), ("{to_right(3)}{to_left(2)}d", "You step down"))
  expect_shown(player.press(keys), ["Tree 2/10", "Left 2●", ending])
  player.expect_no_tip()
}

test "a rider may dismount with both baskets empty" {
  var player = sit_down(7)
  player.press(quick_lane.repeat(2))
  expect_shown(player.press(to_left(1).repeat(2)), [
    "Stored: you 4,",
    "Ride on   5 in 14",
    "Tip       store 6 points, then 2 in 14",
  ])
  expect_shown(player.press("t"), ["Stored: you 10,", "Ride on   2 in 14", "Carrying: 0 points"])
  expect player.press("d").contains("Stored: you 10,")
  expect part(player.press("  "), 7, 55, 67) == "6 ♣2"
}

test "the longest lines about a tip fit on the screen" {
  tree = tree_of(golden: 5, cart: :left)
  var player = sit_down_to([lane_of([tree, tree], [-5; 16])])
  expect player.press("r").contains("A tip would store 25 and leave 15 in 15")
  expect player.press(" ").contains("Tip       store 25 points, then 15 in 15")
  expect player.press("tr").contains("Already stored by tipping: 25 points")
}
