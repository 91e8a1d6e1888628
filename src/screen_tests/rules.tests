// The page of rules.
import ../ink
import ../test_helpers/onlooker { part }
import ../test_helpers/player { expect_shown, sit_down }

test "the rules can be read in the middle of a turn, and the game waits" {
  var player = sit_down(1)
  before = player.press("r")
  expect player.press("?1rd").contains("Past 5 either way, you fall.")
  expect player.press(each(" ", "\r", "?", "\x1b")) == before
}

test "the rules explain carts, and their longest lines fit" {
  var player = sit_down(7)
  expect_shown(player.press("?"), [
    "Carts stand at trees 2, 5 and 8.",
    "press t to tip",
    "not your lean.",
    "until it's tipped.",
  ])
}

test "the rules explain taking back" {
  var player = sit_down(7)
  expect part(player.press("?"), 19, 0, 80)
    == "Take back a pick, tip or dismount with u, until a new card or seed is shown."
}

test "the topics and the apples stand out in their colors, and the asterisks don't show" {
  var player = sit_down(7)
  frame = player.look("?")
  runs = frame.runs()[..23].flat_map(row => row)
  expect runs.filter(run => run.style == ink.gold).map(run => run.text) == [
    "APPLES FROM A HIGH WHEELER",
    "Wobble",
    "Pick",
    "Ride on or dismount",
    "Carts",
    "Take back",
    "★",
  ]
  expect runs.filter(run => run.style == ink.red_apple).map(run => run.text) == ["●"]
  expect not frame.text().contains("*")
}
