// The scoreboard and the verdict.
import extra/tui
import ../app { App }
import ../lane { Lane }
import ../ink
import ../test_helpers/keystrokes { quick_lane, to_left, to_right }
import ../test_helpers/onlooker { part }
import ../test_helpers/player { bottom_line, sit_down, sit_down_to }
import ../test_helpers/rigged { tree_of }

test "five lanes end in a verdict, and n starts a game on other lanes" {
  var player = sit_down(1)
  screen = player.press("r3 d   ".repeat(5))
  rivals = player.state.game.rivals_store()
  expect screen.contains("The rival wins, {rivals} to 5") and screen.contains("Seed 1")
  expect screen.contains("Cider Cobbles   1 ♣1")
  expect player.press("n").contains("Stored: you 0, rival 0") and player.state == App.new(2)
}

test "a fall at the last tree fits on the scoreboard, with all that was tipped before it" {
  trees = List.filled(10, tree_of(golden: 1, cart: :left))
  var player =
    sit_down_to([Lane.new("Cider Cobbles", trees, [0, 0, 0, 0, 0, 0, 0, 0, 5, 5, -5, -5])])
  expect player.press("r t".repeat(9) + "r  ").contains("Cider Cobbles  45 fell ♣10  45 fell ♣10")
}

// "1R 2L" rides on, picks bough 1 into the right basket, rides on, and picks bough 2 into the left.
fn ride_keys(picks: Str) -> Text {
  picks.words()
    .map(pick => {
      bough = pick[..1].to_int() else panic("a pick begins with its bough")
      if pick.ends_with("L") { to_left(bough) } else { to_right(bough) }
    })
    .join("")
}

test "a ride to the end of the lane can only dismount, and wins the game" {
  var player = sit_down(7)
  screen = player.press(ride_keys("1R 1L 1L 1R 1R 1L 1R 1R 1L 1R"))
  expect screen.contains("The end of the lane! Step down and store 40 points.")
  expect ["Chance", "Ride on", "FALL", "┃"].all(text => not screen.contains(text))
  expect bottom_line(screen) == "d dismount   u take back   ? rules   q quit"
  expect player.press("d   " + quick_lane.repeat(4))
    .contains("You win, 48 to 39! The cider's on the rival.")
}

test "a tip at the last cart counts toward a dead heat" {
  var player = sit_down(7)
  expect player.press(ride_keys("1R 1L 1L 1R 1R 1R 1L 1R") + "t")
    .contains("You tip the basket and store 10 points. You now carry 21 points.")
  screen = player.press("d   " + quick_lane.repeat(4))
  expect part(screen, 5, 55, 67) == "31 ♣8" and screen.contains("A dead heat, at 39 each.")
}

// Says whose points are in gold in a lane's row of the scoreboard. Lanes are counted from 1.
fn in_gold(frame: tui.Frame, lane: Int) -> List<Text> {
  var riders = List<Text>(), column = 0
  for run in frame.runs()[4 + lane] {
    if run.style == ink.gold and column >= 40 {
      riders.push(if column < 67 { "you" } else { "rival" })
    }

    column += run.text.char_count()
  }

  riders
}

test "the ride that stored more is in gold, even if it fell" {
  var player = sit_down(7)
  frame = player.look(quick_lane.repeat(3) + "r d  ")
  expect List.filled_by(4, at => in_gold(frame, at + 1)) == [["you"], ["you"], ["rival"], ["rival"]]
  expect part(frame.text(), 8, 67, 80) == "4 fell ♣4"
}

test "neither of two rides that stored the same is in gold" {
  var player = sit_down(7)
  frame = player.look(quick_lane.repeat(3) + ride_keys("2L 2R") + "d  ")
  expect part(frame.text(), 8, 55, 67) == "4 ♣2" and part(frame.text(), 8, 67, 80) == "4 fell ♣4"
  expect in_gold(frame, 4) == []
}
