// The scoreboard and the verdict.
import ../app { App }
import ../lane { Lane }
import ../test_helpers/player { sit_down, sit_down_to }
import ../test_helpers/rigged { tree_of }

test "five lanes end in a verdict, and n starts a game on other lanes" {
  var player = sit_down(1)
  screen = player.press("r3 d   ".repeat(5))
  rivals = player.state.game.rivals_store()
  expect screen.contains("The rival wins, {rivals} to 5") and screen.contains("Seed 1")
  expect screen.contains("Cider Cobbles   1 ♣1")
  expect player.press("n").contains("Stored: you 0, rival 0") and player.state == App.new(2)
}

test "a fall at the last tree fits on the scoreboard, with all that was tipped before it" {
  trees = List.filled(10, tree_of(golden: 1, cart: :left))
  var player =
    sit_down_to([Lane.new("Cider Cobbles", trees, [0, 0, 0, 0, 0, 0, 0, 0, 5, 5, -5, -5])])
  expect player.press("r t".repeat(9) + "r  ").contains("Cider Cobbles  45 fell ♣10  45 fell ♣10")
}
