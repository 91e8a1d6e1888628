import ./balance { Bough }
import ./ride { Pick, Tree }
import ./test_helpers/rigged { lane_of, tree_of }

fn bough_of(red: Size) -> Bough { Bough { reach: 0, fruit: Fruit { red } } }

// Plays a game of one tree, whose boughs have 1, 2 and 3 apples. The rival takes the 3.
fn verdict_after_picking(bough: Int) -> Text {
  tree = Tree { boughs: [bough_of(1), bough_of(2), bough_of(3)] }
  var game = Game.new([lane_of([tree], [0])])
  game.play(:ride_on)
  game.play(:pick(Pick { bough, basket: :left }))
  game.play(:dismount)
  while game.turn() is :rivals { game.move_rival() }
  verdict(game)
}

test "the larger store wins, and equal stores tie" {
  expect verdict_after_picking(0).starts_with("The rival wins, 3 to 1")
  expect verdict_after_picking(2) == "A dead heat, at 3 each."
}

test "the player wins if the rival falls" {
  tree = tree_of(red: 1)
  var game = Game.new([lane_of([tree, tree], [5, 5, -5, -5, -5])])
  game.play(:ride_on)
  game.play(:pick(Pick { bough: 0, basket: :left }))
  game.play(:dismount)
  while game.turn() is :rivals { game.move_rival() }
  expect narrate_rival(game.rival.ride).ends_with("The rival falls and spills 1 point!")
  expect verdict(game).starts_with("You win, 1 to 0!")
}
