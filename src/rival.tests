import ./balance { Bough, Fruit }
import ./lane { Lane }
import ./orchard

fn tree_of(reach: Int, red: Size) -> Tree {
  Tree { boughs: [Bough { reach, fruit: Fruit { red } }; 3] }
}

// Returns an attempt that has drawn the first card, and is about to pick.
fn under_first_tree(trees: [Tree], deck: [Card]) -> Attempt {
  var attempt = Attempt.new(Lane.new("Test Lane", trees, deck))
  attempt.play(:ride_on)
  attempt
}

fn move_after_picking(trees: [Tree], deck: [Card]) -> Move {
  var attempt = under_first_tree(trees, deck)
  attempt.play(:pick(Pick { bough: 0, basket: :right }))
  choose(attempt.ride)
}

test "it rides on if no card can topple it, and dismounts if all of them would" {
  expect move_after_picking([tree_of(0, 2), tree_of(0, 1)], [0, 3, -5]) is :ride_on
  expect move_after_picking([tree_of(0, 2), tree_of(0, 9)], [0, 4, 5]) is :dismount
}

test "it takes an even chance only for more than it carries, whichever card is on top" {
  top = each(5, -5)
  expect move_after_picking([tree_of(0, 2), tree_of(0, 3)], [0, top, -top]) is :ride_on
  expect move_after_picking([tree_of(0, 2), tree_of(0, 2)], [0, top, -top]) is :dismount
}

test "it counts the second tree in sight, and not a third" {
  deck: List<Card> = [0, 5, -3, -3, -3]
  (first, poor, rich) = (tree_of(0, 4), tree_of(0, 0), tree_of(0, 50))
  expect move_after_picking([first, poor, rich], deck) is :ride_on
  expect move_after_picking([first, poor, poor, rich], deck) is :dismount
}

test "it fills the basket that offsets its reach" {
  attempt = under_first_tree([tree_of(-3, 3), tree_of(0, 3)], [0, -5, 5])
  expect choose(attempt.ride) is :pick(Pick { basket: :right, .. })
}

test "at the last tree it reaches for the most points" {
  var tree = tree_of(0, 4)
  tree.boughs[1] = Bough { reach: 4, fruit: Fruit { golden: 1 } }
  expect choose(under_first_tree([tree], [5]).ride) is :pick(Pick { bough: 1, .. })
}

test "it's a fair opponent, which usually stores a good load and sometimes falls" {
  var points = 0, falls = 0
  for seed in 0..20 {
    for each_lane in orchard.plant(u64(seed)) {
      var attempt = Attempt.new(each_lane)
      while not attempt.ride.is_over() { take_turn(edit attempt) }
      points += attempt.ride.stored()
      if attempt.ride.stage is :fallen { falls += 1 }
    }
  }

  expect points >= 1200 and 15 <= falls <= 50
}
