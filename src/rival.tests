import ./balance { Bough, Fruit }
import ./orchard
import ./test_helpers/rigged { lane_of, tree_of }

// Returns an attempt that has drawn the first card, and is about to pick.
fn under_first_tree(trees: [Tree], deck: [Card]) -> Attempt {
  var attempt = Attempt.new(lane_of(trees, deck))
  attempt.play(:ride_on)
  attempt
}

fn move_after_picking(trees: [Tree], deck: [Card]) -> Move {
  var attempt = under_first_tree(trees, deck)
  attempt.play(:pick(Pick { bough: 0, basket: :right }))
  choose(attempt.ride)
}

test "it rides on if no card can topple it, and dismounts if all of them would" {
  expect move_after_picking([tree_of(red: 2), tree_of(red: 1)], [0, 3, -5]) is :ride_on
  expect move_after_picking([tree_of(red: 2), tree_of(red: 9)], [0, 4, 5]) is :dismount
}

test "it takes an even chance only for more than it carries, whichever card is on top" {
  top = each(5, -5)
  expect move_after_picking([tree_of(red: 2), tree_of(red: 3)], [0, top, -top]) is :ride_on
  expect move_after_picking([tree_of(red: 2), tree_of(red: 2)], [0, top, -top]) is :dismount
}

test "it counts the second tree in sight, and not a third" {
  deck: List<Card> = [0, 5, -3, -3, -3]
  (first, poor, rich) = (tree_of(red: 4), tree_of(red: 0), tree_of(red: 50))
  expect move_after_picking([first, poor, rich], deck) is :ride_on
  expect move_after_picking([first, poor, poor, rich], deck) is :dismount
}

test "it fills the basket that offsets its reach" {
  attempt = under_first_tree([tree_of(reach: -3, red: 3), tree_of(red: 3)], [0, -5, 5])
  expect choose(attempt.ride) is :pick(Pick { basket: :right, .. })
}

test "at the last tree it reaches for the most points" {
  var tree = tree_of(red: 4)
  tree.boughs[1] = Bough { reach: 4, fruit: Fruit { golden: 1 } }
  expect choose(under_first_tree([tree], [5]).ride) is :pick(Pick { bough: 1, .. })
}

test "it's a fair opponent, which usually stores a good load and sometimes falls" {
  var points = 0, falls = 0
  for seed in 0..20 {
    for each_lane in orchard.plant(u64(seed)) {
      var attempt = Attempt.new(each_lane)
      while not attempt.ride.is_over() { take_turn(edit attempt) }
      points += attempt.ride.stored()
      if attempt.ride.stage is :fallen { falls += 1 }
    }
  }

  expect points >= 1200 and 15 <= falls <= 50
}

test "it tips to ride on safely, but not when it's safe anyway, or just before dismounting" {
  cart_tree = tree_of(red: 2, cart: :right)
  expect move_after_picking([cart_tree, tree_of(red: 1)], [0, 4, 5]) is :tip
  expect move_after_picking([cart_tree, tree_of(red: 1)], [0, 3, -5]) is :ride_on
  expect move_after_picking([cart_tree, tree_of(red: 1)], [5, 4, 5]) is :dismount
}

test "it picks into the basket that it can tip, here or at the next tree" {
  (side, tree) = (each(Side.all), tree_of(red: 3))
  here = under_first_tree([tree_of(red: 3, cart: side), tree], [0, -5, 5])
  next = under_first_tree([tree, tree_of(cart: side), tree], [0, -2, -1, 1, 2])
  for attempt in [here, next] {
    expect choose(attempt.ride) is :pick(pick) and pick.basket == side
  }
}

// A slow model of the rival, which tries every move on a copy of the ride. It counts in parts of a
// point so small that an average over up to 16 cards, and another over those, leave no remainder.
const parts_per_point = 720_720 * 720_720

fn allowed_moves(ride: Ride) -> List<Move> {
  var moves: List<Move> = [:ride_on, :tip, :dismount]
  for bough in 0..3 {
    for basket in Side.all { moves.push(:pick(Pick { bough, basket })) }
  }

  moves.filter(move => ride.allows(move))
}

// What the ride would store on average, with this move and then the best ones.
fn average_after(take ride: Ride, move: Move, draws_left: Int) -> Int {
  match move {
    :pick(pick) => ride.pick(pick)
    :tip => ride.tip()
    :dismount => ride.dismount()
    :ride_on => return average_over_cards(ride, draws_left)
  }

  best_average(ride, draws_left)
}

fn average_over_cards(ride: Ride, draws_left: Int) -> Int {
  var total = 0
  for card in ride.cards {
    var next = copy ride
    next.wobble(card)
    total += best_average(next, draws_left - 1)
  }

  total / ride.cards.size
}

fn best_average(ride: Ride, draws_left: Int) -> Int {
  moves = allowed_moves(ride).filter(move => draws_left > 0 or move is not :ride_on)
  moves.map(move => average_after(ride, move, draws_left)).max()
    else (ride.stored() * parts_per_point)
}

test "no move beats its own over the next two trees, and a tip of its beats all others" {
  set_time_limit(120s)
  var attempt = Attempt.new(orchard.plant(u64(each(0..6)))[each(0..5)])
  while not attempt.ride.is_over() {
    (ride, move) = (attempt.ride, choose(attempt.ride))
    chosen = average_after(ride, move, 2)
    for other in allowed_moves(ride).filter(allowed => allowed != move) {
      gain = chosen - average_after(ride, other, 2)
      expect if move is :tip { gain > 0 } else { gain >= 0 }
    }

    attempt.play(move)
  }
}
