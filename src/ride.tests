import ./balance { Fruit }

const apple_tree = Tree {
  boughs: [
    Bough { reach: 3, fruit: Fruit { golden: 1 } },
    Bough { reach: -2, fruit: Fruit { red: 2 } },
    Bough { reach: 0, fruit: Fruit { red: 1 } },
  ],
}

fn start(trees: Size) -> Ride { Ride.new(List.filled(trees, apple_tree), [4, -1, 0, -1, 2]) }

fn allowed(ride: Ride) -> List<Move> {
  moves: List<Move> = [:ride_on, :pick(Pick { bough: 0, basket: :left }), :tip, :dismount]
  moves.filter(move => ride.allows(move))
}

test "a turn is a card, a pick, and then a choice to ride on or dismount" {
  var ride = start(3)
  expect allowed(ride) == [:ride_on] and ride.tree() is none
  ride.wobble(2)
  expect allowed(ride) is [:pick(_)] and ride.tree() == apple_tree
  ride.pick(Pick { bough: 1, basket: :right })
  expect allowed(ride) == [:ride_on, :dismount]
  expect ride.balance == Balance { lean: 0, right: Fruit { red: 2 } } and ride.stored() == 0
  ride.dismount()
  expect allowed(ride).is_empty() and ride.stored() == 2
}

test "a drawn card stays out, and its twin stays in" {
  var ride = start(3)
  expect ride.cards == [-1, -1, 0, 2, 4]
  ride.wobble(-1)
  expect ride.cards == [-1, 0, 2, 4] and ride.drawn == [-1]
}

test "a reach past the limit isn't a fall, but the next card may be" {
  var ride = start(3)
  ride.wobble(4)
  ride.pick(Pick { bough: 0, basket: :left })
  expect ride.balance.lean == 7 and not ride.is_over()
  expect ride.chance_of_falling() == Chance { falls: 2, out_of: 4 }
  ride.wobble(0)
  expect ride.stage is :fallen and ride.stored() == 0 and allowed(ride).is_empty()
}

test "at the last tree, all that's left is to dismount" {
  var ride = start(1)
  ride.wobble(0)
  ride.pick(Pick { bough: 2, basket: :left })
  expect allowed(ride) == [:dismount]
}

test "a rider sees two trees ahead, or as many as are left" {
  var ride = start(each(1..=5))
  expect ride.trees_in_sight().size == min(ride.tree_count(), 2)
  ride.wobble(0)
  expect ride.trees_in_sight().size == min(ride.tree_count() - 1, 2)
}

// Returns a ride that's about to pick at a cart, with a golden apple in its left basket.
fn at_cart(side: Side) -> Ride {
  var ride = Ride.new([apple_tree, Tree { ..apple_tree, cart: side }, apple_tree], [-1, -1, 0, 5])
  ride.wobble(-1)
  ride.pick(Pick { bough: 0, basket: :left })
  ride.wobble(0)
  ride
}

test "a tip follows the pick, stores the basket on the cart's side, and changes nothing else" {
  var ride = at_cart(each(Side.all))
  expect allowed(ride) is [:pick(_)]
  ride.pick(Pick { bough: 1, basket: :right })
  expect allowed(ride) == [:ride_on, :tip, :dismount]
  ride.tip()
  expect allowed(ride) == [:ride_on, :dismount] and ride.cards == [-1, 5]
  expect (ride.stored(), ride.balance)
    == if ride.cart() == :left {
      (5, Balance { lean: -1, right: Fruit { red: 2 } })
    } else {
      (2, Balance { lean: -1, left: Fruit { golden: 1 } })
    }
}

test "an empty basket can't be tipped" {
  var ride = at_cart(:right)
  ride.pick(Pick { bough: 1, basket: :left })
  expect allowed(ride) == [:ride_on, :dismount]
}

test "what's been tipped isn't spilled by a fall, or stored again by a dismount" {
  var ride = at_cart(:left)
  ride.pick(Pick { bough: 1, basket: :right })
  ride.tip()
  var fallen = copy ride
  fallen.wobble(5)
  expect fallen.stage is :fallen and fallen.stored() == 5 and fallen.balance.points() == 2
  ride.dismount()
  expect ride.stored() == 7
}
