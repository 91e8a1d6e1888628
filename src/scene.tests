import ./balance { Card, Fruit, Reach }
import ./ride { Tree }
import ./test_helpers/onlooker { part }
import ./test_helpers/rigged { tree_of }

const apple_tree = Tree {
  boughs: [
    Bough { reach: 4, fruit: Fruit { golden: 1 } },
    Bough { reach: -2, fruit: Fruit { red: 4 } },
    Bough { reach: 0, fruit: Fruit { red: 1 } },
  ],
}

const middle_left = Pick { bough: 1, basket: :left }

fn ride_after(card: Card) -> Ride {
  var ride = Ride.new([apple_tree, apple_tree], [card, -5])
  ride.wobble(card)
  ride
}

fn text_of(ride: Ride) -> Text {
  picture(ride, middle_left, resting_tilt(ride), ink.your_coat).text()
}

// Returns the column where this text starts, on the first row that has it.
fn column_of(screen: Str, text: Str) -> Int {
  line = screen.lines().first_where(row => row.contains(text)) else panic("there's no {text}")
  line.cut_text(text).0.char_count()
}

test "each bough hangs on the side of its reach, wherever the rider leans" {
  screen = text_of(ride_after(each(-5, 0, 5)))
  expect column_of(screen, "1★") > columns / 2 and column_of(screen, "2●●●●") < columns / 2
}

test "picked fruit leaves the tree for its basket" {
  var ride = ride_after(0)
  ride.pick(middle_left)
  screen = text_of(ride)
  expect column_of(screen, "╰─4─╯") < column_of(screen, "╰─0─╯") and not screen.contains("★")
}

test "a fall scatters every apple" {
  var ride = ride_after(0)
  ride.pick(middle_left)
  ride.wobble(-5)
  expect text_of(ride).count("●") == 4 and not text_of(ride).contains("╰")
}

test "a cart stands on its side just while the rider is at its tree, however they leave it" {
  side = each(Side.all)
  card: Card = each(-5, 0, 5)
  var ride = Ride.new([Tree { ..apple_tree, cart: side }, apple_tree], [card, 0])
  expect not text_of(ride).contains("cart")

  ride.wobble(card)
  var screens: List<Text> = [text_of(ride)]
  ride.pick(Pick { bough: 2, basket: side })
  var dismounted = copy ride
  dismounted.dismount()
  screens.append([text_of(ride), text_of(dismounted)])
  expect screens.all(screen => (column_of(screen, "cart") < columns / 2) == (side is :left))

  ride.wobble(0)
  expect not text_of(ride).contains("cart")
}

test "a cart can still be seen when a rider falls at its tree" {
  (side, basket) = (each(Side.all), each(Side.all))
  card: Card = if basket is :left { -5 } else { 5 }
  var ride = Ride.new([apple_tree, Tree { ..apple_tree, cart: side }], [0, card])
  ride.wobble(0)
  ride.pick(Pick { bough: 1, basket })
  ride.wobble(card)
  expect ride.stage is :fallen
  expect (column_of(text_of(ride), "cart") < columns / 2) == (side is :left)
}

// Returns the characters in a box of the picture, a line for each row.
fn box_at(screen: Str, column: Int, row: Int, width: Int, height: Int) -> List<Text> {
  List.filled_by(height, down => part(screen, row + down, column, column + width))
}

// Returns the two rows of each basket, from left to right. A basket is found by its lower left
// corner.
fn baskets_in(screen: Str) -> List<List<Text>> {
  var corners = List<(Int, Int)>()
  for row, line in screen.lines() {
    for column, char in line.char_list() {
      if char == '╰' { corners.push((column, row)) }
    }
  }

  corners.sorted().map(((column, row)) => box_at(screen, column, row - 1, 5, 2))
}

fn whole_basket(apples: Int) -> List<Text> {
  rim = "┌" + "●".repeat(min(apples, 3)) + "─".repeat(max(3 - apples, 0)) + "┐"
  [rim, if apples < 10 { "╰─{apples}─╯" } else { "╰─{apples}╯" }]
}

fn expect_nothing_hidden(ride: Ride) {
  screen = text_of(ride)
  expect baskets_in(screen) == Side.all.map(side => whole_basket(ride.balance.basket(side).red))
  if ride.cart() is some(side) {
    expect box_at(screen, if side is :left { 0 } else { 33 }, 12, 6, 3)
      == ["╓────╖", "║cart║", "╚O══O╝"]
  }
}

// A card and a reach add up to 9 at most, and a basket sags no further once it's 4 heavier.
test "the whole cart and both whole baskets show at every lean and load, on either side" {
  (cart, basket) = (each(Side.all), each(Side.all))
  (lean, apples) = (each(-9..=9), each(0, 1, 2, 3, 4, 12))
  card = Card(lean.clamp(-5, 5))
  var ride = Ride.new([tree_of(reach: Reach(lean - card), red: Size(apples), cart: cart)], [card])
  ride.wobble(card)
  expect_nothing_hidden(ride)
  ride.pick(Pick { bough: 0, basket })
  expect_nothing_hidden(ride)
  ride.dismount()
  expect_nothing_hidden(ride)
}

test "a rider who arrives with a load sees the whole cart and both baskets beside the boughs" {
  (cart, lean, pull) = (each(Side.all), each(-5..=5), each(-4..=4))
  card = Card(lean)
  first = tree_of(reach: Reach(-pull), red: Size(pull.abs()))
  var ride = Ride.new([first, Tree { ..apple_tree, cart }], [0, card])
  ride.wobble(0)
  ride.pick(Pick { bough: 0, basket: if pull < 0 { :left } else { :right } })
  ride.wobble(card)
  expect ride.stage is :picking and ride.balance.lean == lean
  expect_nothing_hidden(ride)
}
