import ./balance { Card, Fruit }
import ./ride { Tree }

const apple_tree = Tree {
  boughs: [
    Bough { reach: 4, fruit: Fruit { golden: 1 } },
    Bough { reach: -2, fruit: Fruit { red: 4 } },
    Bough { reach: 0, fruit: Fruit { red: 1 } },
  ],
}

const middle_left = Pick { bough: 1, basket: :left }

fn ride_after(card: Card) -> Ride {
  var ride = Ride.new([apple_tree, apple_tree], [card, -5])
  ride.wobble(card)
  ride
}

fn text_of(ride: Ride) -> Text {
  picture(ride, middle_left, resting_tilt(ride), ink.your_coat).text()
}

// Returns the column where this text starts, on the first row that has it.
fn column_of(screen: Str, text: Str) -> Int {
  line = screen.lines().first_where(row => row.contains(text)) else panic("there's no {text}")
  line.cut_text(text).0.char_count()
}

test "each bough hangs on the side of its reach, wherever the rider leans" {
  screen = text_of(ride_after(each(-5, 0, 5)))
  expect column_of(screen, "1★") > columns / 2 and column_of(screen, "2●●●●") < columns / 2
}

test "picked fruit leaves the tree for its basket" {
  var ride = ride_after(0)
  ride.pick(middle_left)
  screen = text_of(ride)
  expect column_of(screen, "╰─4─╯") < column_of(screen, "╰─0─╯") and not screen.contains("★")
}

test "a fall scatters every apple" {
  var ride = ride_after(0)
  ride.pick(middle_left)
  ride.wobble(-5)
  expect text_of(ride).count("●") == 4 and not text_of(ride).contains("╰")
}

test "a cart stands on its side just while the rider is at its tree, however they leave it" {
  side = each(Side.all)
  card: Card = each(-5, 0, 5)
  var ride = Ride.new([Tree { ..apple_tree, cart: side }, apple_tree], [card, 0])
  expect not text_of(ride).contains("cart")

  ride.wobble(card)
  var screens: List<Text> = [text_of(ride)]
  ride.pick(Pick { bough: 2, basket: side })
  var dismounted = copy ride
  dismounted.dismount()
  screens.append([text_of(ride), text_of(dismounted)])
  expect screens.all(screen => (column_of(screen, "cart") < columns / 2) == (side is :left))

  ride.wobble(0)
  expect not text_of(ride).contains("cart")
}

test "a cart can still be seen when a rider falls at its tree" {
  (side, basket) = (each(Side.all), each(Side.all))
  card: Card = if basket is :left { -5 } else { 5 }
  var ride = Ride.new([apple_tree, Tree { ..apple_tree, cart: side }], [0, card])
  ride.wobble(0)
  ride.pick(Pick { bough: 1, basket })
  ride.wobble(card)
  expect ride.stage is :fallen
  expect (column_of(text_of(ride), "cart") < columns / 2) == (side is :left)
}
