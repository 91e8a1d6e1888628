const three_on_the_left = Bough { reach: -2, fruit: Fruit { red: 3 } }

test "no card topples an upright rider with empty baskets" (card: Card) {
  expect not Balance {}.is_toppled_by(card)
}

test "a lean of 5 is survived on either side, and 6 isn't" {
  sign = each(-1, 1)
  expect not Balance { lean: sign }.is_toppled_by(4 * sign)
  expect Balance { lean: sign }.is_toppled_by(5 * sign)
}

test "lean carries over, and the heavier basket pulls in every wobble" {
  first = Balance { right: Fruit { red: 2 }, left: Fruit { red: 1 } }.after_wobble(2)
  expect first.lean == 3
  expect first.after_wobble(0).lean == 4
}

test "the basket that's chosen changes which cards are survived" {
  cards: List<Card> = [-5, -3, -1, 0, 2, 5]
  with_the_reach = Balance {}.after_pick(three_on_the_left, :left)
  against_the_reach = Balance {}.after_pick(three_on_the_left, :right)
  expect cards.filter(card => with_the_reach.is_toppled_by(card)) == [-5, -3, -1]
  expect cards.filter(card => against_the_reach.is_toppled_by(card)) == [5]
  expect with_the_reach.chance_of_falling(cards) == Chance { falls: 3, out_of: 6 }
}

test "a golden apple is worth five and weighs one" {
  balance = Balance {}.after_pick(Bough { reach: 0, fruit: Fruit { golden: 1 } }, :left)
  expect balance.points() == 5 and balance.pull() == -1
}

test "equal cards each count toward the chance" {
  expect Balance { lean: 3 }.chance_of_falling([3, 3, 0]) == Chance { falls: 2, out_of: 3 }
}
