// How a rider leans, what the baskets hold, and which wobbles that lets the rider survive.
// Everywhere, a negative number is to the left and a positive one is to the right.

// A wobble that ends further from upright than this is a fall.
pub const max_lean = 5
pub const golden_points = 5

// How far a road card tips the rider.
pub type Card = Int where -5 <= it <= 5
pub type Reach = Int where -4 <= it <= 4
pub type Side = left | right

pub data Fruit { red: Size = 0, golden: Size = 0 }

pub fn Fruit.weight(self) -> Int { @red + @golden }

pub fn Fruit.points(self) -> Int { @red + golden_points * @golden }

fn Fruit.plus(self, more: Fruit) -> Fruit {
  Fruit { red: @red + more.red, golden: @golden + more.golden }
}

// Reaching for a bough adds `reach` to the rider's lean.
pub data Bough { reach: Reach, fruit: Fruit }

pub data Balance { lean: Int = 0, left: Fruit = Fruit {}, right: Fruit = Fruit {} }

pub fn Balance.basket(self, side: Side) -> Fruit {
  if side is :left { @left } else { @right }
}

// How far the heavier basket drags the rider in each wobble.
pub fn Balance.pull(self) -> Int { @right.weight() - @left.weight() }

pub fn Balance.points(self) -> Int {
  claim result == @left.red + @right.red + 5 * (@left.golden + @right.golden)

  @left.points() + @right.points()
}

pub fn Balance.after_wobble(self, card: Card) -> Balance {
  claim result.lean == wobbled_lean(self, card)
  claim result.left == @left and result.right == @right

  Balance { ..self, lean: @lean + @pull() + card }
}

pub fn Balance.after_pick(self, bough: Bough, basket: Side) -> Balance {
  claim result.lean == @lean + bough.reach
  claim result.points() == @points() + bough.fruit.points()

  // Every apple moves every later wobble one step toward its basket.
  claim every card: Card {
    wobbled_lean(result, card) - wobbled_lean(self, card) - bough.reach
      == (bough.fruit.red + bough.fruit.golden) * if basket is :left { -1 } else { 1 }
  }

  lean = @lean + bough.reach
  match basket {
    :left => Balance { ..self, lean, left: @left.plus(bough.fruit) }
    :right => Balance { ..self, lean, right: @right.plus(bough.fruit) }
  }
}

pub fn Balance.after_tip(self, basket: Side) -> Balance {
  claim result.lean == @lean
  claim result.left == if basket is :left { Fruit {} } else { @left }
  claim result.right == if basket is :right { Fruit {} } else { @right }

  match basket {
    :left => Balance { ..self, left: Fruit {} }
    :right => Balance { ..self, right: Fruit {} }
  }
}

// Returns the basket that could be tipped, which is none if there's no cart or nothing to tip.
pub fn Balance.basket_to_tip(self, cart: Side?) -> Side? {
  side = try cart
  if @basket(side).weight() > 0 { side } else { none }
}

pub fn Balance.is_toppled_by(self, card: Card) -> Bool {
  claim result == topples(self, card)

  @after_wobble(card).lean.abs() > max_lean
}

// It's kept as a fraction, so that nothing is rounded.
pub data Chance { falls: Size, out_of: Size }

pub fn Balance.chance_of_falling(self, cards: [Card]) -> Chance {
  claim result.falls == cards.count(card => topples(self, card))
  claim result.out_of == cards.size

  Chance { falls: cards.count(card => @is_toppled_by(card)), out_of: cards.size }
}

// The rules of a wobble as the player is told them. These share nothing with the code above.
pub spec fn wobbled_lean(balance: Balance, card: Int) -> Int {
  balance.lean
    + card
    + balance.right.red
    + balance.right.golden
    - balance.left.red
    - balance.left.golden
}

pub spec fn topples(balance: Balance, card: Int) -> Bool {
  not (-5 <= wobbled_lean(balance, card) <= 5)
}

pub spec fn worth(fruit: Fruit) -> Int { fruit.red + 5 * fruit.golden }
