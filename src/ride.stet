// One rider's way down one lane, as anyone at the roadside could see it. A Ride knows which cards
// remain and never their order, so it's safe to hand to the rival and to the screen.
import ./balance { Balance, Bough, Card, Chance, Side, topples, wobbled_lean, worth }

pub const boughs_per_tree = 3

// How many trees a rider can see beyond the one that they're under.
pub const sight = 2

// `cart` is the side of the road where this tree's cart stands, if it has one.
pub data Tree { boughs: [Bough; boughs_per_tree], cart: Side? = none }

pub type BoughIndex = Int where 0 <= it < boughs_per_tree
pub data Pick { bough: BoughIndex, basket: Side }
pub type Move = ride_on | pick(Pick) | tip | dismount
pub type Stage = deciding | picking | dismounted | fallen

// A basket that has been tipped into a cart. Trees are counted from 1.
pub data Tip { tree: Size, points: Int }

// What a tip would store, and the chance of falling that it would leave.
pub data TipForecast { points: Int, chance: Chance }

// Each card that's drawn brings the rider to the next tree.
pub type Ride {
  trees: List<Tree>,
  pub readonly cards: List<Card>,
  pub readonly drawn: List<Card> = [],
  pub readonly balance: Balance = Balance {},
  pub readonly tips: List<Tip> = [],
  pub readonly stage: Stage = :deciding,
}
  // The cards never run out before the trees do.
  claim @drawn.size <= @trees.size <= @drawn.size + @cards.size
  claim if @stage is :picking { @drawn.size > 0 }

pub fn Ride.new(trees: [Tree], deck: [Card]) -> Ride {
  require trees.size <= deck.size

  Ride { trees: copy trees, cards: deck.sorted() }
}

pub spec fn Ride.has_trees(self, trees: [Tree]) -> Bool { @trees == trees }

// A rider makes two moves at each tree, which are to ride to it and to pick, and a third if they
// tip.
pub spec fn Ride.moves_made(self) -> Int {
  @tips.size + match @stage {
    :picking | :fallen => 2 * @drawn.size - 1
    :deciding => 2 * @drawn.size
    :dismounted => 2 * @drawn.size + 1
  }
}

pub fn Ride.tree_count(self) -> Size { @trees.size }

// Returns the tree that the rider is under, or none before the first card.
pub fn Ride.tree(self) -> Tree? { @trees.get(@drawn.size - 1) }

// Returns the side of the cart at the rider's tree, if there's one.
pub fn Ride.cart(self) -> Side? { @tree()?.cart }

pub fn Ride.trees_in_sight(self) -> [Tree] { @trees[@drawn.size..].first_items(sight) }

// Whether the lane goes on past the rider's tree. It may hold of a ride that's over.
pub fn Ride.has_tree_to_go(self) -> Bool {
  claim result == not @trees_in_sight().is_empty()

  @drawn.size < @trees.size
}

pub fn Ride.is_over(self) -> Bool { @stage is :dismounted | :fallen }

pub spec fn Ride.has_picked_here(self) -> Bool {
  @stage is :deciding | :dismounted and @drawn.size > 0
}

pub fn Ride.allows(self, move: Move) -> Bool {
  // The end of a ride is final, so spilled fruit can't be stored.
  claim if @is_over() { not result }

  match move {
    :ride_on => @stage is :deciding and @has_tree_to_go()
    :pick(_) => @stage is :picking
    :tip => @stage is :deciding and @balance.basket_to_tip(@cart()) is not none
    :dismount => @stage is :deciding and @drawn.size > 0
  }
}

// Returns the tip that the rider has made at the tree that they're under, if they have.
pub fn Ride.tip_made_here(self) -> Tip? { @tips.last_where(tip => tip.tree == @drawn.size) }

pub fn Ride.tipped(self) -> Int { @tips.sum(tip => tip.points) }

// The points that this ride has stored.
pub fn Ride.stored(self) -> Int {
  claim result == @tipped() + if @stage is :dismounted { @balance.points() } else { 0 }

  match @stage {
    :dismounted => @tipped() + @balance.points()
    :deciding | :picking | :fallen => @tipped()
  }
}

// A ride that's over keeps its last balance, to show what was stored or spilled.
pub spec fn Ride.carried(self) -> Int {
  if @stage is :deciding | :picking { worth(@balance.left) + worth(@balance.right) } else { 0 }
}

pub spec fn Ride.spilled(self) -> Int {
  if @stage is :fallen { worth(@balance.left) + worth(@balance.right) } else { 0 }
}

pub spec fn Ride.picked_by(self, move: Move) -> Int {
  if move is :pick(pick) and @tree() is some(tree) {
    worth(tree.boughs[pick.bough].fruit)
  } else {
    0
  }
}

// What a move has to add to the store, as the player is told it.
pub spec fn Ride.stored_by(self, move: Move) -> Int {
  (left, right) = (worth(@balance.left), worth(@balance.right))
  match move {
    :ride_on | :pick(_) => 0
    :tip => if @cart() == :left { left } else { right }
    :dismount => left + right
  }
}

pub fn Ride.chance_of_falling(self) -> Chance { @balance.chance_of_falling(@cards) }

// The screen owes the rider a chance whenever this holds. It's the check on the screen's use of
// `has_tree_to_go`, so it doesn't call that.
pub spec fn Ride.may_draw_again(self) -> Bool {
  @stage is :picking | :deciding and @drawn.size < @trees.size
}

// What every chance on the screen has to be, for a rider who meets the next card with this balance.
pub spec fn Ride.is_exact(self, chance: Chance, balance: Balance) -> Bool {
  chance.out_of == @cards.size and chance.falls == @cards.count(card => topples(balance, card))
}

// Returns the balance that a pick would leave.
pub fn Ride.balance_after(self, pick: Pick) -> Balance {
  require @stage is :picking
  claim @tree() is some(tree)
    and result == @balance.after_pick(tree.boughs[pick.bough], pick.basket)

  @balance.after_pick(@trees[@drawn.size - 1].boughs[pick.bough], pick.basket)
}

// Returns none if a rider with this balance would have nothing to tip here, or there's no cart.
pub fn Ride.forecast_tip(self, balance: Balance) -> TipForecast? {
  side = try balance.basket_to_tip(@cart())
  TipForecast {
    points: balance.basket(side).points(),
    chance: balance.after_tip(side).chance_of_falling(@cards),
  }
}

pub fn Ride.pick(edit self, pick: Pick) {
  require @allows(:pick(pick))
  claim self == Ride { ..old self, balance: (old self).balance_after(pick), stage: :deciding }

  @balance = @balance_after(pick)
  @stage = :deciding
}

pub fn Ride.wobble(edit self, card: Card) {
  require @allows(:ride_on)
  proved require @cards.has(card)
  claim @balance.lean == wobbled_lean(old @balance, card)
  claim @stage == if topples(old @balance, card) { :fallen } else { :picking }
  claim @drawn == old @drawn + [card]
  claim is_permutation([card] + @cards, old @cards)

  @stage = if @balance.is_toppled_by(card) { :fallen } else { :picking }
  @balance = @balance.after_wobble(card)
  @cards.remove(@cards.find(card) else panic("the card was required to be there"))
  @drawn.push(card)
}

pub fn Ride.tip(edit self) {
  require @allows(:tip)

  side = @cart() else panic("a rider who may tip is at a cart")
  @tips.push(Tip { tree: @drawn.size, points: @balance.basket(side).points() })
  @balance = @balance.after_tip(side)
}

pub fn Ride.dismount(edit self) {
  require @allows(:dismount)
  claim self == Ride { ..old self, stage: :dismounted }

  @stage = :dismounted
}
