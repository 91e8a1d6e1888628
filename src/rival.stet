// The computer rider. It makes whichever move stores the most points on average, over every way
// that the remaining cards could come up at the trees in sight.
import ./balance { Balance, Card, Side }
import ./lane { Attempt, Lane }
import ./ride { BoughIndex, Move, Pick, Ride, Tree, boughs_per_tree }

pub fn take_turn(edit attempt: Attempt) {
  require not attempt.ride.is_over()
  claim attempt.lane == old attempt.lane
  claim attempt == (old attempt).after(choose(old attempt.ride))

  attempt.play(choose(attempt.ride))
}

// Where the rival would be after this many moves, if it had the lane to itself. It's none if
// the ride would have ended sooner.
pub spec fn alone_on(lane: Lane, moves: Int) -> Attempt? {
  claim if result is some(attempt) { attempt.ride.moves_made() == max(moves, 0) }

  if moves <= 0 {
    if Attempt.new(lane) returns start { return start }
  } else if alone_on(lane, moves - 1) is some(before) and not before.ride.is_over() {
    if choose(before.ride) returns move and before.ride.allows(move) {
      if before.after(move) returns next { return next }
    }
  }

  none
}

// A ride that has ended has no later moves, so a lane has only one ending.
pub proof fn ends_once(lane: Lane, last: Int, moves: Int) {
  require alone_on(lane, last) is some(end) and end.ride.is_over(), 0 <= last < moves
  claim alone_on(lane, moves) is none

  if last < moves - 1 { ends_once(lane, last, moves - 1) }
}

// Given two decks that have shown the same cards so far, the rival does the same with both. The
// rides can only come to differ by a different card being drawn.
//
// This is a proof, so nothing calls it. It's about `take_turn`, which edits its attempt, and a
// `proof fn` can't make such a call.
pub fn ignores_the_order(take a: Attempt, take b: Attempt) -> Bool {
  require a.ride == b.ride, not a.ride.is_over()
  claim result

  take_turn(edit a)
  take_turn(edit b)
  a.ride == b.ride
    or (a.ride.drawn.size == b.ride.drawn.size and a.ride.drawn.last() != b.ride.drawn.last())
}

// The same goes for a whole ride, however many moves it has taken. This is only about rides that
// the rival has made from the start, where the proof above covers any two attempts.
pub proof fn whole_ride_ignores_the_order(a: Lane, b: Lane, moves: Int) {
  require a.is_reshuffle_of(b)
  claim if alone_on(a, moves) is some(on_a) and alone_on(b, moves) is some(on_b) {
    on_a.ride == on_b.ride or drew_different_cards(on_a.ride, on_b.ride)
  }

  if moves <= 0 {
    lane.shuffle_is_hidden(a, b)
  } else if alone_on(a, moves) is some(on_a) and alone_on(b, moves) is some(on_b) {
    whole_ride_ignores_the_order(a, b, moves - 1)

    // Rides that were alike get the same move, which can only part them by the card that it draws.
    prove if alone_on(a, moves - 1)?.ride == alone_on(b, moves - 1)?.ride {
      on_a.ride == on_b.ride or drew_different_cards(on_a.ride, on_b.ride)
    }
  }
}

// It isn't enough that one rider drew a card where the other had stopped.
pub spec fn drew_different_cards(a: Ride, b: Ride) -> Bool {
  not a.drawn.is_prefix_of(b.drawn) and not b.drawn.is_prefix_of(a.drawn)
}

pub fn choose(ride: Ride) -> Move {
  require not ride.is_over()
  claim if ride.tree_count() > 0 { ride.allows(result) }

  if ride.stage is :picking { return :pick(best_pick(ride)) }
  if not ride.allows(:dismount) { return :ride_on }
  if ride.allows(:tip) and is_worth_tipping(ride) { return :tip }
  if ride.allows(:ride_on) and is_worth_riding_on(ride) { :ride_on } else { :dismount }
}

// Dismounting would store that fruit anyway, so such a tip would gain nothing.
//
// This is a proof, so nothing calls it. It can't be a `proof fn`, since the tip edits a ride.
pub fn never_tips_just_before_dismounting(take ride: Ride) -> Bool {
  require not ride.is_over()
  claim result

  if choose(ride) is not :tip { return true }
  ride.tip()
  choose(ride) is :ride_on
}

fn is_worth_tipping(ride: Ride) -> Bool {
  (cards, trees) = (ride.cards, ride.trees_in_sight())
  value_after_pick(ride.balance, ride.cart(), cards, trees) > value(ride.balance, cards, trees)
}

fn is_worth_riding_on(ride: Ride) -> Bool {
  (cards, trees) = (ride.cards, ride.trees_in_sight())
  value_of_riding_on(ride.balance, cards, trees) > ride.balance.points() * futures(cards, trees)
}

fn best_pick(ride: Ride) -> Pick {
  var picks = List<Pick>()
  for bough in 0..boughs_per_tree {
    for basket in Side.all { picks.push(Pick { bough: BoughIndex(bough), basket }) }
  }

  (cart, trees) = (ride.cart(), ride.trees_in_sight())
  picks.max_by(pick => value_after_pick(ride.balance_after(pick), cart, ride.cards, trees))
    else panic("every tree has a bough")
}

// The number of ways that these cards could come up at these trees. A value below is the points
// stored in all of them together. Unlike an average it's never rounded, so a tie is seen as one.
fn futures(cards: [Card], trees: [Tree]) -> Int {
  var count = 1
  for drawn in 0..trees.size { count *= cards.size - drawn }
  count
}

// The value for a rider who has just picked, and may tip first if there's a cart.
fn value_after_pick(balance: Balance, cart: Side?, cards: [Card], trees: [Tree]) -> Int {
  without_tip = value(balance, cards, trees)
  side = balance.basket_to_tip(cart) else return without_tip
  tipped = balance.basket(side).points() * futures(cards, trees)
  max(without_tip, tipped + value(balance.after_tip(side), cards, trees))
}

// The value for a rider who may now dismount or ride on.
fn value(balance: Balance, cards: [Card], trees: [Tree]) -> Int {
  max(balance.points() * futures(cards, trees), value_of_riding_on(balance, cards, trees))
}

fn value_of_riding_on(balance: Balance, cards: [Card], trees: [Tree]) -> Int {
  tree = trees.first() else return 0
  var total = 0
  for at, card in cards {
    if balance.is_toppled_by(card) { continue }
    wobbled = balance.after_wobble(card)
    rest = cards[..at] + cards[at + 1..]
    var best = 0
    for bough in tree.boughs {
      for basket in Side.all {
        picked = wobbled.after_pick(bough, basket)
        best = max(best, value_after_pick(picked, tree.cart, rest, trees[1..]))
      }
    }

    total += best
  }

  total
}
