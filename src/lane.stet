// A lane with its shuffled deck, and a rider's attempt at it. The deck is private to this module,
// and the only way to learn of its order is to ride on.
import ./balance { Card, Fruit, topples, wobbled_lean }
import ./ride { Move, Pick, Ride, Tree }

pub type Lane { pub readonly name: Text, trees: List<Tree>, deck: List<Card> }
  claim @trees.size <= @deck.size

// The cards will be drawn from the front of `deck`.
pub fn Lane.new(name: Str, trees: [Tree], deck: [Card]) -> Lane {
  require trees.size <= deck.size

  Lane { name, trees: copy trees, deck: copy deck }
}

pub spec fn Lane.is_reshuffle_of(self, other: Lane) -> Bool {
  @trees == other.trees and is_permutation(@deck, other.deck)
}

pub type Attempt { pub readonly lane: Lane, pub readonly ride: Ride, face_down: List<Card> }
  claim @ride.has_trees(@lane.trees)
  // Each of the lane's cards is either drawn or face down, and they come up in the lane's order.
  claim @ride.drawn + @face_down == @lane.deck
  // The cards that the rider takes to be remaining are the ones that really are.
  claim is_permutation(@ride.cards, @face_down)

pub fn Attempt.new(lane: Lane) -> Attempt {
  claim result.lane == lane and result.ride == Ride.new(lane.trees, lane.deck)
  claim result.ride.carried() == 0 and result.ride.stored() == 0 and result.ride.spilled() == 0

  Attempt { lane, ride: Ride.new(lane.trees, lane.deck), face_down: lane.deck }
}

pub fn Attempt.play(edit self, move: Move) {
  require @ride.allows(move)
  claim @lane == old @lane
  claim if move is :ride_on {
    @ride.drawn == old @ride.drawn + [old @face_down[0]]
      and @ride.balance.lean == wobbled_lean(old @ride.balance, old @face_down[0])
      and (@ride.stage is :fallen) == topples(old @ride.balance, old @face_down[0])
  } else {
    @ride.drawn == old @ride.drawn and @ride.stage is not :fallen
  }

  claim if move is :pick(pick) {
    @ride.balance == (old @ride).balance_after(pick)
  } else if move is :tip {
    (old @ride).cart() is some(side) and @ride.balance == (old @ride.balance).after_tip(side)
  } else {
    @ride.balance.left == old @ride.balance.left and @ride.balance.right == old @ride.balance.right
  }

  claim @ride.stored() == (old @ride).stored() + (old @ride).stored_by(move)

  // Every point that's picked is in just one place, and none ever leaves the store.
  claim @ride.carried() + @ride.stored() + @ride.spilled()
    == (old @ride).carried() + (old @ride).stored() + (old @ride).picked_by(move)
  claim @ride.stored() >= (old @ride).stored()

  // Only a fall or a dismount ends a ride.
  claim @ride.is_over() == (@ride.stage is :fallen or move is :dismount)

  // A rider who survives a card has to pick, and may choose any bough and either basket.
  claim if move is :ride_on and not @ride.is_over() {
    every next: Move { @ride.allows(next) == (next is :pick(_)) }
  }

  // However a pick or a tip leaves them leaning, they may then dismount, or ride on if there's
  // another tree.
  claim if move is :pick(_) | :tip {
    @ride.allows(:dismount)
      and @ride.allows(:ride_on) == (@ride.drawn.size < @lane.trees.size)
      and every again: Pick { not @ride.allows(:pick(again)) }
  }

  // A tip may follow a pick and nothing else, if this tree has a cart beside a basket with fruit.
  claim @ride.allows(:tip)
    == (move is :pick(_) and match @lane.trees[@ride.drawn.size - 1].cart {
      none => false
      some(:left) => @ride.balance.left != Fruit {}
      some(:right) => @ride.balance.right != Fruit {}
    })

  match move {
    :ride_on => @ride.wobble(@face_down.remove(0))
    :pick(pick) => @ride.pick(pick)
    :tip => @ride.tip()
    :dismount => @ride.dismount()
  }
}

// Returns the attempt that a move would leave.
pub fn Attempt.after(self, move: Move) -> Attempt {
  require @ride.allows(move)

  var next = self
  next.play(move)
  next
}

// The chance counts exactly the face-down cards that would make `play` end in a fall.
pub proof fn chance_is_exact(attempt: Attempt) {
  claim attempt.ride.chance_of_falling().out_of == attempt.face_down.size
  claim attempt.ride.chance_of_falling().falls
    == attempt.face_down.count(card => topples(attempt.ride.balance, card))
}

// A tip is forecast just when it can be made, and the forecast is exactly what comes of it.
pub proof fn tip_is_as_forecast(attempt: Attempt) {
  require attempt.ride.stage is :deciding
  claim attempt.ride.allows(:tip) == (attempt.ride.forecast_tip(attempt.ride.balance) is not none)
  claim if attempt.ride.forecast_tip(attempt.ride.balance) returns offer
      and offer is some(forecast)
      and attempt.ride.allows(:tip)
      and attempt.after(:tip) returns tipped {
    attempt.ride.stored_by(:tip) == forecast.points
      and tipped.ride.is_exact(forecast.chance, tipped.ride.balance)
  }
}

// The forecast for a pick that's being considered still stands once that pick is made.
pub proof fn forecast_survives_the_pick(attempt: Attempt, pick: Pick) {
  require attempt.ride.stage is :picking
  claim if attempt.after(:pick(pick)) returns picked {
    picked.ride.forecast_tip(picked.ride.balance)
      == attempt.ride.forecast_tip(attempt.ride.balance_after(pick))
  }
}

// However a deck is shuffled, a rider starts out knowing the same things.
pub proof fn shuffle_is_hidden(a: Lane, b: Lane) {
  require a.is_reshuffle_of(b)
  claim Attempt.new(a).ride == Attempt.new(b).ride
}

// From then on, a move reveals nothing about the deck but the card that it draws.
//
// This is a proof, so nothing calls it. It's about `play`, which edits its attempt, and a
// `proof fn` can't make such a call.
pub fn reveals_only_the_drawn_card(take a: Attempt, take b: Attempt, move: Move) -> Bool {
  require a.ride == b.ride, a.ride.allows(move)
  claim result

  a.play(move)
  b.play(move)
  a.ride == b.ride or a.ride.drawn != b.ride.drawn
}
