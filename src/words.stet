// How the game's numbers and events are put to the player.
import ./balance { Chance, Fruit, max_lean }
import ./game { Game }
import ./ride { Ride, TipForecast }

// Writes a lean, a pull, a reach or a card.
pub fn arrow(amount: Int) -> Text {
  if amount < 0 { "←{-amount}" } else if amount > 0 { "{amount}→" } else { "0" }
}

expect [arrow(-3), arrow(0), arrow(12)] == ["←3", "0", "12→"]

pub fn points(count: Int) -> Text { count.with_noun("point", "points") }

pub fn fraction(chance: Chance) -> Text { "{chance.falls} in {chance.out_of}" }

// A percentage that had to be rounded says so.
pub fn odds(chance: Chance) -> Text {
  require chance.out_of > 0

  percent = (200 * chance.falls + chance.out_of) / (2 * chance.out_of)
  is_exact = percent * chance.out_of == 100 * chance.falls
  "{fraction(chance)} ({if is_exact { "" } else { "≈" }}{percent}%)"
}

expect odds(Chance { falls: 0, out_of: 16 }) == "0 in 16 (0%)"
expect odds(Chance { falls: 3, out_of: 12 }) == "3 in 12 (25%)"
expect odds(Chance { falls: 1, out_of: 15 }) == "1 in 15 (≈7%)"
expect odds(Chance { falls: 1, out_of: 12 }) == "1 in 12 (≈8%)"

pub fn tip_after_pick(forecast: TipForecast) -> Text {
  "A tip would store {forecast.points} and leave {fraction(forecast.chance)}"
}

pub fn tip_now(forecast: TipForecast) -> Text {
  "store {points(forecast.points)}, then {fraction(forecast.chance)}"
}

pub fn apples(fruit: Fruit) -> Text { "●".repeat(fruit.red) + "★".repeat(fruit.golden) }

// Says what has just happened to the player, or what they have to decide.
pub fn narrate(ride: Ride) -> Text {
  card = ride.drawn.last() else return "You climb into the saddle. No card can throw you yet."
  carried = points(ride.balance.points())
  match ride.stage {
    :picking => "{wobble(ride, card)}. Pick a bough and a basket."
    :deciding if ride.tip_made_here() is some(tip) =>
      "You tip the basket and store {points(tip.points)}. You now carry {carried}."
    :deciding if ride.allows(:ride_on) =>
      "Ride on with {carried} at stake, or dismount and keep it?"
    :deciding => "The end of the lane! Step down and store {carried}."
    :dismounted => "You step down and store {carried}."
    :fallen => "{wobble(ride, card)}, past {max_lean}. You fall and spill {carried}!"
  }
}

pub fn narrate_rival(ride: Ride) -> Text {
  card = ride.drawn.last() else return "The rival sets off down the same lane."
  carried = points(ride.balance.points())
  match ride.stage {
    :picking => "{wobble(ride, card)}. The rival reaches up."
    :deciding if ride.tip_made_here() is some(tip) =>
      "The rival tips a basket, stores {points(tip.points)} and now carries {carried}."
    :deciding => "The rival has {carried} in the baskets."
    :dismounted => "The rival steps down and stores {carried}."
    :fallen => "{wobble(ride, card)}. The rival falls and spills {carried}!"
  }
}

pub fn verdict(game: Game) -> Text {
  (yours, rivals) = (game.your_store(), game.rivals_store())
  if yours > rivals {
    return "You win, {yours} to {rivals}! The cider's on the rival."
  }

  if yours < rivals {
    return "The rival wins, {rivals} to {yours}, and tips his hat."
  }

  "A dead heat, at {yours} each."
}

// Shows the sum behind the wobble that has just happened.
fn wobble(ride: Ride, card: Int) -> Text {
  (lean, pull) = (ride.balance.lean, ride.balance.pull())
  "Lean {arrow(lean - pull - card)} + pull {arrow(pull)} + card {arrow(card)} = {arrow(lean)}"
}
