// The state of the interface, and what the player can do to it.
import ./balance { Balance, Side }
import ./game { Game }
import ./orchard
import ./ride { BoughIndex, Move, Pick, Ride }

const first_cursor = Pick { bough: 1, basket: :left }

pub type App {
  pub readonly seed: u64,
  pub readonly game: Game,
  // The pick that's being considered.
  pub readonly cursor: Pick = first_cursor,
}

pub fn App.new(seed: u64) -> App { App { seed, game: Game.new(orchard.plant(seed)) } }

// The ride that's on the screen.
pub fn App.ride(self) -> read Ride { @game.you.ride }

// The balance that would meet the next card, which includes the pick that's being considered.
pub fn App.next_balance(self) -> Balance {
  shown = @ride()
  if shown.stage is :picking { shown.balance_after(@cursor) } else { shown.balance }
}

pub fn App.can_play(self, move: Move) -> Bool { @game.you.ride.allows(move) }

pub fn App.play(edit self, move: Move) {
  require @can_play(move)

  @game.play(move)
}

// The cursor stays where it is if there's no such bough.
pub fn App.point_at_bough(edit self, index: Int) {
  if BoughIndex.of(index) is some(bough) { @cursor.bough = bough }
}

pub fn App.point_at_basket(edit self, basket: Side) { @cursor.basket = basket }
