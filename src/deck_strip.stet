// The lane's road cards in a row, from the hardest left to the hardest right, and the chance of
// falling that they add up to.
import extra/tui { Frame, Style }
import ./balance { Balance, Card, topples }
import ./ink
import ./ride { Ride }
import ./words

const top = 17
const card_width = 5

// `balance` is the one that would meet the next card.
pub fn draw(edit frame: Frame, ride: Ride, balance: Balance) {
  claim before words.odds(shown) { ride.is_exact(shown, balance) }
  claim if ride.may_draw_again() { words.odds called }

  // Just the remaining cards are shown, each in its own slot and marked if it would throw the
  // rider.
  claim every at in 0..slots(ride).size {
    (card, is_used) = slots(ride)[at]
    is_used or draw_card(column: at * card_width, card: card) called
  }

  claim before draw_card(_, column, card, _) {
    slots(ride).get(column / card_width) == (card, false)
  }

  claim before draw_card(_, _, card, is_fatal) {
    is_fatal == (ride.may_draw_again() and topples(balance, card))
  }

  has_next_card = not ride.is_over() and ride.has_tree_to_go()
  frame.put(1, top, "Road cards remaining: {ride.cards.size}", ink.plain)
  if has_next_card {
    chance = balance.chance_of_falling(ride.cards)
    style = if chance.falls == 0 { ink.safe } else { ink.danger }
    frame.put(42, top, "Chance of falling: {words.odds(chance)}", style)
  }

  for index, (card, is_used) in slots(ride) {
    column = index * card_width
    if is_used {
      frame.put(column + 1, top + 2, words.arrow(card).pad_start(2), Style {
        dim: true,
        strike: true,
      })
    } else {
      draw_card(edit frame, column, card, is_fatal: has_next_card and balance.is_toppled_by(card))
    }
  }
}

// Returns each card and whether it's used. A used one keeps its place, so that the others don't
// shift.
fn slots(ride: Ride) -> List<(Card, Bool)> {
  claim every card: Card { result.count_of((card, false)) == ride.cards.count_of(card) }

  (ride.drawn.map(card => (card, true)) + ride.cards.map(card => (card, false))).sorted()
}

fn draw_card(edit frame: Frame, column: Int, card: Card, is_fatal: Bool) {
  face = words.arrow(card).pad_start(2)
  lines: List<Text> = if is_fatal {
    ["┏━━┓", "┃{face}┃", "FALL"]
  } else {
    ["╭──╮", "│{face}│", "╰──╯"]
  }

  for row, line in lines {
    frame.put(column, top + 1 + row, line, if is_fatal { ink.danger } else { ink.plain })
  }
}
