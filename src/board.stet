// The panel beside the rider: this tree's boughs, the trees ahead, and the rider's balance.
import extra/tui { Frame, Style }
import ./balance { Balance, Bough, Fruit, Side, topples }
import ./ink
import ./ride { BoughIndex, Pick, Ride, Stage }
import ./words

const left_edge = 40

pub fn draw(edit frame: Frame, ride: Ride, cursor: Pick, balance: Balance) {
  match ride.stage {
    :picking => draw_picks(edit frame, ride, cursor)
    :deciding => draw_menu(edit frame, ride)
    :dismounted | :fallen => draw_ending(edit frame, ride)
  }

  draw_trees_ahead(edit frame, ride)
  draw_balance(edit frame, balance, balance_title(ride.stage))
}

table balance_title(stage: Stage) -> Str {
  :picking    => "With this pick"
  :deciding   => "Carrying"
  :dismounted => "Stored"
  :fallen     => "Spilled"
}

fn draw_picks(edit frame: Frame, ride: Ride, cursor: Pick) {
  tree = ride.tree() else panic("a rider who's picking is under a tree")
  if ride.has_tree_to_go() {
    frame.put(left_edge + 16, 2, "Chance of falling next", ink.faint)
  }

  frame.put(left_edge, 3, "  Bough Reach  Left basket Right basket", ink.strong)
  for index, bough in tree.boughs {
    row = 4 + index
    frame.put(left_edge, row, "{index + 1}", ink.faint)
    draw_bough(edit frame, left_edge + 2, row, bough)
    for basket in Side.all {
      draw_pick(edit frame, ride, Pick { bough: BoughIndex(index), basket }, cursor)
    }
  }

  draw_tip_after_pick(edit frame, ride, cursor)
}

// At a cart, draws what a tip would store and the chance that it would leave, if this pick is made.
fn draw_tip_after_pick(edit frame: Frame, ride: Ride, pick: Pick) {
  require ride.stage is :picking
  claim before words.tip_after_pick(shown) { ride.forecast_tip(ride.balance_after(pick)) == shown }
  claim if ride.forecast_tip(ride.balance_after(pick)) is not none { words.tip_after_pick called }

  side = ride.cart() else return
  if ride.forecast_tip(ride.balance_after(pick)) is some(forecast) {
    frame.put(left_edge, 7, words.tip_after_pick(forecast), ink.cart)
  } else {
    frame.put(left_edge, 7, "There'd be nothing to tip on the {side.name}", ink.faint)
  }
}

// Draws the chance of falling at the next card, if this pick is made.
fn draw_pick(edit frame: Frame, ride: Ride, pick: Pick, cursor: Pick) {
  require ride.stage is :picking
  claim before words.fraction(shown) { ride.is_exact(shown, ride.balance_after(pick)) }
  claim if ride.may_draw_again() { words.fraction called }

  is_last_tree = not ride.has_tree_to_go()
  chance = ride.balance_after(pick).chance_of_falling(ride.cards)
  label = (if is_last_tree { "here" } else { words.fraction(chance) }).pad_start(8)
  style = if is_last_tree or chance.falls == 0 { ink.safe } else { ink.plain }
  (column, row) = (left_edge + if pick.basket is :left { 15 } else { 27 }, 4 + pick.bough)
  if pick == cursor {
    frame.put(column, row, "[{label} ]", Style { ..style, reverse: true })
  } else {
    frame.put(column + 1, row, label, style)
  }
}

// Each of the menu's lines keeps its row, and is left out if that move isn't allowed.
fn draw_menu(edit frame: Frame, ride: Ride) {
  draw_ride_on(edit frame, 4, ride)
  draw_dismount(edit frame, 5, ride)
  draw_tip(edit frame, 6, ride)
}

fn draw_ride_on(edit frame: Frame, row: Int, ride: Ride) {
  claim before words.fraction(shown) { ride.is_exact(shown, ride.balance) }

  // Any risk at all is put as a fraction.
  claim if ride.allows(:ride_on) and ride.cards.any(card => topples(ride.balance, card)) {
    words.fraction called
  }

  if ride.allows(:ride_on) {
    chance = ride.chance_of_falling()
    frame.put(left_edge, row, "Ride on   ", ink.strong)
    if chance.falls == 0 {
      frame.append("no risk of a fall", ink.safe)
    } else {
      frame.append("{words.fraction(chance)} to spill the baskets", ink.danger)
    }
  }
}

fn draw_dismount(edit frame: Frame, row: Int, ride: Ride) {
  if ride.allows(:dismount) {
    frame.put(left_edge, row, "Dismount  ", ink.strong)
    frame.append("store {words.points(ride.balance.points())}", ink.plain)
  }
}

fn draw_tip(edit frame: Frame, row: Int, ride: Ride) {
  claim before words.tip_now(shown) { ride.forecast_tip(ride.balance) == shown }
  claim if ride.allows(:tip) { words.tip_now called }

  if ride.forecast_tip(ride.balance) is some(forecast) {
    frame.put(left_edge, row, "Tip       ", ink.strong)
    frame.append(words.tip_now(forecast), ink.cart)
  }
}

fn draw_ending(edit frame: Frame, ride: Ride) {
  column = left_edge + 2
  if ride.stage is :fallen {
    frame.put(column, 4, "Over you go! Your store is safe.", ink.danger)
  } else {
    frame.put(column, 4, "Safely down.", ink.safe)
  }

  if not ride.tips.is_empty() {
    frame.put(column, 5, "Already stored by tipping: {words.points(ride.tipped())}", ink.plain)
  }
}

fn draw_trees_ahead(edit frame: Frame, ride: Ride) {
  for distance, tree in ride.trees_in_sight() {
    column = left_edge + 2 + 16 * distance
    frame.put(column, 8, if distance == 0 { "Next tree" } else { "And then" }, ink.faint)
    for index, bough in tree.boughs { draw_bough(edit frame, column, 9 + index, bough) }
    if tree.cart is some(side) {
      frame.put(column, 12, "cart on {side.name}", ink.cart)
    } else {
      frame.put(column, 12, "no cart", ink.faint)
    }
  }
}

fn draw_bough(edit frame: Frame, column: Int, row: Int, bough: Bough) {
  frame.put(column, row, words.apples(bough.fruit), ink.for_fruit(bough.fruit))
  frame.put(column + if bough.reach < 0 { 6 } else { 7 }, row, words.arrow(bough.reach), ink.plain)
}

fn draw_balance(edit frame: Frame, balance: Balance, title: Str) {
  column = left_edge + 2
  frame.put(column, 13, "{title}: {words.points(balance.points())}", ink.strong)
  frame.put(column, 14, "Left {contents(balance.left)}", ink.plain)
  frame.put(column + 16, 14, "Right {contents(balance.right)}", ink.plain)
  frame.put(column, 15, "Lean {words.arrow(balance.lean)}", ink.plain)
  frame.put(column + 16, 15, "Basket pull {words.arrow(balance.pull())}", ink.plain)
}

fn contents(basket: Fruit) -> Text {
  if basket.golden == 0 { "{basket.red}●" } else { "{basket.red}● {basket.golden}★" }
}
