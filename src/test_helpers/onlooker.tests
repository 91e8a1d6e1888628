// Follows a ride with pencil and paper, from the rules page and the text on the screen. It imports
// none of the game, so that no slip can be in both.

// `apples` has a ● or a ★ for each, and `reach` is negative to the left.
pub data Offer { reach: Int, apples: Text }

data Load { lean: Int = 0, left: Text = "", right: Text = "" }

fn Load.with_pick(self, offer: Offer, side: Int) -> Load {
  var load = Load { ..self, lean: @lean + offer.reach }
  if side < 0 { load.left += offer.apples } else { load.right += offer.apples }
  load
}

fn Load.without(self, side: Int) -> Load {
  if side < 0 { Load { ..self, left: "" } } else { Load { ..self, right: "" } }
}

fn Load.pull(self) -> Int { @right.char_count() - @left.char_count() }

fn Load.points(self) -> Int {
  apples = @left + @right
  apples.count("●") + 5 * apples.count("★")
}

fn Load.is_thrown_by(self, card: Int) -> Bool { (@lean + @pull() + card).abs() > 5 }

pub type Onlooker {
  lane_number: Int,
  cards: List<Int>,
  load: Load = Load {},
  pub readonly tipped: Int = 0,
  pub readonly drawn: List<Int> = [],
  pub readonly trees: List<List<Offer>> = [],
  pub readonly has_fallen: Bool = false,
}

// Takes the first screen of a ride, which is the only time that the cards are read from the screen.
pub fn Onlooker.new(screen: Str) -> Onlooker {
  onlooker = Onlooker {
    lane_number: number_after(screen, "Lane "),
    cards: road_cards(screen).map(((card, _)) => card),
  }

  expect onlooker.cards.size == 16
  onlooker.check_decision(screen)
  onlooker
}

pub fn Onlooker.points(self) -> Int {
  @tipped + if @has_fallen { 0 } else { @load.points() }
}

// Returns -1 for a cart on the left, and 1 for one on the right.
fn Onlooker.cart_at(self, tree_number: Int) -> Int? {
  first = if @lane_number % 2 == 1 { -1 } else { 1 }
  match tree_number {
    2 | 8 => first
    5 => -first
    else => none
  }
}

// Returns what a tip here would store and the load that it would leave, if there's one to be made.
fn Onlooker.tip_of(self, load: Load) -> (Int, Load)? {
  rest = load.without(try @cart_at(@drawn.size))
  if rest == load { none } else { (load.points() - rest.points(), rest) }
}

pub fn Onlooker.may_tip(self) -> Bool { @tip_of(@load) is not none }

// Takes the screens just before a tip and just after it. `store` is the label of the rider's total.
pub fn Onlooker.see_tip(edit self, before: Str, after: Str, store: Str) {
  (points, rest) = @tip_of(@load) else panic("there was nothing to tip")
  @tipped += points
  @load = rest
  expect number_after(part(after, 22, 0, 80).replace("stores", "store"), "store ") == points
  totals = [before, after].map(screen => number_after(screen.replace(",", " "), store))
  expect totals[1] == totals[0] + points
  @check_decision(after)
}

pub fn Onlooker.has_next_card(self) -> Bool { not @has_fallen and @drawn.size < 10 }

// Takes the screen that follows riding on.
pub fn Onlooker.see_wobble(edit self, screen: Str) {
  card = number_after(screen, "+ card ")
  @cards.remove(@cards.find(card) else panic("{card} isn't among the remaining cards"))
  @drawn.push(card)
  @has_fallen = @load.is_thrown_by(card)
  lean = @load.lean + @load.pull() + card
  sum = part(screen, 22, 0, 80).replace(".", " ").replace(",", " ")
  expect ["Lean ", "pull ", "= "].map(label => number_after(sum, label))
    == [@load.lean, @load.pull(), lean]
  @load.lean = lean
  expect screen.contains(" and spill") == @has_fallen
  if @has_fallen {
    expect number_after(sum.replace("spills", "spill"), "spill ") == @load.points()
    @check_road_cards(screen, @load)
  } else {
    @see_trees(screen)
    @check_picks(screen)
  }
}

// A tree has to be the same when it's reached as it looked from further back.
fn Onlooker.see_trees(edit self, screen: Str) {
  for distance, (row, column) in [(4, 42), (9, 42), (9, 58)] {
    index = @drawn.size - 1 + distance
    if index >= 10 { return }
    tree = offers(screen, row, column)
    if index == @trees.size { @trees.push(tree) }
    expect @trees[index] == tree
    if distance > 0 {
      cart = @cart_at(index + 1).map(side => "cart on {side_name(side)}") else "no cart"
      expect part(screen, 12, column, column + 16) == cart
    }
  }
}

// Takes the screens just before a pick and just after it.
pub fn Onlooker.see_pick(edit self, before: Str, after: Str) {
  @check_picks(before)
  @load = @load_under_cursor(before)
  @check_decision(after)
}

fn Onlooker.check_picks(self, screen: Str) {
  for row, offer in @trees[@drawn.size - 1] {
    for side in [-1, 1] {
      expected = if @has_next_card() { @fraction(@load.with_pick(offer, side)) } else { "here" }
      expect table_cell(screen, row, side).trim_chars(ascii_set("[ ]")) == expected
    }
  }

  load = @load_under_cursor(screen)
  forecast = if @tip_of(load) is some((points, rest)) {
    "A tip would store {points} and leave {@fraction(rest)}"
  } else if @cart_at(@drawn.size) is some(side) {
    "There'd be nothing to tip on the {side_name(side)}"
  } else {
    ""
  }

  expect part(screen, 7, 40, 80) == forecast
  @check_load(screen, load)
}

fn Onlooker.check_decision(self, screen: Str) {
  expected = if not @has_next_card() {
    ""
  } else if @falls(@load) == 0 {
    "Ride on   no risk of a fall"
  } else {
    "Ride on   {@fraction(@load)} to spill the baskets"
  }

  expect part(screen, 4, 40, 80) == expected
  if not @drawn.is_empty() {
    expect number_after(screen, "Dismount  store ") == @load.points()
  }

  forecast = if @tip_of(@load) is some((points, rest)) {
    "Tip       store {points.with_noun("point", "points")}, then {@fraction(rest)}"
  } else {
    ""
  }

  expect part(screen, 6, 40, 80) == forecast
  @check_load(screen, @load)
}

fn Onlooker.check_load(self, screen: Str, load: Load) {
  expect number_after(part(screen, 13, 40, 80), ": ") == load.points()
  expect part(screen, 14, 40, 58) == "Left {tally(load.left)}"
  expect part(screen, 14, 58, 80) == "Right {tally(load.right)}"
  expect number_after(part(screen, 15, 40, 80), "Lean ") == load.lean
  expect number_after(screen, "Basket pull ") == load.pull()
  @check_road_cards(screen, load)
}

fn Onlooker.check_road_cards(self, screen: Str, load: Load) {
  expect number_after(screen, "Road cards remaining: ") == @cards.size
  expect road_cards(screen)
    == @cards.map(card => (card, @has_next_card() and load.is_thrown_by(card)))

  percent = F64(100 * @falls(load)) / F64(@cards.size)
  mark = if percent == percent.round() { "" } else { "≈" }
  chance = "Chance of falling: {@fraction(load)} ({mark}{percent.round()}%)"
  expect part(screen, 17, 40, 80) == if @has_next_card() { chance } else { "" }
}

fn Onlooker.falls(self, load: Load) -> Int { @cards.count(card => load.is_thrown_by(card)) }

fn Onlooker.fraction(self, load: Load) -> Text { "{@falls(load)} in {@cards.size}" }

fn Onlooker.load_under_cursor(self, screen: Str) -> Load {
  for row, offer in @trees[@drawn.size - 1] {
    for side in [-1, 1] {
      if table_cell(screen, row, side).starts_with("[") { return @load.with_pick(offer, side) }
    }
  }

  panic("the table has no cursor")
}

fn side_name(side: Int) -> Text {
  if side < 0 { "left" } else { "right" }
}

fn tally(apples: Str) -> Text {
  "{apples.count("●")}● {apples.count("★")}★".trim_suffix(" 0★")
}

fn offers(screen: Str, top: Int, column: Int) -> List<Offer> {
  List.filled_by(3, row => {
    Offer {
      reach: number(part(screen, top + row, column + 6, column + 12)),
      apples: part(screen, top + row, column, column + 6),
    }
  })
}

// `side` is -1 for the left basket, and 1 for the right.
fn table_cell(screen: Str, row: Int, side: Int) -> Text {
  if side < 0 { part(screen, 4 + row, 55, 66) } else { part(screen, 4 + row, 67, 80) }
}

// Returns each card that still has its frame, and whether it's marked as a fall.
fn road_cards(screen: Str) -> List<(Int, Bool)> {
  var cards = List<(Int, Bool)>()
  for column in 0..80 by 5 {
    foot = part(screen, 20, column, column + 4)
    if not foot.is_empty() {
      cards.push((number(part(screen, 19, column + 1, column + 3)), foot == "FALL"))
    }
  }

  cards
}

// Returns the text between two columns of a row, without the spaces around it.
pub fn part(screen: Str, row: Int, from: Int, to: Int) -> Text {
  var text = ""
  for char in screen.lines()[row].pad_end(80).char_list()[from..to] { text.push_char(char) }
  text.trim()
}

// Reads a number such as ←3 that follows `label` on the screen.
pub fn number_after(screen: Str, label: Str) -> Int {
  (_, some(rest)) = screen.cut_text(label) else panic("there's no {label}")
  number(rest.words().first() else panic("nothing follows {label}"))
}

fn number(word: Str) -> Int {
  word.replace("←", "-").replace("→", "").to_int() else panic("{word} isn't a number")
}
