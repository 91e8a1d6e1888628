// The picture of a ride: the orchard, the boughs in reach, and the rider among them.
import extra/tui { Frame, Style }
import ./balance { Bough, Side }
import ./bicycle { Ledge, Pose }
import ./dots { Point, Sketch }
import ./ink
import ./ride { Pick, Ride }
import ./words

const columns = 39
const rows = 16
const cart_width = 6
const road = Point { x: 39.0, y: 59.0 }
const radians_per_lean = 0.08
const spilling_tilt = 1.0
const fallen_tilt = 1.6

const leaves = Style { color: :green }
const bark = Style { color: :yellow, dim: true }

pub fn picture(ride: Ride, cursor: Pick, tilt: F64, coat: Style) -> Frame {
  var frame = Frame.new((columns, rows))
  draw_orchard(edit frame, ride.drawn.size)

  pose = pose_at(tilt)
  boughs = boughs_in_reach(ride)
  for index, bough in boughs { draw_branch(edit frame, fruit_place(index, bough)) }
  bicycle.draw(edit frame, pose)
  if ride.stage is :dismounted {
    bicycle.draw_walker(edit frame, road.moved(24.0, 0.0), coat)
  } else {
    target = boughs.get(cursor.bough).map(bough => fruit_place(cursor.bough, bough))
    bicycle.draw_rider(edit frame, pose, target, coat)
  }

  // A fallen rider mustn't hide the cart, and the cart mustn't hide any fruit.
  cart = ride.cart().map(side => cart_top(side))
  if cart is some(top) { draw_cart(edit frame, top) }
  if ride.stage is :fallen and tilt.abs() > spilling_tilt {
    draw_spill(edit frame, ride)
  } else {
    bicycle.draw_baskets(edit frame, pose, ride.balance, cart)
  }

  for index, bough in boughs { draw_fruit(edit frame, index, bough, index == cursor.bough) }
  frame
}

fn boughs_in_reach(ride: Ride) -> List<Bough> {
  if ride.stage is :picking and ride.tree() is some(tree) { copy tree.boughs[..] } else { [] }
}

// The tilt that the bicycle settles at.
pub fn resting_tilt(ride: Ride) -> F64 {
  match ride.stage {
    :picking | :deciding => F64(ride.balance.lean) * radians_per_lean
    :dismounted => 0.0
    :fallen => F64(ride.balance.lean.sign()) * fallen_tilt
  }
}

// The wheel skids out from under a rider who tilts far, which keeps a fall in the frame.
fn pose_at(tilt: F64) -> Pose {
  share = tilt / fallen_tilt
  Pose { foot: road.moved(-27.0 * share * share.abs(), -10.0 * share.powi(4)), tilt }
}

// The leaves and the road shift from one tree to the next.
fn draw_orchard(edit frame: Frame, tree_number: Int) {
  for row in 1..rows {
    frame.put(0, row, "██", bark)
    frame.put(columns - 2, row, "██", bark)
  }

  foliage = "⣿⣻⣿⣷⢿⣿⣽".char_list()
  fringe = "⠛⠟⠋⠿⠙⠻⠉".char_list()
  ruts = "⠉⠉⠋⠉⠉⠙⠉".char_list()
  for column in 0..columns {
    pattern = (column * column + column + 3 * tree_number + column / 3) % 7
    depth = ((column - columns / 2).abs() - 4) / 4
    for row in 0..depth {
      frame.put(column, row, "{foliage[(pattern + row) % 7]}", leaves)
    }

    frame.put(column, depth, "{fringe[pattern]}", leaves)
    frame.put(column, rows - 1, "{ruts[pattern]}", leaves)
  }
}

// A cart stands in front of a trunk, clear of the wheel and of a rider who has stepped down.
fn cart_top(side: Side) -> Ledge {
  first_column = if side is :left { 0 } else { columns - cart_width }
  Ledge { row: rows - 4, first_column, last_column: first_column + cart_width - 1 }
}

fn draw_cart(edit frame: Frame, top: Ledge) {
  for row, line in ["╓────╖", "║cart║", "╚O══O╝"] {
    frame.put(top.first_column, top.row + row, line, ink.cart)
  }
}

// A longer reach hangs further from the middle of the road.
fn fruit_place(index: Int, bough: Bough) -> Point {
  side = if bough.reach < 0 { -1.0 } else { 1.0 }
  Point { x: road.x + side * (18.0 + 3.0 * F64(bough.reach.abs())), y: 9.0 + 8.0 * F64(index) }
}

fn draw_branch(edit frame: Frame, fruit: Point) {
  (trunk, inward) = if fruit.x < road.x { (4.0, 1.0) } else { (2.0 * road.x - 5.0, -1.0) }
  var branch = Sketch.new()
  branch.path([Point { x: trunk, y: fruit.y - 2.0 }, fruit.moved(4.0 * inward, -4.0)])
  branch.paint(edit frame, bark)
}

fn draw_fruit(edit frame: Frame, index: Int, bough: Bough, is_chosen: Bool) {
  (column, row) = fruit_place(index, bough).cell()
  frame.put(column - 1 - bough.fruit.weight() / 2, row, "{index + 1}", Style { reverse: is_chosen })
  frame.append(words.apples(bough.fruit), ink.for_fruit(bough.fruit))
}

fn draw_spill(edit frame: Frame, ride: Ride) {
  (left, right) = (ride.balance.left, ride.balance.right)
  golden = left.golden + right.golden
  for apple in 0..left.weight() + right.weight() {
    // 13 and 35 have no common factor, so the apples scatter over every column between the trunks.
    (glyph, style) = if apple < golden { ("★", ink.gold) } else { ("●", ink.red_apple) }
    frame.put(2 + (5 + apple * 13) % 35, rows - 1 - apple % 2, glyph, style)
  }
}
