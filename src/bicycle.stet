// Draws the high wheeler, its rider and its baskets, seen from behind and a little to one side.
import extra/tui { Frame, Style }
import ./balance { Balance, Fruit }
import ./dots { Point, Sketch, ellipse, on_ellipse }
import ./ink

const hub = Point { x: 0.0, y: -16.0 }
const wheel_width = 11.0
const wheel_height = 16.0
const spokes = 10
const arm_length = 15.0
const wicker = Style { color: :yellow }

// A basket's size in cells. It hangs by the middle of its upper row, which is called its rim.
const basket_columns = 5
const basket_rows = 2
const columns_beside_rim = basket_columns / 2
const apples_in_view = basket_columns - 2  // between its two sides
const basket_bottom = "╰" + "─".repeat(apples_in_view) + "╯"

// `foot` is where the big wheel meets the road, and `tilt` is in radians, clockwise.
pub data Pose { foot: Point, tilt: F64 }

// Takes a point that's measured from the foot of an upright bicycle to its place in the frame.
fn Pose.place(self, x: F64, y: F64) -> Point {
  (sin, cos) = (@tilt.sin(), @tilt.cos())
  @foot.moved(x * cos - y * sin, x * sin + y * cos)
}

fn Pose.path(self, points: [(F64, F64)]) -> List<Point> { points.map(((x, y)) => @place(x, y)) }

fn Pose.ring(self, center: Point, half_width: F64, half_height: F64) -> List<Point> {
  ellipse(center, half_width, half_height).map(point => @place(point.x, point.y))
}

pub fn draw(edit frame: Frame, pose: Pose) {
  var wires = Sketch.new(), iron = Sketch.new()
  for spoke in 0..spokes {
    rim = on_ellipse(hub, wheel_width, wheel_height, F64(spoke) / F64(spokes))
    wires.path(pose.path([(hub.x, hub.y), (rim.x, rim.y)]))
  }

  iron.path(pose.ring(hub, wheel_width, wheel_height))
  iron.path(pose.path([(-16.0, -36.0), (16.0, -36.0)]))

  // The small wheel may lift off the road, but doesn't sink into it.
  var tail = pose.place(-15.0, -4.0)
  tail.y = min(tail.y, pose.foot.y - 4.0)
  iron.path(ellipse(tail, 3.0, 4.0))
  iron.path(pose.path([(0.0, -35.0), (-6.0, -33.0), (-12.0, -27.0), (-15.0, -18.0)]) + [tail])

  wires.paint(edit frame, ink.faint)
  iron.paint(edit frame, ink.plain)
}

// The top row of something that stands by the road, and the columns that it takes up.
pub data Ledge { row: Int, first_column: Int, last_column: Int }

// The heavier basket hangs lower, and each shows its weight. One that comes down on `ledge` rests
// there.
pub fn draw_baskets(edit frame: Frame, pose: Pose, balance: Balance, ledge: Ledge?) {
  sag = F64(balance.pull().clamp(-4, 4))
  draw_basket(edit frame, pose.place(-16.0, -36.0), 10.0 - sag, balance.left, ledge)
  draw_basket(edit frame, pose.place(16.0, -36.0), 10.0 + sag, balance.right, ledge)
}

fn draw_basket(edit frame: Frame, hook: Point, drop: F64, fruit: Fruit, ledge: Ledge?) {
  rim = come_to_rest(hook.moved(0.0, drop), ledge)
  var strap = Sketch.new()
  strap.path([hook, rim])
  strap.paint(edit frame, wicker)

  (column, row) = rim.cell()
  (first_column, last_row) = (column - columns_beside_rim, row + basket_rows - 1)
  golden = min(fruit.golden, apples_in_view)
  red = min(fruit.red, apples_in_view - golden)
  frame.put(first_column, row, "┌", wicker)
  frame.append("★".repeat(golden), ink.gold)
  frame.append("●".repeat(red), ink.red_apple)
  frame.append("─".repeat(apples_in_view - golden - red) + "┐", wicker)
  frame.put(first_column, last_row, basket_bottom, wicker)
  frame.put(column, last_row, "{fruit.weight()}", ink.strong)
}

// Returns where a basket's rim ends up, which is higher if any of it would hang over the ledge.
fn come_to_rest(rim: Point, ledge: Ledge?) -> Point {
  below = ledge else return rim
  (column, row) = rim.cell()
  is_over_it =
    below.first_column - columns_beside_rim <= column <= below.last_column + columns_beside_rim
  if is_over_it { rim.moved_by_rows(min(below.row - basket_rows - row, 0)) } else { rim }
}

// `reaching_for` is a place in the frame that the nearer arm points to.
pub fn draw_rider(edit frame: Frame, pose: Pose, reaching_for: Point?, style: Style) {
  var rider = body(pose)
  shoulders = pose.place(0.0, -44.0)
  for side in [-1.0, 1.0] {
    rider.path(pose.path([(side, -35.0), (5.0 * side, -29.0), (3.0 * side, -19.0 + 3.0 * side)]))
    if reaching_for is some(fruit) and (fruit.x < shoulders.x) == (side < 0.0) {
      share = arm_length / max(shoulders.distance(fruit), arm_length)
      rider.path([shoulders, shoulders.toward(fruit, share)])
    } else {
      rider.path(pose.path([(0.0, -44.0), (6.0 * side, -41.0), (8.0 * side, -37.0)]))
    }
  }

  rider.paint(edit frame, style)
}

// Draws a rider who has stepped down, standing at `feet` and waving.
pub fn draw_walker(edit frame: Frame, feet: Point, style: Style) {
  pose = Pose { foot: feet.moved(0.0, 22.0), tilt: 0.0 }
  var walker = body(pose)
  walker.path(pose.path([(-3.0, -22.0), (-1.0, -35.0), (1.0, -35.0), (3.0, -22.0)]))
  walker.path(pose.path([(-5.0, -36.0), (0.0, -44.0), (6.0, -45.0), (9.0, -52.0)]))
  walker.paint(edit frame, style)
}

// The coat, head and top hat.
fn body(pose: Pose) -> Sketch {
  var sketch = Sketch.new()
  for x in [-1.5, -0.5, 0.5, 1.5] {
    sketch.path(pose.path([(x, -35.0), (x, -44.0)]))
    sketch.path(pose.path([(x, -52.0), (x, -56.0)]))
  }

  sketch.path(pose.ring(Point { x: 0.0, y: -48.5 }, 2.5, 3.0))
  sketch.path(pose.path([(-4.5, -52.0), (4.5, -52.0)]))
  sketch
}
