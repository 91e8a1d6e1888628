// Line drawing with braille characters, which have two columns and four rows of dots in each cell.
import math { tau }
import extra/tui { Frame, Style }

// A position in dots, from the top left.
pub data Point { x: F64, y: F64 }

pub fn Point.moved(self, right: F64, down: F64) -> Point { Point { x: @x + right, y: @y + down } }

pub fn Point.moved_by_rows(self, down: Int) -> Point { @moved(0.0, 4.0 * F64(down)) }

// Returns the point that's this share of the way to `other`.
pub fn Point.toward(self, other: Point, share: F64) -> Point {
  @moved((other.x - @x) * share, (other.y - @y) * share)
}

pub fn Point.distance(self, other: Point) -> F64 {
  ((other.x - @x).powi(2) + (other.y - @y).powi(2)).sqrt()
}

fn nearest_dot(position: F64) -> Int { position.round().to_int_clamped(-10_000, 10_000) }

// Returns the column and row of the cell that holds this point.
pub fn Point.cell(self) -> (Int, Int) {
  (nearest_dot(@x).floor_div(2), nearest_dot(@y).floor_div(4))
}

// The bit of each dot in a braille character, by its row and column.
const dot_bits: [[u32; 2]; 4] = [[0x01, 0x08], [0x02, 0x10], [0x04, 0x20], [0x40, 0x80]]
const blank_braille: u32 = 0x2800

// Lines that are drawn in one style. A cell has just one style, so one that's painted later
// replaces whole cells of an earlier one.
pub type Sketch { cells: Map<(Int, Int), u32> = Map() }

pub fn Sketch.new() -> Sketch { Sketch {} }

pub fn Sketch.dot(edit self, point: Point) {
  bit = dot_bits[nearest_dot(point.y).floor_mod(4)][nearest_dot(point.x).floor_mod(2)]
  @cells.get_or_insert(point.cell(), 0) |= bit
}

// Joins the points with straight lines.
pub fn Sketch.path(edit self, points: [Point]) {
  for at in 1..points.size {
    (from, to) = (points[at - 1], points[at])
    steps = nearest_dot(max((to.x - from.x).abs(), (to.y - from.y).abs()).ceil()) + 1
    for step in 0..=steps { @dot(from.toward(to, F64(step) / F64(steps))) }
  }
}

pub fn Sketch.paint(self, edit frame: Frame, style: Style) {
  for (column, row), bits in @cells {
    glyph = Char.of(blank_braille | bits) else panic("every set of dots has a character")
    frame.put(column, row, "{glyph}", style)
  }
}

// Returns the point that's this share of a turn around an ellipse.
pub fn on_ellipse(center: Point, half_width: F64, half_height: F64, turn: F64) -> Point {
  center.moved(half_width * (turn * tau).cos(), half_height * (turn * tau).sin())
}

pub fn ellipse(center: Point, half_width: F64, half_height: F64) -> List<Point> {
  List.filled_by(33, step => on_ellipse(center, half_width, half_height, F64(step) / 32.0))
}

test "lines become braille, and what's outside the frame is left out" {
  var sketch = Sketch.new(), frame = Frame.new((2, 1))
  sketch.path([Point { x: 0.0, y: -9.0 }, Point { x: 0.0, y: 3.0 }, Point { x: 9.0, y: 3.0 }])
  sketch.paint(edit frame, Style {})
  expect frame.text().trim() == "⣇⣀"
}
