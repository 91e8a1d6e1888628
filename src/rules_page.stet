// The page that opens the game and explains it. Its text is laid out here as it is on the screen,
// with asterisks around what stands out.
import extra/tui { Frame, Style }
import ./balance { golden_points, max_lean }
import ./ink

const beside_the_picture = """
  *Wobble*
  Each road card tips you left or right:
    lean + basket pull + card = new lean
  Past {max_lean} either way, you fall.
  Used cards stay out for the lane.

  *Pick*
  Reaching for a bough adds to your lean.
  Every apple pulls 1 toward its basket,
  in every wobble until it's tipped.

  *Ride on or dismount*
  Dismounting stores your fruit, and ends
  your lane. A fall ends it too, and
  spills the baskets but not your store.
  """

const below_the_picture = """
  *Carts* stand at trees 2, 5 and 8. After picking at one, you may press t to tip
  the basket on its side into your store. That changes your pull, not your lean.
  *Take back* a pick, tip or dismount with u, until a new card or seed is shown.
  *●* A red apple is worth 1 point, and *★* a golden one {golden_points}. They weigh the same.
  A rival rides each lane after you, with the same trees and the same shuffle,
  and sees no more than you do. The larger store after five lanes wins.
  """

// A stretch of one line that's all in one style.
data Piece { column: Int, row: Int, text: Text, style: Style }

const pieces: List<Piece> = lay_out(7, 0, "*APPLES FROM A HIGH WHEELER*")
  + lay_out(41, 1, beside_the_picture)
  + lay_out(1, 17, below_the_picture)

pub fn draw(edit frame: Frame) {
  for piece in pieces { frame.put(piece.column, piece.row, piece.text, piece.style) }
}

fn lay_out(left_edge: Int, top: Int, text: Str) -> List<Piece> {
  var found = List<Piece>()
  for row, line in text.lines() {
    var column = left_edge
    for at, piece in line.split('*').list() {
      style = if at % 2 == 0 { ink.plain } else { accent(piece) }
      if not piece.is_empty() {
        found.push(Piece { column, row: top + row, text: piece, style })
      }

      column += piece.char_count()
    }
  }

  found
}

fn accent(piece: Str) -> Style {
  if piece == "●" { ink.red_apple } else { ink.gold }
}
