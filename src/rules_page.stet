// The page that opens the game and explains it. Its text is laid out here as it is on the screen,
// with asterisks around what stands out.
import extra/tui { Frame, Style }
import ./balance { golden_points, max_lean }
import ./ink

const beside_the_picture = """
  *Wobble*
  Each road card tips you left or right:
    lean + basket pull + card = new lean
  Past {max_lean} either way, you fall.
  Used cards stay out for the lane.

  *Pick*
  Reaching for a bough adds to your lean.
  Every apple pulls 1 toward its basket,
  in every wobble until it's tipped.

  *Ride on or dismount*
  Dismounting stores your fruit, and ends
  your lane. A fall ends it too, and
  spills the baskets but not your store.
  """

const below_the_picture = """
  *Carts* stand at trees 2, 5 and 8. After picking at one, you may press t to tip
  the basket on its side into your store. That changes your pull, not your lean.
  *Take back* a pick, tip or dismount with u, until a new card or seed is shown.
  *●* A red apple is worth 1 point, and *★* a golden one {golden_points}. They weigh the same.
  A rival rides each lane after you, with the same trees and the same shuffle,
  and sees no more than you do. The larger store after five lanes wins.
  """

pub fn draw(edit frame: Frame) {
  frame.put(7, 0, "APPLES FROM A HIGH WHEELER", ink.gold)
  draw_text(edit frame, 41, 1, beside_the_picture)
  draw_text(edit frame, 1, 17, below_the_picture)
}

fn draw_text(edit frame: Frame, column: Int, top: Int, text: Str) {
  for row, line in text.lines() {
    frame.put(column, top + row, "", ink.plain)
    var stands_out = false
    for piece in line.split('*') {
      frame.append(piece, if stands_out { accent(piece) } else { ink.plain })
      stands_out = not stands_out
    }
  }
}

fn accent(piece: Str) -> Style {
  if piece == "●" { ink.red_apple } else { ink.gold }
}
