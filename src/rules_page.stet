// The page that opens the game and explains it.
import extra/tui { Frame }
import ./balance { golden_points, max_lean }
import ./ink

const left_edge = 41

pub fn draw(edit frame: Frame) {
  frame.put(7, 0, "APPLES FROM A HIGH WHEELER", ink.gold)

  draw_part(edit frame, 1, "Wobble", [
    "Each road card tips you left or right:",
    "  lean + basket pull + card = new lean",
    "Past {max_lean} either way, you fall.",
    "Used cards stay out for the lane.",
  ])
  draw_part(edit frame, 7, "Pick", [
    "Reaching for a bough adds to your lean.",
    "Every apple pulls 1 toward its basket,",
    "in every wobble until it's tipped.",
  ])
  draw_part(edit frame, 12, "Ride on or dismount", [
    "Dismounting stores your fruit, and ends",
    "your lane. A fall ends it too, and",
    "spills the baskets but not your store.",
  ])

  frame.put(1, 17, "Carts", ink.gold)
  frame.append(
    " stand at trees 2, 5 and 8. After picking at one, you may press t to tip",
    ink.plain,
  )
  frame.put(
    1,
    18,
    "the basket on its side into your store. That changes your pull, not your lean.",
    ink.plain,
  )

  frame.put(1, 19, "Take back", ink.gold)
  frame.append(" a pick, tip or dismount with u, until a new card or seed is shown.", ink.plain)

  frame.put(1, 20, "●", ink.red_apple)
  frame.append(" A red apple is worth 1 point, and ", ink.plain)
  frame.append("★", ink.gold)
  frame.append(" a golden one {golden_points}. They weigh the same.", ink.plain)
  frame.put(
    1,
    21,
    "A rival rides each lane after you, with the same trees and the same shuffle,",
    ink.plain,
  )
  frame.put(
    1,
    22,
    "and sees no more than you do. The larger store after five lanes wins.",
    ink.plain,
  )
}

fn draw_part(edit frame: Frame, top: Int, title: Str, lines: List<Text>) {
  frame.put(left_edge, top, title, ink.gold)
  for row, line in lines { frame.put(left_edge, top + 1 + row, line, ink.plain) }
}
