// Compares the two riders lane by lane. It takes the board's place between lanes.
import extra/tui { Frame }
import ./game { Game, Outcome }
import ./ink

const left_edge = 41
const your_column = 55
const rivals_column = 68

pub fn draw(edit frame: Frame, game: Game, seed: u64?) {
  frame.put(left_edge, 3, "Lane", ink.faint)
  frame.put(your_column, 3, "You", ink.strong)
  frame.put(rivals_column, 3, "Rival", ink.strong)

  results = game.results()
  for index, name in game.lane_names {
    row = 5 + index
    frame.put(left_edge, row, name, if index < results.size { ink.plain } else { ink.faint })
    if results.get(index) is some(both) {
      draw_outcome(edit frame, your_column, row, both.you, other: both.rival)
      draw_outcome(edit frame, rivals_column, row, both.rival, other: both.you)
    }
  }

  total_row = 6 + game.lane_names.size
  frame.put(left_edge, total_row - 1, "─".repeat(38), ink.faint)
  frame.put(left_edge, total_row, "Stored", ink.strong)
  frame.put(your_column, total_row, "{game.your_store()}".pad_start(3), ink.strong)
  frame.put(rivals_column, total_row, "{game.rivals_store()}".pad_start(3), ink.strong)
  frame.put(left_edge, total_row + 2, "♣ the tree where the ride ended", ink.faint)
  if seed is some(number) {
    frame.put(left_edge, total_row + 3, "Seed {number}", ink.faint)
  }
}

fn draw_outcome(edit frame: Frame, column: Int, row: Int, outcome: Outcome, other: Outcome) {
  style = if outcome.stored > other.stored { ink.gold } else { ink.plain }
  frame.put(column, row, "{outcome.stored}".pad_start(3), style)
  if outcome.has_fallen { frame.append(" fell", ink.danger) }
  frame.append(" ♣{outcome.trees}", ink.faint)
}
