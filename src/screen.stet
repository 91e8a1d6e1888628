// Puts the screen together from its parts. Nothing here changes the state.
import extra/tui { Frame }
import ./app { App, TakeBack }
import ./board
import ./deck_strip
import ./hints
import ./ink
import ./rules_page
import ./scene
import ./scoreboard
import ./words

pub const width = 80
pub const height = 24

// Draws the game or the rules in the middle of the frame.
pub fn draw(edit frame: Frame, state: App) {
  column = max(frame.columns - width, 0) / 2
  row = max(frame.rows - height, 0) / 2
  frame.put_frame(
    column,
    row,
    if state.are_rules_shown { rules_picture(state) } else { picture(state) },
  )
}

fn picture(state: App) -> Frame {
  picture_with(state, state.shown_seed(), state.take_back_status())
}

// This is separate so that the proof below can tell that it never reads the state's own seed, or
// the decks in the steps that can be taken back.
fn picture_with(state: App, seed: u64?, take_back: TakeBack) -> Frame {
  // The chances are for the rider on the screen, and for the pick under the cursor.
  claim before words.odds(shown) { state.ride().is_exact(shown, state.next_balance()) }
  claim if state.ride().may_draw_again() { words.odds called }
  claim before board.draw(_, ride, cursor, _) { ride == state.ride() and cursor == state.cursor }
  claim before deck_strip.draw(_, ride, balance) {
    ride == state.ride() and balance == state.next_balance()
  }

  var frame = Frame.new((width, height))
  draw_heading(edit frame, state)
  draw_scene(edit frame, state)
  if state.game.turn() is :lane_over | :game_over {
    scoreboard.draw(edit frame, state.game, seed)
  } else {
    board.draw(edit frame, state.ride(), state.cursor, state.next_balance())
  }

  deck_strip.draw(edit frame, state.ride(), state.next_balance())
  if state.game.turn() is :game_over { frame.put(1, 21, words.verdict(state.game), ink.gold) }
  frame.put(1, 22, narration(state), ink.strong)
  hints.draw(edit frame, hints.for_game(state, take_back), state.is_asking_to_quit)
  frame
}

// Two games that differ only in their decks look the same, down to their colors, for as long as the
// same cards have been drawn. Their seeds may differ too, until the game is over.
pub proof fn screen_hides_the_order(a: App, b: App) {
  require a.game.you.ride == b.game.you.ride, a.game.rival.ride == b.game.rival.ride
  require a.game.past == b.game.past, a.game.lane_names == b.game.lane_names
  require a.cursor == b.cursor, a.is_rival_shown == b.is_rival_shown, identical(a.sway, b.sway)
  require a.is_asking_to_quit == b.is_asking_to_quit, a.is_scoreboard_held == b.is_scoreboard_held
  require (a.seed == b.seed and a.is_seed_given == b.is_seed_given)
    or a.game.turn() is not :game_over
  claim if picture(a) returns first and picture(b) returns second { identical(first, second) }
  claim identical(rules_picture(a), rules_picture(b))
}

fn rules_picture(state: App) -> Frame {
  var frame = Frame.new((width, height))
  draw_scene(edit frame, state)
  rules_page.draw(edit frame)
  hints.draw(edit frame, hints.for_rules(), state.is_asking_to_quit)
  frame
}

fn draw_scene(edit frame: Frame, state: App) {
  coat = if state.is_rival_shown { ink.rivals_coat } else { ink.your_coat }
  frame.put_frame(0, 1, scene.picture(state.ride(), state.cursor, state.sway.tilt, coat))
}

fn narration(state: App) -> Text {
  if state.is_rival_shown { words.narrate_rival(state.ride()) } else { words.narrate(state.ride()) }
}

fn draw_heading(edit frame: Frame, state: App) {
  (game, ride) = (state.game, state.ride())
  frame.put(1, 0, "Lane {game.past.size + 1} of {game.lane_names.size}: ", ink.plain)
  frame.append(game.lane_names[game.past.size], ink.strong)
  frame.put(30, 0, "♣".repeat(ride.drawn.size), ink.safe)
  frame.append("·".repeat(ride.tree_count() - ride.drawn.size), ink.faint)
  frame.append(" Tree {ride.drawn.size}/{ride.tree_count()}", ink.faint)
  stores = "Stored: you {game.your_store()}, rival {game.rivals_store()}"
  frame.put(width - 1 - stores.size, 0, stores, ink.strong)
}
