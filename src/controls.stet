// What each key does.
import extra/term_ui as ui
import ./app { App }
import ./keyboard

// Behind the question or the rules, the game's keys are off.
pub fn handle_keys(edit state: App) {
  // It only quits unasked if no card has been drawn, or if every lane has its result.
  claim before ui.quit() {
    game = old state.game
    old state.is_asking_to_quit
      or (game.past.is_empty() and game.you.ride.drawn.is_empty())
      or game.results().size == game.lane_names.size
  }

  if state.is_asking_to_quit {
    handle_answer(edit state)
  } else if is_letter_pressed('q') {
    if state.game.is_under_way() { state.is_asking_to_quit = true } else { ui.quit() }
  } else if state.are_rules_shown {
    if is_confirmed() or ui.is_pressed(:char('?')) or ui.is_pressed(:escape) {
      state.are_rules_shown = false
    }
  } else {
    handle_game_keys(edit state)
  }
}

// The game's keys are off, so that nobody rides on without seeing the chance.
pub fn handle_keys_when_too_small() {
  if is_letter_pressed('q') { ui.quit() }
}

fn handle_answer(edit state: App) {
  if is_letter_pressed('y') { ui.quit() }
  ui.on_event(event => {
    is_key = keyboard.is_key(event)
    if is_key { state.is_asking_to_quit = false }
    is_key
  })
}

fn handle_game_keys(edit state: App) {
  if ui.is_pressed(:char('?')) { state.are_rules_shown = true }
  if state.can_play(:pick(state.cursor)) { handle_picking_keys(edit state) }
  if state.can_play(:ride_on) and is_letter_pressed('r') { state.play(:ride_on) }
  if state.can_play(:tip) and is_letter_pressed('t') { state.play(:tip) }
  if state.can_play(:dismount) and is_letter_pressed('d') { state.play(:dismount) }
  if state.take_back_status() is :allowed and is_letter_pressed('u') { state.take_back() }
  if state.next_step() is some(step) and is_confirmed() {
    match step {
      :watch_rival => state.watch_rival()
      :skip_rival => state.skip_rival()
      :next_lane => state.next_lane()
    }
  }

  if state.game.turn() is :game_over and is_letter_pressed('n') { state.start_another_game() }
}

fn handle_picking_keys(edit state: App) {
  for index, digit in ['1', '2', '3'] {
    if ui.is_pressed(:char(digit)) { state.point_at_bough(index) }
  }

  if ui.is_pressed(:up) { state.point_at_bough(state.cursor.bough - 1) }
  if ui.is_pressed(:down) { state.point_at_bough(state.cursor.bough + 1) }
  if ui.is_pressed(:left) { state.point_at_basket(:left) }
  if ui.is_pressed(:right) { state.point_at_basket(:right) }
  if is_confirmed() { state.play(:pick(state.cursor)) }
}

// Takes the small letter or its capital, so that Caps Lock makes no difference.
fn is_letter_pressed(small: Char) -> Bool {
  ui.is_pressed(:char(small)) or ui.is_pressed(:char(small.upper_ascii()))
}

// Neither key ever rides on, so pressing one twice risks nothing.
fn is_confirmed() -> Bool { ui.is_pressed(:char(' ')) or ui.is_pressed(:enter) }
