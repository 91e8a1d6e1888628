// What each key and timer does.
import extra/term_ui as ui
import ./app { App }
import ./keyboard
import ./scene
import ./screen { height, width }
import ./sway

const rival_pace = 800ms
const scoreboard_hold = 1s

// This runs again after every key or timer, so it changes the state only inside a handler.
pub fn show(edit state: App) {
  // This has to be the first handler. `intercept_keys` won't do, since it isn't given `unknown`.
  ui.on_event(event => state.escape.swallows(event))

  // Unlike the game's own timers, this one runs on behind the rules and the question.
  if state.is_scoreboard_held and ui.after("hold", scoreboard_hold) { state.release_scoreboard() }

  ui.with_size((columns, rows) => {
    if columns < width or rows < height {
      // The game's keys are off, so that nobody rides on without seeing the chance.
      ui.text("Please make the terminal at least {width} by {height}, or press q to quit.")
      if is_letter_pressed('q') { ui.quit() }
    } else {
      handle_events(edit state)
      ui.canvas((edit frame) => screen.draw(edit frame, state))
    }
  })
}

// Behind the question or the rules, the game's keys and timers are off.
fn handle_events(edit state: App) {
  // It only quits unasked if no card has been drawn, or if every lane has its result.
  claim before ui.quit() {
    game = old state.game
    old state.is_asking_to_quit
      or (game.past.is_empty() and game.you.ride.drawn.is_empty())
      or game.results().size == game.lane_names.size
  }

  if state.is_asking_to_quit {
    handle_answer(edit state)
  } else if is_letter_pressed('q') {
    if state.game.is_under_way() { state.is_asking_to_quit = true } else { ui.quit() }
  } else if state.are_rules_shown {
    if is_confirmed() or ui.is_pressed(:char('?')) or ui.is_pressed(:escape) {
      state.are_rules_shown = false
    }
  } else {
    handle_keys(edit state)
    animate(edit state)
  }
}

fn handle_answer(edit state: App) {
  if is_letter_pressed('y') { ui.quit() }
  ui.on_event(event => {
    is_key = keyboard.is_key(event)
    if is_key { state.is_asking_to_quit = false }
    is_key
  })
}

fn handle_keys(edit state: App) {
  if ui.is_pressed(:char('?')) { state.are_rules_shown = true }
  if state.can_play(:pick(state.cursor)) { handle_picking_keys(edit state) }
  if state.can_play(:ride_on) and is_letter_pressed('r') { state.play(:ride_on) }
  if state.can_play(:tip) and is_letter_pressed('t') { state.play(:tip) }
  if state.can_play(:dismount) and is_letter_pressed('d') { state.play(:dismount) }
  if state.take_back_status() is :allowed and is_letter_pressed('u') { state.take_back() }
  if state.next_step() is some(step) and is_confirmed() {
    match step {
      :watch_rival => state.watch_rival()
      :skip_rival => state.skip_rival()
      :next_lane => state.next_lane()
    }
  }

  if state.is_rival_riding() and ui.every("rival", rival_pace) { state.move_rival() }
  if state.game.turn() is :game_over and is_letter_pressed('n') { state.start_another_game() }
}

fn handle_picking_keys(edit state: App) {
  for index, digit in ['1', '2', '3'] {
    if ui.is_pressed(:char(digit)) { state.point_at_bough(index) }
  }

  if ui.is_pressed(:up) { state.point_at_bough(state.cursor.bough - 1) }
  if ui.is_pressed(:down) { state.point_at_bough(state.cursor.bough + 1) }
  if ui.is_pressed(:left) { state.point_at_basket(:left) }
  if ui.is_pressed(:right) { state.point_at_basket(:right) }
  if is_confirmed() { state.play(:pick(state.cursor)) }
}

// Takes the small letter or its capital, so that Caps Lock makes no difference.
fn is_letter_pressed(small: Char) -> Bool {
  ui.is_pressed(:char(small)) or ui.is_pressed(:char(small.upper_ascii()))
}

// Neither key ever rides on, so pressing one twice risks nothing.
fn is_confirmed() -> Bool { ui.is_pressed(:char(' ')) or ui.is_pressed(:enter) }

// The timer stops once the bicycle is still.
fn animate(edit state: App) {
  target = scene.resting_tilt(state.ride())
  if not state.sway.is_at_rest(target) and ui.every("sway", sway.tick) { state.sway.step(target) }
}
