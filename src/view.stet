// How the screen is put together, and what each key does.
import extra/term_ui as ui
import extra/tui { Frame }
import ./app { App, NextStep, TakeBack }
import ./board
import ./deck_strip
import ./ink
import ./keyboard
import ./rules_page
import ./scene
import ./scoreboard
import ./sway
import ./words

const width = 80
const height = 24
const rival_pace = 800ms
const scoreboard_hold = 1s

// This runs again after every key or timer, so it changes the state only inside a handler.
pub fn show(edit state: App) {
  // This has to be the first handler. `intercept_keys` won't do, since it isn't given `unknown`.
  ui.on_event(event => state.escape.swallows(event))

  // Unlike the game's own timers, this one runs on behind the rules and the question.
  if state.is_scoreboard_held and ui.after("hold", scoreboard_hold) { state.release_scoreboard() }

  ui.with_size((columns, rows) => {
    if columns < width or rows < height {
      // The game's keys are off, so that nobody rides on without seeing the chance.
      ui.text("Please make the terminal at least {width} by {height}, or press q to quit.")
      if is_letter_pressed('q') { ui.quit() }
    } else {
      handle_events(edit state)
      ui.canvas((edit frame) => {
        draw_centered(
          edit frame,
          if state.are_rules_shown { rules_picture(state) } else { picture(state) },
        )
      })
    }
  })
}

// Behind the question or the rules, the game's keys and timers are off.
fn handle_events(edit state: App) {
  // It only quits unasked if no card has been drawn, or if every lane has its result.
  claim before ui.quit() {
    game = old state.game
    old state.is_asking_to_quit
      or (game.past.is_empty() and game.you.ride.drawn.is_empty())
      or game.results().size == game.lane_names.size
  }

  if state.is_asking_to_quit {
    handle_answer(edit state)
  } else if is_letter_pressed('q') {
    if state.game.is_under_way() { state.is_asking_to_quit = true } else { ui.quit() }
  } else if state.are_rules_shown {
    if is_confirmed() or ui.is_pressed(:char('?')) or ui.is_pressed(:escape) {
      state.are_rules_shown = false
    }
  } else {
    handle_keys(edit state)
    animate(edit state)
  }
}

fn handle_answer(edit state: App) {
  if is_letter_pressed('y') { ui.quit() }
  ui.on_event(event => {
    is_key = keyboard.is_key(event)
    if is_key { state.is_asking_to_quit = false }
    is_key
  })
}

fn handle_keys(edit state: App) {
  if ui.is_pressed(:char('?')) { state.are_rules_shown = true }
  if state.can_play(:pick(state.cursor)) { handle_picking_keys(edit state) }
  if state.can_play(:ride_on) and is_letter_pressed('r') { state.play(:ride_on) }
  if state.can_play(:tip) and is_letter_pressed('t') { state.play(:tip) }
  if state.can_play(:dismount) and is_letter_pressed('d') { state.play(:dismount) }
  if state.take_back_status() is :allowed and is_letter_pressed('u') { state.take_back() }
  if state.next_step() is some(step) and is_confirmed() {
    match step {
      :watch_rival => state.watch_rival()
      :skip_rival => state.skip_rival()
      :next_lane => state.next_lane()
    }
  }

  if state.is_rival_riding() and ui.every("rival", rival_pace) { state.move_rival() }
  if state.game.turn() is :game_over and is_letter_pressed('n') { state.start_another_game() }
}

fn handle_picking_keys(edit state: App) {
  for index, digit in ['1', '2', '3'] {
    if ui.is_pressed(:char(digit)) { state.point_at_bough(index) }
  }

  if ui.is_pressed(:up) { state.point_at_bough(state.cursor.bough - 1) }
  if ui.is_pressed(:down) { state.point_at_bough(state.cursor.bough + 1) }
  if ui.is_pressed(:left) { state.point_at_basket(:left) }
  if ui.is_pressed(:right) { state.point_at_basket(:right) }
  if is_confirmed() { state.play(:pick(state.cursor)) }
}

// Takes the small letter or its capital, so that Caps Lock makes no difference.
fn is_letter_pressed(small: Char) -> Bool {
  ui.is_pressed(:char(small)) or ui.is_pressed(:char(small.upper_ascii()))
}

// Neither key ever rides on, so pressing one twice risks nothing.
fn is_confirmed() -> Bool { ui.is_pressed(:char(' ')) or ui.is_pressed(:enter) }

// The timer stops once the bicycle is still.
fn animate(edit state: App) {
  target = scene.resting_tilt(state.ride())
  if not state.sway.is_at_rest(target) and ui.every("sway", sway.tick) { state.sway.step(target) }
}

// Each hint is a key and what it does. A remark has no key.
fn key_hints(state: App, take_back: TakeBack) -> List<(Text, Text)> {
  var hints = List<(Text, Text)>()
  if state.can_play(:pick(state.cursor)) {
    hints.append([("↑↓ 1-3", "bough"), ("←→", "basket"), ("space", "pick")])
  }

  if state.can_play(:ride_on) { hints.push(("r", "ride on")) }
  if state.can_play(:tip) { hints.push(("t", "tip")) }
  if state.can_play(:dismount) { hints.push(("d", "dismount")) }
  if state.next_step() is some(step) { hints.push(("space", step_name(step))) }
  if state.game.turn() is :game_over { hints.push(("n", "new game")) }
  match take_back {
    :allowed => hints.push(("u", "take back"))
    :no_move => {}
    :next_card_shown => hints.push(("", "too late for u: next card shown"))
    :seed_shown => hints.push(("", "too late for u: seed shown"))
  }

  hints + [("?", "rules"), ("q", "quit")]
}

table step_name(step: NextStep) -> Str {
  :watch_rival => "watch the rival"
  :skip_rival  => "skip"
  :next_lane   => "next lane"
}

fn draw_centered(edit frame: Frame, inner: Frame) {
  column = max(frame.columns - inner.columns, 0) / 2
  row = max(frame.rows - inner.rows, 0) / 2
  frame.put_frame(column, row, inner)
}

fn picture(state: App) -> Frame {
  picture_with(state, state.shown_seed(), state.take_back_status())
}

// This is separate so that the proof below can tell that it never reads the state's own seed, or
// the decks in the steps that can be taken back.
fn picture_with(state: App, seed: u64?, take_back: TakeBack) -> Frame {
  // The chances are for the rider on the screen, and for the pick under the cursor.
  claim before words.odds(shown) { state.ride().is_exact(shown, state.next_balance()) }
  claim if state.ride().may_draw_again() { words.odds called }
  claim before board.draw(_, ride, cursor, _) { ride == state.ride() and cursor == state.cursor }
  claim before deck_strip.draw(_, ride, balance) {
    ride == state.ride() and balance == state.next_balance()
  }

  var frame = Frame.new((width, height))
  draw_heading(edit frame, state)
  draw_scene(edit frame, state)
  if state.game.turn() is :lane_over | :game_over {
    scoreboard.draw(edit frame, state.game, seed)
  } else {
    board.draw(edit frame, state.ride(), state.cursor, state.next_balance())
  }

  deck_strip.draw(edit frame, state.ride(), state.next_balance())
  if state.game.turn() is :game_over { frame.put(1, 21, words.verdict(state.game), ink.gold) }
  frame.put(1, 22, narration(state), ink.strong)
  draw_bottom_line(edit frame, state, key_hints(state, take_back))
  frame
}

// Two games that differ only in their decks look the same, down to their colors, for as long as the
// same cards have been drawn. Their seeds may differ too, until the game is over.
pub proof fn screen_hides_the_order(a: App, b: App) {
  require a.game.you.ride == b.game.you.ride, a.game.rival.ride == b.game.rival.ride
  require a.game.past == b.game.past, a.game.lane_names == b.game.lane_names
  require a.cursor == b.cursor, a.is_rival_shown == b.is_rival_shown, identical(a.sway, b.sway)
  require a.is_asking_to_quit == b.is_asking_to_quit, a.is_scoreboard_held == b.is_scoreboard_held
  require (a.seed == b.seed and a.is_seed_given == b.is_seed_given)
    or a.game.turn() is not :game_over
  claim if picture(a) returns first and picture(b) returns second { identical(first, second) }
  claim identical(rules_picture(a), rules_picture(b))
}

fn rules_picture(state: App) -> Frame {
  var frame = Frame.new((width, height))
  draw_scene(edit frame, state)
  rules_page.draw(edit frame)
  draw_bottom_line(edit frame, state, [("space", "play"), ("q", "quit")])
  frame
}

fn draw_scene(edit frame: Frame, state: App) {
  coat = if state.is_rival_shown { ink.rivals_coat } else { ink.your_coat }
  frame.put_frame(0, 1, scene.picture(state.ride(), state.cursor, state.sway.tilt, coat))
}

fn narration(state: App) -> Text {
  if state.is_rival_shown { words.narrate_rival(state.ride()) } else { words.narrate(state.ride()) }
}

fn draw_heading(edit frame: Frame, state: App) {
  (game, ride) = (state.game, state.ride())
  frame.put(1, 0, "Lane {game.past.size + 1} of {game.lane_names.size}: ", ink.plain)
  frame.append(game.lane_names[game.past.size], ink.strong)
  frame.put(30, 0, "♣".repeat(ride.drawn.size), ink.safe)
  frame.append("·".repeat(ride.tree_count() - ride.drawn.size), ink.faint)
  frame.append(" Tree {ride.drawn.size}/{ride.tree_count()}", ink.faint)
  stores = "Stored: you {game.your_store()}, rival {game.rivals_store()}"
  frame.put(width - 1 - stores.size, 0, stores, ink.strong)
}

fn draw_bottom_line(edit frame: Frame, state: App, hints: [(Text, Text)]) {
  frame.put(0, height - 1, " ", ink.plain)
  if state.is_asking_to_quit {
    frame.append("Quit this game?   ", ink.strong)
    append_hints(edit frame, [("y", "quit"), ("any other key", "play on")])
  } else {
    append_hints(edit frame, hints)
  }
}

fn append_hints(edit frame: Frame, hints: [(Text, Text)]) {
  for (key, action) in hints {
    if not key.is_empty() { frame.append("{key} ", ink.gold) }
    frame.append("{action}   ", ink.faint)
  }
}
