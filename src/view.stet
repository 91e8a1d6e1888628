// Joins the keys, the timers and the screen.
import extra/term_ui as ui
import ./app { App }
import ./controls
import ./screen { height, width }
import ./timers

// This runs again after every key or timer, so it changes the state only inside a handler.
pub fn show(edit state: App) {
  // This has to be the first handler. `intercept_keys` won't do, since it isn't given `unknown`.
  ui.on_event(event => state.escape.swallows(event))

  ui.with_size((columns, rows) => {
    is_large_enough = columns >= width and rows >= height
    timers.run(edit state, is_large_enough)
    if is_large_enough {
      controls.handle_keys(edit state)
      ui.canvas((edit frame) => screen.draw(edit frame, state))
    } else {
      ui.text("Please make the terminal at least {width} by {height}, or press q to quit.")
      controls.handle_keys_when_too_small()
    }
  })
}
