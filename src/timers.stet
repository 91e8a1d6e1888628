// What happens by the clock.
import extra/term_ui as ui
import ./app { App }
import ./scene
import ./sway

const rival_pace = 800ms
const scoreboard_hold = 1s

// A timer runs for as long as it's asked about, and starts afresh after a break.
pub fn run(edit state: App, is_large_enough: Bool) {
  claim ui.quit never called

  // The scoreboard's second runs on even while the game waits.
  if state.is_scoreboard_held and ui.after("hold", scoreboard_hold) { state.release_scoreboard() }
  if not is_large_enough or state.are_rules_shown or state.is_asking_to_quit { return }

  if state.is_rival_riding() and ui.every("rival", rival_pace) { state.move_rival() }
  target = scene.resting_tilt(state.ride())
  if not state.sway.is_at_rest(target) and ui.every("sway", sway.tick) { state.sway.step(target) }
}
