// Sits at the game's screen with no terminal, types at it and lets time pass.
import extra/term_ui as ui
import extra/tui { Frame }
import ../app { App }
import ../lane { Lane }
import ../view
import ./onlooker { Onlooker, part }

// How long the rival takes over each move.
pub const beat = 800ms

pub data Player { state: App, session: ui.Session = ui.Session.new((80, 24)) }

// Starts the game that `--seed` would, with the rules closed.
pub fn sit_down(seed: u64) -> Player { Player { state: App.new(seed) } }

// Starts a game on these lanes, whatever the seed would have given.
pub fn sit_down_to(lanes: [Lane], seed: u64 = 0, is_seed_given: Bool = false) -> Player {
  Player { state: app.on_lanes(lanes, seed, is_seed_given) }
}

// Returns the screen, with its colors, after this much time and then these keys.
pub fn Player.look(edit self, keys: Str = "", after: Duration = 0s) -> Frame {
  @session.advance(after)
  @session.send_keys(keys)
  @session.render((edit provider) => with ui.View = edit provider { view.show(edit @state) })
}

// Returns the text on the screen after these keys are typed.
pub fn Player.press(edit self, keys: Str) -> ignorable Text { @look(keys).text() }

// Returns the text on the screen after this much time. Each timer fires once at most.
pub fn Player.wait(edit self, time: Duration) -> ignorable Text { @look(after: time).text() }

pub fn Player.next_beat(edit self) -> ignorable Text { @wait(beat) }

// Waits until no timer is left, and so until the bicycle is still.
pub fn Player.settle(edit self) -> ignorable Text {
  while @session.next_timeout() is some(time) { @wait(time) }
  @press("")
}

// An empty key stands for waiting one of the rival's beats.
pub fn Player.press_or_wait(edit self, key: Str) -> ignorable Text {
  if key.is_empty() { @next_beat() } else { @press(key) }
}

// Starts the rival, and has an onlooker check each of its moves until its ride ends.
pub fn Player.watch_rival(edit self) -> ignorable Onlooker {
  var onlooker = Onlooker.new(@press(" "))
  loop {
    (before, screen) = (@press(""), @next_beat())
    if screen.contains("The rival steps down") { return onlooker }
    if screen.contains("The rival tips") {
      onlooker.see_tip(before, screen, "rival ")
      continue
    }

    onlooker.see_wobble(screen)
    if onlooker.has_fallen { return onlooker }
    onlooker.see_pick(screen, @next_beat())
  }
}

// Waits until a scoreboard that the rival rode up to lets the player go on, and presses space.
pub fn Player.leave_scoreboard(edit self) -> ignorable Text { @look(" ", after: 1s).text() }

pub fn Player.expect_no_tip(edit self) {
  (screen, before) = (@press(""), @state)
  expect not screen.contains("t tip") and not screen.contains("Tip ")
  expect @press("tT") == screen and @state == before
}

pub fn bottom_line(screen: Str) -> Text { part(screen, 23, 0, 80) }

pub fn expect_shown(screen: Str, texts: List<Text>) {
  for text in texts { expect screen.contains(text) }
}
