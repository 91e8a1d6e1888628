// The bottom line, which offers the keys that work now, or asks whether to quit.
import extra/tui { Frame }
import ./app { App, NextStep, TakeBack }
import ./ink

// Each hint is a key and what it does. A remark has no key.
pub fn for_game(state: App, take_back: TakeBack) -> List<(Text, Text)> {
  var hints = List<(Text, Text)>()
  if state.can_play(:pick(state.cursor)) {
    hints.append([("↑↓ 1-3", "bough"), ("←→", "basket"), ("space", "pick")])
  }

  if state.can_play(:ride_on) { hints.push(("r", "ride on")) }
  if state.can_play(:tip) { hints.push(("t", "tip")) }
  if state.can_play(:dismount) { hints.push(("d", "dismount")) }
  if state.next_step() is some(step) { hints.push(("space", step_name(step))) }
  if state.game.turn() is :game_over { hints.push(("n", "new game")) }
  match take_back {
    :allowed => hints.push(("u", "take back"))
    :no_move => {}
    :next_card_shown => hints.push(("", "too late for u: next card shown"))
    :seed_shown => hints.push(("", "too late for u: seed shown"))
  }

  hints + [("?", "rules"), ("q", "quit")]
}

table step_name(step: NextStep) -> Str {
  :watch_rival => "watch the rival"
  :skip_rival  => "skip"
  :next_lane   => "next lane"
}

pub fn for_rules() -> List<(Text, Text)> { [("space", "play"), ("q", "quit")] }

// The question takes the place of these hints while it's being asked.
pub fn draw(edit frame: Frame, hints: [(Text, Text)], is_asking_to_quit: Bool) {
  frame.put(0, frame.rows - 1, " ", ink.plain)
  if is_asking_to_quit {
    frame.append("Quit this game?   ", ink.strong)
    append_hints(edit frame, [("y", "quit"), ("any other key", "play on")])
  } else {
    append_hints(edit frame, hints)
  }
}

fn append_hints(edit frame: Frame, hints: [(Text, Text)]) {
  for (key, action) in hints {
    if not key.is_empty() { frame.append("{key} ", ink.gold) }
    frame.append("{action}   ", ink.faint)
  }
}
