// Which of the terminal's events count as the player's keys.
import extra/tui { Event }

// Ctrl-C, Ctrl-L and Ctrl-Z are left out, since the event loop only acts on those that the view
// doesn't take. A key that the library has no name for arrives as `unknown`.
pub table is_key(event: Event) -> Bool {
  :key(:char('c' | 'l' | 'z'), :ctrl)                        => false
  :key(_, _) or :unknown(_) or :paste(_)                     => true
  :mouse(_) or :focus_gained or :focus_lost or :answer(_, _) => false
}
