// Which of the terminal's events count as the player's keys.
import extra/tui { Event }

// Ctrl-C, Ctrl-L and Ctrl-Z are left out, since the event loop only acts on those that the view
// doesn't take. A key that the library has no name for arrives as `unknown`.
pub table is_key(event: Event) -> Bool {
  :key(:char('c' | 'l' | 'z'), :ctrl)                        => false
  :key(_, _) or :unknown(_) or :paste(_)                     => true
  :mouse(_) or :focus_gained or :focus_lost or :answer(_, _) => false
}

// An arrow or a function key is sent as Esc and a few characters. If some of those are late, the
// library gives up waiting and reports them as typing. This is how far such a key may have got.
pub type Escape = outside | after_esc | in_sequence

table next(escape: Escape, char: Char) -> Escape {
  _            | '\x1b'                  => :after_esc
  :after_esc   | '[' or 'O' or 'o'       => :in_sequence
  :in_sequence | '0'..='9' or ';' or '[' => :in_sequence
  _            | _                       => :outside
}

// Follows one event, and returns whether it has to be ignored as a late part of another key.
pub fn Escape.swallows(edit self, event: Event) -> Bool {
  if not is_key(event) { return false }

  is_late_part =
    self is :in_sequence or (self is :after_esc and event is :key(:char('[' | 'O' | 'o'), :plain))
  match event {
    :key(:escape, _) => self = :after_esc
    :key(:char(char), :plain) => self = next(self, char)
    // Esc and one character read as Alt, and a longer front of a sequence as unknown.
    :key(:char(char), :alt) => self = next(:after_esc, char)
    :unknown(bytes) => for byte in bytes { self = next(self, Char(byte)) }
    else => self = :outside
  }

  is_late_part
}
