// These tests run the real main on a fake terminal. Time is simulated, so waiting takes no time.
import sockets { FakeSignals }
import system { FakeEnv, FakeLog, FakeStdin, FakeStdout }
import unix { FakeTerminal }
import extra/tui

with Env = FakeEnv.new(),
  Log = FakeLog.new(),
  Signals = FakeSignals.new(),
  Stdin = FakeStdin { input: [], stays_open: true },
  Stdout, Console = FakeStdout.new(),
  Terminal = FakeTerminal.new()

const leave_full_screen = "\x1b[?1049l"

// Returns what the terminal showed just before the program put it back.
fn last_screen() -> Text {
  var pane = tui.Pane.new(80, 24, 0)
  (drawn, _) = Stdout.out.cut_bytes(leave_full_screen)
  _ = pane.push(drawn)
  pane.frame(0).text()
}

test "q quits, and the terminal is put back" {
  // If the q were lost, the program would rightly keep running.
  run_as_written()
  Stdin.after(1s, " r")
  Stdin.after(2s, "q")
  expect main() == 0 and Terminal.mode is :normal
  expect Stdout.out.contains("Pick a bough")
}

test "Q quits from the rules, from the middle of a ride, and on a small terminal" {
  run_as_written()
  (keys, columns, shown) =
    each(("", 80, "Past 5 either way"), (" R", 80, "Pick a bough"), ("", 79, "at least 80 by 24"))
  Terminal.columns = columns
  Stdin.after(1s, keys)
  Stdin.after(2s, "Q")
  expect main() == 0 and last_screen().contains(shown)
}

test "it opens on the rules, and --seed chooses the lanes" {
  run_as_written()
  Env.arguments = ["--seed", "1"]
  Stdin.after(1s, " r")
  Stdin.after(2s, "q")
  expect main() == 0 and Stdout.out.contains("APPLES FROM A HIGH WHEELER")
  expect Stdout.out.contains("Chance of falling: 5 in 15")
}

test "a seed that isn't a whole number from 0 up is refused" {
  run_as_written()
  Env.arguments = ["--seed", each("-1", "pippin", "18446744073709551616")]
  expect main() == 2
}

test "Ctrl-C isn't a success" {
  run_as_written()
  Stdin.after(1s, "\x03")
  expect main() == 130
}

test "the terminal is put back after SIGTERM" {
  run_as_written()  // If the signal were lost, the program would rightly keep running.
  Signals.after(1s, :term)
  _ = main()
  expect Terminal.mode is :normal and Signals.exit_signal == :term
}

// Returns each private mode that the program has turned on, as it would by ESC [ ? 1000 ; 1006 h.
fn modes_turned_on() -> List<Int> {
  var modes = List<Int>()
  for sequence in Stdout.out.split('\x1b') {
    rest = sequence.strip_prefix("[?") else continue
    end = rest.skip(0, ascii_set("0123456789;"))
    if rest.get(end) == 'h' {
      modes.append(rest[..end].split(';').filter_map(n => n.to_int()))
    }
  }

  modes
}

test "from start to quit, the terminal is never asked to report the mouse" {
  run_as_written()
  Stdin.after(1s, " " + "r d   ".repeat(5))
  Terminal.after(2s, 79, 24)
  Terminal.after(3s, 100, 30)
  Stdin.after(4s, "\x0c")  // Ctrl-L draws the screen afresh, as does coming back from Ctrl-Z.
  Stdin.after(5s, "\x1a")
  Stdin.after(6s, "n?")
  Stdin.after(7s, "q")
  expect main() == 0

  // 1049 is the full screen. The others are xterm's mouse reports and their encodings.
  modes = modes_turned_on()
  expect modes.has(1049)
    and not modes.any(mode => mode is 9 | 1000..=1003 | 1005 | 1006 | 1015 | 1016)
}

test "it says so if there's no terminal" {
  Terminal.attached = false
  expect main() == 1 and Log.lines.any(line => line.contains("can't use the terminal"))
}

// A player could learn the decks of a game that always came up.
test "without --seed, each run has other lanes" {
  run_as_written()
  var screens = Set<List<u8>>()
  for _ in 0..8 {
    start = Stdout.out.size
    Stdin.after(1s, " r")
    Stdin.after(2s, "q")
    expect main() == 0
    screens.add(copy Stdout.out[start..])
  }

  expect screens.size == 8
}
