// These tests run the real main on a fake terminal. Time is simulated, so waiting takes no time.
import sockets { FakeSignals }
import system { FakeEnv, FakeLog, FakeStdin, FakeStdout }
import unix { FakeTerminal }
import extra/tui
import ./test_helpers/keystrokes { left, quick_game, quick_lane, right, to_left, to_the_cart }
import ./test_helpers/player { bottom_line, expect_shown }

with Env = FakeEnv.new(),
  Log = FakeLog.new(),
  Signals = FakeSignals.new(),
  Stdin = FakeStdin { input: [], stays_open: true },
  Stdout, Console = FakeStdout.new(),
  Terminal = FakeTerminal.new()

const leave_full_screen = "\x1b[?1049l"

// Returns what the terminal showed just before the program put it back.
fn last_screen() -> Text {
  var pane = tui.Pane.new(80, 24, 0)
  (drawn, _) = Stdout.out.cut_bytes(leave_full_screen)
  _ = pane.push(drawn)
  pane.frame(0).text()
}

// The ways to end a run.
table Exit | keys: Str | code: u8 {
  quit     | "qy"      | 0
  ctrl_c   | "\x03"    | 130
}

// Runs the program afresh, closes the rules, and returns the screen that these keys lead to. Each
// of `late` arrives `gap` after what came before it.
fn screen_after(keys: Str, late: List<Text> = [], gap: Duration = 0s, exit: Exit = :quit) -> Text {
  Stdout.out = []
  Stdin.after(1s, " {keys}")
  for at, piece in late { Stdin.after(1s + gap * (at + 1), piece) }
  Stdin.after(5s + gap * late.size, exit.keys)  // By now the bicycle is still.
  expect main() == exit.code
  last_screen()
}

test "q and y quit, and the terminal is put back" {
  // If the q were lost, the program would rightly keep running.
  run_as_written()
  Stdin.after(1s, " r")
  Stdin.after(2s, "qy")
  expect main() == 0 and Terminal.mode is :normal
  expect Stdout.out.contains("Pick a bough")
}

test "Q quits from the rules, on a small terminal, and with Y from the middle of a ride" {
  run_as_written()
  (keys, to_quit, columns, shown) = each(
    ("", "Q", 80, "Past 5 either way"),
    (" R", "QY", 80, "Pick a bough"),
    ("", "Q", 79, "at least 80 by 24"),
  )

  Terminal.columns = columns
  Stdin.after(1s, keys)
  Stdin.after(2s, to_quit)
  expect main() == 0 and last_screen().contains(shown)
}

test "it opens on the rules, and --seed chooses the lanes" {
  run_as_written()
  Env.arguments = ["--seed", "1"]
  Stdin.after(1s, " r")
  Stdin.after(2s, "qy")
  expect main() == 0 and Stdout.out.contains("APPLES FROM A HIGH WHEELER")
  expect Stdout.out.contains("Chance of falling: 5 in 15")
}

test "the example in README.md runs as shown" {
  run_as_written()
  Env.arguments = ["--seed", "7"]
  var typed = ""
  for (keys, shown) in [
    ("", "You climb into the saddle. No card can throw you yet."),
    ("r", "Lean 0 + pull 0 + card ←1 = ←1. Pick a bough and a basket."),
    ("1{right} ", "Ride on   7 in 15 to spill the baskets"),
    ("r", "Lean 2→ + pull 3→ + card ←5 = 0. Pick a bough and a basket."),
    ("2{left} ", "Ride on with 5 points at stake, or dismount and keep it?"),
    ("t", "You tip the basket and store 2 points. You now carry 3 points."),
    ("d", "You step down and store 3 points."),
  ] {
    typed.add(keys)
    expect screen_after(typed).contains(shown)
  }

  expect_shown(screen_after("{typed} "), [
    "The rival falls and spills 3 points!",
    "Stored: you 5, rival 0",
  ])
  expect Stdout.out.contains("The rival sets off down the same lane.")
}

test "a seed that isn't a whole number from 0 up is refused" {
  run_as_written()
  Env.arguments = ["--seed", each("-1", "pippin", "18446744073709551616")]
  expect main() == 2
}

test "Ctrl-C isn't a success" {
  run_as_written()
  Stdin.after(1s, "\x03")
  expect main() == 130
}

test "Ctrl-L and Ctrl-Z draw the screen afresh and leave the question up, and Ctrl-C interrupts" {
  run_as_written()
  Stdin.after(1s, " rq")
  Stdin.after(2s, each("\x0c", "\x1a"))
  Stdin.after(3s, "\x03")
  expect main() == 130 and Stdout.out.utf8_lossy().count("Quit this game?") == 2
}

test "the terminal is put back after SIGTERM" {
  run_as_written()  // If the signal were lost, the program would rightly keep running.
  Signals.after(1s, :term)
  _ = main()
  expect Terminal.mode is :normal and Signals.exit_signal == :term
}

// Returns each private mode that the program has turned on, as it would by ESC [ ? 1000 ; 1006 h.
fn modes_turned_on() -> List<Int> {
  var modes = List<Int>()
  for sequence in Stdout.out.split('\x1b') {
    rest = sequence.strip_prefix("[?") else continue
    end = rest.skip(0, ascii_set("0123456789;"))
    if rest.get(end) == 'h' {
      modes.append(rest[..end].split(';').filter_map(n => n.to_int()))
    }
  }

  modes
}

test "from start to quit, the terminal is never asked to report the mouse" {
  run_as_written()
  Stdin.after(1s, " {quick_game}")
  Terminal.after(2s, 79, 24)
  Terminal.after(3s, 100, 30)
  Stdin.after(4s, "\x0c")  // Ctrl-L draws the screen afresh, as does coming back from Ctrl-Z.
  Stdin.after(5s, "\x1a")
  Stdin.after(6s, "n?")
  Stdin.after(7s, "q")
  expect main() == 0

  // 1049 is the full screen. The others are xterm's mouse reports and their encodings.
  modes = modes_turned_on()
  expect modes.has(1049)
    and not modes.any(mode => mode is 9 | 1000..=1003 | 1005 | 1006 | 1015 | 1016)
}

test "it says so if there's no terminal" {
  Terminal.attached = false
  expect main() == 1 and Log.lines.any(line => line.contains("can't use the terminal"))
}

// A player could learn the decks of a game that always came up.
test "without --seed, each run has other lanes" {
  run_as_written()
  var screens = Set<List<u8>>()
  for _ in 0..8 {
    start = Stdout.out.size
    Stdin.after(1s, " r")
    Stdin.after(2s, "qy")
    expect main() == 0
    screens.add(copy Stdout.out[start..])
  }

  expect screens.size == 8
}

fn seed_on(screen: Str) -> u64? {
  (_, rest) = screen.cut_text("Seed ")
  (try (try rest).words().first()).to_u64()
}

test "a quick game in capitals on seed 7 ends 39 to 10" {
  run_as_written()
  Env.arguments = ["--seed", "7"]
  screen = screen_after(quick_game.upper_ascii())
  expect screen.contains("The rival wins, 39 to 10") and seed_on(screen) == 7
}

test "with --seed, every new game has the next seed, and 0 follows the largest" {
  run_as_written()
  (first, second, third) = each(("7", u64(8), u64(9)), ("18446744073709551615", u64(0), u64(1)))
  Env.arguments = ["--seed", first]
  expect seed_on(screen_after("{quick_game}N{quick_game}")) == second
  expect seed_on(screen_after("{quick_game}N{quick_game}n{quick_game}")) == third
}

test "without --seed, each game's seed is a draw of its own, whatever the one before was" {
  run_as_written()
  draws: List<Int> = each([7], [7, 500], [7, 41], [7, 41, 3], [7, 41, 900])
  for draw in draws { Random.below.answer_next(draw) }
  screen = screen_after(List.filled(draws.size, quick_game).join("n"))
  expect seed_on(screen) == u64(draws[draws.size - 1])
  expect Random.below.calls.map(call => call.args.n) == List.filled(draws.size, Int.max_value())
}

test "the seed on the last screen, given to --seed, brings back that game" {
  run_as_written()
  screen = screen_after("{quick_game}n".repeat(each(0..3)) + quick_game)
  Env.arguments = ["--seed", "{seed_on(screen) else panic("no seed is shown")}"]
  expect screen_after(quick_game) == screen
}

test "a new game shows no seed before its last screen" {
  run_as_written()
  keys = each("", "r d  ", quick_game.trim_end())
  expect seed_on(screen_after("{quick_game}n{keys}")) is none
}

test "an arrow or a function key that arrives in two parts makes no move" {
  run_as_written()
  Env.arguments = ["--seed", "7"]
  (front, rest) = each(
    ("\x1b[", "D"),
    ("\x1b", "[D"),
    ("\x1b", "OD"),
    ("\x1b", "od"),
    ("\x1b", "[1;5D"),
    ("\x1b", "[[D"),
    ("\x1b", "OR"),
    ("\x1b", "OQ"),
    ("\x1b[1;5", "D"),
  )

  gap = each(100ms, 5s)
  expect screen_after(to_the_cart, [front, rest], gap, :ctrl_c)
    == screen_after(to_the_cart, exit: :ctrl_c)
  expect screen_after(to_the_cart, [front, rest, "D"], gap, :ctrl_c).contains("Stored: you 5,")
}

test "Ctrl-L and Ctrl-Z act in the middle of a split key, and aren't its end" {
  run_as_written()
  Env.arguments = ["--seed", "7"]
  screen = screen_after(to_the_cart, ["\x1b[", each("\x0c", "\x1a"), "D"], 2s, :ctrl_c)
  expect screen.contains("Stored: you 0,") and Stdout.out.utf8_lossy().count("take back") == 2
}

test "Ctrl-C interrupts in the middle of a split key" {
  run_as_written()
  Env.arguments = ["--seed", "7"]
  expect screen_after(to_the_cart, ["\x1b["], 100ms, :ctrl_c).contains("Tree 2/10")
}

test "when a drawn seed stops u, the bottom line says so, and the same seed given doesn't stop it" {
  run_as_written()
  keys = quick_lane.repeat(4) + to_left(3).repeat(2) + "d  "
  for _ in 0..2 { Random.below.answer_next(7634375628074704233) }
  screen = screen_after(keys)
  expect bottom_line(screen) == "n new game   too late for u: seed shown   ? rules   q quit"
  expect screen_after("{keys}u") == screen

  Env.arguments = ["--seed", "7634375628074704233"]
  expect bottom_line(screen_after(keys)) == "n new game   u take back   ? rules   q quit"
}
