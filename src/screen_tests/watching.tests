// Watching the rival's ride, and skipping it.
import ../lane { Lane }
import ../test_helpers/keystrokes { right, to_left }
import ../test_helpers/onlooker { number_after, part }
import ../test_helpers/player { beat, sit_down }

test "the rival waits for space, and then rides at a pace that can be followed" {
  var player = sit_down(1)
  player.press("r1 d")
  expect player.wait(1m).contains("You step down") and player.state.game.rival.ride.drawn.is_empty()
  expect player.press(" ").contains("The rival sets off")

  // The cursor shows the pick that it goes on to make.
  expect player.next_beat().contains("The rival reaches up")
  shown = player.state.next_balance()
  expect player.next_beat().contains("The rival has") and player.state.ride().balance == shown
}

test "watching the rival and skipping its ride end the same way, whatever keys are tried" {
  var watcher = sit_down(1), skipper = sit_down(1)
  watcher.press("r1 d ")
  for _ in 0..30 {
    watcher.session.advance(beat)
    watcher.press("3rtdn{right}")
  }

  expect skipper.press("r1 d  ").contains("next lane") and skipper.state.game == watcher.state.game
}

test "the rival waits too, behind the rules or on a small terminal, and then rides on" {
  var player = sit_down(1)
  player.press("r1 d ")
  (key, size) = each(("?", (80, 24)), ("", (79, 24)))
  player.session.resize(size)
  player.press(key)
  for _ in 0..3 { player.next_beat() }

  player.session.resize((80, 24))
  expect player.press(key).contains("The rival sets off")
  expect player.next_beat().contains("The rival reaches up")
}

test "on seed 7 the rival is seen to tip in three lanes, and wins 39 to 10" {
  var player = sit_down(7), tips = List<Text>(), endings = List<Text>()
  for lane in 1..=5 {
    player.press("{to_left(2)}d ")
    while player.state.is_rival_riding() {
      screen = player.next_beat()
      if screen.contains("The rival tips") {
        tips.push("Lane {lane}, {part(screen, 0, 41, 51)}: {number_after(screen, "stores ")}")
      }
    }

    endings.push(player.press(""))
    player.leave_scoreboard()
  }

  expect tips == ["Lane 3, Tree 2/10: 6", "Lane 4, Tree 2/10: 4", "Lane 5, Tree 2/10: 3"]
  expect endings[3].contains("falls and spills 6 points") and endings[4].contains("wins, 39 to 10")
  expect List.filled_by(5, lane => part(endings[4], 5 + lane, 67, 80))
    == ["0 fell ♣2", "0 fell ♣2", "20 ♣5", "4 fell ♣4", "15 ♣5"]
}
