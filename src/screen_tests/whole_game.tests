// Whole games, with every number on the screen checked by the onlooker.
import random { Rng }
import ../lane { Lane }
import ../test_helpers/keystrokes { left, right }
import ../test_helpers/onlooker { Onlooker, part }
import ../test_helpers/player { Player, sit_down }

// Moves the cursor at random until it's on a safe pick, or patience runs out, and returns the
// screen. Picks that are wholly random seldom get far down a lane.
fn Player.browse(edit self, edit rng: Rng) -> Text {
  var screen = ""
  for _ in 0..rng.between(1, 8) {
    screen = @press("{rng.between(1, 3)}{if rng.chance(0.5) { left } else { right }}")
    if screen.count("FALL") <= 1 { break }
  }

  screen
}

fn Player.ride_lane(edit self, edit rng: Rng) -> Onlooker {
  var onlooker = Onlooker.new(@press(""))
  loop {
    onlooker.see_wobble(@press("r"))
    if onlooker.has_fallen { return onlooker }
    before = @browse(edit rng)
    onlooker.see_pick(before, @press(" "))
    if onlooker.may_tip() and rng.chance(0.6) { onlooker.see_tip(@press(""), @press("t"), "you ") }
    if not onlooker.has_next_card() or rng.chance(0.1) { break }
  }

  @press("d")
  onlooker
}

// How the scoreboard has to put a ride.
fn score_of(ride: Onlooker) -> Text {
  "{ride.points()}{if ride.has_fallen { " fell" } else { "" }} ♣{ride.drawn.size}"
}

const lane_names: List<Text> = [
  "Pippin Walk", "Ditchside", "Russet Row", "Windmill Bank", "Cider Cobbles",
]

test "an onlooker agrees with every chance, card and store of a whole game" (seed: u64) {
  set_time_limit(120s)
  var player = sit_down(seed), rng = random.stream(seed, 1), yours = 0, rivals = 0
  for lane, name in lane_names {
    expect part(player.press(""), 0, 0, 30) == "Lane {lane + 1} of 5: {name}"
    you = player.ride_lane(edit rng)
    yours += you.points()
    expect player.press("").contains("Stored: you {yours}, rival {rivals}")

    rival = player.watch_rival()
    rivals += rival.points()
    screen = player.press("")
    expect screen.contains("Stored: you {yours}, rival {rivals}")
    expect part(screen, 5 + lane, 55, 67) == score_of(you)
    expect part(screen, 5 + lane, 67, 80) == score_of(rival)
    expect part(screen, 11, 55, 66) == "{yours}" and part(screen, 11, 67, 80) == "{rivals}"

    // They met the same cards and trees, for as far as both got.
    expect you.drawn.first_items(rival.drawn.size) == rival.drawn.first_items(you.drawn.size)
    expect you.trees.first_items(rival.trees.size) == rival.trees.first_items(you.trees.size)
    player.leave_scoreboard()
  }
}
