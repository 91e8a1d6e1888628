// Keys and runs of keys, as a terminal sends them.
import random { Rng }

pub const up = "\x1b[A"
pub const down = "\x1b[B"
pub const right = "\x1b[C"
pub const left = "\x1b[D"

// These ride on, and then pick from a bough into the left or the right basket.
pub fn to_left(bough: Int) -> Text { "r{bough}{left} " }

pub fn to_right(bough: Int) -> Text { "r{bough}{right} " }

// This rides on, picks 2 left, dismounts, skips the rival's ride and goes to the next lane.
pub const quick_lane = "r d   "
pub const quick_game = quick_lane.repeat(5)

// With seed 7, this ends at the cart at tree 2, carrying 5 points.
pub const to_the_cart = to_right(1) + to_left(2)

// With seed 7, this tips 2 points and ends at tree 3, carrying 3. The rival falls at tree 2, so `u`
// still works on the scoreboard.
pub const past_the_cart = to_right(3) + to_left(2) + "t" + to_left(2)

// A game that's played at random draws from these. An empty one stands for a wait.
pub const fumbled_keys: List<Text> = [
  "r",
  "r",
  "t",
  "t",
  "d",
  "u",
  "u",
  " ",
  " ",
  " ",
  "1",
  "3",
  right,
  left,
  "",
  "",
  "",
]

pub fn one_of(edit rng: Rng, texts: List<Text>) -> Text {
  rng.choice(texts) else panic("there are some")
}
