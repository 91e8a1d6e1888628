// A match over several lanes. In each, the player rides first and the rival follows.
import ./lane { Attempt, Lane }
import ./ride { Move, Pick, Ride }
import ./rival

pub type Turn = yours | rivals | lane_over | game_over

// How one rider's lane ended.
pub data Outcome { stored: Int, has_fallen: Bool, trees: Size }
pub data LaneResult { you: Outcome, rival: Outcome }

// One of the player's moves, with their attempt as it was just before it.
data Step { before: Attempt, move: Move }

pub type Game {
  lanes: List<Lane>,
  // The screen reads these in place of `lanes`, which hold the decks.
  pub readonly lane_names: List<Text>,
  // The lanes before the current one.
  pub readonly past: List<LaneResult> = [],
  pub readonly you: Attempt,
  pub readonly rival: Attempt,
  // What the player has done at their tree, from the pick on.
  steps_here: List<Step> = [],
}
  claim @lane_names == @lanes.map(each => each.name)
  // Both riders take the same lane.
  claim @past.size < @lanes.size
  claim @you.lane == @lanes[@past.size] and @rival.lane == @you.lane
  // The rival's ride would show the player the deck, so it waits until theirs is over.
  claim @you.ride.is_over() or @rival.ride.drawn.is_empty()
  // The player's ride shows the deck's order, so the rival rides as if it had never taken place.
  claim @rival == rival.alone_on(@rival.lane, @rival.ride.moves_made())
  claim leads_to(@steps_here, @you)
  // Wiping the rival's ride never leaves the player to face a card that it has shown them.
  claim every method {
    if @past == old @past {
      (old @rival.ride.drawn).is_prefix_of(@rival.ride.drawn)
        or (old @rival.ride.drawn).is_prefix_of(@you.ride.drawn)
    }
  }
  claim every method { @keeps_cards_out(old self) }
  claim every method except [take_back] { @your_store() >= (old self).your_store() }

// These steps are all the moves that have been made since the last card, and they end at `end`.
spec fn leads_to(steps: [Step], end: Attempt) -> Bool {
  claim if result and not steps.is_empty() { steps[0].move is :pick(_) }

  last = steps.last() else return not end.ride.has_picked_here()
  if last.move is :ride_on or not last.before.ride.allows(last.move) { return false }
  if last.before.after(last.move) returns next {
    return next == end and leads_to(steps[..steps.size - 1], last.before)
  }

  false
}

// The lanes stay the same, and drawn cards stay out until both riders have finished the lane.
pub spec fn Game.keeps_cards_out(self, earlier: Game) -> Bool {
  @lanes == earlier.lanes
    and if @past == earlier.past {
      earlier.you.ride.drawn.is_prefix_of(@you.ride.drawn)
    } else {
      earlier.you.ride.is_over()
        and earlier.rival.ride.is_over()
        and @past.size == earlier.past.size + 1
    }
}

pub fn Game.new(lanes: [Lane]) -> Game {
  require not lanes.is_empty()
  claim result.your_store() == 0 and result.rivals_store() == 0

  Game {
    lanes: copy lanes,
    lane_names: lanes.map(each => each.name),
    you: Attempt.new(lanes[0]),
    rival: Attempt.new(lanes[0]),
  }
}

pub fn Game.turn(self) -> Turn {
  if not @you.ride.is_over() { return :yours }
  if not @rival.ride.is_over() { return :rivals }
  if @past.size + 1 < @lane_names.size { :lane_over } else { :game_over }
}

// Holds from the first card of the first lane until both riders have finished the last.
pub fn Game.is_under_way(self) -> Bool {
  has_started = not @past.is_empty() or not @you.ride.drawn.is_empty()
  has_started and @turn() is not :game_over
}

pub fn Game.your_store(self) -> Int { @past.sum(each => each.you.stored) + @you.ride.stored() }

pub fn Game.rivals_store(self) -> Int {
  @past.sum(each => each.rival.stored) + @rival.ride.stored()
}

// Returns the results of the lanes that both riders have finished.
pub fn Game.results(self) -> List<LaneResult> {
  // Whenever the scoreboard is up, its rows add up to the totals.
  claim if @turn() is :lane_over | :game_over {
    result.sum(each => each.you.stored) == @your_store()
      and result.sum(each => each.rival.stored) == @rivals_store()
  }

  if @turn() is :lane_over | :game_over { @past + [@current_result()] } else { @past }
}

fn Game.current_result(self) -> LaneResult {
  LaneResult { you: outcome(@you.ride), rival: outcome(@rival.ride) }
}

fn outcome(ride: Ride) -> Outcome {
  Outcome { stored: ride.stored(), has_fallen: ride.stage is :fallen, trees: ride.drawn.size }
}

pub fn Game.play(edit self, move: Move) {
  require @you.ride.allows(move)

  // Only a tip or a dismount changes the store. A fall doesn't.
  claim @your_store() == (old self).your_store() + (old @you.ride).stored_by(move)
  claim @your_store() >= (old self).your_store()
  claim @rivals_store() == (old self).rivals_store()
  claim @you == (old @you).after(move) and @past == old @past

  if move is :ride_on { @steps_here.clear() } else { @steps_here.push(Step { before: @you, move }) }
  @you.play(move)
}

// Returns the pick that the player has made at their tree, if they have.
pub fn Game.pick_made_here(self) -> Pick? {
  claim (result is not none) == @you.ride.has_picked_here()

  if @steps_here.first()?.move is some(:pick(pick)) { pick } else { none }
}

pub spec fn Game.before_last_move(self) -> Attempt? { @steps_here.last()?.before }

// Takes back the player's last move, and wipes the rival's ride in this lane.
// `App.take_back_status` decides when the player may.
pub fn Game.take_back(edit self) {
  proved require @you.ride.has_picked_here(), @rival.ride.drawn.is_prefix_of(@you.ride.drawn)
  claim @turn() is :yours and @past == old @past and @you.ride.drawn == old @you.ride.drawn
  claim @you == (old self).before_last_move()
  claim @rivals_store() == @past.sum(each => each.rival.stored)

  // Whatever leaves the store goes back into the baskets.
  claim if @you.ride.stage is :picking {
    @your_store() == (old self).your_store()
  } else {
    @your_store() + @you.ride.carried() == (old self).your_store() + (old @you.ride).carried()
  }

  step = @steps_here.pop() else panic("there was required to be a move to take back")
  @you = step.before
  @rival = Attempt.new(@you.lane)
}

// However far the rival has got since, taking a move back leaves the very game that there was. That
// includes the earlier steps, so the same goes for taking those back.
//
// This is a proof, so nothing calls it. It can't be a `proof fn`, since its moves edit a game.
pub fn counts_as_never_made(before: Game, move: Move, rivals_moves: Size) -> Bool {
  require before.you.ride.allows(move), move is not :ride_on
  claim result

  var game = copy before
  game.play(move)
  for _ in 0..rivals_moves {
    if game.turn() is :rivals { game.move_rival() }
  }

  // If the rival has drawn a card that the player hasn't, it's too late to take the move back.
  if game.rival.ride.drawn.size > before.you.ride.drawn.size { return true }
  game.take_back()
  game == before
}

pub fn Game.move_rival(edit self) {
  require @turn() is :rivals
  claim @your_store() == (old self).your_store()
  claim @rivals_store() >= (old self).rivals_store()
  claim @you == old @you and @past == old @past
  claim @rival == (old @rival).after(rival.choose(old @rival.ride))

  rival.take_turn(edit @rival)
}

pub fn Game.next_lane(edit self) {
  require @turn() is :lane_over
  claim @your_store() == (old self).your_store()
  claim @rivals_store() == (old self).rivals_store()
  claim @past == (old self).results() and @you == Attempt.new(@you.lane)

  @past.push(@current_result())
  @you = Attempt.new(@lanes[@past.size])
  @rival = @you
  @steps_here.clear()
}

// However the player rode a lane, the rival's ride down it ends the same way.
pub proof fn rival_ignores_the_player(a: Game, b: Game) {
  require a.you.lane == b.you.lane, a.rival.ride.is_over(), b.rival.ride.is_over()
  claim a.rival.ride == b.rival.ride

  (in_a, in_b) = (a.rival.ride.moves_made(), b.rival.ride.moves_made())
  if in_a != in_b {
    rival.ends_once(a.you.lane, min(in_a, in_b), max(in_a, in_b))
  }
}
