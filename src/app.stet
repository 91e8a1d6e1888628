// The state of the interface, and what the player can do to it.
import ./balance { Balance, Side }
import ./game { Game }
import ./keyboard { Escape }
import ./orchard
import ./ride { BoughIndex, Move, Pick, Ride }
import ./rival
import ./sway { Sway }

const first_cursor = Pick { bough: 1, basket: :left }

// Whether the player may take a move back, and if not, why.
pub type TakeBack = allowed | no_move | next_card_shown | seed_shown

// What space or Enter leads to, once the player's ride is over.
pub type NextStep = watch_rival | skip_rival | next_lane

pub type App {
  pub readonly seed: u64,
  // Whether the player chose the first game's seed, and so the whole run of games.
  pub readonly is_seed_given: Bool = false,
  pub readonly game: Game,
  // The pick that the rider on the screen is considering.
  pub readonly cursor: Pick = first_cursor,
  // The screen stays on the end of the player's ride until they ask for the rival's.
  pub readonly is_rival_shown: Bool = false,
  // The rival's ride has only just ended, so a key that's pressed now was meant to skip it.
  pub readonly is_scoreboard_held: Bool = false,
  pub are_rules_shown: Bool = false,
  pub is_asking_to_quit: Bool = false,
  pub escape: Escape = :outside,
  pub sway: Sway = Sway {},
}
  claim if @is_rival_shown { @game.you.ride.is_over() }
  claim if @is_scoreboard_held { @game.turn() is :lane_over }
  claim every method except [start_another_game] { @game.keeps_cards_out(old @game) }
  claim every method except [take_back, start_another_game] {
    @game.your_store() >= (old @game).your_store()
  }
  // A game keeps its seed as it does its lanes, so the seed that's shown brings them back.
  claim every method except [start_another_game] { @seed == old @seed }
  claim every method { @is_seed_given == old @is_seed_given }
  // Only the player changes their own lean or their baskets, until the lane ends.
  claim every method except [play, take_back, start_another_game] {
    if @game.past == old @game.past { @game.you == old @game.you }
  }
  // Once a seed that the player didn't choose has been shown, they never face another of its cards.
  claim every method except [start_another_game] {
    if not @is_seed_given and faces_no_more_cards(old @game) { faces_no_more_cards(@game) }
  }

// The player has no card ahead of them: either the game is over, perhaps with cards still face
// down, or they've reached the last tree of the last lane, where a move may yet be taken back.
spec fn faces_no_more_cards(game: Game) -> Bool {
  claim if result { not game.you.ride.may_draw_again() }

  ride = game.you.ride
  game.turn() is :game_over
    or (game.past.size + 1 == game.lane_names.size and not ride.has_tree_to_go())
}

// Nobody has moved yet, and the lanes come from the seed alone.
spec fn App.is_at_start(self) -> Bool { @game == Game.new(orchard.plant(@seed)) }

// Draws a fresh seed if none is given.
pub fn App.new(given_seed: u64?) -> App {
  claim result.is_at_start() and result.is_seed_given == (given_seed is not none)
  claim if given_seed is some(given) {
    result.seed == given
  } else {
    any Random.below(limit) returned drawn { limit == Int.max_value() and result.seed == drawn }
  }

  seed = given_seed else u64(Random.below(Int.max_value()))
  App { seed, is_seed_given: given_seed is not none, game: Game.new(orchard.plant(seed)) }
}

// The seed gives away every deck, so it's only shown once the game is over.
pub fn App.shown_seed(self) -> u64? {
  claim (result is not none) == (@game.results().size == @game.lane_names.size)
  claim if result is some(shown) { shown == @seed and faces_no_more_cards(@game) }

  if @game.turn() is :game_over { @seed } else { none }
}

// The ride that's on the screen.
pub fn App.ride(self) -> read Ride {
  // While the player rides, the chances on the screen are their own.
  claim if not @game.you.ride.is_over() { result == @game.you.ride }

  if @is_rival_shown { @game.rival.ride } else { @game.you.ride }
}

// The balance that would meet the next card, which includes the pick that's being considered.
pub fn App.next_balance(self) -> Balance {
  claim result
    == if @ride().stage is :picking { @ride().balance_after(@cursor) } else { @ride().balance }

  shown = @ride()
  if shown.stage is :picking { shown.balance_after(@cursor) } else { shown.balance }
}

pub fn App.can_play(self, move: Move) -> Bool { @game.you.ride.allows(move) }

pub fn App.play(edit self, move: Move) {
  require @can_play(move)
  claim @game.you == (old @game.you).after(move) and @game.past == old @game.past

  @game.play(move)
}

// The whole rule for `u`. A move at this tree may be taken back, unless the screen has given away
// the card that the player would then face.
pub fn App.take_back_status(self) -> TakeBack {
  spec has_picked = @game.you.ride.has_picked_here()
  spec is_rival_ahead = not @game.rival.ride.drawn.is_prefix_of(@game.you.ride.drawn)
  spec is_told_by_seed =
    @shown_seed() is not none and not @is_seed_given and @game.you.ride.has_tree_to_go()
  claim (result is :allowed) == (has_picked and not is_rival_ahead and not is_told_by_seed)

  // A move that can't be taken back always has a reason, and the reason is true.
  claim (result is :no_move) == not has_picked
  claim (result is :next_card_shown) == (has_picked and is_rival_ahead)
  claim if result is :seed_shown { is_told_by_seed }

  if @game.pick_made_here() is none { return :no_move }

  // The riders share a shuffle, so a rival who has gone further has shown the player's next card.
  yours = @game.you.ride
  if @game.rival.ride.drawn.size > yours.drawn.size { return :next_card_shown }

  // A seed that the player chose tells them nothing new, and no card follows the last tree.
  is_new_seed_shown = @game.turn() is :game_over and not @is_seed_given
  if is_new_seed_shown and yours.has_tree_to_go() { :seed_shown } else { :allowed }
}

pub fn App.take_back(edit self) {
  require @take_back_status() is :allowed
  claim @game.you == (old @game).before_last_move() and @game.past == old @game.past

  // The rival may have moved the cursor, and the next tree's pick starts from it.
  @cursor = @game.pick_made_here() else panic("`u` is only allowed after a pick")
  if @is_rival_shown { (@is_rival_shown, @sway) = (false, Sway {}) }
  @game.take_back()
  @is_scoreboard_held = false
}

// The cursor stays where it is if there's no such bough.
pub fn App.point_at_bough(edit self, index: Int) {
  if BoughIndex.of(index) is some(bough) { @cursor.bough = bough }
}

pub fn App.point_at_basket(edit self, basket: Side) { @cursor.basket = basket }

pub fn App.is_rival_riding(self) -> Bool { @is_rival_shown and @game.turn() is :rivals }

pub fn App.move_rival(edit self) {
  require @game.turn() is :rivals

  @game.move_rival()
  ride = @game.rival.ride
  if ride.stage is :picking and rival.choose(ride) is :pick(pick) { @cursor = pick }
  @is_scoreboard_held = @game.turn() is :lane_over
}

pub fn App.release_scoreboard(edit self) { @is_scoreboard_held = false }

pub fn App.next_step(self) -> NextStep? {
  match @game.turn() {
    :rivals => if @is_rival_shown { :skip_rival } else { :watch_rival }
    :lane_over => if @is_scoreboard_held { none } else { :next_lane }
    :yours | :game_over => none
  }
}

pub fn App.watch_rival(edit self) {
  require @next_step() == :watch_rival
  claim @game == old @game

  (@is_rival_shown, @sway) = (true, Sway {})
}

pub fn App.skip_rival(edit self) {
  require @next_step() == :skip_rival
  claim @game.your_store() == (old @game).your_store()

  while @game.turn() is :rivals { @game.move_rival() }
}

pub fn App.next_lane(edit self) {
  require @next_step() == :next_lane
  claim @game.your_store() == (old @game).your_store()

  @game.next_lane()
  (@cursor, @is_rival_shown, @sway) = (first_cursor, false, Sway {})
}

pub fn App.start_another_game(edit self) {
  require @game.turn() is :game_over
  claim @is_at_start()

  // The last screen showed the old seed, so only a run that the player chose may go on from it.
  claim if old @is_seed_given {
    @seed == (old @seed) +% 1
  } else {
    any Random.below(limit) returned drawn { limit == Int.max_value() and @seed == drawn }
  }

  self = App.new(if @is_seed_given { @seed +% 1 } else { none })
}
