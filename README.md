# Apples from a High Wheeler

A push-your-luck game for the terminal. Ride a tall antique bicycle down five orchard lanes, pick
apples as you wobble, and get off before you fall off. A computer rival rides each lane after you,
and the larger store wins.

    stet build
    tmp/main             # fresh lanes for every game
    tmp/main --seed 7    # the same run of games every time: seed 7, then 8, and so on

It needs a UTF-8 terminal of at least 80 by 24.

A seed decides a game's lanes, and only the last screen shows it. Without `--seed`, every game draws
a fresh random seed. With it, each new game has the next seed, and 0 follows the largest.

## How to play

A lane has ten trees and a deck of sixteen road cards. At each tree:

1. **Wobble.** You draw a card, and `lean + basket pull + card` is your new lean. Past 5 either way,
   you fall and spill your baskets. Used cards stay out until the lane ends.
2. **Pick.** You have to choose one of three boughs, and one basket for all its fruit. The reach adds
   to your lean, and every apple pulls 1 toward its basket in every wobble until it's tipped. A red
   apple is worth 1 point and a golden one 5. Before you choose, the screen marks the cards that
   would throw you.
3. **Tip,** if there's a cart and you want to. All the fruit in the basket on the cart's side goes
   into your store, where no fall can spill it. Your lean stays as it is, but the basket pull
   changes, for better or worse. The screen says beforehand what a tip would store, and the chance
   of falling that it would leave.
4. **Ride on, or dismount** to store what you carry and end your lane.

Carts stand at trees 2, 5 and 8: on the left, right and left in lanes 1, 3 and 5, and the other way
round in lanes 2 and 4. The rival has the same ones.

Once the hard cards on one side have gone, it pays to lean that way.

After a slip, `u` takes back your last move at this tree: the dismount, the tip, and then the pick.
It costs nothing, but never takes back a card or a fall. It also works while you watch the rival and
on the scoreboard, and the rival then rides that lane afresh. But it stops once the screen has given
your next card away: when the rival draws a card that you haven't, or when the last screen shows a
seed that you didn't choose and you had a tree to go. The bottom line then says `too late for u`, and
which of the two it was.

| Key | What it does |
|-|-|
| `r`, `t`, `d` | Ride on, tip, dismount |
| `u` | Take back your last move at this tree |
| `↑` `↓` or `1` `2` `3` | Choose a bough |
| `←` `→` | Choose a basket |
| Space or Enter | Pick. After your ride: watch the rival, skip its ride, go to the next lane |
| `?`, `n` | Rules, a new game once one is over |
| `q` | Quit. Nothing is saved, so from the first card until the last screen it asks first: `y` quits, and any other key plays on |

When the rival's ride ends by itself, space and Enter do nothing for a second, so that a late skip
doesn't take you past the scoreboard.

Capital letters do the same as small ones. The mouse is left to the terminal, so you can select the
seed in the ordinary way. Some terminals turn the wheel into `↑` and `↓`.

On a slow link, an arrow or a function key may arrive in parts, and can't always be told from typing.
So when Esc is followed by `[`, `O` or `o`, however late, the game ignores that key, any digits, `;`
or `[` after it, and the one key that comes next. The limit is that a split arrow may be lost, and
typing that looks like one is ignored too.

## What's proved

The proofs are about the rules and the numbers that are worked out from them. That the keys let you
make these moves, and that each number and mark appears in its place on the screen with the right
words, is only tested.

- **The chance** counts exactly the face-down cards that would throw the rider, out of all the
  face-down cards. That goes for the six in the table, the one on the "Ride on" line and the one
  above the road cards, and just those cards are marked. While you ride, the chance is your own, and
  one is worked out whenever another card can come. The percentage is only tested, and so is that
  each face-down card is as likely to come next.
- **Your moves.** After a card that you survive, you have to pick, from any bough into either basket.
  You may then tip, once, just if that tree has a cart and the basket on its side has fruit. Tip or
  no tip, you may dismount however far you lean, or ride on if there's another tree. Only a fall or
  a dismount ends a ride, and a ride that has ended has no more moves.
- **A tip** empties the basket on the cart's side, leaves your lean, the other basket and the cards
  alone, and never throws you. The points and the chance that are given for it, before the pick or
  after, are exactly what it stores and what you then face. That they're for the pick under the
  cursor is only tested.
- **Taking back** a pick, tip or dismount puts the game back just as it was before that move, even
  if the rival has set off: both rides, both stores, the results and what else you can take back.
  Putting the cursor back is only tested.
- **When you may take back.** You may once you've picked at your tree, except in two cases: the rival
  has drawn a card that you haven't, or the last screen shows a seed that you didn't choose and you
  had a tree to go. So neither the rival nor that seed ever shows you a card that you then face. The
  screen is given a reason just in those two cases, and it's the true one: the rival's card if that
  applies, and otherwise the seed.
- **Lean.** A wobble adds the card and the baskets' pull to the lean that you had, and is a fall just
  when that's past 5. A pick adds its bough's reach, and every picked apple moves later wobbles one
  step toward its basket, until it's tipped. Until the lane ends, only your own moves, and taking
  them back, change your lean or your baskets.
- **The cards.** Each of a lane's cards is either drawn or face down, and riding on moves just the
  top one across. A card that you've drawn stays out until both riders have finished the lane.
- **The store.** Dismounting adds all that you carry to your store, and a tip adds its basket.
  Taking either back returns those points to your baskets. Nothing else in a game changes your store,
  not even a fall. For either rider, what's carried, stored and spilled always adds up to the picks
  that were kept, and the lanes' results add up to the total.
- **The rival** has the same trees, carts and shuffle as you, and draws nothing until your ride is
  over. At every point, its ride is the one that it would have had alone, so how you rode makes no
  difference to it. Nor does it know the order of the deck: given two shuffles of a lane, it rides
  both the same way until a different card is drawn. After a tip, it always rides on.
- **The picture** doesn't depend on the order of the face-down cards, on later lanes' decks, or on
  the seed until the game is over. That the cursor's moves and the bicycle's sway give nothing away
  is only tested.
- **The seed.** A game's lanes come from its seed alone, and neither changes while you play. The
  screen is given that seed just when both riders have finished every lane. With `--seed`, each new
  game has the next seed. Without it, each game draws a random seed of its own. That the system's
  random numbers can't be foretold is assumed, and reading `--seed` is only tested.
- **Quitting.** The handler for a terminal that's large enough never quits a game that's under way
  unless the question is already up. Which keys ask and answer it is only tested.

The proofs don't rule out a crash or a hang. Overflow is checked at run time, as is that a move is
allowed, and that a new game waits for the end of the last.

## What's only tested

- **The screen and the keys.** An onlooker follows both riders through whole games, from nothing but
  the text on the screen, and checks each chance, marked card, lean, tree, cart, tip and store
  against a tally of its own. Two shuffles are also played side by side, and have to look alike in
  color and motion. `r`, `t`, `d`, `u`, `n`, space and Enter act just when the bottom line offers
  them. Whole games are played side by side with Caps Lock on and off, and have to match after every
  key. Games full of slips have to end just as they do when only the kept keys are typed.
- **Stray keys.** At places drawn from all through a game, one key quits just if it's `q` and there's
  no game to lose, and any key but `y` only puts the question away. Arrows and function keys in the
  styles of three terminals are split at random on each kind of screen, and make no move. The second
  on the scoreboard is timed to the millisecond.
- **The cart and the baskets** are read back whole at every lean and sag, on either side.
- **The rival's judgment,** on 30 lanes, against a slow model that tries every move over the next
  two trees. No move may beat the rival's on average, and its tips have to beat every other move.
- **The shuffle,** by statistics on 4,000 games. Every card is as likely at every place of every
  lane. No one card says anything of another, beyond being gone, whether that's in its own lane,
  another lane or the next seed's game, and nor does a bough of its lane. These look at two things
  at a time, and would miss a slight bias. The seed itself decides every deck.
- **The mouse.** Nothing that the program writes from start to quit asks for its reports.
- How the trees are grown, where the carts stand, and how the scoreboard and verdict are put.
