# Apples from a High Wheeler

This is a push-your-luck game for the terminal. You ride a tall antique bicycle down five orchard
lanes, pick apples as you wobble, and try to get off before you fall off. A computer rival rides each
lane after you, and whoever stores more points wins.

## How to run it

The game needs a UTF-8 terminal of at least 80 by 24. Build it with the Stet compiler, and run it:

    stet build
    tmp/main
    tmp/main --seed 7

A seed decides a game's lanes, and only the last screen shows it. Without `--seed`, every game draws
a fresh random seed. With it, each new game has the next seed, and 0 follows the largest.

## How to play

The game opens on its rules, and space puts them away. A lane has ten trees and a deck of sixteen
road cards. You do these things at each tree:

1. **Wobble.** You draw a card, and `lean + basket pull + card` is your new lean. Past 5 either way,
   you fall and spill your baskets. Used cards stay out until the lane ends, so once the hard cards
   on one side have gone, it pays to lean that way.
2. **Pick.** You have to choose one of three boughs, and one basket for all its fruit. The reach adds
   to your lean, and every apple pulls 1 toward its basket in every wobble until it's tipped. A red
   apple is worth 1 point and a golden one 5. Before you choose, the screen gives the chance of
   falling at the next card, and marks the cards that would throw you.
3. **Tip,** if there's a cart and you want to. All the fruit in the basket on the cart's side goes
   into your store, where no fall can spill it. Your lean stays as it is, but the basket pull
   changes, for better or worse. The screen says beforehand what a tip would store, and the chance
   of falling that it would leave.
4. **Ride on, or dismount** to store what you carry and end your lane.

Carts stand at trees 2, 5 and 8: on the left, right and left in lanes 1, 3 and 5, and the other way
round in lanes 2 and 4. The rival has the same ones.

After a slip, `u` takes back your last move at this tree: the dismount, the tip, and then the pick.
It costs nothing, but never takes back a card or a fall. It also works while you watch the rival and
on the scoreboard, and the rival then rides that lane afresh. But it stops once the screen has given
your next card away: when the rival draws a card that you haven't, or when the last screen shows a
seed that you didn't choose and you had a tree to go. The bottom line then says `too late for u`, and
which of the two it was.

| Key | What it does |
|-|-|
| `r`, `t`, `d` | Ride on, tip, dismount |
| `u` | Take back your last move at this tree |
| `↑` `↓` or `1` `2` `3` | Choose a bough |
| `←` `→` | Choose a basket |
| Space or Enter | Pick. After your ride: watch the rival, skip its ride, go to the next lane |
| `?` | Show the rules |
| `n` | Start a new game, once one is over |
| `q` | Quit |

Nothing is saved, so from the first card until the last screen, `q` asks first. Then `y` quits, and
any other key plays on.

When the rival's ride ends by itself, space and Enter do nothing for a second, so that a late skip
doesn't take you past the scoreboard.

Capital letters do the same as small ones. The mouse is left to the terminal, so you can select the
seed in the ordinary way. Some terminals turn the wheel into `↑` and `↓`.

On a slow link, an arrow or a function key may arrive in parts, and can't always be told from typing.
So when Esc is followed by `[`, `O` or `o`, however late, the game ignores that key, any digits, `;`
or `[` after it, and the one key that comes next. The limit is that a split arrow may be lost, and
typing that looks like one is ignored too.

## An example

Run `tmp/main --seed 7`, and press these keys to ride the first lane.

| Press | The screen then says |
|-|-|
| Space | `You climb into the saddle. No card can throw you yet.` |
| `r` | `Lean 0 + pull 0 + card ←1 = ←1. Pick a bough and a basket.` |
| `1`, `→`, space | `Ride on   7 in 15 to spill the baskets` |
| `r` | `Lean 2→ + pull 3→ + card ←5 = 0. Pick a bough and a basket.` |
| `2`, `←`, space | `Ride on with 5 points at stake, or dismount and keep it?` |
| `t` | `You tip the basket and store 2 points. You now carry 3 points.` |
| `d` | `You step down and store 3 points.` |
| Space | `The rival sets off down the same lane.` |
| Nothing, for three seconds | `The rival falls and spills 3 points!` and `Stored: you 5, rival 0` |

## What's proved

`stet prove` covers the rules below, and the numbers that are worked out from them. It doesn't rule
out a crash or a hang. Overflow is checked at run time, as is that a move is allowed, and that a new
game waits for the end of the last.

- **The chance.** Each chance of falling counts exactly the face-down cards that would throw the
  rider, and just those cards are marked. One is worked out whenever another card can come.
- **The ride.** Wobbles, picks and tips change your lean and baskets as described above, and come in
  that order. Only a fall or a dismount ends a ride. Your drawn cards stay out until the lane ends.
- **A tip** stores just the points that were worked out beforehand, and leaves just that chance.
- **The store.** Every picked point is carried, stored or spilled. Only a tip, a dismount or taking
  one back changes your store, and the lanes' results add up to it.
- **Taking back** a move restores the game exactly. It's allowed just as described above, and the
  reason for refusing it is the true one.
- **The rival** has your trees, carts and shuffle. It doesn't know the order of the deck, and how you
  rode makes no difference to it. After a tip, it always rides on.
- **The picture** that's drawn of a game doesn't depend on the order of the face-down cards, or on
  the seed until the game is over.
- **The seed** alone decides a game's lanes, and is chosen as described above. That the system's
  random numbers can't be foretold is assumed.
- **Quitting.** The key handler for a terminal that's large enough never quits a game that's under
  way unless the question is already up.

## What's only tested

`stet test --scripts` tries these on examples and on random games.

- **The screen** shows each number and mark in its place and in the right words. That includes the
  percentage, the tip for the pick under the cursor, the scoreboard, the cart and the baskets. An
  onlooker checks whole games against a tally of its own.
- **The keys and timers** do as described above. That includes capitals, split keys, the question,
  the scoreboard's second, the cursor after `u`, leaving the mouse alone and reading `--seed`.
- **The cursor and the bicycle's sway** give no card away.
- **The shuffle** makes each face-down card as likely to come next. The statistics, on 4,000 games,
  look at two things at a time, and would miss a slight bias.
- **The rival's judgment** on 30 lanes is as good as that of a slow model, which tries every move
  over the next two trees.
- **The orchard** grows its trees and places its carts as it should, and old seeds keep their lanes.
