# Apples from a High Wheeler

A push-your-luck game for the terminal. Ride a tall antique bicycle down five orchard lanes, pick
apples as you wobble, and get off before you fall off. A computer rival rides each lane after you,
and the larger store wins.

    stet build
    tmp/main             # new lanes every time
    tmp/main --seed 7    # the same lanes every time

It needs a UTF-8 terminal of at least 80 by 24.

## How to play

A lane has ten trees and a deck of sixteen road cards. At each tree:

1. **Wobble.** You draw a card, and `lean + basket pull + card` is your new lean. Past 5 either way,
   you fall and spill your baskets. Used cards stay out until the lane ends.
2. **Pick** one of three boughs, and a basket for its fruit. The reach adds to your lean, and every
   apple pulls 1 toward its basket in every later wobble. A red apple is worth 1 point and a golden
   one 5. Before you choose, the screen marks the cards that would throw you.
3. **Ride on, or dismount** to store what you carry and end your lane.

Once the hard cards on one side have gone, it pays to lean that way.

| Key | What it does |
|-|-|
| `r`, `d` | Ride on, dismount |
| `↑` `↓` or `1` `2` `3` | Choose a bough |
| `←` `→` | Choose a basket |
| Space or Enter | Pick. After your ride: watch the rival, skip its ride, go to the next lane |
| `?`, `n`, `q` | Rules, a new game once one is over, quit |

## What's proved

- The chance of falling that's worked out for a ride counts exactly the face-down cards that would
  throw the rider, out of all the face-down cards.
- A wobble adds the card and the baskets' pull to the lean that you had, and is a fall just when
  that's past 5. Every picked apple moves later wobbles one step toward its basket.
- Each of a lane's cards is either drawn or face down, and riding on moves just the top one across.
- Dismounting adds all that you carry to your store. No other move changes it, not even a fall, and
  nor does the rival's ride or a new lane.
- The rival doesn't know the order of the deck: given two shuffles of a lane, it rides both the same
  way until a different card is drawn.
- The rival has the same trees and the same shuffle as you, and draws nothing until your ride is over.

These cover calls that return. Overflow is checked at run time, as is that a move is allowed.

## What's only tested

The screen and the keys, including that the chance on the screen follows from the cards, lean and
pull beside it, and that the screen doesn't give away the order. Also that the shuffle is even, how
the trees are grown, how well the rival plays, and the scoreboard and verdict.
