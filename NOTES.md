# Notes

## Open questions about the spec
- Does dismounting end your lane, or may you mount again with the same cards out? Here it ends the lane, since a free stop at every tree would leave no luck to push.
- Can a reach itself throw you off? Here only a road card can, so the displayed chance is all the risk there is.
- Should `n` start from a seed that can't be guessed? Here it plays the one after the seed on the last screen, so a player can preview all its decks with `--seed` in another terminal, even if they began without `--seed`. That's the one known way around rule 3. The alternative is a fresh random seed at each `n`, unless `--seed` was given.
- Should the keys work with Caps Lock on? Here only small letters do, so `R`, `D`, `N` and `Q` do nothing, and nothing says why. The alternative is to take either case.
- Should the game leave the mouse to the terminal? Here it takes the mouse and has no use for it, so in most terminals you have to hold Shift to select the seed, which has up to 20 digits. If it let go, many terminals would turn the wheel into `↑` and `↓`.

## Rules that must always hold
1. The chance of falling that I'm shown is exact for the cards remaining, my lean and my baskets. So each remaining card is as likely as any other to come next, whatever I've seen in this lane or an earlier one.
2. A fall loses only the fruit in my baskets. What I've stored is mine, and dismounting stores all that I carry.
3. The rival decides without knowing the order of the deck, and the screen doesn't give that order away to me either. How I rode makes no difference to the rival's ride.
4. A road card that I've drawn stays out until the lane ends.
5. My lean carries over into the next wobble, and every apple that I pick weighs on the side where I put it.
6. The rival rides the same lanes as I do, with the same trees, the same cards and the same rules.

## Other rules that a player would notice
- A lane starts upright with empty baskets, so its first card is always safe. You can't dismount before it.
- You have to pick at every tree, and all of a bough's fruit goes into one basket.
- Dismounting is always safe, however far you lean. At the last tree it's the only move, and no chance is shown.
- The five lanes always have the same names and cards, and two of them slope to one side. The seed decides the trees and the shuffles.
- Trees bear more further down a lane, and the first three have no golden apples.
- Both riders see two trees ahead. The rival plays for the most points on average over those, and ignores the score.
- The chance is shown as a fraction of the remaining cards, and its percentage has ≈ if it was rounded.
- Equal stores are a dead heat. The last screen shows the game's seed, and `n` plays the next seed.
- On a terminal under 80 by 24, and while the rules are open, the game waits.
- Nothing is saved, and `q` quits without asking.
