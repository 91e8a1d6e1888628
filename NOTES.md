# Notes

## Open questions about the spec
None.

## Rules that must always hold
1. The chance of falling that I'm shown is exact for the cards remaining, my lean and my baskets. So each remaining card is as likely as any other to come next, whatever I've seen in this lane or an earlier one.
2. A fall loses only the fruit that's still in my baskets. Dismounting stores all that I carry, and points leave my store only when I take back the tip or dismount that stored them.
3. The rival decides without knowing the order of the deck, and the screen doesn't give that order away to me either. How I rode makes no difference to the rival's ride.
4. A road card that I've drawn stays out until the lane ends.
5. My lean carries over into the next wobble, and every apple that I pick weighs on the side where I put it, until it's tipped.
6. The rival rides the same lanes as I do, with the same trees, the same carts, the same cards and the same rules.
7. Unless I gave `--seed`, nothing that one game shows me tells me the lanes or decks of the next.
8. The seed on the last screen, given to `--seed`, brings back the very lanes that I've just ridden.
9. Caps Lock makes no difference to any game.
10. Every point that a rider has picked is in exactly one place: their baskets, their store, or spilled by their fall. What's been tipped is never spilled, and never stored twice.
11. The points and the chance that I'm shown for a tip are exactly what I store and what I face once I've tipped.
12. A move that's taken back counts as never made, in these rules too. The game ends just as it would have, had I made only the moves that I kept.
13. On a terminal that's large enough, no single key but Ctrl-C ends a game that's under way.
14. An arrow or a function key never rides on, dismounts or quits, however slowly it arrives.
15. `u` does nothing once the rival has drawn a card that I haven't, or while a seed that I didn't choose is on show and I had a tree to go. Rules 1 and 3 have no exception for it.
16. The same seed and the same moves give the same game as they always have.

## Other rules that a player would notice
- A lane starts upright with empty baskets, so its first card is always safe. You can't dismount before it.
- You have to pick at every tree, and all of a bough's fruit goes into one basket.
- Only a road card can throw you, and never a reach, so the displayed chance is all the risk there is.
- Dismounting ends your lane. It's always safe, however far you lean. At the last tree it's the only move, and no chance is shown.
- Just when rule 15 stops a `u` that would otherwise work, the bottom line says so, where `u take back` would be. It reads `too late for u: next card shown` if the rival has drawn that card, and otherwise `too late for u: seed shown`. It says neither after your fall. Under `--seed`, every game's seed counts as chosen.
- After any `u`, the cursor is on the pick that you made at this tree, wherever the rival had moved it. So it starts from there at the next tree too.
- For one second after the rival's ride ends by itself, space and Enter don't start the next lane, aren't kept for later and aren't offered. The scoreboard shows at once, other keys don't wait, and there's no wait after a skip. That second runs on behind the rules or the question, and space and Enter still put those away.
- The five lanes always have the same names, cards and carts, and two of them slope to one side. The seed decides the trees and the shuffles.
- Trees bear more further down a lane, and the first three have no golden apples.
- Both riders see two trees ahead. The rival plays for the most points on average over those, and ignores the score. It counts on the carts at those and at its own tree, also when it picks.
- The rival tips only where that's strictly better on average than not tipping, so never on a tie or just before dismounting. Its tip is a move of its own, at the pace of the others.
- Each tree ahead says which side its cart is on, or that it has none. The picture shows a cart for as long as the rider is at its tree, even after a fall or a dismount there.
- Once the bicycle is still and its rider hasn't fallen, the whole cart and both whole baskets show, for either rider, at any lean and load. A basket that would hang over the cart rests on top of it.
- At a cart, the screen gives what a tip would store and the chance that it would leave: for the pick under the cursor, and then for as long as you may tip. No other chance or marked card counts on a tip until it's made.
- The line that tells of a tip, a dismount or a fall gives just what that move stored or spilled. The scoreboard gives all that a ride stored, whether it fell, and at which tree. The ride that stored more is in gold, even if it fell.
- The chance is shown as a fraction of the remaining cards, and its percentage has ≈ if it was rounded.
- Equal stores are a dead heat. The last screen shows the seed of the game that was just played, and no other screen does.
- Without `--seed`, each `n` draws a fresh random seed, as the first game does. With `--seed`, every `n` plays the next seed, and 0 follows the largest.
- `R`, `D`, `T`, `U`, `N`, `Q` and `Y` do just what `r`, `d`, `t`, `u`, `n`, `q` and `y` do, on every screen, even where that's nothing. The bottom line shows small letters.
- When Esc is followed by `[`, `O` or `o`, however late, that key is ignored. So are any digits, `;` or `[` after it, and the one key that comes next, even if that's a whole arrow. If it's another Esc, the rule starts again from there. Ctrl-C, Ctrl-L and Ctrl-Z are never ignored, and don't count as that key. The first Esc may still close the rules or put the question away.
- The mouse is the terminal's: the game never asks for its reports, so you can select the seed in the ordinary way. Some terminals then turn the wheel into `↑` and `↓`.
- On a terminal under 80 by 24, while the rules are open and while `q` is asking, the game waits, rival and all.
- Nothing is saved. From a game's first card until its last screen, `q` asks first, with the rules open or closed. `y` quits, and any other key or a paste only puts the question away. Ctrl-C, Ctrl-L and Ctrl-Z do what they always do, and aren't an answer.
- Before the first card, on the last screen and on a terminal that's too small, `q` quits at once. A question that a small terminal hides can't be answered, and is still there when the terminal is large again.
