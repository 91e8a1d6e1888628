# Notes

## Open questions about the spec
None.

## Rules that must always hold
1. The chance of falling that I'm shown is exact for the cards remaining, my lean and my baskets. So each remaining card is as likely as any other to come next, whatever I've seen in this lane or an earlier one. The points and the chance that I'm shown for a tip are exactly what I store and what I face once I've tipped.
2. Every point that a rider has picked is in exactly one place: their baskets, their store, or spilled by their fall. A fall spills only what's still in the baskets, dismounting stores all of that, and nothing is stored twice. Points leave my store only when I take back the tip or dismount that stored them.
3. The rival decides without knowing the order of the deck, and how I rode makes no difference to its ride.
4. The screen doesn't give the order of the deck away to me either. So `u` does nothing once the rival has drawn a card that I haven't, or while a seed that I didn't choose is on show and I had a tree to go. Unless I gave `--seed`, nothing that one game shows me tells me the lanes or decks of the next.
5. A road card that I've drawn stays out until the lane ends.
6. My lean carries over into the next wobble, and every apple that I pick weighs on the side where I put it, until it's tipped.
7. The rival rides the same lanes as I do, with the same trees, the same carts, the same cards and the same rules.
8. A move that's taken back counts as never made, in these rules too. The game ends just as it would have, had I made only the moves that I kept.
9. Caps Lock makes no difference to any game, on any screen.
10. On a terminal that's large enough, no single key but Ctrl-C ends a game that's under way.
11. An arrow or a function key never rides on, dismounts or quits, however slowly it arrives.
12. The seed on the last screen, given to `--seed`, brings back the very lanes that I've just ridden.
13. The same seed and the same moves give the same game as they always have, since players keep seeds.

## Other rules that a player would notice

### The ride
- The five lanes always have the same names, cards and carts, and two of them slope to one side. The seed decides the trees and the shuffles.
- Trees bear more further down a lane, and the first three have no golden apples.
- A lane starts upright with empty baskets, so its first card is always safe. You can't dismount before it.
- Only a road card can throw you. A reach, a tip and a dismount are safe however far you lean.
- At the last tree, you can only dismount once you've picked, and no chance is shown.

### The rival
- Both riders see two trees ahead. The rival plays for the most points on average over those, and ignores the score. It counts on the carts at those and at its own tree, also when it picks.
- The rival tips only where that's strictly better on average than not tipping, so never on a tie or just before dismounting. Its tip is a move of its own, at the pace of the others.

### The screen
- The chance is shown as a fraction of the remaining cards, and its percentage has ≈ if it was rounded.
- Each tree ahead says which side its cart is on, or that it has none. The picture shows a cart for as long as the rider is at its tree, even after a fall or a dismount there.
- Once the bicycle is still and its rider hasn't fallen, the whole cart and both whole baskets show, for either rider, at any lean and load. A basket that would hang over the cart rests on top of it.
- What a tip would do is shown for the pick under the cursor, and then for as long as you may tip. No other chance or marked card counts on a tip until it's made.
- The line that tells of a tip, a dismount or a fall gives just what that move stored or spilled.
- The scoreboard gives all that a ride stored, whether it fell, and at which tree. The ride that stored more is in gold, even if it fell. Equal stores at the end are a dead heat.
- `too late for u` stands where `u take back` would, so never after your fall. It gives `next card shown` as the reason if that applies, and otherwise `seed shown`. Under `--seed`, every game's seed counts as chosen.
- After any `u`, the cursor is on the pick that you made at this tree, wherever the rival had moved it. So it starts from there at the next tree too.

### Waiting, and keys that don't count
- On a terminal under 80 by 24, while the rules are open and while `q` is asking, the game waits, rival and all.
- During the scoreboard's first second, space and Enter aren't offered and aren't kept for later. The scoreboard shows at once, other keys don't wait, and there's no such second after a skip. It runs on behind the rules or the question, and space and Enter still put those away.
- On a terminal that's too small, `q` quits at once. A question that's hidden there can't be answered, and comes back when the terminal is large again.
- `q` asks with the rules open too. A paste puts the question away, whatever it holds.
- The key that ends a split key is ignored even if it's a whole arrow, and another Esc there may begin a new one. The first Esc may still close the rules or put the question away.
- Ctrl-C, Ctrl-L and Ctrl-Z always act, and neither answer the question nor end a split key.
