# Reviews

## 2027-01-08, of 032f0a9: no bug found

### What was tried
All of it was on the built program, on a pseudo-terminal.
- Seeds 0 to 299, as whole games against a separate model of the rules and of the rival. Chances,
  marked cards, lean, pull, tips, stores, scoreboard and bottom line were compared after each of
  180,000 keys. That took in 9,800 take-backs (580 from the scoreboard), 950 tips, 795 falls, 533
  rides to the last tree and two dead heats. Nothing differed, and the program stayed under 4 MB.
- `u` just as the rival moves, behind the rules and on a small terminal, and 300 rounds of
  dismounting, skipping and taking everything back, typed in one burst.
- Function keys, keypad keys and arrows from several kinds of terminal, Alt and Ctrl with the game's
  letters, a paste, and bytes that aren't UTF-8. Sizes from 0 by 0 to 1000 by 500. Signals, a closed
  terminal and no terminal. Bad seeds, the largest seed, and a drawn seed given back to `--seed`.

### For the owner to decide
README.md or NOTES.md names each of these, but they can cost a player a lane or a game. The keys
start with the rules closed.
1. **`u` is usually gone by the scoreboard,** though the ticket asks for it there. With `--seed 7`,
   press `r`, space, `d` and space. `u` goes 2.4 seconds later, or at once with another space, and
   the screen doesn't say why. In the 1,500 lanes above, the rival went past tree 2 in 91%, tree 3 in
   85% and tree 5 in 68%, so that's how often a dismount there can't be taken back from the
   scoreboard. Allowing it would let you ride on knowing your next card. This is the open question
   in NOTES.md.
2. **On the last screen, `u` needs `--seed`,** unless you reached tree 10. Press `r`, space, `d` and
   three spaces in each of lanes 1 to 4. In lane 5, pick 3 left twice, dismount, and skip the rival,
   who falls at tree 2. When the game drew the seed 7634375628074704233, `u` did nothing there. With
   that seed given, it works. This is the other half of that question.
3. **`r` for `t` can't be taken back,** and the ticket opens with those two keys. With `--seed 7`,
   ride on, pick 1 right, ride on, pick 2 left, and press `r` and `u`. You stay at tree 3, past the
   cart. The ticket's case 3 asks for just that, so only moving a key would help.
4. **On a slow link, an arrow or a function key can make a move.** At that same cart, hold up the
   key's last byte for 100 ms. `←` dismounts, F3 rides on, and F2 quits. `u` mends only the first.
5. **`q` ends the game without asking,** and it's just below `1` and `2`, which choose a bough.
   Nothing is saved, and a drawn seed hasn't been shown yet, so that game can't be had again.

## 2027-01-08, of c4be283: no bug found

### What was tried
This review looked where the one above didn't. All of it was on the built program.
- **The words.** 4,058 games (247,000 keys) in four runs joined by `n`, half of them without
  `--seed`. The wobble's sum, the line that tells of each move, the percentage and its ≈, the used
  cards, the gold on the scoreboard, the verdict and the shown seed all matched a separate tally.
  Nothing panicked, and the program stayed under 4 MB over 1,000 games.
- **The shuffle.** Those games drew 98,545 cards. The displayed chances foretold 11,884 falls, give
  or take 83, and there were 11,924.
- **The picture,** on 6,100 screens once the bicycle was still, some under `NO_COLOR`: the baskets'
  weights, the fruit and its side, the cart and the spilled apples. A full repaint changed none of
  those screens, so nothing stale is left behind.
- **The rival at its own pace,** for 240 rides and 226 tips. It always made the pick under its
  cursor, and each line about it added up.
- **The terminal.** In tmux: Ctrl-Z during the rival's ride, `bg`, a resize, `fg` and then `u`. The
  ride waited, and the shell got its settings back. Also Enter as CR LF and CR NUL, Ctrl-S, other
  values of `TERM`, the C locale, piped input and output, and the processor's use when idle.

### For the owner to decide
The five points above are still open. Neither of these breaks a rule, and the keys start with the
rules closed.

6. **A late "skip" goes past the scoreboard, and loses `u`.** Space turns from "skip" into "next
   lane" the moment that the rival's ride ends. With `--seed 7`, play the ticket's case 5 up to the
   dismount, and press space to watch. The rival falls after 2.4 seconds. A space just before that
   leaves you on the scoreboard with `u` on offer. One a tenth of a second after it starts lane 2,
   where the dismount can't be taken back.
7. **At a steep lean, a basket covers part of the cart.** With `--seed 3`, ride on, pick 2 left,
   ride on and pick 1 left. At lean ←7 the cart reads `║ca╰─5─╯`. Its wheels still show, and the tip
   is offered as usual.
