# Reviews

## 2027-01-06, at be22928 (after plurals)
**No bug found.**

### What was tried
All of it was on the built program, through a terminal.
- 45 whole games, nine on each layout, against a separate model of README.md's rules: 2,322 words
  (144 of them plurals), 2,061 refusals, 93 keys cooled and 45 passes. Every preview, temperature,
  count, cube, hint, score, round and ending agreed.
- Two rules at once: a plural that another category lists, played in either order, and a turn that
  has only a plural left.
- Esc with quick keys, a paste, combining accents, broken UTF-8, Shift-Tab, Ctrl-Z and `fg` at both
  questions, closing the terminal, pipes in and out, and bad options.
- 168 window sizes on each layout, from 1 by 1 to 200 by 60, in the middle of a word. A word of
  20,000 letters took 6 seconds in all to type, and was refused.

### For the owner to decide
README.md or NOTES.md names each of these gaps, so none is counted as a bug. The worst is first.
1. **Saying no to "Give up this game?" can still give up.** With `--seed 5`, press Esc. Then press
   Esc again and at once type OMAN in capitals. The game is over, though Enter was never pressed,
   since Esc O M is also the keypad's Enter. The O and M have to follow within 50 ms, or half a
   second in tmux, so it's rare. Should the keypad's Enter give up?
2. **A turn with only plurals left departs from the ticket.** With `--seed 33`, play Antigua and
   Barbuda, rhododendron, belly button, motorbike, muumuu, fig, scythe, light, fly, egg and lime. A
   job is called with "1 answer left", and Tab and "you could have said" give SPIES. The ticket says
   that plurals aren't counted or hinted, but SPY needs a melted Y. Is this right, or should such a
   category not be called?
3. **A plural can use up another category's listed answer, and the order matters.** With
   `--seed 77`, play GLASSES as something in a home. Something to wear is called next, and GLASSES
   is refused as used, though it's another thing there. With `--seed 38`, HEELS as a part of the
   body uses up both HEEL and HEELS. With `--seed 360`, HEELS as something to wear leaves HEEL,
   which then scores too. Should a plural use up the same words wherever it's played?
4. **A right plural can be refused where a wrong one scores.** With `--seed 9`, WOLVES gets "That's
   not on my list.", and WOLFS scores. The ticket asks for this. Should such plurals be listed?

## 2027-01-06, at 13d83ec (where the review above didn't look)
**One small bug found.** It loses nothing.

### The bug
**At "Give up this game?", Esc and a quick Ctrl-C doesn't leave.**
- Input: with `--seed 5`, press Esc and wait for the question. Then send Esc and Ctrl-C together
  (bytes 1B 03). In tmux, they can be 0.2 seconds apart.
- Right answer: it exits with code 130. NOTES.md says that at this question Esc and a quick second
  key "count as Esc and then the key", and that "Ctrl-C leaves at once". README.md warns in general
  that keys after Esc may be lost, but a letter, Enter, Tab, Backspace and Ctrl-U all work there.
- What it did: the question went away, and the game kept running. A second Ctrl-C left.

Ctrl-C is also lost after a quick Esc during play, at "Use an ice cube?" and on the final screen.
README.md's warning covers those.

### What was tried
All of it was on the built program, through a terminal.
- Every listed answer, every regular plural and their near misses, each typed in its own category:
  11,625 spellings, of which just the right 5,633 were offered to be played.
- The longest and shortest games: 25 on the five layouts, ten of them played for the least heat, to
  between 280 and 375 words. Every count and score was right, no listed answer was left at the end,
  and no turn took a tenth of a second.
- Terminals with 256 colors, 16 and none, and NO_COLOR. No key's number took its background's color.
- 12,000 random steps that mixed words, ice, giving up and new games with resizing, on every screen.
  Nothing panicked. Also windows of 0 by 0, 1000 by 300, 5000 by 24 and 80 by 3000.
- Esc with a quick P, X, N, `]`, `^`, `_`, `\` or second Esc, control keys, the mouse's wheel and
  drags, a paste of 5 MB, and a paste that stalls for 7 seconds with an Enter in it.
- SIGTERM, SIGHUP, SIGINT and SIGQUIT, which each put the terminal back, and the extreme seeds.
- Three minutes idle with lava, which took under 1% of a core and 3 MB, and a terminal that stopped
  reading for 30 seconds.

### For the owner to decide
Neither is counted as a bug. The four questions above still stand.
1. **Some everyday answers are refused.** README.md leaves the lists to judgment. POLICE OFFICER,
   FLIGHT ATTENDANT and TRUCK DRIVER aren't jobs (`--seed 0`), though POLICEMAN and BUS DRIVER are.
   CHIVES, TARRAGON and MARJORAM aren't herbs, and PALM TREE isn't a tree (`--seed 1`). APPLE isn't
   a snack (`--seed 23`). Should they be listed? Adding words can change a seed's hints and cubes.
2. **The list of latest words cuts off the newest, even at 80 by 24.** With `--seed 5`, play
   Democratic Republic of the Congo, archaeologist, chrysanthemum, tin snips and jambalaya. The list
   ends in "jamba…". NOTES.md allows a wide message to be cut. Should the oldest word go instead?
