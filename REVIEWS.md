# Reviews

## 2027-01-06, at be22928 (after plurals)
**No bug found.**

### What was tried
All of it was on the built program, through a terminal.
- 45 whole games, nine on each layout, against a separate model of README.md's rules: 2,322 words
  (144 of them plurals), 2,061 refusals, 93 keys cooled and 45 passes. Every preview, temperature,
  count, cube, hint, score, round and ending agreed.
- Two rules at once: a plural that another category lists, played in either order, and a turn that
  has only a plural left.
- Esc with quick keys, a paste, combining accents, broken UTF-8, Shift-Tab, Ctrl-Z and `fg` at both
  questions, closing the terminal, pipes in and out, and bad options.
- 168 window sizes on each layout, from 1 by 1 to 200 by 60, in the middle of a word. A word of
  20,000 letters took 6 seconds in all to type, and was refused.

### For the owner to decide
README.md or NOTES.md names each of these gaps, so none is counted as a bug. The worst is first.
1. **Saying no to "Give up this game?" can still give up.** With `--seed 5`, press Esc. Then press
   Esc again and at once type OMAN in capitals. The game is over, though Enter was never pressed,
   since Esc O M is also the keypad's Enter. The O and M have to follow within 50 ms, or half a
   second in tmux, so it's rare. Should the keypad's Enter give up?
2. **A turn with only plurals left departs from the ticket.** With `--seed 33`, play Antigua and
   Barbuda, rhododendron, belly button, motorbike, muumuu, fig, scythe, light, fly, egg and lime. A
   job is called with "1 answer left", and Tab and "you could have said" give SPIES. The ticket says
   that plurals aren't counted or hinted, but SPY needs a melted Y. Is this right, or should such a
   category not be called?
3. **A plural can use up another category's listed answer, and the order matters.** With
   `--seed 77`, play GLASSES as something in a home. Something to wear is called next, and GLASSES
   is refused as used, though it's another thing there. With `--seed 38`, HEELS as a part of the
   body uses up both HEEL and HEELS. With `--seed 360`, HEELS as something to wear leaves HEEL,
   which then scores too. Should a plural use up the same words wherever it's played?
4. **A right plural can be refused where a wrong one scores.** With `--seed 9`, WOLVES gets "That's
   not on my list.", and WOLFS scores. The ticket asks for this. Should such plurals be listed?
