# The Keyboard Is Lava

A word game for the terminal. It calls out a category, and you type a member. Every letter heats
its key, and a key that reaches 100° melts for good. Last as long as you can by spending rare
letters and letting the vowels cool.

    stet build
    tmp/main
    tmp/main --layout dvorak --seed 7

It needs a UTF-8 terminal, and 80 by 24 is enough. The layouts are qwerty, qwertz, azerty, dvorak
and colemak. With the same seed and the same words, you get the same game.

## Playing
| Key | What it does |
|-|-|
| Letters | Spell a word. Once it's an answer, the keys preview their new heat, as in `49→67` or `MELTS` |
| Enter | Plays the word, for a point |
| Backspace, Ctrl-U | Erase a letter, or the whole word |
| Tab | Types an answer for you, but that turn scores nothing |
| Esc | Gives up, after asking. On the final screen it quits, and Space plays again |

Nothing heats up until a word is accepted, and there's no clock. Each accepted word is a turn:

1. Heat spreads. A key moves toward each of its neighbors by 1/32 of the difference between them.
2. Heat fades. A key loses 1/12 of its heat, and one degree more.
3. Each letter adds 20° to its key, and 4° to each key that touches it.
4. A key that reaches 100° melts. Lava stays at 100°, so it keeps its neighbors warm.

The game ends when no category has an unused answer that you can type. There are 14 categories and
about 2,900 answers, in src/words/.

## What's proved
These hold for any word lists and any layout.

- A word is accepted exactly when it's in the category, unused and free of melted keys. A refused
  word changes nothing in the game.
- The category that's asked for has such a word, and the game runs out of categories only when none
  has one. A hint is always such a word.
- The preview's temperatures are the ones that Enter leaves, whether it accepts the word or not.
- A melted key never comes back during a game, and no word counts twice.
- A key that a word uses ends the turn at 20° or more. A key that the word neither uses nor passes
  next to doesn't melt, and if it's warm it cools, unless a hotter key is beside it.

## What's only tested
The exact amounts of heat, which keys touch, the score, the order of the categories, the keys that
you press and all of the drawing. One test plays whole games and compares the preview's numbers on
the screen with those after Enter. The lists are tested for their form, but whether a word belongs
in one is a matter of judgment. Indexes and arithmetic that the compiler can't prove safe are checked
at run time.
