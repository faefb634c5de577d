# The Keyboard Is Lava

This is a word game for one player, in the terminal. It calls out a category, such as animals or
tools, and you type a member. Every letter heats its key, and a key that reaches 100° melts for
good. The aim is to last as long as you can, by using rare letters and letting the vowels cool.

## Your first turn
You need a UTF-8 terminal, and 80 columns by 24 rows is enough. Build the game, and start it:

    stet build
    tmp/main --seed 3

1. The game says "Name a tree, a flower or an herb", and under that, "191 answers left. Step on X
   for ice." Below is a picture of your keyboard, with every key at 0°.
2. Type `foxglove`. The keys preview what it will do, so O reads `0→44` and X reads `0→20`. The
   message is "Safe. Press Enter to run. +1 ice".
3. Press Enter. The keys heat up, and the top row shows Ice 1 and Score 1. The word scored a point,
   and its X won you an ice cube. Now the game says "Name a job".

Leave out `--seed` to get a different game each time. The same seed and the same keys give the same
game. If your keyboard isn't qwerty, add `--layout` and one of qwertz, azerty, dvorak or colemak.

## Heat
Nothing heats up until a word is accepted, and there's no clock. Each accepted word is a turn:

1. Heat spreads. A key moves toward each of its neighbors by 1/32 of the difference between them.
2. Heat fades. A key loses 1/12 of its heat, and one degree more.
3. Each letter adds 20° to its key, and 4° to each key that touches it.
4. A key that reaches 100° melts. Lava stays at 100°, so it keeps its neighbors warm.

Once your letters make an answer, the keys preview their new heat, and any that would melt reads
`MELTS`. A word is refused, at no cost, if it needs a melted key, has been used or doesn't belong to
the category. The game ends when no category has an unused answer that you can type. There are 14
categories and about 2,900 answers, in src/words/.

## Controls
| Key | What it does |
|-|-|
| Letters | Spell a word |
| Enter | Plays the word, for a point |
| Backspace, Ctrl-U | Erase a letter, or the whole word |
| Tab | Types an answer for you as a hint, but that turn scores nothing |
| `*` | Asks what to spend an ice cube on |
| Esc | Asks whether to give up. On the final screen it quits, and Space plays again |
| Ctrl-C | Leaves on any screen, and prints no score |

At "Give up this game?", Enter gives up and Esc keeps playing. Any other key keeps playing too, and
does its usual job.

In a window of 20 rows or more, your last five words are listed below the keyboard. If they don't
fit, the oldest are left out first.

## Ice
An ice cube can cool a key, or let you pass a category. A turn's cube shows as a `*` on one key, and
an accepted word that uses that key wins it, even if the key melts. Its message then ends in
"+1 ice". You start each game with none and can hold three. Leftover cubes score nothing.

With a cube in hand, `*` asks "Use an ice cube?", and the next key answers:

| Key | What it does |
|-|-|
| A letter | Cools that key by 50°, to no less than 0°, for one cube. No turn passes, and your word stays |
| Space | Passes the category, for one cube. That's a turn with no word: heat spreads and fades, your word is erased, nothing scores, and another category is called |
| Any other key | Only takes the question away, even if it's Enter, Tab or Esc. Ctrl-C still leaves |

You keep the cube if the key is lava or already at 0°, or if there's no other category to pass to.
You may spend several in a turn, and after a hint. A hint before a pass doesn't cost the next turn's
point.

When a category is called, its cube is placed on one of J, K, Q, V, W, X, Y and Z. Of those that at
least three of the turn's remaining answers use, it takes the coolest. A tie goes to the key that
fewer of them use, and then to the earlier in the alphabet. If none qualifies, the turn has no cube.
It stays on its key for that turn alone. After a hint, and while you hold three, it's hidden and
can't be won.

## Plurals
The regular plural of a listed answer is accepted, in every category but the countries.

| The listed word ends in | Its plural | As in |
|-|-|-|
| A Y that doesn't follow A, E, I, O or U | Has IES in place of the Y | CHERRIES, but MONKEYS |
| S, X, Z, CH or SH | Adds ES | FOXES, PEACHES |
| O | Adds either S or ES | TACOS, POTATOES |
| Anything else | Adds S | SHOES |

This goes by spelling alone, even where the result is odd, as SHEEPS and WOLFS are. These irregular
plurals are accepted too, wherever the singular is listed:

- CALVES, WOLVES, SCARVES, SHELVES, BOOKSHELVES, MEATLOAVES and MIDWIVES.
- MICE, DORMICE, LICE, GEESE, OXEN, MUSKOXEN, CACTI and VERTEBRAE.
- KNIVES in place of a final KNIFE, as in PENKNIVES.
- For a job, MEN in place of a final MAN, as in FIREMEN.

Other irregular plurals are refused unless they're listed, as FEET and TEETH are. No rule works
backward: JEANS is listed, and JEAN is refused.

A plural is played as you typed it. Those letters make its heat, and decide whether it wins the cube
or needs a melted key. It's the same answer as the listed word, so you can play SHOE or SHOES, but
not both, and just one of WOLF, WOLFS and WOLVES. Where both are listed, as DRUM and DRUMS are, each
is an answer of its own.

The number of answers left, the cube's place, Tab and "you could have said" go by the listed
spellings. But a category may have nothing left but plurals, such as CHERRIES once Y has melted, or
MICE once U has. It's still called, with no cube, and then those are what's counted and hinted.

## Accents, and quick keys after Esc
These count as the plain letter, in either case: àáâãäå as A, ç as C, èéêë as E, ìíîï as I, ñ as N,
òóôõöø as O, ùúûü as U, and ýÿ as Y. Any other character outside A to Z is ignored, even a letter
such as ß, œ or š, so type the plain letters in its place.

A terminal sends Esc and quick keys just as it sends one special key, so those keys may be lost.
Quick means within 50 ms, or up to half a second in tmux. During play, Esc and one quick key look
like that key with Alt, and a letter, `*`, Enter or Tab does nothing with Alt. On any screen, Esc, a
capital O or a [, and what follows are read as one key, which acts in their place. Esc O A is the up
arrow, and Esc O M is the keypad's Enter, which gives up if "Give up this game?" is showing. Ctrl-C
isn't lost this way.

## What's proved
`stet prove` shows that these rules hold for any word lists, on all five layouts, whatever keys
reach the game. The proofs start at the key that the terminal library reports, and end at the state
and the temperatures that the screen is drawn from. So reading the keys and drawing the screen
aren't proved, and quick keys after Esc can still be lost, or be read as the Enter that gives up.

**Words**
- Enter accepts a word exactly when it's unused, needs no melted key, and is either listed in the
  category or a plural that it takes for an unused answer. It scores one point, or none after a hint.
- Playing a word uses up just that word and the one listed answer that it stands for, so no word
  counts twice. A refused word changes nothing in the game, and the reason for refusing it is true.

**Heat**
- The preview's temperatures are the ones that Enter leaves, and come from the letters that you typed.
- A key that an accepted word uses ends the turn at 20° or more, and one that touches it at 4° or
  more. No other key melts, and any other warm key cools unless a hotter one is beside it. During a
  game, a melted key never comes back.

**Ice**
- A cube that's on show can be won this turn, and Enter wins it exactly when the word is accepted
  and uses its key. None is on show after a hint or while you hold three, and you never hold more.
- For given answers and heat, the cube's key is chosen by the rule above.
- At "Use an ice cube?", a letter whose key is neither lava nor at 0° cools it as described, and
  Space passes exactly when another category can be answered. Each costs one cube. Any other key
  leaves the game and your word alone.
- Within a game, you lose a cube only for a key that got cooler or a category that was passed.
  Spending ice never melts a key, brings one back or ends the game.

**The course of a game**
- The category that's called has a word that would be accepted, and Tab types one, in a listed
  spelling if it can. A category comes twice running only if no other can be answered.
- Only an accepted word, a cube that's spent or a new game changes the heat, the ice, the used
  words, the category or the score. Only Tab forfeits a point.
- The game is over as soon as no category has a word that would be accepted. It ends sooner only if
  Enter is the very next key after the Esc that asked. It stays as it ended until you play again.
- A new game starts cold, with no words used, no points and no ice. The best score is the highest
  reached.
- Playing a word and finding a hint can't crash, short of running out of memory. On every screen,
  the key that Esc and a quick Ctrl-C arrive as tells the terminal library to quit.

## What's only tested
`stet test --scripts` checks the rest, on examples, on random keys and through whole games.

- **The keyboard.** Which keys touch, and where they're drawn, are compared with a description of
  real keyboards. The exact amounts of heat are compared with a plain model.
- **The lists.** Tests check their form, a sample of each, that every member of the United Nations is
  a country, and which plurals each category takes. What else belongs is a matter of judgment.
- **Turns.** Tests check the rounds of categories, that a turn's hint stays the same, and that each
  turn places its cube from its own answers and heat. They also check that plurals don't swell the
  count or move the cube, and which answer a plural of two uses up.
- **The screen.** Tests read back its numbers, warnings, messages, cubes and latest words, and what
  fits in windows of many sizes.
- **Colors.** Tests check that a key has the color of its previewed heat, and that its lettering
  stands out by 3 to 1 in true color. The colors of lava and of the messages, and terminals with
  fewer colors, aren't checked.
- **The keys.** Tests check typing, erasing, accents and pastes, and that a key which declines to
  give up then does its usual job. They also check that Ctrl-C ends the program on every screen,
  even among quick keys after Esc, and puts the terminal back.
- **The command.** Tests check `--layout`, `--seed`, the exit codes and the score that's printed on
  quitting.

Indexes and arithmetic that aren't proved safe, mostly in the drawing, are checked as the game runs.
If one fails, the key that was just pressed is undone, and the last row says so.
