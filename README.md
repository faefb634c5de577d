# The Keyboard Is Lava

A word game for the terminal. It calls out a category, and you type a member. Every letter heats
its key, and a key that reaches 100° melts for good. Last as long as you can by spending rare
letters and letting the vowels cool.

    stet build
    tmp/main
    tmp/main --layout dvorak --seed 7

It needs a UTF-8 terminal, and 80 by 24 is enough. The layouts are qwerty, qwertz, azerty, dvorak
and colemak. With the same seed and the same words, you get the same game.

## Playing
| Key | What it does |
|-|-|
| Letters | Spell a word. Once it's an answer, the keys preview their new heat, as in `49→67` or `MELTS` |
| Enter | Plays the word, for a point |
| Backspace, Ctrl-U | Erase a letter, or the whole word |
| Tab | Types an answer for you, but that turn scores nothing |
| `*` | Asks what to spend an ice cube on |
| Esc | Asks whether to give up. On the final screen it quits, and Space plays again |
| Ctrl-C | Leaves on any screen, even straight after Esc, and prints no score |

These count as the plain letter, in either case: àáâãäå as A, ç as C, èéêë as E, ìíîï as I, ñ as N,
òóôõöø as O, ùúûü as U, and ýÿ as Y. Any other character outside A to Z is ignored, even a letter
such as ß, œ or š, so type the plain letters in its place.

At "Give up this game?", Enter gives up and Esc keeps playing. Any other key keeps playing too, and
does its usual job.

A terminal sends Esc and quick keys just as it sends one special key, so those keys may be lost.
Quick means within 50 ms, or up to half a second in tmux. During play, Esc and one quick key look
like that key with Alt, and a letter, `*`, Enter or Tab is lost. On any screen, Esc, a capital O or a [,
and what follows are read as one key, which acts in their place. Esc O A is the up arrow, and
Esc O M is the keypad's Enter, which gives up if the question is showing. Ctrl-C isn't lost this way.

Nothing heats up until a word is accepted, and there's no clock. Each accepted word is a turn:

1. Heat spreads. A key moves toward each of its neighbors by 1/32 of the difference between them.
2. Heat fades. A key loses 1/12 of its heat, and one degree more.
3. Each letter adds 20° to its key, and 4° to each key that touches it.
4. A key that reaches 100° melts. Lava stays at 100°, so it keeps its neighbors warm.

Below the keyboard are as many of your last five words as fit whole, with the oldest left out first.
The newest is cut short only if it's wider than the window by itself.

The game ends when no category has an unused answer that you can type. There are 14 categories and
about 2,900 answers, in src/words/.

## Plurals
The regular plural of a listed answer is accepted, in every category but the countries.

| The listed word ends in | Its plural | As in |
|-|-|-|
| A Y that doesn't follow A, E, I, O or U | Has IES in place of the Y | CHERRIES, but MONKEYS |
| S, X, Z, CH or SH | Adds ES | FOXES, PEACHES |
| O | Adds either S or ES | TACOS, POTATOES |
| Anything else | Adds S | SHOES |

This goes by spelling alone, even where the result is odd, as SHEEPS and WOLFS are. These irregular
plurals are accepted too, wherever the singular is listed:

- CALVES, WOLVES, SCARVES, SHELVES, BOOKSHELVES, MEATLOAVES and MIDWIVES.
- MICE, DORMICE, LICE, GEESE, OXEN, MUSKOXEN, CACTI and VERTEBRAE.
- KNIVES in place of a final KNIFE, as in PENKNIVES.
- For a job, MEN in place of a final MAN, as in FIREMEN.

Other irregular plurals are refused unless they're listed, as FEET and TEETH are. No rule works
backward: JEANS is listed, and JEAN is refused.

A plural is played as you typed it. Those letters make its heat, and decide whether it wins the cube
or needs a melted key. It's the same answer as the listed word, so you can play SHOE or SHOES, but
not both, and just one of WOLF, WOLFS and WOLVES. Where both are listed, as DRUM and DRUMS are, each
is an answer of its own.

The number of answers left, the cube's place, Tab and "you could have said" go by the listed
spellings. But a category may have nothing left but plurals, such as CHERRIES once Y has melted, or
MICE once U has. It's still called, with no cube, and then those are what's counted and hinted.

## Ice
When a category is called, a cube is placed on one of J, K, Q, V, W, X, Y and Z, and shows as a `*`
beside the letter. Of those that at least three of the turn's remaining answers use, it takes the
coolest. A tie goes to the key that fewer of them use, and then to the earlier in the alphabet. If
none qualifies, the turn has no cube. It stays on its key for that turn alone, and is hidden after a
hint and while you hold three.

An accepted word that uses the key of a cube on show wins it, even if the key melts, and its message
ends in "+1 ice". The header shows what you hold. Every game starts with none, and leftover cubes
score nothing.

With a cube in hand, `*` asks "Use an ice cube?", and the next key answers:

| Key | What it does |
|-|-|
| A letter | Cools that key by 50°, to no less than 0°, for one cube. No turn passes, and your word stays |
| Space | Passes the category, for one cube. That's a turn with no word: heat spreads and fades, your word is erased, nothing scores, and another category is called |
| Any other key | Only takes the question away, even if it's Enter, Tab or Esc. Ctrl-C still leaves |

You keep the cube if the key is lava or already at 0°, or if there's no other category to pass to.
You may spend several in a turn, and after a hint. A hint before a pass doesn't cost the next turn's
point.

## What's proved
These hold for any word lists, on all five layouts, whatever keys reach the game. Reading the keys
and drawing the screen aren't proved. As "Playing" says, Esc and the keys that quickly follow it can
be lost, or be read as another key, even as the Enter that gives up.

- Enter accepts a word exactly when it's unused, needs no melted key and belongs to the category. It
  belongs if it's listed there, or if the category takes plurals and it's a plural of an unused
  answer, by the rules above. It scores one point, or none after a hint.
- No word counts twice in a game. Playing one uses up that word and the one listed answer that it
  stands for, and nothing else.
- A refused word changes nothing in the game, not even the score, and the reason for refusing it is
  true.
- Only an accepted word, a cube that's spent or a new game changes the heat, the ice, the used
  words, the category or the score. Typing, erasing, a hint, Esc, a paste and waiting don't. Only
  Tab forfeits a point.
- Until the game is over, the category that's asked for has a word that would be accepted, and Tab
  types such a word. That's a listed spelling whenever one would be accepted.
- Playing a word and finding a hint can't crash, short of running out of memory.
- The game is over as soon as no category has a word that would be accepted. It ends sooner only if
  you answer "Give up this game?" with Enter. Then it stays as it ended until you play again.
- Only Esc asks "Give up this game?", and the very next key answers it. A paste or a click doesn't.
- On every screen, the key that Esc and a quick Ctrl-C arrive as tells the terminal library to quit.
- The preview's temperatures are the ones that Enter on that word leaves, whether it's accepted or
  not. A plural's heat comes from the letters that you typed.
- During a game, a melted key never comes back, and a category comes twice running only if no other
  can be answered.
- A key that an accepted word uses ends the turn at 20° or more, and one that touches it at 4° or
  more. No other key melts, and any other warm key cools unless a hotter one is beside it.
- A new game starts cold, with no words used, no points and no ice. The best score is the highest
  reached.
- A cube that's on show can be won by an answer of this turn. Enter wins one cube exactly when the
  word is accepted and uses that key. None is on show after a hint or while you hold three.
- For given answers and heat, the cube's key is chosen by the rule above. That each turn places its
  cube from its own answers and heat is only tested.
- You hold from none to three cubes. Within a game, you lose one only for a key that got cooler or a
  category that was passed.
- At "Use an ice cube?", a letter whose key is neither lava nor at 0° takes 50° off it, to no less
  than 0°, for one cube. Nothing else in the game changes, and your word stays.
- At that question, Space passes exactly when another category can be answered. A pass costs one
  cube, counts as a turn with no word and calls another category. The score and the used words stay
  as they were, and a hint before it doesn't cost the next turn's point.
- A key that neither cools nor passes ends that question, and leaves the game and your word alone.
- Spending ice never melts a key, brings one back or ends the game.

The proofs start at the event that the terminal library hands to `handle` in src/view.stet. They end
at the state that the screen is drawn from, and the temperatures that are passed to src/floor.stet.
Those about heat take "touches" to mean whatever src/layout.stet says.

## What's only tested
- Which keys touch and where they're drawn, for every key of every layout, against a separate
  description of real keyboards.
- The exact amounts of heat, and so how soon a key melts, against a plain model on every layout.
- That the screen shows the state faithfully. Whole games compare the preview's numbers and warnings
  with what follows Enter, and random keys compare the score and the messages with a plain tally.
- That the countries alone take no plurals, and the jobs alone take MEN for MAN.
- That the messages and the list of latest words spell a plural your way, and which answer it uses
  up if it's the plural of two.
- That plurals don't swell the number of answers left or move the cube, against a plain list through
  whole games.
- Where each turn's cube is shown, the ice in the header, and that a word's message says "+1 ice"
  exactly when it wins a cube, against a plain tally through a whole game on each layout.
- That a seed gives the same two games as it did before there was ice, if none is spent and the
  lists are the same.
- That a key has the color of the heat that the word would leave, and that its letter and number
  stand out from it by 3 to 1 or more, for every heat. That's in true color. The colors of lava and
  of the messages, and what a terminal with fewer colors shows, aren't checked.
- That a window which shows the keyboard also shows the text above it and the line that names the
  keys.
- That the list of latest words has as many as fit whole, in windows of 20 rows or more.
- The wording of a refusal, its advice to drop a final S, and the reason given for refusing ice.
- That the letters, the erasing keys, Esc and Space do their jobs, and that the terminal marks a
  paste as one.
- Which characters count as which letter, for all of Unicode, and that an accented letter does what
  its plain one does on every screen.
- That a key which answers "Give up this game?" with no goes on to do its usual job, as does one
  that follows the answering Esc at once.
- That categories come in rounds, in a random order, that one which is passed has had its turn, and
  that a turn's hint stays the same.
- That Ctrl-C ends the program with exit code 130, the terminal put back and no score printed, on
  every screen, alone or among quick keys after Esc, and that no other quick key leaves a game.
- `--layout`, `--seed`, the exit codes and the score that's printed on quitting.
- The form of the lists, one sample from each, and that every member of the United Nations is a
  country. Whether any other word belongs in a list is a matter of judgment.

## What's checked at run time
Indexes and arithmetic that aren't proved safe, mostly in the drawing. If one fails, the key that
was just pressed is undone, and the last row says so.
