# Notes

## Open questions about the spec
- **What does the preview show for half a word?** Enter would refuse it and add no heat, so an exact
  preview has to show no change. The keys that it steps on are marked as you type, and the new
  temperatures appear as soon as the letters make an answer.
- **May a word be used again in another category?** No. ORANGE is spent as a color once it has been
  a fruit.

## Rules that must always hold
1. A word that needs a melted key is refused, and a refused word costs me nothing.
2. I'm only asked for a category that still has an unused answer that I can type, and the game
   doesn't end on me while there is one.
3. The preview shows exactly what my word will do.
4. A listed answer that I can type is always accepted, but only once.
5. A key that has melted never comes back.
6. A key never melts unless my word stepped on it or next to it, and a key that I leave alone cools
   unless something hotter is beside it.
7. While there's an answer, my game ends only if Enter is the very next key after the Esc that
   asked.
8. An accented letter does exactly what its plain letter does.
9. A window that shows the keyboard also shows the line that names the keys.

## Other rules
- Case, spaces and hyphens don't matter: "Polar bear" is POLARBEAR. A paste is ignored.
- A word has to be spelled as it's listed. If dropping a final S would make it an answer, the refusal
  says so.
- Ctrl-H erases a letter as Backspace does, and Ctrl-W the whole word as Ctrl-U does. Ctrl with an
  accented letter isn't a shortcut.
- At "Give up this game?", a key with no job, such as an arrow, only takes the question away. A
  paste, a click, a resize and waiting leave it up.
- Esc and a quick second key look the same as that key with Alt. At "Give up this game?" they count
  as Esc and then the key. During play, Enter, Tab and letters do nothing with Alt.
- A refused word stays on the screen to be corrected.
- A word may melt a key that it uses, even several times over, and still counts.
- Categories come in rounds, in which each that can be answered comes up once, in a random order.
  One comes twice running only if no other can be answered.
- Hints are unlimited. A turn's hint is one random answer, however often it's asked for, and that
  turn scores nothing even if another word is played.
- Temperatures are whole degrees, and never below 0. What spreads and what fades is rounded toward 0.
- The best score lasts until the program ends, and is printed on quitting. Nothing is saved.
- Ctrl-C leaves at once, with exit code 130.
- A window that's too small for the whole keyboard shows a request to enlarge it in its place. With
  six rows or fewer, the request replaces the title and the score.
- A window of 18 or 19 rows leaves out the list of latest words and the blank row above the keyboard.
- A message that's wider than the window is cut short. Under 76 columns, that can take the end off
  the advice to drop an S from one of the longest countries.
