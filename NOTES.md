# Notes

## Rules that must always hold
1. A word is refused if it needs a melted key, or is neither listed in the category nor a plural
   that it takes. A refused word costs me nothing.
2. I'm only asked for a category that still has an unused answer that I can type, and the game
   doesn't end on me while there is one.
3. The preview shows exactly what my word will do. So a plural heats the keys that I typed, and half
   a word, which would be refused, previews no heat.
4. A listed answer that I can type is always accepted, but only once.
5. A key that has melted never comes back, even with ice.
6. A key never melts unless my word stepped on it or next to it, so spending ice melts none. A key
   that I leave alone for a turn cools unless something hotter is beside it.
7. While there's an answer, my game ends only if Enter is the very next key after the Esc that
   asked. Spending ice never ends it.
8. An accented letter does exactly what its plain letter does.
9. A window that shows the keyboard also shows the line that names the keys.
10. A cube that's on show can be won by an answer of this turn, and I win it exactly when the preview
    said so.
11. I hold from none to three cubes, and lose one only for a key that got cooler or a category that
    was passed.
12. Ctrl-C leaves on every screen, even straight after Esc.
13. The list of latest words shows my newest word whole, if the window is wide enough for that word
    and has 20 rows or more. A shorter window has no list.

## Other rules
### Words
- Case, spaces and hyphens don't matter: "Polar bear" is POLARBEAR.
- A refused word stays on the screen to be corrected. If dropping a final S would make it an answer,
  the refusal says so.
- A word may melt a key that it uses, even several times over, and still counts.
- A word uses up itself and the answer that it stands for in the category where it's played, and
  both are then used in every category. So ORANGE as a fruit uses up the color, GLASSES in a home
  uses up GLASSES to wear, and HEELS to wear leaves HEEL.
- A plural of two answers uses up the first that's unused, as AXES does of AX and AXE.

### Turns
- Categories come in rounds, in which each that can be answered comes up once, in a random order.
  One that's passed has had its turn. One comes twice running only if no other can be answered.
- Hints are unlimited. A turn's hint is one random answer, however often it's asked for, and that
  turn scores nothing even if another word is played.
- Temperatures are whole degrees, and never below 0. What spreads and what fades is rounded toward 0.
- The best score lasts until the program ends, and is printed on quitting. Nothing is saved.

### Ice
- A cube is placed even while I hold three, by the heat at that moment, and shows once I spend one.
- If cooling a key uncovers a cube that my word already steps on, the message goes on: "Ice cooled A
  to 0°. Your word now wins +1 ice".
- Ice is refused for a key that's at 0° now, whatever the preview says that it will reach.
- The final screen's header shows the ice that was left over.

### Keys
- Ctrl-H erases a letter as Backspace does, and Ctrl-W the whole word as Ctrl-U does. Ctrl with an
  accented letter isn't a shortcut.
- A paste is ignored. It leaves either question up, and so do a click, a resize and waiting.
- At "Give up this game?", a key with no job, such as an arrow, only takes the question away. A key
  with Alt counts there as Esc and then that key, since a terminal sends the two alike.
- At "Use an ice cube?", a key with Alt or Ctrl spends nothing, and only takes the question away.
  Canceling it brings back the message that it covered.
- Ctrl-C leaves at once, with exit code 130. So does Ctrl-Alt-C, which a terminal sends as Esc and
  Ctrl-C. Ctrl-Z doesn't suspend straight after Esc, nor does Ctrl-L redraw.

### The window
- A window that's too small for the whole keyboard shows a request to enlarge it in its place. With
  six rows or fewer, the request replaces the title and the score.
- A window of 18 or 19 rows leaves out the blank row above the keyboard.
- A message that's wider than the window is cut short. Under 76 columns, that can take the end off
  the advice to drop an S from one of the longest countries.
- A key shows at most three marks, however often the word presses it.
