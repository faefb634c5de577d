# Notes

## Open questions about the spec
- **What does the preview show for half a word?** Enter would refuse it and add no heat, so an exact
  preview has to show no change. The keys that it steps on are marked as you type, and the new
  temperatures appear as soon as the letters make an answer.
- **Does rule 16 call for the list of latest words in a short window?** I took it to be about width
  alone, so a window of fewer than 20 rows still has no list.

## Rules that must always hold
1. A word that needs a melted key is refused, and a refused word costs me nothing.
2. I'm only asked for a category that still has an unused answer that I can type, and the game
   doesn't end on me while there is one.
3. The preview shows exactly what my word will do.
4. A listed answer that I can type is always accepted, but only once.
5. A key that has melted never comes back.
6. A key never melts unless my word stepped on it or next to it, and a key that I leave alone for a
   turn cools unless something hotter is beside it.
7. While there's an answer, my game ends only if Enter is the very next key after the Esc that
   asked.
8. An accented letter does exactly what its plain letter does.
9. A window that shows the keyboard also shows the line that names the keys.
10. A cube that's on show can be won by an answer of this turn, and I win it exactly when the preview
    said so.
11. I hold from none to three cubes, and lose one only for a key that got cooler or a category that
    was passed.
12. Spending ice never melts a key, brings one back, or ends my game.
13. A plural heats the keys that I typed, exactly as its preview showed.
14. A word that's neither listed in the category nor a plural that it takes is refused, and costs me
    nothing.
15. Ctrl-C leaves on every screen, even straight after Esc.
16. The list of latest words shows my newest word whole, if the window is wide enough for that word.

## Other rules
The owner has settled these:
- SHOE and SHOES are one answer. Where both are listed, as DRUM and DRUMS are, each scores. AXES
  spends the first unused of AX and AXE.
- A category with only plurals left is still called, with no cube, and then those are counted and
  hinted.
- A word uses up itself and the answer that it stands for in the category where it's played, and
  both are then used in every category. So ORANGE as a fruit uses up the color, GLASSES in a home
  uses up GLASSES to wear, and HEELS to wear leaves HEEL.
- Esc with a quick capital O and M is read as the keypad's Enter. README.md has to give that limit.
- If cooling a key uncovers a cube that my word already steps on, the message goes on: "Ice cooled A
  to 0°. Your word now wins +1 ice".

The rest:
- Case, spaces and hyphens don't matter: "Polar bear" is POLARBEAR. A paste is ignored.
- A word has to be spelled as it's listed or, except for a country, as a plural that README.md
  gives. If dropping a final S would make it an answer, the refusal says so.
- Ctrl-H erases a letter as Backspace does, and Ctrl-W the whole word as Ctrl-U does. Ctrl with an
  accented letter isn't a shortcut.
- At "Give up this game?", a key with no job, such as an arrow, only takes the question away. A
  paste, a click, a resize and waiting leave it up.
- Esc and a quick second key look the same as that key with Alt. At "Give up this game?" they count
  as Esc and then the key. During play, Enter, Tab, `*` and letters do nothing with Alt. At "Use an
  ice cube?", a key with Alt or Ctrl spends nothing, and only takes the question away.
- A paste, a click, a resize and waiting leave "Use an ice cube?" up. Canceling it brings back the
  message that it covered.
- A cube is placed even while I hold three, by the heat at that moment, and shows once I spend one.
- Ice is refused for a key that's at 0° now, whatever the preview says that it will reach.
- The final screen's header still shows the ice that was left over.
- A refused word stays on the screen to be corrected.
- A word may melt a key that it uses, even several times over, and still counts.
- Categories come in rounds, in which each that can be answered comes up once, in a random order.
  One that's passed has had its turn. One comes twice running only if no other can be answered.
- Hints are unlimited. A turn's hint is one random answer, however often it's asked for, and that
  turn scores nothing even if another word is played.
- Temperatures are whole degrees, and never below 0. What spreads and what fades is rounded toward 0.
- The best score lasts until the program ends, and is printed on quitting. Nothing is saved.
- Ctrl-C leaves at once, with exit code 130 and no score printed. So does Ctrl-Alt-C, which a
  terminal sends as Esc and Ctrl-C. Ctrl-Z doesn't suspend straight after Esc, nor Ctrl-L redraw.
- A window that's too small for the whole keyboard shows a request to enlarge it in its place. With
  six rows or fewer, the request replaces the title and the score.
- A window of 18 or 19 rows leaves out the list of latest words and the blank row above the keyboard.
- A message that's wider than the window is cut short. Under 76 columns, that can take the end off
  the advice to drop an S from one of the longest countries.
