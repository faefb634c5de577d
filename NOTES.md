# Notes

## Open questions about the spec
- **What does the preview show for half a word?** Enter would refuse it and add no heat, so an exact
  preview has to show no change. The keys that it steps on are marked as you type, and the new
  temperatures appear as soon as the letters make an answer.
- **May a word be used again in another category?** No. ORANGE is spent as a color once it has been
  a fruit.

## Rules that must always hold
1. A word that needs a melted key is refused, and a refused word costs me nothing.
2. I'm only asked for a category that still has an unused answer that I can type, and the game
   doesn't end on me while there is one.
3. The preview shows exactly what my word will do.
4. A listed answer that I can type is always accepted, but only once.
5. A key that has melted never comes back.
6. A key never melts unless my word stepped on it or next to it, and a key that I leave alone cools
   unless something hotter is beside it.
