# The Keyboard Is Lava

A word game for the terminal, in which every key that you press heats up and eventually melts.
