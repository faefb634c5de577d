// When a cube is on show, and which words win it.
import ../sample_games { app_with, seeded }
import ./player { cubes_on, has_line, press, reading_on, screen_after, with_three_cubes }

test "a cube shows on one key, and the count says to step on it" {
  var app = seeded(3)
  screen = press(edit app, "")
  expect cubes_on(screen) == "X" and has_line(screen, "191 answers left. Step on X for ice.")
  expect press(edit app, "xxx").contains("▐*X••☻▌")
  next = press(edit app, "\x15FOXGLOVE\r")
  expect next.contains("Name a job") and cubes_on(next) == "J"
}

test "FOXGLOVE previews its heat, and wins a point and the first cube" {
  var app = seeded(3)
  first = press(edit app, "")
  expect has_line(first, "Name a tree, a flower or an herb")
  expect has_line(first, "191 answers left. Step on X for ice.")
  typed = press(edit app, "FOXGLOVE")
  expect reading_on(typed, 'o') == "0→44" and reading_on(typed, 'x') == "0→20"
  expect has_line(typed, "Safe. Press Enter to run. +1 ice")
  next = press(edit app, "\r")
  expect has_line(next, "FOXGLOVE made it across. +1 ice") and next.contains("Ice 1   Score 1")
  expect has_line(next, "Name a job") and has_line(next, "264 answers left. Step on J for ice.")
}

test "a turn with no rare letter to spare has no cube" {
  screen = screen_after("")
  expect not screen.contains("*") and has_line(screen, "6 answers left")
}

test "a hint hides the cube for the rest of its turn" {
  var app = seeded(3)
  for keys in ["\t", "\x15FOXGLOVE"] {
    screen = press(edit app, keys)
    expect not screen.contains("*") and not screen.contains("ice")
  }

  next = press(edit app, "\r")
  expect has_line(next, "FOXGLOVE made it across.") and next.contains("Ice 0")
  expect next.contains("Score 0") and next.contains("Name a job") and cubes_on(next) == "J"
}

test "the cube stays at the give-up question, and isn't on the final screen" {
  var app = seeded(3)
  expect cubes_on(press(edit app, "\x1b")) == "X"
  expect not press(edit app, "\r").contains("*")
}

test "a word wins the cube only if it steps on it, and says so before and after" {
  var missed = seeded(3), won = seeded(3)
  expect press(edit missed, "").contains("Ice 0   Score 0")
  expect has_line(press(edit missed, "OAK"), "Safe. Press Enter to run.")
  expect press(edit missed, "\r").contains("Ice 0   Score 1")
  expect has_line(press(edit won, "FOXGLOVE"), "Safe. Press Enter to run. +1 ice")
  screen = press(edit won, "\r")
  expect has_line(screen, "FOXGLOVE made it across. +1 ice") and screen.contains("Ice 1   Score 1")
}

test "a refused word wins nothing, though it steps on the cube" {
  var app = seeded(3)
  for keys in ["FOXGLOVEES", "\r"] {
    screen = press(edit app, keys)
    expect not screen.contains("+1 ice") and screen.contains("Ice 0") and cubes_on(screen) == "X"
  }
}

test "a word wins the cube even if it melts the key, and ends the game" {
  var app = app_with("zzzzz zoo fez")
  expect has_line(press(edit app, "zzzzz"), "Careful: this will melt Z. +1 ice")
  screen = press(edit app, "\r")
  expect has_line(screen, "ZZZZZ melted Z! +1 ice") and screen.contains("GAME OVER")
  expect screen.contains("Ice 1   Score 1") and screen.contains("lasted 1 word and scored 1.")
  expect press(edit app, " ").contains("Ice 0   Best 1   Score 0")
}

test "with three cubes in hand, none is on show and none is won" {
  var app = with_three_cubes()
  screen = press(edit app, "KAYAK")
  expect screen.contains("Name a vehicle") and screen.contains("Ice 3") and cubes_on(screen) == ""
  expect not screen.contains("for ice") and not screen.contains("+1 ice")
  expect press(edit app, "\r").contains("Ice 3   Score 4")
}
