// Plurals, from the keys that are typed to what the screen shows.
import ../layout { Letter }
import ../sample_games { app_with, lava_in, seeded }
import ./player { ask_to_give_up, cubes_on, has_line, press, shown_heat }

test "a regular plural scores" {
  (seed, words) = each(
    (6, ["PEACHES", "POTATOES", "POTATOS", "Sweet potatoes"]),
    (9, ["MONKEYS", "FOXES", "WALRUSES", "SHEEPS"]),
  )

  for word in words {
    var app = seeded(seed)
    expect press(edit app, "{word}\r").contains("Score 1")
  }
}

test "an irregular plural scores, and so does the regular spelling" {
  (seed, words) = each((0, "FIREMEN MIDWIVES FIREMANS"), (1, "CACTI"), (9, "GEESE OXEN WOLFS"))
  for word in words.words() {
    var app = seeded(seed)
    expect press(edit app, "{word}\r").contains("Score 1")
  }
}

test "SHOES is something to wear, and JEAN isn't" {
  var app = seeded(28)
  first = press(edit app, "")
  expect first.contains("Name something to wear")
  expect has_line(first, "200 answers left. Step on X for ice.")
  expect has_line(press(edit app, "JEAN\r"), "That's not on my list. No heat added.")
  typed = press(edit app, "\x15SHOES")
  expect has_line(typed, "Safe. Press Enter to run.") and typed.contains("▐ S •☻▌")
  expect typed.contains(" 0→44") and shown_heat(typed, 's') == 44
  screen = press(edit app, "\r")
  expect has_line(screen, "SHOES made it across.") and screen.contains("Score 1")
  expect shown_heat(screen, 's') == 44 and has_line(screen, "shoes")
}

test "CHERRIES heats its own letters, and not the Y of CHERRY" {
  var app = seeded(6)
  first = press(edit app, "")
  expect first.contains("Name a fruit or a vegetable")
  expect has_line(first, "165 answers left. Step on Z for ice.")
  refused = press(edit app, "CHERRYS\r")
  expect has_line(refused, "That's not on my list. Try just CHERRY. No heat added.")
  screen = press(edit app, "\x15CHERRIES\r")
  expect screen.contains("Score 1")
  for (key, heat) in [('e', 52), ('i', 20), ('s', 28), ('y', 4)] {
    expect shown_heat(screen, Letter(key)) == heat
  }
}

test "WOLVES heats its own letters, and not the F of WOLF" {
  var app = seeded(9)
  typed = press(edit app, "WOLVES")
  expect typed.contains(" 0→20") and shown_heat(typed, 'v') == 20 and shown_heat(typed, 'f') == 4
  screen = press(edit app, "\r")
  expect has_line(screen, "WOLVES made it across.") and screen.contains("Score 1")
  expect has_line(screen, "wolves")
}

test "a plural wins the cube only by the letters that were typed" {
  var missed = seeded(58), won = seeded(58)
  listed = press(edit missed, "PANTRY")
  expect listed.contains("Name something in a home") and cubes_on(listed) == "Y"
  expect has_line(listed, "Safe. Press Enter to run. +1 ice")
  expect has_line(press(edit missed, "\x15PANTRIES"), "Safe. Press Enter to run.")
  expect press(edit missed, "\r").contains("Ice 0   Score 1")
  screen = press(edit won, "KEYS\r")
  expect has_line(screen, "KEYS made it across. +1 ice") and screen.contains("Ice 1")
}

test "a hint's plural is played, and doesn't score" {
  var app = seeded(6)
  expect has_line(press(edit app, "\t"), "TOMATILLO")
  screen = press(edit app, "S\r")
  expect has_line(screen, "TOMATILLOS made it across.") and screen.contains("Score 0")
}

test "KNIVES in a home uses up KNIFE as a tool, however it's spelled, but not PENKNIFE" {
  var app = seeded(105)
  tool = press(edit app, "KNIVES\r")
  expect tool.contains("Score 1") and tool.contains("Name a tool")
  for word in ["KNIFE", "KNIFES", "KNIVES"] {
    expect has_line(press(edit app, "\x15{word}\r"), "You've used that one. No heat added.")
  }

  expect press(edit app, "\x15PENKNIVES\r").contains("Score 2")
}

test "GLASSES in a home uses up GLASSES to wear" {
  var app = seeded(77)
  expect has_line(press(edit app, ""), "Name something in a home")
  next = press(edit app, "GLASSES\r")
  expect next.contains("Score 1") and has_line(next, "Name something to wear")
  expect has_line(press(edit app, "GLASSES\r"), "You've used that one. No heat added.")
}

test "HEELS to wear leaves HEEL as a part of the body" {
  var app = seeded(360)
  expect has_line(press(edit app, ""), "Name something to wear")
  next = press(edit app, "HEELS\r")
  expect next.contains("Score 1") and has_line(next, "Name a part of the body")
  expect press(edit app, "HEEL\r").contains("Score 2")
}

test "with U melted, MICE is accepted and MOUSE isn't" {
  var app = seeded(115)
  animal = press(edit app, "MUUMUU\rAUBURN\r")
  expect animal.contains("Name an animal") and lava_in(app.game) == "u".bytes
  expect has_line(press(edit app, "MOUSE\r"), "U is lava! No heat added.")
  expect press(edit app, "\x15MICE\r").contains("Score 3")
}

test "with Y melted, CHERRIES is accepted, but isn't counted or hinted while FIG is left" {
  var app = app_with("yyyyy cherry berry fig")
  expect has_line(press(edit app, "yyyyy\r"), "1 answer left") and lava_in(app.game) == "y".bytes
  expect has_line(press(edit app, "\t"), "FIG")
  expect has_line(press(edit app, "\x15CHERRY\r"), "Y is lava! No heat added.")
  expect has_line(press(edit app, "\x15CHERRIES\r"), "CHERRIES made it across.")
}

test "with F melted, WOLVES is counted and hinted only once nothing else is left" {
  var app = app_with("fffff wolf yak")
  expect has_line(press(edit app, "fffff\r"), "1 answer left")
  expect has_line(press(edit app, "\t"), "YAK")
  expect has_line(press(edit app, "\r"), "1 answer left")
  expect has_line(press(edit app, "\t"), "WOLVES")
  expect press(edit app, "\r").contains("No answer is left")
}

test "the game goes on while only a plural can be typed, and then that's the hint" {
  var app = app_with("yyyyy cherry")
  screen = press(edit app, "yyyyy\r")
  expect screen.contains("Name a fruit") and has_line(screen, "1 answer left")
  var given_up = copy app
  ask_to_give_up(edit given_up)
  expect has_line(press(edit given_up, "\r"), "For a fruit, you could have said CHERRIES.")
  expect has_line(press(edit app, "\t"), "CHERRIES")
  over = press(edit app, "\r")
  expect has_line(over, "CHERRIES made it across.") and over.contains("No answer is left")
}

test "a turn that has only plurals has no cube" {
  var app = app_with("yyyyy jay jelly jerky jimmy")
  expect has_line(press(edit app, "yyyyy\r"), "3 answers left") and app.shown_cube() is none
}
