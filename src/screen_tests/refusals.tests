// What the screen says when a word is refused.
import ../categories { built_in }
import ../sample_games { app_with, lava_in, seeded }
import ./player { has_line, press, screen_after }

test "a refusal says why, and the word stays to be corrected" {
  expect screen_after("banana\rpapaya\rpear\r").contains("A is lava! No heat added.")
  expect screen_after("fig\rfig\r").contains("You've used that one.")
  expect screen_after("fog\r").contains("That's not on my list.")
  expect screen_after("figss\r").contains("Try just FIGS.")
  expect screen_after("figss\r\x7f\r").contains("Score 1")
}

test "a plural that's misspelled, made up or of another category costs nothing" {
  (seed, word) = each(
    (6, "PEACHS"),
    (6, "GRAPEES"),
    (6, "SHOES"),
    (9, "MONKIES"),
    (9, "FOXS"),
    (9, "MONGEESE"),
    (9, "HUMEN"),
    (9, "GIRAFVES"),
    (9, "KNIVES"),
  )

  var app = seeded(seed)
  screen = press(edit app, "{word}\r")
  expect screen.contains(if seed == 6 { "Name a fruit" } else { "Name an animal" })
  expect screen.contains("That's not on my list.") and screen.contains("Score 0")
  expect screen.contains("No heat added.") and screen.count(" 0° ") == 26
}

test "a country has no plural, and every other category takes them" {
  var app = seeded(5)
  refused = press(edit app, "CHADS\r")
  expect has_line(refused, "That's not on my list. Try just CHAD. No heat added.")
  expect press(edit app, "\x15BAHAMAS\r").contains("Score 1")
  for category in built_in {
    expect (category.plural_rule is :no_plurals) == (category.call == "a country")
  }
}

test "a plural is refused if its S is lava" {
  var app = seeded(16)
  vehicle = press(edit app, "SCISSORS\rBASS\r")
  expect lava_in(app.game) == "s".bytes and vehicle.contains("Name a vehicle")
  expect has_line(vehicle, "120 answers left. Step on Y for ice.")
  screen = press(edit app, "CARS\r")
  expect has_line(screen, "S is lava! Try just CAR. No heat added.") and screen.contains("Score 2")
}

test "after an answer or its plural, both are used, and neither is advised" {
  screen = screen_after(each("fig\r", "figs\r") + each("fig\r", "figs\r"))
  expect has_line(screen, "You've used that one. No heat added.") and screen.contains("Score 1")
  expect has_line(screen, "5 answers left")
}

test "a plural is pointed out even if S is lava or the plural is used" {
  var melted = app_with("sassafras cress fig"), used_up = app_with("fig figs")
  screen = press(edit melted, "sassafras\rcress\rfigs\r")
  expect screen.contains("S is lava! Try just FIG. No heat added.")
  expect press(edit used_up, "figs\rfigs\r").contains("You've used that one. Try just FIG.")
}

test "whatever a word is refused for, it's told to drop its S exactly when that would work" {
  var app = app_with("sassafras cress banana papaya fig figs pear kiwi")
  _ = press(edit app, each("", "sassafras\rcress\r") + each("", "banana\rpapaya\r"))
  _ = press(edit app, each("", "fig\r", "figs\r"))
  for stem in ["", "fig", "figs", "pear", "cres", "fog"] {
    var with_s = copy app, without_s = copy app
    screen = press(edit with_s, "{stem}s\r")
    _ = press(edit without_s, "{stem}\r")
    is_due = with_s.game.score == app.game.score and without_s.game.score > app.game.score
    expect screen.contains("Try just") == is_due
    expect screen.contains("Try just {stem.upper_ascii()}.") == is_due
  }
}
