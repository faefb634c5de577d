// The course of a game: the answers that are counted, hints, the ending and the next game.
import ../sample_games { app_with, seeded }
import ./player { has_line, press, screen_after, shown_heat }

test "the screen counts the answers that are left, and lists the latest words" {
  expect screen_after("").contains("6 answers left")
  screen = screen_after("banana\rpapaya\rfig\r")
  expect screen.contains("1 answer left") and screen.contains("banana › papaya › fig")
}

test "an everyday answer is counted, and it or its plural scores" {
  (seed, call, count, words) = each(
    (0, "a job", "264 answers left. Step on Z", "police officer,flight attendant,truck drivers"),
    (1, "a tree", "191 answers left. Step on X", "CHIVES,TARRAGON,MARJORAM,palm tree"),
    (23, "a dish or a snack", "265 answers left", "APPLE"),
    (9, "an animal", "401 answers left. Step on J", "killer whale"),
    (105, "something in a home", "201 answers left", "living room"),
  )

  for word in words.split(',') {
    var app = seeded(seed)
    first = press(edit app, "")
    expect press(edit app, "{word}\r").contains("Score 1")
    expect first.contains("Name {call}") and first.contains(" {count}")
  }
}

test "POLICE OFFICER and APPLE heat their keys" {
  var job = seeded(0), snack = seeded(23)
  screen = press(edit job, "police officer\r")
  expect shown_heat(screen, 'o') == 56 and shown_heat(screen, 'f') == 52
  expect shown_heat(press(edit snack, "APPLE\r"), 'p') == 44
}

test "Tab types an answer, which doesn't score" {
  screen = screen_after("banana\rpapaya\rfig\rxyz\t")
  expect screen.contains("KIWI") and not screen.contains("XYZ") and screen.contains("won't score")
  expect screen_after("fig\r\t\r").contains("Score 1")
}

test "the game is over when no answer is left" {
  screen = screen_after("banana\rpapaya\rfig\r\t\r")
  expect screen.contains("GAME OVER") and screen.contains("You lasted 4 words and scored 3.")
  expect screen_after("banana\rpapaya\rfig\r\t\rmore\t\r") == screen
}

test "hints alone play a whole game, which scores nothing" {
  var app = seeded(4)
  while app.phase is :playing { _ = press(edit app, "\t\r") }
  expect app.game.played.join(" ")
    == "teal maul washer cutter poncho journalist quesadilla "
      + "bellpepper fish burundi womb jogging synth tv"
  over = press(edit app, "")
  expect has_line(over, "No answer is left that these keys can type.")
  expect has_line(over, "You lasted 14 words and scored 0.")
}

test "another game starts cold, with every word back, and the best score is kept" {
  var app = app_with("fig kiwi")
  screen = press(edit app, "fig\r\t\r ")
  expect screen.contains("Best 1   Score 0") and screen.count(" 0° ") == 26
  expect press(edit app, "fig\rkiwi\r").contains("scored 2. That's your best yet!")
  expect press(edit app, " \t\r\t\r ").contains("Best 2   Score 0")
}
