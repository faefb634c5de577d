// Spending a cube, to cool a key or to pass a category.
import ../layout { Letter }
import ../sample_games { categories_left, lava_in, seeded }
import ./player {
  ask_to_give_up, cubes_on, has_line, last_line, needed_lines, press, reading_on, shown_heat,
  with_one_cube, with_three_cubes,
}

test "with no cube, * only says so" {
  var app = seeded(3)
  before = press(edit app, "OAK")
  expect last_line(before) == "Enter: play   Ctrl-U: clear   Tab: hint (no point)   Esc: give up"
  screen = press(edit app, "*")
  expect has_line(screen, "You have no ice.")
  expect needed_lines(screen).filter(line => not line.contains("You have no ice."))
    == needed_lines(before).filter(line => not line.contains("Safe."))
}

test "on the final screen, * does nothing" {
  var app = with_one_cube()
  ask_to_give_up(edit app)
  over = press(edit app, "\r")
  expect over.contains("Ice 1   Score 1") and press(edit app, "*") == over
  expect press(edit app, "E") == over
}

test "ice is refused for a cold key, and cools a warm one without taking a turn" {
  var app = with_one_cube()
  refused = press(edit app, "*Q")
  expect has_line(refused, "Q is already cold. No ice used.") and refused.contains("Ice 1")
  screen = press(edit app, "*Z")
  expect has_line(screen, "Ice cooled Z to 0°.") and screen.contains("Ice 0") and app.draft == ""
  expect shown_heat(screen, 'x') == 20 and shown_heat(screen, 's') == 8
  expect screen.contains("Name a job") and cubes_on(screen) == "J"
}

test "ice is refused for a key that's cold now, though the word would warm it" {
  var app = with_one_cube()
  expect reading_on(press(edit app, "ACTOR"), 'a') == "0→20"
  screen = press(edit app, "*A")
  expect has_line(screen, "A is already cold. No ice used.") and has_line(screen, "ACTOR")
  expect reading_on(screen, 'a') == "0→20" and screen.contains("Ice 1")
}

test "ice is refused for lava, and takes 50° off a hot key" {
  var app = seeded(5)
  job = press(edit app, "Saint Vincent and the Grenadines\r")
  expect job.contains("Name a job") and has_line(job, "53 answers left. Step on K for ice.")
  _ = press(edit app, "COOK\r")
  refused = press(edit app, "*é")
  expect has_line(refused, "E is lava! No ice used.") and refused.contains("Ice 1")
  expect shown_heat(refused, 'd') == 67 and lava_in(app.game) == "en".bytes
  screen = press(edit app, "*D")
  expect has_line(screen, "Ice cooled D to 17°.") and shown_heat(screen, 'd') == 17
}

test "ice rescues a key that the word would melt" {
  var app = with_three_cubes()
  expect shown_heat(press(edit app, ""), 'a') == 48
  expect press(edit app, "CATAMARAN").contains("MELTS") and app.preview().is_melted('a')
  cooled = press(edit app, "*A")
  expect has_line(cooled, "CATAMARAN") and has_line(cooled, "Ice cooled A to 0°.")
  expect cooled.contains(" 0→81") and shown_heat(cooled, 'a') == 81
  expect cooled.contains("Ice 2") and cubes_on(cooled) == "K"
  screen = press(edit app, "\r")
  expect shown_heat(screen, 'a') == 81 and screen.contains("Ice 2   Score 4")
}

test "if cooling uncovers a cube that the word steps on, the message says that it will win it" {
  var app = with_three_cubes(), other = with_one_cube()
  expect has_line(press(edit app, "KAYAK*A"), "Ice cooled A to 0°. Your word now wins +1 ice")
  expect has_line(press(edit app, "\r"), "KAYAK made it across. +1 ice")

  // This word's forecast has said so already.
  expect has_line(press(edit other, "JUDGE*O"), "Ice cooled O to 0°.")
}

test "several cubes can be spent in a turn, and a hint stays taken and stays the same" {
  var app = with_three_cubes()
  _ = press(edit app, "\t")
  hint = app.draft
  screen = press(edit app, "*A*Q*T\x15\t")
  expect screen.contains("Ice 0") and cubes_on(screen) == "" and app.draft == hint
  expect press(edit app, "\r").contains("Ice 0   Score 3")
}

test "a pass is a turn with no word, which forgets its hint" {
  var app = with_one_cube()
  before = press(edit app, "")
  screen = press(edit app, "\t* ")
  expect has_line(screen, "You passed.") and screen.contains("Ice 0   Score 1") and app.draft == ""
  for (key, was, now) in [('o', 44, 37), ('f', 28, 23), ('e', 20, 17)] {
    expect shown_heat(before, Letter(key)) == was and shown_heat(screen, Letter(key)) == now
  }

  expect screen.contains("Name ") and not screen.contains("Name a tree")
  expect not screen.contains("Name a job")
  for answer in app.game.answers() {
    var game = copy app.game
    game.play(answer)
    expect game.score == 2
  }

  expect press(edit app, "{app.game.answers()[0]}\r").contains("Score 2")
  ask_to_give_up(edit app)
  expect press(edit app, "\r").contains("You lasted 2 words and scored 2.")
  expect press(edit app, " ").contains("Ice 0")
}

test "late in a game, a pass is refused if no other category can be answered" {
  var app = seeded(5)
  _ = press(edit app, "Saint Vincent and the Grenadines\rCOOK\r")
  while categories_left(app.game) > 1 { _ = press(edit app, "\t\r") }

  _ = press(edit app, "x")
  before = copy app
  screen = press(edit app, "* ")
  expect has_line(screen, "There's no other category. No ice used.") and screen.contains("Ice 1")
  expect app.game.keyboard == before.game.keyboard and app.draft == "x"
}
