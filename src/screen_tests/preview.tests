// The heat that the keys show, before a word is played and after.
import random
import extra/term_ui as ui
import ../cells { styles_of }
import ../layout { Layout, alphabet }
import ../sample_games { app_with, lava_in, seeded }
import ./player { has_line, press, reading_on, render, render_frame, screen_after, shown_heat }

test "the first screen calls a category over a cold keyboard" {
  screen = screen_after("")
  expect screen.contains("Name a fruit") and screen.contains("Score 0")
  expect screen.contains("▐ Q   ▌▐ W   ▌") and screen.count(" 0° ") == 26
}

test "a word scores, and heats its keys" {
  screen = screen_after("kiwi\r")
  expect screen.contains("KIWI made it across.") and screen.contains("Score 1")
  expect screen.contains("▐  8° ▌▐ 44° ▌▐ 12° ▌")
}

test "the runner leaves footprints, and nothing is forecast until the word is an answer" {
  screen = screen_after("banan")
  expect screen.contains("▐ B  •▌▐ N •☻▌") and screen.contains("▐ A ••▌")
  expect screen.contains("Not an answer yet") and not screen.contains("→")
}

test "a key shows at most three marks, though every press heats it" {
  var app = seeded(115)
  screen = press(edit app, "MUUMUU")
  expect screen.contains("▐ U••☻▌") and reading_on(screen, 'u') == "0→80"
  expect screen.contains("▐ M ••▌") and reading_on(screen, 'm') == "0→40"
}

test "an answer shows each key's new heat before it's played" {
  screen = screen_after("kiwi")
  expect screen.contains("▐ 0→8 ▌▐ 0→44▌▐ 0→12▌") and screen.contains("Safe.")
}

test "a word that would be refused previews no heat" {
  screen = screen_after(each("banana\rpapaya\rpear", "fig\rfig"))
  expect not screen.contains("→") and not screen.contains("MELTS")
}

test "a key previews the color that it will have, in ink that shows on it" {
  var app = seeded(5), session = ui.Session.new((80, 24))
  session.send_keys("MADAGASCAR")
  before = render_frame(edit session, edit app)
  session.send_keys("\r")
  after = render_frame(edit session, edit app)
  expect shown_heat(before.text(), 'a') == 84 and shown_heat(after.text(), 'a') == 84
  expect shown_heat(before.text(), 'p') == 0

  hot = styles_of(after, "84°")[0].background
  for style in styles_of(before, "0→84") + styles_of(before, "A••") {
    expect style.color == :rgb(0, 0, 0) and style.background == hot
  }

  for style in styles_of(before, " P   ") + styles_of(before, " P   ", rows_below: 1) {
    expect style.color == :rgb(255, 255, 255) and style.background != hot
  }
}

test "the preview warns of a melt, and erasing the word avoids it" {
  screen = screen_after("banana\rpapaya")
  expect screen.contains("MELTS") and screen.contains("Careful: this will melt A.")
  expect screen_after("banana\rpapaya\x15pear\r").contains("PEAR made it across.")
}

test "a melted key turns to lava" {
  screen = screen_after("banana\rpapaya\r")
  expect screen.contains("PAPAYA melted A!")
  expect not screen.contains("▐ A")
    and screen.lines().any(line => line.contains("a") and line.contains("▐ S"))
}

test "lava ripples, but waiting changes no key's heat" {
  var app = app_with("banana papaya fig"), session = ui.Session.new((80, 24))
  session.send_keys("banana\rpapaya\r")
  before = render(edit session, edit app)
  keyboard = app.game.keyboard
  session.advance(1m)
  expect render(edit session, edit app) != before and app.game.keyboard == keyboard
}

test "all through a game, the numbers in the preview are the numbers after Enter" {
  set_time_limit(120s)
  seed = each(0..3)
  var app = seeded(seed), rng = random.new(seed)
  while app.game.category() is some(category) {
    // Some of these are used, or need lava.
    word = rng.choice(category.words) else panic("no words")
    before = press(edit app, word)
    after = press(edit app, "\r\x15")
    for key in alphabet {
      heat = app.game.keyboard.heat(key)
      expected: Int? = if heat == 100 { none } else { heat }
      expect shown_heat(before, key) == expected and shown_heat(after, key) == expected
    }
  }
}

test "all through a game, the screen names the category and the keys that are about to melt" {
  var app = seeded(0, each(Layout.all))
  while app.game.category() is some(called) {
    category = copy called
    lava = lava_in(app.game)
    before = press(edit app, "\t")
    expect has_line(before, "Name {category.call}")
    expect category.words.has(app.draft)

    after = press(edit app, "\r")
    melted = lava_in(app.game).filter(key => not lava.has(key))
    names = melted.map(key => "{Char(key.upper_ascii())}").join(", ")
    expect before.count("MELTS") == melted.size
    expect before.contains("Safe.") == melted.is_empty()
    expect before.contains("this will melt {names}.") == not melted.is_empty()
    expect after.contains("melted {names}!") == not melted.is_empty()
  }
}
