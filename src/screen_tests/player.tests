// Presses keys and reads the screen, as a player would. A Session runs the view with no terminal.
import extra/term_ui as ui
import extra/tui { Frame }
import ../app { App }
import ../layout { Letter, alphabet, capital }
import ../sample_games { app_with, seeded }
import ../view

pub fn render_frame(edit session: ui.Session, edit app: App) -> Frame {
  session.render((edit provider) => with ui.View = edit provider { view.show(edit app) })
}

pub fn render(edit session: ui.Session, edit app: App) -> Text {
  render_frame(edit session, edit app).text()
}

// Types these keys, and returns the text on the screen. They arrive together, as they do through
// tmux or a slow link.
pub fn press(edit app: App, keys: Str, size: (Int, Int) = (80, 24)) -> Text {
  var session = ui.Session.new(size)
  session.send_keys(keys)
  render(edit session, edit app)
}

// Types these keys into a new game of six fruits.
pub fn screen_after(keys: Str) -> Text {
  var app = app_with("banana papaya pear fig kiwi passionfruit")
  press(edit app, keys)
}

// Presses Esc, and waits for the question.
pub fn ask_to_give_up(edit app: App) {
  expect press(edit app, "\x1b").contains("Give up this game?")
}

// Returns `--seed 3` once FOXGLOVE has won a cube. A job is called, with a cube on J.
pub fn with_one_cube() -> App {
  var app = seeded(3)
  _ = press(edit app, "FOXGLOVE\r")
  app
}

// Returns `--seed 4` once it has won three cubes.
pub fn with_three_cubes() -> App {
  var app = seeded(4)
  for (cube, word) in [("Q", "AQUA"), ("X", "AX"), ("V", "TV")] {
    expect cubes_on(press(edit app, word)) == cube
    _ = press(edit app, "\r")
  }

  app
}

pub fn has_line(screen: Str, text: Str) -> Bool { screen.lines().any(line => line.trim() == text) }

pub fn last_line(screen: Str) -> Text {
  (screen.lines().last() else panic("it has no rows")).trim()
}

// Returns a screen's lines, without the blank ones and the list of latest words.
pub fn needed_lines(screen: Str) -> List<Text> {
  lines = screen.lines().filter(line => not line.is_blank() and not line.contains("›"))
  lines.map(line => "{line}")
}

pub fn without_cube(screen: Str) -> Text { screen.replace("▐*", "▐ ") }

// Returns the letters of the keys that show a cube.
pub fn cubes_on(screen: Str) -> Text {
  keys = alphabet.filter(key => screen.contains("▐*{capital(key)}"))
  keys.map(key => "{capital(key)}").join("")
}

// Returns what a key shows under its letter, such as 20°, 0→44 or MELTS. Lava shows nothing.
pub fn reading_on(screen: Str, key: Letter) -> Text? {
  lines = without_cube(screen).lines()
  for row, line in lines {
    (left, some(_)) = line.cut_text("▐ {capital(key)}") else continue
    start = left.char_count() + 1
    face = lines[row + 1].char_list()[start..start + 5].map(char => "{char}").join("")
    return face.trim()
  }

  none
}

// Returns the last number on a key. It's none for lava, or for a key that is about to be.
pub fn shown_heat(screen: Str, key: Letter) -> Int? {
  reading = try reading_on(screen, key)
  if reading == "MELTS" { return none }
  number = reading.cut_text("→").1 else reading.replace("°", "")
  number.to_int() else panic("a key shows {reading}")
}
