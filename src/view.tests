// A Session runs the view with no terminal.
import ./categories { Category }

// Returns a game with one category.
fn app_with(answers: Str) -> App {
  category = Category { call: "a fruit", words: answers.words().map(word => "{word}") }
  App.new(Frozen.of([category]), :qwerty, 0)
}

fn render(edit session: ui.Session, edit app: App) -> Text {
  session.render((edit provider) => with ui.View = edit provider { show(edit app) }).text()
}

// Types these keys, and returns the text on the screen.
fn press(edit app: App, keys: Str) -> Text {
  var session = ui.Session.new((80, 24))
  session.send_keys(keys)
  render(edit session, edit app)
}

fn screen_after(keys: Str) -> Text {
  var app = app_with("banana papaya pear fig kiwi passionfruit")
  press(edit app, keys)
}

test "the first screen calls a category over a cold keyboard" {
  screen = screen_after("")
  expect screen.contains("Name a fruit") and screen.contains("Score 0")
  expect screen.contains("▐ Q   ▌▐ W   ▌") and screen.count(" 0° ") == 26
}

test "a word scores, and heats its keys" {
  screen = screen_after("kiwi\r")
  expect screen.contains("KIWI made it across.") and screen.contains("Score 1")
  expect screen.contains("▐  8° ▌▐ 44° ▌▐ 12° ▌")
}

test "capitals, spaces and corrections are all fine" {
  keys = each("Passion fruit\r", "passion-fruitx\x7f\r", "fig\x15passionfruit\r")
  expect screen_after(keys).contains("PASSIONFRUIT made it across.")
}

test "a melted key turns to lava" {
  screen = screen_after("banana\rpapaya\r")
  expect screen.contains("PAPAYA melted A!") and screen.contains("~ a ~")
  expect not screen.contains("▐ A")
}

test "a refusal says why, and the word stays to be corrected" {
  expect screen_after("banana\rpapaya\rpear\r").contains("A is lava! No heat added.")
  expect screen_after("fig\rfig\r").contains("You've used that one.")
  expect screen_after("fog\r").contains("That's not on my list.")
  expect screen_after("figs\r").contains("Try just FIG.")
  expect screen_after("figs\r\x7f\r").contains("Score 1")
}

test "Enter with no word does nothing" { expect screen_after("\r") == screen_after("") }

test "a draft that's wider than the screen shows its end" {
  expect screen_after("x".repeat(200) + "end").contains("XXEND")
}

test "the game is over when no answer is left" {
  expect screen_after("banana\rpapaya\rfig\rkiwi\r").contains("GAME OVER")
}

test "a screen of any size can be drawn" (columns: u8, rows: u8) {
  var app = app_with("banana papaya fig"), session = ui.Session.new((Int(columns), Int(rows)))
  session.send_keys("banana\rpapaya\rfig")
  _ = render(edit session, edit app)
  expect app.draft == "fig"
}
