// Which keys answer "Give up this game?" and "Use an ice cube?", and what leaves them up.
import extra/term_ui as ui
import ../sample_games { app_with, seeded }
import ./player {
  ask_to_give_up, has_line, last_line, press, render, screen_after, shown_heat, with_one_cube,
}

test "giving up takes a second key, and shows an answer" {
  var app = app_with("fig kiwi")
  before = press(edit app, "fig\rki")
  expect press(edit app, "\x1b").contains("Give up this game?")
  expect press(edit app, "\x1b") == before
  _ = press(edit app, "\x1b")
  expect press(edit app, "\r").contains("For a fruit, you could have said KIWI.")
}

test "the give-up question says that any other key keeps playing" {
  expect last_line(screen_after("\x1b")) == "Enter: give up   Any other key: keep playing"
}

test "a word that's typed after a stray Esc is played" {
  var app = seeded(3)
  expect press(edit app, "").contains("Name a tree, a flower or an herb")
  ask_to_give_up(edit app)
  expect not press(edit app, "O").contains("Give up this game?") and app.draft == "o"
  screen = press(edit app, "AK\r")
  expect screen.contains("OAK made it across.") and screen.contains("Score 1")
  expect shown_heat(screen, 'o') == 24 and shown_heat(screen, 'a') == 20
  expect shown_heat(screen, 'k') == 24
}

test "Backspace and an arrow answer no, and a paste doesn't answer" {
  var app = seeded(3)
  _ = press(edit app, "OAKS")
  ask_to_give_up(edit app)
  expect has_line(press(edit app, "\x7f"), "OAK")
  ask_to_give_up(edit app)
  expect press(edit app, "\x1b[A\r").contains("OAK made it across.")
  ask_to_give_up(edit app)
  screen = press(edit app, "\x1b[200~x\x1b[201~\r")
  expect screen.contains("GAME OVER") and screen.contains("Score 1")
}

test "Tab answers no, and takes the hint" {
  var app = seeded(3)
  ask_to_give_up(edit app)
  screen = press(edit app, "\t\r")
  expect screen.contains("made it across.") and screen.contains("Score 0")
  expect app.phase is :playing and app.game.played.size == 1
}

// Checks that a key does the same at the question as it does in play.
fn check_answers_no(keys: Str) {
  for earlier in ["", "fig", "fog\r"] {
    var playing = app_with("fig kiwi")
    _ = press(edit playing, earlier)
    var asked = copy playing
    ask_to_give_up(edit asked)
    expect press(edit asked, keys) == press(edit playing, keys)
    expect press(edit asked, "\r") == press(edit playing, "\r")
  }
}

test "every ASCII key but Enter and Esc answers no, and then does what it does in play" {
  for byte in 0..128 {
    if byte is not '\r' | 0x1b { check_answers_no("{Char(u8(byte))}") }
  }
}

test "a character beyond ASCII or a special key answers no, even one the library can't name" {
  // After the characters come Up, Ctrl-Left, Delete, F1, Shift-Tab and Super-G. The last two are
  // the keypad's 5, and Esc with a quick O and K.
  check_answers_no(
    each(
      "é",
      "ß",
      "🔥",
      "\x1b[A",
      "\x1b[1;5D",
      "\x1b[3~",
      "\x1bOP",
      "\x1b[Z",
      "\x1b[103;9u",
      "\x1b[E",
      "\x1bOK",
    )
  )
}

test "answering no and quickly playing a word doesn't give up" {
  var app = app_with("fig kiwi")
  (draft, rest) = each(("fig", "\r"), ("", "fig\r"))
  expect press(edit app, "{draft}\x1b").contains("Give up this game?")
  expect press(edit app, "\x1b{rest}").contains("FIG made it across.")
}

test "after answering no, a key does the same however soon it follows the Esc" {
  // Esc and [ only begin an arrow or the like. Ctrl-C leaves, and Ctrl-Z is the library's.
  for byte in 1..128 {
    if byte is 0x03 | 0x1a | 0x5b { continue }
    key = Char(u8(byte))
    var slow = app_with("fig kiwi")
    _ = press(edit slow, "fig\x1b")
    var quick = copy slow
    _ = press(edit slow, "\x1b")
    expect press(edit quick, "\x1b{key}") == press(edit slow, "{key}")
  }
}

test "Esc with a quick O and M is the keypad's Enter, which plays a word or gives up" {
  var app = seeded(5)
  expect press(edit app, "PERU\x1bOM").contains("PERU made it across.")
  ask_to_give_up(edit app)
  over = press(edit app, "\x1bOM")
  expect has_line(over, "GAME OVER") and has_line(over, "You lasted 1 word and scored 1.")
}

test "no quick key after Esc but Ctrl-C leaves a game" {
  var first = app_with("fig kiwi")
  _ = press(edit first, each("", "\x1b"))
  lead = each("\x1b", "\x1b[[")
  for byte in 0..128 {
    var app = copy first, session = ui.Session.new((80, 24))
    session.send_keys("{lead}{Char(u8(byte))}")
    _ = render(edit session, edit app)
    expect session.has_quit() == (byte == 0x03) and app.is_interrupted == (byte == 0x03)
  }
}

test "Enter, Esc and an arrow only cancel the ice question, and a paste doesn't" {
  var app = with_one_cube()
  before = press(edit app, "JUDGE")
  expect press(edit app, "*\r") == before and press(edit app, "*\x1b") == before
  ask_to_give_up(edit app)
  expect press(edit app, "*").contains("Use an ice cube?")
  expect press(edit app, "\x1b[200~e\x1b[201~").contains("Use an ice cube?")
  expect press(edit app, "\x1b[A") == before
  expect press(edit app, "\r").contains("Ice 2   Score 2")
}

test "any key that doesn't spend ice only takes the question away, even with Alt" {
  var app = with_one_cube()
  before = press(edit app, each("", "JUDGE", "JUDGEES\r"))
  var others: List<Text> = ["ß", "🔥", "\x1b[3~", "\x1b[Z", "\x1b[E", "\x1b[101;9u"]
  for quick in ["e", "é", " ", "*", "\r", "\t", "\x7f"] { others.push("\x1b{quick}") }
  for byte in 0..128 {
    if not u8(byte).is_letter() and byte != ' ' { others.push("{Char(u8(byte))}") }
  }

  for keys in others { expect press(edit app, "*{keys}") == before }

  // Two Escs are always read as two keys, so the second asks about giving up.
  expect press(edit app, "*\x1b\x1b").contains("Give up this game?")
}

test "a resize, waiting, a click and a change of focus leave either question up" {
  // The first game has lava, so its timer runs during the wait.
  (first, keys, question) = each(
    (app_with("banana papaya fig"), "banana\rpapaya\r\x1b", "Give up this game?"),
    (with_one_cube(), "*", "Use an ice cube?"),
  )

  var app = copy first, session = ui.Session.new((80, 24))
  session.send_keys(keys)
  _ = render(edit session, edit app)
  session.resize((100, 30))
  session.advance(1m)
  session.send_keys("\x1b[<0;9;9M\x1b[<0;9;9m\x1b[O\x1b[I")
  expect render(edit session, edit app).contains(question)
}
