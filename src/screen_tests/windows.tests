// What fits where, on each layout and in a window of any size.
import extra/term_ui as ui
import ../app { App }
import ../layout { Layout, Letter, capital }
import ../real_keyboards
import ../sample_games { app_with, seeded }
import ./player {
  has_line, last_line, needed_lines, press, render, screen_after, shown_heat, with_one_cube,
  without_cube,
}

test "every layout fits on a screen of 80 by 24" {
  var app = seeded(0, each(Layout.all))
  expect press(edit app, "").count("▐  0° ▌") == 26
}

test "every layout is drawn with its keys where a real keyboard has them" {
  chosen = each(Layout.all)
  var app = seeded(0, chosen)
  rows = without_cube(press(edit app, ""))
    .lines()
    .filter(line => line.contains("▐") and not line.contains("°"))
  expect rows.size == 3

  // A key is 7 columns wide, and the lower rows start about a quarter and three quarters of a key
  // in.
  var margins = Set<Int>()
  for row, legends in real_keyboards.legends(chosen) {
    for at, legend in legends.bytes {
      key = Letter.of(legend) else continue
      (left, some(_)) = rows[row].cut_text("▐ {capital(key)}") else panic("it isn't in that row")
      margins.add(left.char_count() - 7 * at - [0, 1, 5][row])
    }
  }

  expect margins.size == 1
}

test "a screen of any size can be drawn" (columns: u8, rows: u8) {
  var app = app_with("banana papaya fig"), session = ui.Session.new((Int(columns), Int(rows)))
  session.send_keys("banana\rpapaya\rfig")
  _ = render(edit session, edit app)
  expect app.draft == "fig"
}

test "a window that would cut off some keys says so, until it's enlarged" {
  var app = app_with("fig"), session = ui.Session.new(each((69, 24), (80, 16)))
  screen = render(edit session, edit app)
  expect screen.contains("Enlarge the window") and not screen.contains("▐")
  session.resize((70, 20))
  expect render(edit session, edit app).count("▐  0° ▌") == 26
}

test "a window shows every key or asks to be enlarged, on every layout" {
  var app = seeded(0, each(Layout.all))
  for columns in [20, 40, 69, 70, 71, 72, 74, 75, 76, 80] {
    for rows in 1..=24 {
      var session = ui.Session.new((columns, rows))
      screen = render(edit session, edit app)
      is_whole = screen.count("▐  0° ▌") == 26 and screen.count("▝▀▀▀▀▀▘") == 26
      expect is_whole != screen.contains("Enlarge the window")
      expect is_whole or not screen.contains("▐")
      expect not is_whole or last_line(screen).ends_with("Esc: give up")
    }
  }
}

test "with six rows, the request to enlarge the window replaces the title and the score" {
  var app = seeded(5)
  request = "Enlarge the window to see the keys."
  seven = press(edit app, "PERU\r", (80, 7))
  expect last_line(seven).starts_with(request)
  expect seven.contains("THE KEYBOARD IS LAVA") and seven.contains("Score 1")
  six = press(edit app, "", (80, 6))
  expect six.lines()[0].trim() == request
  expect not six.contains("THE KEYBOARD IS LAVA") and not six.contains("Score")
}

test "a window of 18 or 19 rows shows the whole keyboard, and names the keys" {
  (chosen, size) =
    each((Layout.qwerty, (80, 18)), (Layout.qwerty, (80, 19)), (Layout.dvorak, (75, 18)))

  var app = seeded(0, chosen)
  first = press(edit app, "", size)
  expect first.count("▐  0° ▌") == 26 and first.count("▝▀▀▀▀▀▘") == 26 and not first.contains("…")
  expect last_line(first) == "Enter: play   Ctrl-U: clear   Tab: hint (no point)   Esc: give up"
  expect last_line(press(edit app, "\x1b", size)) == "Enter: give up   Any other key: keep playing"
  expect last_line(press(edit app, "\r", size)) == "Space: play again   Esc: quit"
  expect press(edit app, "", (80, 17)).contains("Enlarge the window")
}

test "a window of 18 rows has room for ice" {
  var app = with_one_cube()
  typed = press(edit app, "JUDGE", (80, 18))
  asked = press(edit app, "*", (80, 18))
  expect last_line(typed) == "Enter: play   *: use ice   Tab: hint (no point)   Esc: give up"
  expect last_line(asked) == "Letter: cool that key   Space: pass   Any other key: cancel"
  expect has_line(asked, "Use an ice cube?")
  for screen in [typed, asked] {
    expect screen.contains("Ice 1") and has_line(screen, "Name a job") and has_line(screen, "JUDGE")
    expect screen.count("▗▄▄▄▄▄▖") == 26 and screen.count("▝▀▀▀▀▀▘") == 26
    expect screen.contains("▐*J  •▌")
      and screen.contains("▐ 0→24▌")
      and shown_heat(screen, 'j') == 24
  }
}

test "on every screen, a window that shows the keyboard has all that a tall one has" {
  var app = app_with("fig kiwi pear", each(Layout.all))

  // These go through both endings, the question, and each kind of line under the word.
  for keys in ["fig\rkiwi\r", "x", "\r", "\t", "\r", " fig\rkiwi\r\x1b", "\r", " "] {
    _ = press(edit app, keys)
    for columns in [75, 80] {
      tall = needed_lines(press(edit app, "", (columns, 40)))
      for rows in 16..=22 {
        screen = press(edit app, "", (columns, rows))
        expect screen.contains("▐") == (rows >= 18)
        expect rows < 18 or needed_lines(screen) == tall
        expect rows < 20 or screen.contains("fig › kiwi") == (app.game.played.size >= 2)
      }
    }
  }
}

test "a draft that's wider than the screen shows its end" {
  expect screen_after("x".repeat(200) + "end").contains("XXEND")
}

test "a message that's wider than the window is cut short" {
  var app = seeded(5)
  _ = press(edit app, "Saint Vincent and the Grenadiness\r")
  advice = "That's not on my list. Try just SAINTVINCENTANDTHEGRENADINES."
  expect has_line(press(edit app, "", (76, 24)), "{advice} No heat added.")
  expect has_line(press(edit app, "", (75, 24)), "{advice} No heat adde…")
}

test "a window of fewer than 20 rows has no list of latest words" {
  var app = seeded(5)
  expect has_line(press(edit app, "PERU\r", (80, 20)), "peru")
  for rows in 1..20 { expect not press(edit app, "", (80, rows)).contains("peru") }
}

// The list of latest words is on the row below the keyboard, which has 12 rows.
fn trail_at(edit app: App, columns: Int, rows: Int = 24) -> Text {
  press(edit app, "", (columns, rows)).lines()[18 + (rows - 20) / 2].trim()
}

test "the list of latest words leaves out the oldest, and doesn't cut off JAMBALAYA" {
  var app = seeded(5)
  _ = press(edit app, "Democratic Republic of the Congo\rARCHAEOLOGIST\rCHRYSANTHEMUM\r")
  expect press(edit app, "tin snips\rJAMBALAYA\r").contains("Score 5")
  four = "archaeologist › chrysanthemum › tinsnips › jambalaya"
  expect trail_at(edit app, 80) == four and trail_at(edit app, 82) == four
  expect trail_at(edit app, 83) == "democraticrepublicofthecongo › {four}"
}

type Turns = Int where 1 <= it <= 7
type Columns = Int where 1 <= it <= 90
type Rows = Int where 20 <= it <= 30

test "any window lists as many of the last five words as fit whole" (
  seed: Int,
  turns: Turns,
  drawn: Columns,
  rows: Rows,
) {
  set_time_limit(120s)
  var app = seeded(seed)
  while app.game.played.size < turns and app.phase is :playing {
    app.ask_for_hint()
    app.submit()
  }

  played = copy app.game.played
  newest = played[played.size - 1]
  for columns in [Int(drawn), newest.size, newest.size - 1] {
    line = trail_at(edit app, columns, rows)
    if columns < newest.size {
      expect line == "{newest[..columns - 1]}…"
      continue
    }

    count = line.count("›") + 1
    expect count <= 5 and line == played.last_items(count).join(" › ")
    has_more = count < min(played.size, 5)
    expect not has_more or line.char_count() + 3 + played[played.size - count - 1].size > columns
  }
}
