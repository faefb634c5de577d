// What the screen shows.
import extra/term_ui as ui
import extra/tui { Style, display_width }
import ./app { App, Notice, Phase }
import ./controls
import ./floor
import ./game { IceRefusal, Refusal }
import ./ice { max_ice }
import ./layout { Letter, alphabet, capital }

const lava_beat = 200ms
const trail_words = 5
const prompt_rows = 5  // The last is always blank.
const enlarge_request = "Enlarge the window to see the keys."

const title_style = Style { color: :numbered(202), bold: true }
const strong = Style { bold: true }
const faint = Style { dim: true }
const good = Style { color: :green }
const caution = Style { color: :yellow, bold: true }
const bad = Style { color: :red, bold: true }

// This runs again after every key or timer, so change the state only inside a handler.
pub fn show(edit app: App) {
  // Drawing and waiting change nothing.
  claim if controls.handle never called { identical(app, old app) }

  // Not intercept_keys, which isn't given the keys that the library can't name.
  ui.on_event(event => controls.handle(edit app, event))
  ui.with_size((columns, rows) => draw(app, columns, rows))
}

fn draw(app: App, columns: Size, rows: Size) {
  // These heights fit the keyboard and the line of keys only without the trail and the blank row.
  is_tight = rows is 18 | 19
  prompt_height = if is_tight { prompt_rows - 1 } else { prompt_rows }

  // If the header and the prompt would fill the window, the floor has no row to ask for more in.
  if rows <= 1 + prompt_rows { ui.label(enlarge_request, style: caution) } else { header(app) }
  ui.spacer()
  ui.column(height: :fixed(prompt_height), () => match app.phase {
    :playing | :asking_to_use_ice => prompt(app)
    :asking_to_give_up => centered("Give up this game?", caution)
    :over => outcome(app)
  })

  floor_view(app)
  if not is_tight { centered(trail(app.game.used, columns), faint) }
  ui.spacer()
  centered(key_help(app.phase, app.game.ice > 0), faint)
}

table key_help(phase: Phase, has_ice: Bool) -> Str {
  :playing           | false => "Enter: play   Ctrl-U: clear   Tab: hint (no point)   Esc: give up"
  :playing           | true  => "Enter: play   *: use ice   Tab: hint (no point)   Esc: give up"
  :asking_to_give_up | _     => "Enter: give up   Any other key: keep playing"
  :asking_to_use_ice | _     => "Letter: cool that key   Space: pass   Any other key: cancel"
  :over              | _     => "Space: play again   Esc: quit"
}

fn header(app: App) {
  ui.row(gap: 3, padding: (1, 0), () => {
    ui.label("THE KEYBOARD IS LAVA", style: title_style)
    ui.spacer()
    ui.label("Ice {app.game.ice}", style: strong)
    if app.earlier_best is not none { ui.label("Best {app.best()}", style: faint) }
    ui.label("Score {app.game.score}", style: strong)
  })
}

fn floor_view(app: App) {
  claim before floor.picture(now, word, next, cube, _) {
    now == app.game.keyboard
      and word == app.draft
      and next == app.preview()
      and cube == app.shown_cube()
  }

  // The timer's only job is to make the view run again.
  if alphabet.any(key => app.game.keyboard.is_melted(key)) { _ = ui.every("lava", lava_beat) }
  beat = Size(ui.elapsed().ms() / lava_beat.ms())
  picture = floor.picture(app.game.keyboard, app.draft, app.preview(), app.shown_cube(), beat)
  ui.canvas(height: :fixed(picture.rows), (edit frame) => {
    if frame.columns >= picture.columns and frame.rows >= picture.rows {
      frame.put_frame((frame.columns - picture.columns) / 2, 0, picture)
    } else {
      // Part of a keyboard could hide the very key that's about to melt.
      frame.put(1, 0, enlarge_request, caution)
    }
  })
}

fn prompt(app: App) {
  category = app.game.category() else panic("a game that's being played asks for something")
  centered("Name {category.call}", strong)
  centered(answers_left(app), faint)
  draft_line(app)
  if app.phase is :asking_to_use_ice {
    centered("Use an ice cube?", caution)
  } else if app.notice is some(notice) {
    notice_line(app, notice)
  } else if not app.draft.is_empty() {
    forecast_line(app)
  } else if app.game.used.is_empty() {
    centered("Every letter heats its key. At 100° it melts for good.", faint)
  }
}

fn answers_left(app: App) -> Text {
  left = "{app.game.answers().size.with_noun("answer", "answers")} left"
  if app.game.has_taken_hint { return "{left}. After a hint, this turn won't score." }
  if app.shown_cube() is some(key) { "{left}. Step on {capital(key)} for ice." } else { left }
}

fn outcome(app: App) {
  centered("GAME OVER", bad)
  if app.game.category() is some(category) and app.game.hint() is some(answer) {
    centered("For {category.call}, you could have said {answer.upper_ascii()}.")
  } else {
    centered("No answer is left that these keys can type.")
  }

  lasted = "You lasted {app.game.used.size.with_noun("word", "words")} and scored {app.game.score}."
  is_record = app.earlier_best is some(best) and app.game.score > best
  centered(if is_record { "{lasted} That's your best yet!" } else { lasted }, strong)
  if app.notice is some(last_word) { notice_line(app, last_word) }
}

fn centered(text: Str, style: Style = Style {}) { ui.label(text, style: style, align: :center) }

// A draft that's too long for the screen shows its end, where the player is typing.
fn draft_line(app: App) {
  ui.canvas(height: :fixed(1), (edit frame) => {
    shown = app.draft.last_bytes(max(frame.columns - 1, 0))
    start = (frame.columns - shown.size) / 2
    for at, byte in shown.bytes {
      is_lava = Letter.of(byte) is some(key) and app.game.keyboard.is_melted(key)
      style = if is_lava { Style { ..bad, reverse: true } } else { strong }
      frame.put(start + at, 0, "{Char(byte.upper_ascii())}", style)
    }

    frame.cursor = (start + shown.size, 0)
  })
}

fn notice_line(app: App, notice: Notice) {
  match notice {
    :refused(refusal) => centered("{reason(app, refusal)} No heat added.", bad)
    :accepted(word, [], won) => centered("{word.upper_ascii()} made it across.{prize(won)}", good)
    :accepted(word, melted, won) => {
      centered("{word.upper_ascii()} melted {key_names(melted)}!{prize(won)}", bad)
    }
    :no_ice => centered("You have no ice.", bad)
    :ice_refused(refusal) => centered("{ice_reason(refusal)} No ice used.", bad)
    :cooled(key) => centered(cooling_report(app, key), good)
    :passed => centered("You passed.", good)
  }
}

// Spending one of a full hand uncovers the turn's cube, which the draft's forecast didn't promise.
fn cooling_report(app: App, key: Letter) -> Text {
  report = "Ice cooled {capital(key)} to {app.game.keyboard.heat(key)}°."
  was_full = app.game.ice == max_ice - 1
  if was_full and app.wins_cube() { "{report} Your word now wins{prize(true)}" } else { report }
}

// Says what Enter would do with the draft.
fn forecast_line(app: App) {
  match app.game.refusal(app.draft) {
    some(:not_listed) => centered("Not an answer yet…", faint)
    some(refusal) => centered(reason(app, refusal), bad)
    none => match app.preview().melted_since(app.game.keyboard) {
      [] => centered("Safe. Press Enter to run.{prize(app.wins_cube())}", good)
      keys =>
        centered("Careful: this will melt {key_names(keys)}.{prize(app.wins_cube())}", caution)
    }
  }
}

fn prize(wins_cube: Bool) -> Str {
  if wins_cube { " +1 ice" } else { "" }
}

fn reason(app: App, refusal: Refusal) -> Text {
  why: Text = match refusal {
    :game_over => "The game is over."
    :melted(key) => "{capital(key)} is lava!"
    :already_used => "You've used that one."
    :not_listed => "That's not on my list."
  }

  if app.draft.strip_suffix("s") is some(one) and app.game.refusal(one) is none {
    "{why} Try just {one.upper_ascii()}."
  } else {
    why
  }
}

fn ice_reason(refusal: IceRefusal) -> Text {
  match refusal {
    :melted(key) => "{capital(key)} is lava!"
    :cold(key) => "{capital(key)} is already cold."
    :no_other_category => "There's no other category."
  }
}

// Lists as many of the latest words as fit whole, and the newest even if it doesn't.
fn trail(used: [Text], columns: Size) -> Text {
  for count in reverse 2..=trail_words {
    line = used.last_items(count).join(" › ")
    if display_width(line) <= columns { return line }
  }

  used.last() else ""
}

fn key_names(keys: [Letter]) -> Text { keys.map(key => "{capital(key)}").join(", ") }
