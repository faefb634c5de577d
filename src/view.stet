// Lays out the screen.
import extra/term_ui as ui
import extra/tui { Style }
import ./app { App }
import ./controls
import ./floor
import ./layout { Letter, alphabet }
import ./messages { Message }

const lava_beat = 200ms

const header_rows = 1
const prompt_rows = 4
const gap_rows = 1  // between the prompt and the floor
const trail_rows = 1
const key_help_rows = 1

// A tight window has room for the floor and the key help only without the gap and the trail.
const tight_rows = header_rows + prompt_rows + floor.picture_rows + key_help_rows
const roomy_rows = tight_rows + gap_rows + trail_rows

const title_style = Style { color: :numbered(202), bold: true }
const strong = Style { bold: true }
const faint = Style { dim: true }
const good = Style { color: :green }
const caution = Style { color: :yellow, bold: true }
const bad = Style { color: :red, bold: true }

// This runs again after every key or timer, so change the state only inside a handler.
pub fn show(edit app: App) {
  // Drawing and waiting change nothing.
  claim if controls.handle never called { identical(app, old app) }

  // Not intercept_keys, which isn't given the keys that the library can't name.
  ui.on_event(event => controls.handle(edit app, event))
  ui.with_size((columns, rows) => draw(app, columns, rows))
}

fn draw(app: App, columns: Size, rows: Size) {
  is_tight = tight_rows <= rows < roomy_rows
  prompt_height = if is_tight { prompt_rows } else { prompt_rows + gap_rows }

  // If the header and the prompt would fill the window, the floor has no row to ask for more in.
  if rows <= header_rows + prompt_height {
    ui.label(messages.enlarge_request, style: caution)
  } else {
    header(app)
  }

  ui.spacer()
  ui.column(height: :fixed(prompt_height), () => match app.phase {
    :playing | :asking_to_use_ice => prompt(app)
    :asking_to_give_up => centered(messages.give_up_question, caution)
    :over => outcome(app)
  })

  floor_view(app)
  if not is_tight { centered(messages.trail(app.game.played, columns), faint) }
  ui.spacer()
  centered(messages.key_help(app.phase, app.game.ice > 0), faint)
}

fn header(app: App) {
  ui.row(gap: 3, padding: (1, 0), () => {
    ui.label("THE KEYBOARD IS LAVA", style: title_style)
    ui.spacer()
    ui.label("Ice {app.game.ice}", style: strong)
    if app.earlier_best is not none { ui.label("Best {app.best()}", style: faint) }
    ui.label("Score {app.game.score}", style: strong)
  })
}

fn floor_view(app: App) {
  claim before floor.picture(now, word, next, cube, _) {
    now == app.game.keyboard
      and word == app.draft
      and next == app.preview()
      and cube == app.shown_cube()
  }

  // The timer's only job is to make the view run again.
  if alphabet.any(key => app.game.keyboard.is_melted(key)) { _ = ui.every("lava", lava_beat) }
  beat = Size(ui.elapsed().ms() / lava_beat.ms())
  picture = floor.picture(app.game.keyboard, app.draft, app.preview(), app.shown_cube(), beat)
  ui.canvas(height: :fixed(picture.rows), (edit frame) => {
    if frame.columns >= picture.columns and frame.rows >= picture.rows {
      frame.put_frame((frame.columns - picture.columns) / 2, 0, picture)
    } else {
      // Part of a keyboard could hide the very key that's about to melt.
      frame.put(1, 0, messages.enlarge_request, caution)
    }
  })
}

fn prompt(app: App) {
  centered(messages.call(app), strong)
  centered(messages.answers_left(app), faint)
  draft_line(app)
  if messages.status(app) is some(message) { message_line(message) }
}

fn outcome(app: App) {
  centered("GAME OVER", bad)
  centered(messages.missed_answer(app))
  centered(messages.final_score(app), strong)
  if app.notice is some(last_word) { message_line(messages.report(app, last_word)) }
}

fn message_line(message: Message) {
  match message {
    :neutral(text) => centered(text, faint)
    :good(text) => centered(text, good)
    :caution(text) => centered(text, caution)
    :bad(text) => centered(text, bad)
  }
}

fn centered(text: Str, style: Style = Style {}) { ui.label(text, style: style, align: :center) }

// A draft that's too long for the screen shows its end, where the player is typing.
fn draft_line(app: App) {
  ui.canvas(height: :fixed(1), (edit frame) => {
    shown = app.draft.last_bytes(max(frame.columns - 1, 0))
    start = (frame.columns - shown.size) / 2
    for at, byte in shown.bytes {
      is_lava = Letter.of(byte) is some(key) and app.game.keyboard.is_melted(key)
      style = if is_lava { Style { ..bad, reverse: true } } else { strong }
      frame.put(start + at, 0, "{Char(byte.upper_ascii())}", style)
    }

    frame.cursor = (start + shown.size, 0)
  })
}
