// What the screen shows, and what each key does.
import extra/term_ui as ui
import extra/tui { Event, Run, Style }
import ./app { App }
import ./floor
import ./game { Refusal }
import ./layout { Letter, capital }

const title_style = Style { color: :numbered(202), bold: true }
const strong = Style { bold: true }
const faint = Style { dim: true }
const good = Style { color: :green }
const caution = Style { color: :yellow, bold: true }
const bad = Style { color: :red, bold: true }

// This runs again after every key or timer, so change the state only inside a handler.
pub fn show(edit app: App) {
  ui.intercept_keys(event => handle(edit app, event))
  ui.row(() => {
    ui.label(" THE KEYBOARD IS LAVA", style: title_style)
    ui.spacer()
    ui.label("Score {app.game.score} ", style: strong)
  })

  ui.spacer()
  if app.game.category() is some(category) {
    centered("Name {category.call}", strong)
    centered(
      if app.game.has_taken_hint { "You took a hint, so this turn won't score." } else { "" },
      faint,
    )
    draft_line(app)
    status = status_line(app)
    centered(status.text, status.style)
  } else {
    centered("GAME OVER", bad)
    centered("")
    centered("No answer is left that these keys can type.")
    centered("")
  }

  centered("")
  picture = floor.picture(app.game.keyboard, app.draft, app.preview())
  ui.canvas(height: :fixed(picture.rows), (edit frame) => {
    frame.put_frame(max(frame.columns - picture.columns, 0) / 2, 0, picture)
  })

  ui.spacer()
  centered("Enter: play   Ctrl-U: clear   Tab: hint (no point)   Esc: quit", faint)
}

// Returns whether the event was taken.
fn handle(edit app: App, event: Event) -> Bool {
  match event {
    :key(:char(char), :plain) => app.type_char(char)
    :key(:backspace, _) | :key(:char('h'), :ctrl) => app.erase_letter()
    :key(:char('u' | 'w'), :ctrl) => app.erase_word()
    :key(:enter, _) => app.submit()
    :key(:tab, _) => app.ask_for_hint()
    :key(:escape, _) => ui.quit()
    else => return false
  }

  true
}

fn centered(text: Str, style: Style = Style {}) { ui.label(text, style: style, align: :center) }

// A draft that's too long for the screen shows its end, where the player is typing.
fn draft_line(app: App) {
  ui.canvas(height: :fixed(1), (edit frame) => {
    shown = app.draft.last_bytes(max(frame.columns - 1, 0))
    start = (frame.columns - shown.size) / 2
    for at, byte in shown.bytes {
      is_lava = Letter.of(byte) is some(key) and app.game.keyboard.is_melted(key)
      style = if is_lava { Style { ..bad, reverse: true } } else { strong }
      frame.put(start + at, 0, "{Char(byte.upper_ascii())}", style)
    }

    frame.cursor = (start + shown.size, 0)
  })
}

fn status_line(app: App) -> Run {
  match app.notice {
    some(:refused(refusal)) => Run { text: "{reason(app, refusal)} No heat added.", style: bad }
    some(:accepted(word, [])) => Run { text: "{word.upper_ascii()} made it across.", style: good }
    some(:accepted(word, melted)) => Run {
      text: "{word.upper_ascii()} melted {key_names(melted)}!",
      style: bad,
    }
    none if app.game.used.is_empty() and app.draft.is_empty() => Run {
      text: "Every letter heats its key. At 100° it melts for good.",
      style: faint,
    }
    none if app.draft.is_empty() => Run { text: "" }
    none => forecast(app)
  }
}

// Says what Enter would do with the draft.
fn forecast(app: App) -> Run {
  match app.game.refusal(app.draft) {
    some(:not_listed) => Run { text: "Not an answer yet…", style: faint }
    some(refusal) => Run { text: reason(app, refusal), style: bad }
    none => match app.preview().melted_since(app.game.keyboard) {
      [] => Run { text: "Safe. Press Enter to run.", style: good }
      keys => Run { text: "Careful: this will melt {key_names(keys)}.", style: caution }
    }
  }
}

fn reason(app: App, refusal: Refusal) -> Text {
  match refusal {
    :game_over => "The game is over."
    :melted(key) => "{capital(key)} is lava!"
    :already_used => "You've used that one."
    :not_listed if app.draft.strip_suffix("s") is some(one) and app.game.refusal(one) is none =>
      "Try just {one.upper_ascii()}."
    :not_listed => "That's not on my list."
  }
}

fn key_names(keys: [Letter]) -> Text { keys.map(key => "{capital(key)}").join(", ") }
