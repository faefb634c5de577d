// What the screen shows, and what each key does.
import extra/term_ui as ui
import extra/tui { Event, Mods, Style, display_width }
import ./app { App, Notice, Phase, letter_of }
import ./floor
import ./game { IceRefusal, Refusal }
import ./ice { max_ice }
import ./layout { Letter, alphabet, capital }

const ctrl_c: u8 = 0x03
const lava_beat = 200ms
const trail_words = 5
const prompt_rows = 5  // The last is always blank.
const enlarge_request = "Enlarge the window to see the keys."

const title_style = Style { color: :numbered(202), bold: true }
const strong = Style { bold: true }
const faint = Style { dim: true }
const good = Style { color: :green }
const caution = Style { color: :yellow, bold: true }
const bad = Style { color: :red, bold: true }

// This runs again after every key or timer, so change the state only inside a handler.
pub fn show(edit app: App) {
  // Drawing and waiting change nothing.
  claim if handle never called { identical(app, old app) }

  // Not intercept_keys, which isn't given the keys that the library can't name.
  ui.on_event(event => handle(edit app, event))
  ui.with_size((columns, rows) => draw(app, columns, rows))
}

fn draw(app: App, columns: Size, rows: Size) {
  // These heights fit the keyboard and the line of keys only without the trail and the blank row.
  is_tight = rows is 18 | 19
  prompt_height = if is_tight { prompt_rows - 1 } else { prompt_rows }

  // If the header and the prompt would fill the window, the floor has no row to ask for more in.
  if rows <= 1 + prompt_rows { ui.label(enlarge_request, style: caution) } else { header(app) }
  ui.spacer()
  ui.column(height: :fixed(prompt_height), () => match app.phase {
    :playing | :asking_to_use_ice => prompt(app)
    :asking_to_give_up => centered("Give up this game?", caution)
    :over => outcome(app)
  })

  floor_view(app)
  if not is_tight { centered(trail(app.game.used, columns), faint) }
  ui.spacer()
  centered(key_help(app.phase, app.game.ice > 0), faint)
}

table key_help(phase: Phase, has_ice: Bool) -> Str {
  :playing           | false => "Enter: play   Ctrl-U: clear   Tab: hint (no point)   Esc: give up"
  :playing           | true  => "Enter: play   *: use ice   Tab: hint (no point)   Esc: give up"
  :asking_to_give_up | _     => "Enter: give up   Any other key: keep playing"
  :asking_to_use_ice | _     => "Letter: cool that key   Space: pass   Any other key: cancel"
  :over              | _     => "Space: play again   Esc: quit"
}

// Returns whether the event was taken.
//
// A terminal sends Esc and a quick second key just as it sends that key with Alt, and in tmux half
// a second is quick. So a key with Alt is read in whichever way can't cost the player anything.
fn handle(edit app: App, event: Event) -> Bool {
  spec may_follow_esc = event is :key(_, held) and held.has_alt
  spec was_asking = (old app).phase is :asking_to_give_up
  spec is_press = event is :key(_, _) | :unknown(_)
  spec is_in_play = if was_asking {
    may_follow_esc or event is not :key(:enter | :escape, _)
  } else {
    (old app).phase is :playing and not may_follow_esc
  }

  spec is_turn =
    is_in_play and event is :key(:enter, _) and (old app).game.is_answer((old app).draft)
  spec is_rematch = (old app).phase is :over and event is :key(:char(' '), :plain)
  spec is_giving_up = was_asking and event is :key(:enter, _) and not may_follow_esc
  spec was_offering_ice = (old app).phase is :asking_to_use_ice
  spec letter = if event is :key(:char(typed), :plain) { letter_of(typed) } else { none }
  spec is_cooling = was_offering_ice and letter is some(chosen) and (old app).game.can_cool(chosen)
  spec is_passing =
    was_offering_ice and event is :key(:char(' '), :plain) and (old app).game.can_pass()

  // Enter plays and scores an answer, and leaves the heat and the ice that were previewed.
  claim if is_turn {
    app.game.used == (old app).game.used + [(old app).draft]
      and app.game.keyboard == (old app).preview()
      and app.game.ice == (old app).game.ice + (if (old app).wins_cube() { 1 } else { 0 })
      and app.game.score
        == (old app).game.score + (if (old app).game.has_taken_hint { 0 } else { 1 })
  }

  // That heat comes from the letters that were typed, even if the answer is listed another way.
  claim if is_turn {
    app.game.keyboard == (old app).game.keyboard.after((old app).draft)
  }

  // At "Use an ice cube?", a letter cools its key for one cube, unless that's melted or cold.
  claim if is_cooling and letter is some(chosen) { app.game.has_cooled(chosen, (old app).game) }

  // There Space passes for one cube, unless no other category can be answered.
  claim if is_passing { app.game.has_passed((old app).game) and app.draft.is_empty() }

  // Any key ends that question, and only a pass touches the word.
  claim if was_offering_ice and is_press {
    app.phase is :playing and (is_passing or app.draft == (old app).draft)
  }

  // Spending ice never melts a key, brings one back or ends the game.
  claim if was_offering_ice {
    app.game.keyboard.has_same_lava((old app).game.keyboard) and app.phase is not :over
  }

  // A cube is lost only for a key that got cooler or a category that was passed.
  claim if app.game.ice < (old app).game.ice and not is_rematch {
    app.game.ice == (old app).game.ice - 1
      and (is_passing
        or (letter is some(chosen)
          and app.game.keyboard.heat(chosen) < (old app).game.keyboard.heat(chosen)))
  }

  // No other key changes the heat, the ice, the used words, the category or the score.
  claim if not is_turn and not is_cooling and not is_passing and not is_rematch {
    app.game.is_same_turn((old app).game)
  }

  // Space starts a cold game, and no key loses the best score or invents one.
  claim if is_rematch { app.game.is_fresh() }
  claim app.best() == max((old app).best(), app.game.score)

  // Tab types an answer and forfeits its point, which no other key does.
  claim if is_in_play and event is :key(:tab, _) {
    app.game.is_answer(app.draft) and app.game.has_taken_hint
  } else {
    (old app).game.has_taken_hint or not app.game.has_taken_hint
  }

  // It types a listed spelling whenever one would be accepted.
  claim if is_in_play and event is :key(:tab, _) and (old app).game.has_listed_answer() {
    app.game.is_listed_answer(app.draft)
  }

  // Within a game, no key brings back one that has melted.
  claim every key: Letter {
    if (old app).game.keyboard.is_melted(key) and not is_rematch {
      app.game.keyboard.is_melted(key)
    }
  }

  // While there's an answer, the only way to end the game is Esc and then Enter.
  claim if (old app).phase is not :over and not is_giving_up {
    (app.phase is :over) == app.game.is_exhausted()
  }

  claim if is_giving_up { app.phase is :over }

  // The question is up from the Esc that asks it until the very next key, whatever that is.
  claim if is_press {
    (app.phase is :asking_to_give_up)
      == (event is :key(:escape, _) and (is_in_play or (old app).phase is :playing))
  }

  // So is "Use an ice cube?", from a * that's pressed with a cube in hand.
  claim if is_press and app.phase is :asking_to_use_ice {
    is_in_play and event is :key(:char('*'), _)
  }

  claim if is_in_play and event is :key(:char('*'), :plain) {
    (app.phase is :asking_to_use_ice) == (app.game.ice > 0)
  }

  // A paste or a click changes nothing.
  claim if not is_press { identical(app, old app) }

  // On every screen, Ctrl-C straight after Esc quits, and is marked as an interruption.
  claim if event is :key(:char('c'), :ctrl_alt) { app.is_interrupted and ui.quit called }

  if hides_ctrl_c(event) {
    app.interrupt()
    ui.quit()
  }

  if app.phase is :asking_to_use_ice { return answer_ice_question(edit app, event) }

  // A key that the library can't name, such as the keypad's 5, answers no like any other.
  if app.phase is :asking_to_give_up and event is :unknown(_) { app.keep_playing() }

  :key(key, sent_mods) = event else return false
  var mods = sent_mods
  if app.phase is :asking_to_give_up and (mods.has_alt or key is not :enter | :escape) {
    app.keep_playing()
    if mods.has_alt { mods = without_esc(mods) }
  }

  match (app.phase, key, mods) {
    (:playing, :char('*'), :plain) => app.ask_to_use_ice()
    (:playing, :char(char), :plain) => app.type_char(char)
    (:playing, :backspace, _) | (:playing, :char('h'), :ctrl) => app.erase_letter()
    (:playing, :char('u' | 'w'), :ctrl) => app.erase_word()
    (:playing, :enter, _) if not mods.has_alt => app.submit()
    (:playing, :tab, _) if not mods.has_alt => app.ask_for_hint()
    (:playing, :escape, _) => app.ask_to_give_up()
    (:asking_to_give_up, :enter, _) => app.give_up()
    (:asking_to_give_up, :escape, _) => app.keep_playing()
    // Not Enter, since a second one after the last word would skip the score.
    (:over, :char(' '), :plain) => app.play_again()
    (:over, :escape, _) => ui.quit()
    else => return false
  }

  true
}

// The library leaves at Ctrl-C, but not if a quick Esc has made it part of another key. That's
// Ctrl-Alt-C, or after Esc [ M or Esc [ [, one with no name.
fn hides_ctrl_c(event: Event) -> Bool {
  event is :key(:char('c'), :ctrl_alt) or (event is :unknown(sent) and sent.has(ctrl_c))
}

// Returns whether the event was taken. A key that cancels isn't, so that Ctrl-C still leaves.
fn answer_ice_question(edit app: App, event: Event) -> Bool {
  proved require app.phase is :asking_to_use_ice

  match event {
    :key(:char(' '), :plain) => app.pass()
    :key(:char(char), :plain) if letter_of(char) is some(key) => app.cool(key)
    :key(_, _) | :unknown(_) => {
      app.keep_playing()
      return false
    }
    else => return false
  }

  true
}

// Of the modifiers that a key had before Esc was joined to it, only Ctrl matters here.
fn without_esc(mods: Mods) -> Mods {
  if mods.has_ctrl { :ctrl } else { :plain }
}

fn header(app: App) {
  ui.row(gap: 3, padding: (1, 0), () => {
    ui.label("THE KEYBOARD IS LAVA", style: title_style)
    ui.spacer()
    ui.label("Ice {app.game.ice}", style: strong)
    if app.earlier_best is not none { ui.label("Best {app.best()}", style: faint) }
    ui.label("Score {app.game.score}", style: strong)
  })
}

fn floor_view(app: App) {
  claim before floor.picture(now, word, next, cube, _) {
    now == app.game.keyboard
      and word == app.draft
      and next == app.preview()
      and cube == app.shown_cube()
  }

  // The timer's only job is to make the view run again.
  if alphabet.any(key => app.game.keyboard.is_melted(key)) { _ = ui.every("lava", lava_beat) }
  beat = Size(ui.elapsed().ms() / lava_beat.ms())
  picture = floor.picture(app.game.keyboard, app.draft, app.preview(), app.shown_cube(), beat)
  ui.canvas(height: :fixed(picture.rows), (edit frame) => {
    if frame.columns >= picture.columns and frame.rows >= picture.rows {
      frame.put_frame((frame.columns - picture.columns) / 2, 0, picture)
    } else {
      // Part of a keyboard could hide the very key that's about to melt.
      frame.put(1, 0, enlarge_request, caution)
    }
  })
}

fn prompt(app: App) {
  category = app.game.category() else panic("a game that's being played asks for something")
  centered("Name {category.call}", strong)
  centered(answers_left(app), faint)
  draft_line(app)
  if app.phase is :asking_to_use_ice {
    centered("Use an ice cube?", caution)
  } else if app.notice is some(notice) {
    notice_line(app, notice)
  } else if not app.draft.is_empty() {
    forecast_line(app)
  } else if app.game.used.is_empty() {
    centered("Every letter heats its key. At 100° it melts for good.", faint)
  }
}

fn answers_left(app: App) -> Text {
  left = "{app.game.answers().size.with_noun("answer", "answers")} left"
  if app.game.has_taken_hint { return "{left}. After a hint, this turn won't score." }
  if app.shown_cube() is some(key) { "{left}. Step on {capital(key)} for ice." } else { left }
}

fn outcome(app: App) {
  centered("GAME OVER", bad)
  if app.game.category() is some(category) and app.game.hint() is some(answer) {
    centered("For {category.call}, you could have said {answer.upper_ascii()}.")
  } else {
    centered("No answer is left that these keys can type.")
  }

  lasted = "You lasted {app.game.used.size.with_noun("word", "words")} and scored {app.game.score}."
  is_record = app.earlier_best is some(best) and app.game.score > best
  centered(if is_record { "{lasted} That's your best yet!" } else { lasted }, strong)
  if app.notice is some(last_word) { notice_line(app, last_word) }
}

fn centered(text: Str, style: Style = Style {}) { ui.label(text, style: style, align: :center) }

// A draft that's too long for the screen shows its end, where the player is typing.
fn draft_line(app: App) {
  ui.canvas(height: :fixed(1), (edit frame) => {
    shown = app.draft.last_bytes(max(frame.columns - 1, 0))
    start = (frame.columns - shown.size) / 2
    for at, byte in shown.bytes {
      is_lava = Letter.of(byte) is some(key) and app.game.keyboard.is_melted(key)
      style = if is_lava { Style { ..bad, reverse: true } } else { strong }
      frame.put(start + at, 0, "{Char(byte.upper_ascii())}", style)
    }

    frame.cursor = (start + shown.size, 0)
  })
}

fn notice_line(app: App, notice: Notice) {
  match notice {
    :refused(refusal) => centered("{reason(app, refusal)} No heat added.", bad)
    :accepted(word, [], won) => centered("{word.upper_ascii()} made it across.{prize(won)}", good)
    :accepted(word, melted, won) => {
      centered("{word.upper_ascii()} melted {key_names(melted)}!{prize(won)}", bad)
    }
    :no_ice => centered("You have no ice.", bad)
    :ice_refused(refusal) => centered("{ice_reason(refusal)} No ice used.", bad)
    :cooled(key) => centered(cooling_report(app, key), good)
    :passed => centered("You passed.", good)
  }
}

// Spending one of a full hand uncovers the turn's cube, which the draft's forecast didn't promise.
fn cooling_report(app: App, key: Letter) -> Text {
  report = "Ice cooled {capital(key)} to {app.game.keyboard.heat(key)}°."
  was_full = app.game.ice == max_ice - 1
  if was_full and app.wins_cube() { "{report} Your word now wins{prize(true)}" } else { report }
}

// Says what Enter would do with the draft.
fn forecast_line(app: App) {
  match app.game.refusal(app.draft) {
    some(:not_listed) => centered("Not an answer yet…", faint)
    some(refusal) => centered(reason(app, refusal), bad)
    none => match app.preview().melted_since(app.game.keyboard) {
      [] => centered("Safe. Press Enter to run.{prize(app.wins_cube())}", good)
      keys =>
        centered("Careful: this will melt {key_names(keys)}.{prize(app.wins_cube())}", caution)
    }
  }
}

fn prize(wins_cube: Bool) -> Str {
  if wins_cube { " +1 ice" } else { "" }
}

fn reason(app: App, refusal: Refusal) -> Text {
  why: Text = match refusal {
    :game_over => "The game is over."
    :melted(key) => "{capital(key)} is lava!"
    :already_used => "You've used that one."
    :not_listed => "That's not on my list."
  }

  if app.draft.strip_suffix("s") is some(one) and app.game.refusal(one) is none {
    "{why} Try just {one.upper_ascii()}."
  } else {
    why
  }
}

fn ice_reason(refusal: IceRefusal) -> Text {
  match refusal {
    :melted(key) => "{capital(key)} is lava!"
    :cold(key) => "{capital(key)} is already cold."
    :no_other_category => "There's no other category."
  }
}

// Lists as many of the latest words as fit whole, and the newest even if it doesn't.
fn trail(used: [Text], columns: Size) -> Text {
  for count in reverse 2..=trail_words {
    line = used.last_items(count).join(" › ")
    if display_width(line) <= columns { return line }
  }

  used.last() else ""
}

fn key_names(keys: [Letter]) -> Text { keys.map(key => "{capital(key)}").join(", ") }
