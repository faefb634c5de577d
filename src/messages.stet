// The wording of what the game tells the player.
import extra/tui { display_width }
import ./app { App, Notice, Phase }
import ./game { IceRefusal, Refusal }
import ./ice { max_ice }
import ./layout { Letter, capital }

// A line of text and its tone, by which the view chooses a style.
pub type Message = neutral(Text) | good(Text) | caution(Text) | bad(Text)

pub const give_up_question = "Give up this game?"
pub const enlarge_request = "Enlarge the window to see the keys."
const prize = "+1 ice"
const trail_words = 5

pub table key_help(phase: Phase, has_ice: Bool) -> Str {
  :playing           | false => "Enter: play   Ctrl-U: clear   Tab: hint (no point)   Esc: give up"
  :playing           | true  => "Enter: play   *: use ice   Tab: hint (no point)   Esc: give up"
  :asking_to_give_up | _     => "Enter: give up   Any other key: keep playing"
  :asking_to_use_ice | _     => "Letter: cool that key   Space: pass   Any other key: cancel"
  :over              | _     => "Space: play again   Esc: quit"
}

pub fn call(app: App) -> Text {
  category = app.game.category() else panic("a game that's being played asks for something")
  "Name {category.call}"
}

pub fn answers_left(app: App) -> Text {
  left = "{app.game.answers().size.with_noun("answer", "answers")} left"
  if app.game.has_taken_hint() { return "{left}. After a hint, this turn won't score." }
  if app.shown_cube() is some(key) { "{left}. Step on {capital(key)} for ice." } else { left }
}

// Returns the line that goes under the player's word, if there is one.
pub fn status(app: App) -> Message? {
  if app.phase is :asking_to_use_ice {
    :caution("Use an ice cube?")
  } else if app.notice is some(notice) {
    report(app, notice)
  } else if not app.draft.is_empty() {
    forecast(app)
  } else if app.game.played.is_empty() {
    :neutral("Every letter heats its key. At 100° it melts for good.")
  } else {
    none
  }
}

// Says what came of the last Enter, or of trying to use ice.
pub fn report(app: App, notice: Notice) -> Message {
  match notice {
    :refused(refusal) => :bad("{reason(app, refusal)} No heat added.")
    :accepted(word, [], won) => :good(with_prize("{word.upper_ascii()} made it across.", won))
    :accepted(word, melted, won) =>
      :bad(with_prize("{word.upper_ascii()} melted {key_names(melted)}!", won))
    :no_ice => :bad("You have no ice.")
    :ice_refused(refusal) => :bad("{ice_reason(refusal)} No ice used.")
    :cooled(key) => :good(cooling_report(app, key))
    :passed => :good("You passed.")
  }
}

// Spending one of a full hand uncovers the turn's cube, which the draft's forecast didn't promise.
fn cooling_report(app: App, key: Letter) -> Text {
  cooled = "Ice cooled {capital(key)} to {app.game.keyboard.heat(key)}°."
  was_full = app.game.ice == max_ice - 1
  if was_full and app.wins_cube() { "{cooled} Your word now wins {prize}" } else { cooled }
}

// Says what Enter would do with the draft.
fn forecast(app: App) -> Message {
  match app.game.refusal(app.draft) {
    some(:not_listed) => :neutral("Not an answer yet…")
    some(refusal) => :bad(reason(app, refusal))
    none => match app.preview().melted_since(app.game.keyboard) {
      [] => :good(with_prize("Safe. Press Enter to run.", app.wins_cube()))
      keys => :caution(with_prize("Careful: this will melt {key_names(keys)}.", app.wins_cube()))
    }
  }
}

fn with_prize(take text: Text, wins_cube: Bool) -> Text {
  if wins_cube { "{text} {prize}" } else { text }
}

fn reason(app: App, refusal: Refusal) -> Text {
  why: Text = match refusal {
    :game_over => "The game is over."
    :melted(key) => "{capital(key)} is lava!"
    :already_used => "You've used that one."
    :not_listed => "That's not on my list."
  }

  if app.draft.strip_suffix("s") is some(one) and app.game.refusal(one) is none {
    "{why} Try just {one.upper_ascii()}."
  } else {
    why
  }
}

fn ice_reason(refusal: IceRefusal) -> Text {
  match refusal {
    :melted(key) => "{capital(key)} is lava!"
    :cold(key) => "{capital(key)} is already cold."
    :no_other_category => "There's no other category."
  }
}

fn key_names(keys: [Letter]) -> Text { keys.map(key => "{capital(key)}").join(", ") }

// Gives an answer that was left when the game ended, or says that none was.
pub fn missed_answer(app: App) -> Text {
  if app.game.category() is some(category) and app.game.hint() is some(answer) {
    "For {category.call}, you could have said {answer.upper_ascii()}."
  } else {
    "No answer is left that these keys can type."
  }
}

pub fn final_score(app: App) -> Text {
  lasted =
    "You lasted {app.game.played.size.with_noun("word", "words")} and scored {app.game.score}."
  is_record = app.earlier_best is some(best) and app.game.score > best
  if is_record { "{lasted} That's your best yet!" } else { lasted }
}

// Lists as many of the latest words as fit whole, and the newest even if it doesn't.
pub fn trail(played: [Text], columns: Size) -> Text {
  for count in reverse 2..=trail_words {
    line = played.last_items(count).join(" › ")
    if display_width(line) <= columns { return line }
  }

  played.last() else ""
}
