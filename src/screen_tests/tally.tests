// Presses keys at random, and compares the screen with a plain tally of the words and the score.
import ../app { Phase }
import ../layout { Letter }
import ../sample_games { app_with, lava_in }
import ./player { press }

type Stroke = banana | papaya | fig | letter | plural | erase | enter | tab | escape | space

table keys_of(stroke: Stroke) -> Str {
  :banana => "banana\r"
  :papaya => "papaya\r"
  :fig    => "fig"
  :letter => "a"
  :plural => "s"
  :erase  => "\x15"
  :enter  => "\r"
  :tab    => "\t"
  :escape => "\x1b"
  :space  => " "
}

test "whatever is pressed, a category that's on the screen has an answer" (strokes: List<Stroke>) {
  set_time_limit(120s)
  var app = app_with("banana papaya pear fig")
  for stroke in strokes {
    screen = press(edit app, keys_of(stroke))
    expect screen.contains("Name a fruit") == (app.phase is :playing)
    expect app.phase is :over or app.game.hint() is not none
  }
}

// What a player could keep track of on paper, from README.md and NOTES.md.
data Tally {
  phase: Phase = :playing,
  draft: Text = "",
  played: List<Text> = [],
  hint: Text? = none,
  score: Int = 0,
  best: Int? = none,
}

// The heat has a model of its own, so this one is told which keys are lava.
fn Tally.answers(self, lava: [Letter]) -> List<Str> {
  ["banana", "papaya", "pear", "fig"].filter(word => {
    not @played.has(word)
      and not @played.has("{word}s")
      and not lava.any(key => word.bytes.has(key))
  })
}

fn Tally.accepts_draft(self, lava: [Letter]) -> Bool {
  @answers(lava).any(word => @draft == word or (@draft == "{word}s" and not lava.has('s')))
}

// Takes one key, given the lava before it and the draft after it, which is how it learns a hint.
fn Tally.follow(edit self, key: u8, lava: [Letter], new_draft: Str) {
  match (@phase, key) {
    (:playing, 'a'..='z') => @draft.push(key)
    (:playing, 0x7f | 0x08) => _ = @draft.pop()
    (:playing, 0x15 | 0x17) => @draft = ""
    (:playing, '\t') => {
      @draft = @hint else new_draft
      @hint = @draft
      expect @answers(lava).has(@draft)
    }
    (:playing, '\r') if @accepts_draft(lava) => {
      @played.push(replace(edit @draft, ""))
      if @hint.take() is none { @score += 1 }
    }
    (:playing, 0x1b) => @phase = :asking_to_give_up
    (:asking_to_give_up, 0x1b) => @phase = :playing
    (:asking_to_give_up, '\r') => (@phase, @draft) = (:over, "")
    (:asking_to_give_up, _) => {
      @phase = :playing
      @follow(key, lava, new_draft)
    }
    (:over, ' ') => self = Tally { best: max(@best else 0, @score) }
    else => {}
  }
}

fn check_against_tally(keys: Str) {
  var app = app_with("banana papaya pear fig"), tally = Tally {}
  for key in keys.bytes {
    lava = lava_in(app.game)
    screen = press(edit app, "{Char(key)}")
    tally.follow(key, lava, app.draft)
    left = tally.answers(lava_in(app.game)).size
    if left == 0 { tally.phase = :over }

    expect app.draft == tally.draft and app.game.played == tally.played
    expect screen.contains("Name a fruit") == (tally.phase is :playing)
    expect screen.contains(" {left} answer") == (tally.phase is :playing)
    expect screen.contains("won't score") == (tally.phase is :playing and tally.hint is not none)
    expect screen.contains("Give up this game?") == (tally.phase is :asking_to_give_up)
    expect screen.contains("GAME OVER") == (tally.phase is :over)
    expect screen.contains("No answer is left") == (left == 0)
    expect screen.contains("Score {tally.score}")
    expect screen.contains("Best {max(tally.best else 0, tally.score)}") == (tally.best is not none)
    is_record = tally.phase is :over and tally.best is some(best) and tally.score > best
    expect screen.contains("best yet") == is_record
  }
}

test "whatever is pressed, the screen agrees with a tally on paper" (strokes: List<Stroke>) {
  set_time_limit(120s)
  check_against_tally(strokes.map(keys_of).join(""))
}

test "the tally agrees through ties, records, and a hint that outlasts a refusal and Esc" {
  check_against_tally(
    each(
      "fig\r\x1b\r fig\r\x1b\r fig\rpear\r\x1b\r \x1b\r ",
      "\tx\r\x1b\x1b\x7f\t\x17fig\rpearr\x08\r",
      "banana\rpapaya\rpear\r\x15fig\r\r\t pear\r",
      "figs\rfig\r\x15pear\rpears\r\x15\tss\r\x7f\r",
    )
  )
}
