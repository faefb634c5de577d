// A Session runs the view with no terminal.
import random
import ./layout { Layout }
import ./sample_games { app_with, categories_left, lava_in, seeded }
import ./screen_tests/player { cubes_on, has_line, press, screen_after, shown_heat }

test "the game is over when no answer is left" {
  screen = screen_after("banana\rpapaya\rfig\r\t\r")
  expect screen.contains("GAME OVER") and screen.contains("You lasted 4 words and scored 3.")
  expect screen_after("banana\rpapaya\rfig\r\t\rmore\t\r") == screen
}

test "another game starts cold, with every word back, and the best score is kept" {
  var app = app_with("fig kiwi")
  screen = press(edit app, "fig\r\t\r ")
  expect screen.contains("Best 1   Score 0") and screen.count(" 0° ") == 26
  expect press(edit app, "fig\rkiwi\r").contains("scored 2. That's your best yet!")
  expect press(edit app, " \t\r\t\r ").contains("Best 2   Score 0")
}

type Stroke = banana | papaya | fig | letter | plural | erase | enter | tab | escape | space

table keys_of(stroke: Stroke) -> Str {
  :banana => "banana\r"
  :papaya => "papaya\r"
  :fig    => "fig"
  :letter => "a"
  :plural => "s"
  :erase  => "\x15"
  :enter  => "\r"
  :tab    => "\t"
  :escape => "\x1b"
  :space  => " "
}

test "whatever is pressed, a category that's on the screen has an answer" (strokes: List<Stroke>) {
  var app = app_with("banana papaya pear fig")
  for stroke in strokes {
    screen = press(edit app, keys_of(stroke))
    expect screen.contains("Name a fruit") == (app.phase is :playing)
    expect app.phase is :over or app.game.hint() is not none
  }
}

// What a player could keep track of on paper, from README.md and NOTES.md.
data Tally {
  phase: Phase = :playing,
  draft: Text = "",
  used: List<Text> = [],
  hint: Text? = none,
  score: Int = 0,
  best: Int? = none,
}

// The heat has a model of its own, so this one is told which keys are lava.
fn Tally.answers(self, lava: [Letter]) -> List<Str> {
  ["banana", "papaya", "pear", "fig"].filter(word => {
    not @used.has(word) and not @used.has("{word}s") and not lava.any(key => word.bytes.has(key))
  })
}

fn Tally.accepts_draft(self, lava: [Letter]) -> Bool {
  @answers(lava).any(word => @draft == word or (@draft == "{word}s" and not lava.has('s')))
}

// Takes one key, given the lava before it and the draft after it, which is how it learns a hint.
fn Tally.follow(edit self, key: u8, lava: [Letter], new_draft: Str) {
  match (@phase, key) {
    (:playing, 'a'..='z') => @draft.push(key)
    (:playing, 0x7f | 0x08) => _ = @draft.pop()
    (:playing, 0x15 | 0x17) => @draft = ""
    (:playing, '\t') => {
      @draft = @hint else new_draft
      @hint = @draft
      expect @answers(lava).has(@draft)
    }
    (:playing, '\r') if @accepts_draft(lava) => {
      @used.push(replace(edit @draft, ""))
      if @hint.take() is none { @score += 1 }
    }
    (:playing, 0x1b) => @phase = :asking_to_give_up
    (:asking_to_give_up, 0x1b) => @phase = :playing
    (:asking_to_give_up, '\r') => (@phase, @draft) = (:over, "")
    (:asking_to_give_up, _) => {
      @phase = :playing
      @follow(key, lava, new_draft)
    }
    (:over, ' ') => self = Tally { best: max(@best else 0, @score) }
    else => {}
  }
}

fn check_against_tally(keys: Str) {
  var app = app_with("banana papaya pear fig"), tally = Tally {}
  for key in keys.bytes {
    lava = lava_in(app.game)
    screen = press(edit app, "{Char(key)}")
    tally.follow(key, lava, app.draft)
    left = tally.answers(lava_in(app.game)).size
    if left == 0 { tally.phase = :over }

    expect app.draft == tally.draft and app.game.used == tally.used
    expect screen.contains("Name a fruit") == (tally.phase is :playing)
    expect screen.contains(" {left} answer") == (tally.phase is :playing)
    expect screen.contains("won't score") == (tally.phase is :playing and tally.hint is not none)
    expect screen.contains("Give up this game?") == (tally.phase is :asking_to_give_up)
    expect screen.contains("GAME OVER") == (tally.phase is :over)
    expect screen.contains("No answer is left") == (left == 0)
    expect screen.contains("Score {tally.score}")
    expect screen.contains("Best {max(tally.best else 0, tally.score)}") == (tally.best is not none)
    is_record = tally.phase is :over and tally.best is some(best) and tally.score > best
    expect screen.contains("best yet") == is_record
  }
}

test "whatever is pressed, the screen agrees with a tally on paper" (strokes: List<Stroke>) {
  set_time_limit(120s)
  check_against_tally(strokes.map(keys_of).join(""))
}

test "the tally agrees through ties, records, and a hint that outlasts a refusal and Esc" {
  check_against_tally(
    each(
      "fig\r\x1b\r fig\r\x1b\r fig\rpear\r\x1b\r \x1b\r ",
      "\tx\r\x1b\x1b\x7f\t\x17fig\rpearr\x08\r",
      "banana\rpapaya\rpear\r\x15fig\r\r\t pear\r",
      "figs\rfig\r\x15pear\rpears\r\x15\tss\r\x7f\r",
    )
  )
}

test "Tab types an answer, which doesn't score" {
  screen = screen_after("banana\rpapaya\rfig\rxyz\t")
  expect screen.contains("KIWI") and not screen.contains("XYZ") and screen.contains("won't score")
  expect screen_after("fig\r\t\r").contains("Score 1")
}

test "the screen counts the answers that are left, and lists the latest words" {
  expect screen_after("").contains("6 answers left")
  screen = screen_after("banana\rpapaya\rfig\r")
  expect screen.contains("1 answer left") and screen.contains("banana › papaya › fig")
}

// What a player could keep track of about ice, from README.md and none of the code's helpers.
data IceTally { held: Int = 0, cube: Letter?, is_hinted: Bool = false, score: Int = 0 }

fn plain_cube(app: App) -> Letter? {
  var best: (Int, Int, Letter)? = none
  for key in alphabet {
    uses = app.game.answers().count(word => word.has(key))
    if not "jkqvwxyz".has(key) or uses < 3 { continue }
    heat = app.game.keyboard.heat(key)
    if best is some((least, fewest, _)) and (heat > least or (heat == least and uses >= fewest)) {
      continue
    }

    best = (heat, uses, key)
  }

  (try best).2
}

fn IceTally.on_show(self) -> Letter? {
  if @is_hinted or @held == 3 { none } else { @cube }
}

fn IceTally.next_turn(edit self, app: App) { (@cube, @is_hinted) = (plain_cube(app), false) }

fn IceTally.check(self, app: App, screen: Str) {
  cube = if app.phase is :over { none } else { @on_show() }
  expect screen.contains("Ice {@held}   Score {@score}")
  expect cubes_on(screen) == (cube.map(key => "{capital(key)}") else "")
  expect screen.contains(" for ice.") == (cube is not none)
  expect screen.contains("Step on {cubes_on(screen)} for ice.") == (cube is not none)
  expect screen.contains("*: use ice") == (@held > 0 and app.phase is :playing)
}

fn heats_of(app: App) -> List<Int> { alphabet.map(key => Int(app.game.keyboard.heat(key))) }

// Plays an answer, most often one that steps on the cube, even if that's hidden.
fn IceTally.play(edit self, edit app: App, edit rng: random.Rng) -> Text {
  answers = app.game.answers()
  on_cube = answers.filter(word => @cube is some(key) and word.has(key))
  expect on_cube.is_empty() == (@cube is none)
  word = rng.choice(if on_cube.is_empty() or rng.below(4) == 0 { answers } else { on_cube })
    else panic("it can't be answered")
  wins = @on_show() is some(key) and word.has(key)
  expect press(edit app, "\x15{word}").contains(" +1 ice\n") == wins
  screen = press(edit app, "\r")
  expect screen.contains(" +1 ice\n") == wins
  if wins { @held += 1 }
  if not @is_hinted { @score += 1 }
  @next_turn(app)
  screen
}

fn IceTally.cool(edit self, edit app: App, key: Letter) -> Text {
  var heats = heats_of(app)
  heat = heats[key - 'a']
  screen = press(edit app, "*{Char(key)}")
  if heat == 100 or heat == 0 {
    why = if heat == 100 { "is lava!" } else { "is already cold." }
    expect has_line(screen, "{capital(key)} {why} No ice used.")
  } else {
    heats[key - 'a'] = max(heat - 50, 0)
    @held -= 1
    expect screen.contains("Ice cooled {capital(key)} to {max(heat - 50, 0)}°.")
  }

  expect heats_of(app) == heats
  screen
}

fn IceTally.pass(edit self, edit app: App) -> Text {
  before = copy app
  screen = press(edit app, "* ")
  if categories_left(before.game) == 1 {
    expect has_line(screen, "There's no other category. No ice used.")
    expect heats_of(app) == heats_of(before)
  } else {
    expect has_line(screen, "You passed.") and app.game.category() != before.game.category()
    expect app.game.keyboard == before.game.keyboard.after("")
    @held -= 1
    @next_turn(app)
  }

  expect app.game.used == before.game.used and lava_in(app.game) == lava_in(before.game)
  screen
}

test "all through a game, the screen agrees with a tally of ice" {
  set_time_limit(120s)
  chosen = each(Layout.all)
  var app = seeded(Int(chosen), chosen), rng = random.new(Int(chosen))
  var tally = IceTally { cube: plain_cube(app) }
  while app.phase is :playing {
    screen = match rng.below(8) {
      0 => {
        tally.is_hinted = true
        press(edit app, "\t")
      }
      1 | 2 if tally.held > 0 => tally.cool(edit app, alphabet[rng.below(26)])
      3 if tally.held > 0 => tally.pass(edit app)
      else => tally.play(edit app, edit rng)
    }

    tally.check(app, screen)
  }

  expect app.phase is :over and app.game.category() is none
}

test "an everyday answer is counted, and it or its plural scores" {
  (seed, call, count, words) = each(
    (0, "a job", "264 answers left. Step on Z", "police officer,flight attendant,truck drivers"),
    (1, "a tree", "191 answers left. Step on X", "CHIVES,TARRAGON,MARJORAM,palm tree"),
    (23, "a dish or a snack", "265 answers left", "APPLE"),
    (9, "an animal", "401 answers left. Step on J", "killer whale"),
    (105, "something in a home", "201 answers left", "living room"),
  )

  for word in words.split(',') {
    var app = seeded(seed)
    first = press(edit app, "")
    expect press(edit app, "{word}\r").contains("Score 1")
    expect first.contains("Name {call}") and first.contains(" {count}")
  }
}

test "POLICE OFFICER and APPLE heat their keys" {
  var job = seeded(0), snack = seeded(23)
  screen = press(edit job, "police officer\r")
  expect shown_heat(screen, 'o') == 56 and shown_heat(screen, 'f') == 52
  expect shown_heat(press(edit snack, "APPLE\r"), 'p') == 44
}
