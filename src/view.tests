// A Session runs the view with no terminal.
import random
import ./categories { Category, built_in }
import ./layout { Layout }
import ./plain_words { accepted_words }
import ./sample_games { app_with, lava_in, seeded }
import ./screen_tests/player {
  ask_to_give_up, cubes_on, has_line, last_line, needed_lines, press, screen_after, shown_heat,
  with_cube_on_j, with_one_cube, with_three_cubes,
}

test "the game is over when no answer is left" {
  screen = screen_after("banana\rpapaya\rfig\r\t\r")
  expect screen.contains("GAME OVER") and screen.contains("You lasted 4 words and scored 3.")
  expect screen_after("banana\rpapaya\rfig\r\t\rmore\t\r") == screen
}

test "another game starts cold, with every word back, and the best score is kept" {
  var app = app_with("fig kiwi")
  screen = press(edit app, "fig\r\t\r ")
  expect screen.contains("Best 1   Score 0") and screen.count(" 0° ") == 26
  expect press(edit app, "fig\rkiwi\r").contains("scored 2. That's your best yet!")
  expect press(edit app, " \t\r\t\r ").contains("Best 2   Score 0")
}

type Stroke = banana | papaya | fig | letter | plural | erase | enter | tab | escape | space

table keys_of(stroke: Stroke) -> Str {
  :banana => "banana\r"
  :papaya => "papaya\r"
  :fig    => "fig"
  :letter => "a"
  :plural => "s"
  :erase  => "\x15"
  :enter  => "\r"
  :tab    => "\t"
  :escape => "\x1b"
  :space  => " "
}

test "whatever is pressed, a category that's on the screen has an answer" (strokes: List<Stroke>) {
  var app = app_with("banana papaya pear fig")
  for stroke in strokes {
    screen = press(edit app, keys_of(stroke))
    expect screen.contains("Name a fruit") == (app.phase is :playing)
    expect app.phase is :over or app.game.hint() is not none
  }
}

// What a player could keep track of on paper, from README.md and NOTES.md.
data Tally {
  phase: Phase = :playing,
  draft: Text = "",
  used: List<Text> = [],
  hint: Text? = none,
  score: Int = 0,
  best: Int? = none,
}

// The heat has a model of its own, so this one is told which keys are lava.
fn Tally.answers(self, lava: [Letter]) -> List<Str> {
  ["banana", "papaya", "pear", "fig"].filter(word => {
    not @used.has(word) and not @used.has("{word}s") and not lava.any(key => word.bytes.has(key))
  })
}

fn Tally.accepts_draft(self, lava: [Letter]) -> Bool {
  @answers(lava).any(word => @draft == word or (@draft == "{word}s" and not lava.has('s')))
}

// Takes one key, given the lava before it and the draft after it, which is how it learns a hint.
fn Tally.follow(edit self, key: u8, lava: [Letter], new_draft: Str) {
  match (@phase, key) {
    (:playing, 'a'..='z') => @draft.push(key)
    (:playing, 0x7f | 0x08) => _ = @draft.pop()
    (:playing, 0x15 | 0x17) => @draft = ""
    (:playing, '\t') => {
      @draft = @hint else new_draft
      @hint = @draft
      expect @answers(lava).has(@draft)
    }
    (:playing, '\r') if @accepts_draft(lava) => {
      @used.push(replace(edit @draft, ""))
      if @hint.take() is none { @score += 1 }
    }
    (:playing, 0x1b) => @phase = :asking_to_give_up
    (:asking_to_give_up, 0x1b) => @phase = :playing
    (:asking_to_give_up, '\r') => (@phase, @draft) = (:over, "")
    (:asking_to_give_up, _) => {
      @phase = :playing
      @follow(key, lava, new_draft)
    }
    (:over, ' ') => self = Tally { best: max(@best else 0, @score) }
    else => {}
  }
}

fn check_against_tally(keys: Str) {
  var app = app_with("banana papaya pear fig"), tally = Tally {}
  for key in keys.bytes {
    lava = lava_in(app.game)
    screen = press(edit app, "{Char(key)}")
    tally.follow(key, lava, app.draft)
    left = tally.answers(lava_in(app.game)).size
    if left == 0 { tally.phase = :over }

    expect app.draft == tally.draft and app.game.used == tally.used
    expect screen.contains("Name a fruit") == (tally.phase is :playing)
    expect screen.contains(" {left} answer") == (tally.phase is :playing)
    expect screen.contains("won't score") == (tally.phase is :playing and tally.hint is not none)
    expect screen.contains("Give up this game?") == (tally.phase is :asking_to_give_up)
    expect screen.contains("GAME OVER") == (tally.phase is :over)
    expect screen.contains("No answer is left") == (left == 0)
    expect screen.contains("Score {tally.score}")
    expect screen.contains("Best {max(tally.best else 0, tally.score)}") == (tally.best is not none)
    is_record = tally.phase is :over and tally.best is some(best) and tally.score > best
    expect screen.contains("best yet") == is_record
  }
}

test "whatever is pressed, the screen agrees with a tally on paper" (strokes: List<Stroke>) {
  set_time_limit(120s)
  check_against_tally(strokes.map(keys_of).join(""))
}

test "the tally agrees through ties, records, and a hint that outlasts a refusal and Esc" {
  check_against_tally(
    each(
      "fig\r\x1b\r fig\r\x1b\r fig\rpear\r\x1b\r \x1b\r ",
      "\tx\r\x1b\x1b\x7f\t\x17fig\rpearr\x08\r",
      "banana\rpapaya\rpear\r\x15fig\r\r\t pear\r",
      "figs\rfig\r\x15pear\rpears\r\x15\tss\r\x7f\r",
    )
  )
}

test "Tab types an answer, which doesn't score" {
  screen = screen_after("banana\rpapaya\rfig\rxyz\t")
  expect screen.contains("KIWI") and not screen.contains("XYZ") and screen.contains("won't score")
  expect screen_after("fig\r\t\r").contains("Score 1")
}

test "the screen counts the answers that are left, and lists the latest words" {
  expect screen_after("").contains("6 answers left")
  screen = screen_after("banana\rpapaya\rfig\r")
  expect screen.contains("1 answer left") and screen.contains("banana › papaya › fig")
}

test "a cube shows on one key, and the count says to step on it" {
  var app = with_cube_on_j()
  screen = press(edit app, "")
  expect cubes_on(screen) == "J" and has_line(screen, "182 answers left. Step on J for ice.")
  expect press(edit app, "jjj").contains("▐*J••☻▌")
  next = press(edit app, "\x15JASMINE\r")
  expect next.contains("Name a job") and cubes_on(next) == "V"
}

test "a turn with no rare letter to spare has no cube" {
  screen = screen_after("")
  expect not screen.contains("*") and has_line(screen, "6 answers left")
}

test "a hint hides the cube for the rest of its turn" {
  var app = with_cube_on_j()
  for keys in ["\t", "\x15JASMINE"] {
    screen = press(edit app, keys)
    expect not screen.contains("*") and not screen.contains("ice")
  }

  next = press(edit app, "\r")
  expect has_line(next, "JASMINE made it across.") and next.contains("Ice 0")
  expect next.contains("Score 0") and next.contains("Name a job") and cubes_on(next) == "V"
}

test "the cube stays at the give-up question, and isn't on the final screen" {
  var app = with_cube_on_j()
  expect cubes_on(press(edit app, "\x1b")) == "J"
  expect not press(edit app, "\r").contains("*")
}

test "a word wins the cube only if it steps on it, and says so before and after" {
  var missed = with_cube_on_j(), won = with_cube_on_j()
  expect press(edit missed, "").contains("Ice 0   Score 0")
  expect has_line(press(edit missed, "OAK"), "Safe. Press Enter to run.")
  expect press(edit missed, "\r").contains("Ice 0   Score 1")
  expect has_line(press(edit won, "JASMINE"), "Safe. Press Enter to run. +1 ice")
  screen = press(edit won, "\r")
  expect has_line(screen, "JASMINE made it across. +1 ice") and screen.contains("Ice 1   Score 1")
}

test "a refused word wins nothing, though it steps on the cube" {
  var app = with_cube_on_j()
  for keys in ["JASMINEES", "\r"] {
    screen = press(edit app, keys)
    expect not screen.contains("+1 ice") and screen.contains("Ice 0") and cubes_on(screen) == "J"
  }
}

test "a word wins the cube even if it melts the key, and ends the game" {
  var app = app_with("zzzzz zoo fez")
  expect has_line(press(edit app, "zzzzz"), "Careful: this will melt Z. +1 ice")
  screen = press(edit app, "\r")
  expect has_line(screen, "ZZZZZ melted Z! +1 ice") and screen.contains("GAME OVER")
  expect screen.contains("Ice 1   Score 1") and screen.contains("lasted 1 word and scored 1.")
  expect press(edit app, " ").contains("Ice 0   Best 1   Score 0")
}

test "with three cubes in hand, none is on show and none is won" {
  var app = with_three_cubes()
  screen = press(edit app, "KAYAK")
  expect screen.contains("Name a vehicle") and screen.contains("Ice 3") and cubes_on(screen) == ""
  expect not screen.contains("for ice") and not screen.contains("+1 ice")
  expect press(edit app, "\r").contains("Ice 3   Score 4")
}

test "with no cube, * only says so" {
  var app = seeded(3)
  before = press(edit app, "OAK")
  expect last_line(before) == "Enter: play   Ctrl-U: clear   Tab: hint (no point)   Esc: give up"
  screen = press(edit app, "*")
  expect has_line(screen, "You have no ice.")
  expect needed_lines(screen).filter(line => not line.contains("You have no ice."))
    == needed_lines(before).filter(line => not line.contains("Safe."))
}

test "ice is refused for a cold key, and cools a warm one without taking a turn" {
  var app = with_one_cube()
  refused = press(edit app, "*P")
  expect has_line(refused, "P is already cold. No ice used.") and refused.contains("Ice 1")
  screen = press(edit app, "*Z")
  expect has_line(screen, "Ice cooled Z to 0°.") and screen.contains("Ice 0") and app.draft == ""
  expect shown_heat(screen, 'a') == 24 and shown_heat(screen, 's') == 28
  expect screen.contains("Name a job") and cubes_on(screen) == "V"
}

test "ice rescues a key that the word would melt" {
  var app = with_three_cubes()
  expect shown_heat(press(edit app, ""), 'a') == 48
  expect press(edit app, "CATAMARAN").contains("MELTS") and app.preview().is_melted('a')
  cooled = press(edit app, "*A")
  expect has_line(cooled, "CATAMARAN") and has_line(cooled, "Ice cooled A to 0°.")
  expect cooled.contains(" 0→81") and shown_heat(cooled, 'a') == 81
  expect cooled.contains("Ice 2") and cubes_on(cooled) == "K"
  screen = press(edit app, "\r")
  expect shown_heat(screen, 'a') == 81 and screen.contains("Ice 2   Score 4")
}

test "if cooling uncovers a cube that the word steps on, the message says that it will win it" {
  var app = with_three_cubes(), other = with_one_cube()
  expect has_line(press(edit app, "KAYAK*A"), "Ice cooled A to 0°. Your word now wins +1 ice")
  expect has_line(press(edit app, "\r"), "KAYAK made it across. +1 ice")

  // This word's forecast has said so already.
  expect has_line(press(edit other, "VET*A"), "Ice cooled A to 0°.")
}

test "ice is refused for lava, and takes 50° off a hot key" {
  var app = seeded(5)
  job = press(edit app, "Saint Vincent and the Grenadines\r")
  expect job.contains("Name a job") and has_line(job, "53 answers left. Step on K for ice.")
  _ = press(edit app, "COOK\r")
  refused = press(edit app, "*é")
  expect has_line(refused, "E is lava! No ice used.") and refused.contains("Ice 1")
  expect shown_heat(refused, 'd') == 67 and lava_in(app.game) == "en".bytes
  screen = press(edit app, "*D")
  expect has_line(screen, "Ice cooled D to 17°.") and shown_heat(screen, 'd') == 17
}

test "several cubes can be spent in a turn, and a hint stays taken and stays the same" {
  var app = with_three_cubes()
  _ = press(edit app, "\t")
  hint = app.draft
  screen = press(edit app, "*A*Q*T\x15\t")
  expect screen.contains("Ice 0") and cubes_on(screen) == "" and app.draft == hint
  expect press(edit app, "\r").contains("Ice 0   Score 3")
}

test "on the final screen, * does nothing" {
  var app = with_one_cube()
  ask_to_give_up(edit app)
  over = press(edit app, "\r")
  expect over.contains("Ice 1   Score 1") and press(edit app, "*") == over
  expect press(edit app, "A") == over
}

test "a pass is a turn with no word, which forgets its hint" {
  var app = with_one_cube()
  before = press(edit app, "")
  screen = press(edit app, "\t* ")
  expect has_line(screen, "You passed.") and screen.contains("Ice 0   Score 1") and app.draft == ""
  for (key, was, now) in [('j', 32, 27), ('s', 28, 23), ('e', 24, 21)] {
    expect shown_heat(before, Letter(key)) == was and shown_heat(screen, Letter(key)) == now
  }

  expect screen.contains("Name ") and not screen.contains("Name a tree")
  expect not screen.contains("Name a job")
  for answer in app.game.answers() {
    var game = copy app.game
    game.play(answer)
    expect game.score == 2
  }

  expect press(edit app, "{app.game.answers()[0]}\r").contains("Score 2")
  ask_to_give_up(edit app)
  expect press(edit app, "\r").contains("You lasted 2 words and scored 2.")
  expect press(edit app, " ").contains("Ice 0")
}

test "late in a game, a pass is refused if no other category can be answered" {
  var app = seeded(5)
  _ = press(edit app, "Saint Vincent and the Grenadines\rCOOK\r")
  while built_in.count(category => has_typable_word(app, category)) > 1 {
    _ = press(edit app, "\t\r")
  }

  _ = press(edit app, "x")
  before = copy app
  screen = press(edit app, "* ")
  expect has_line(screen, "There's no other category. No ice used.") and screen.contains("Ice 1")
  expect app.game.keyboard == before.game.keyboard and app.draft == "x"
}

fn has_typable_word(app: App, category: Category) -> Bool {
  not accepted_words(category, lava_in(app.game), app.game.used).is_empty()
}

// What a player could keep track of about ice, from README.md and none of the code's helpers.
data IceTally { held: Int = 0, cube: Letter?, is_hinted: Bool = false, score: Int = 0 }

fn plain_cube(app: App) -> Letter? {
  var best: (Int, Int, Letter)? = none
  for key in alphabet {
    uses = app.game.answers().count(word => word.has(key))
    if not "jkqvwxyz".has(key) or uses < 3 { continue }
    heat = app.game.keyboard.heat(key)
    if best is some((least, fewest, _)) and (heat > least or (heat == least and uses >= fewest)) {
      continue
    }

    best = (heat, uses, key)
  }

  (try best).2
}

fn IceTally.on_show(self) -> Letter? {
  if @is_hinted or @held == 3 { none } else { @cube }
}

fn IceTally.next_turn(edit self, app: App) { (@cube, @is_hinted) = (plain_cube(app), false) }

fn IceTally.check(self, app: App, screen: Str) {
  cube = if app.phase is :over { none } else { @on_show() }
  expect screen.contains("Ice {@held}   Score {@score}")
  expect cubes_on(screen) == (cube.map(key => "{capital(key)}") else "")
  expect screen.contains(" for ice.") == (cube is not none)
  expect screen.contains("Step on {cubes_on(screen)} for ice.") == (cube is not none)
  expect screen.contains("*: use ice") == (@held > 0 and app.phase is :playing)
}

fn heats_of(app: App) -> List<Int> { alphabet.map(key => Int(app.game.keyboard.heat(key))) }

// Plays an answer, most often one that steps on the cube, even if that's hidden.
fn IceTally.play(edit self, edit app: App, edit rng: random.Rng) -> Text {
  answers = app.game.answers()
  on_cube = answers.filter(word => @cube is some(key) and word.has(key))
  expect on_cube.is_empty() == (@cube is none)
  word = rng.choice(if on_cube.is_empty() or rng.below(4) == 0 { answers } else { on_cube })
    else panic("it can't be answered")
  wins = @on_show() is some(key) and word.has(key)
  expect press(edit app, "\x15{word}").contains(" +1 ice\n") == wins
  screen = press(edit app, "\r")
  expect screen.contains(" +1 ice\n") == wins
  if wins { @held += 1 }
  if not @is_hinted { @score += 1 }
  @next_turn(app)
  screen
}

fn IceTally.cool(edit self, edit app: App, key: Letter) -> Text {
  var heats = heats_of(app)
  heat = heats[key - 'a']
  screen = press(edit app, "*{Char(key)}")
  if heat == 100 or heat == 0 {
    why = if heat == 100 { "is lava!" } else { "is already cold." }
    expect has_line(screen, "{capital(key)} {why} No ice used.")
  } else {
    heats[key - 'a'] = max(heat - 50, 0)
    @held -= 1
    expect screen.contains("Ice cooled {capital(key)} to {max(heat - 50, 0)}°.")
  }

  expect heats_of(app) == heats
  screen
}

fn IceTally.pass(edit self, edit app: App) -> Text {
  before = copy app
  screen = press(edit app, "* ")
  if built_in.count(category => has_typable_word(before, category)) == 1 {
    expect has_line(screen, "There's no other category. No ice used.")
    expect heats_of(app) == heats_of(before)
  } else {
    expect has_line(screen, "You passed.") and app.game.category() != before.game.category()
    expect app.game.keyboard == before.game.keyboard.after("")
    @held -= 1
    @next_turn(app)
  }

  expect app.game.used == before.game.used and lava_in(app.game) == lava_in(before.game)
  screen
}

test "all through a game, the screen agrees with a tally of ice" {
  set_time_limit(120s)
  chosen = each(Layout.all)
  var app = seeded(Int(chosen), chosen), rng = random.new(Int(chosen))
  var tally = IceTally { cube: plain_cube(app) }
  while app.phase is :playing {
    screen = match rng.below(8) {
      0 => {
        tally.is_hinted = true
        press(edit app, "\t")
      }
      1 | 2 if tally.held > 0 => tally.cool(edit app, alphabet[rng.below(26)])
      3 if tally.held > 0 => tally.pass(edit app)
      else => tally.play(edit app, edit rng)
    }

    tally.check(app, screen)
  }

  expect app.phase is :over and app.game.category() is none
}

test "an everyday answer is counted, and it or its plural scores" {
  (seed, call, count, words) = each(
    (0, "a job", "264 answers left. Step on Z", "police officer,flight attendant,truck drivers"),
    (1, "a tree", "191 answers left. Step on X", "CHIVES,TARRAGON,MARJORAM,palm tree"),
    (23, "a dish or a snack", "265 answers left", "APPLE"),
    (9, "an animal", "401 answers left. Step on J", "killer whale"),
    (105, "something in a home", "201 answers left", "living room"),
  )

  for word in words.split(',') {
    var app = seeded(seed)
    first = press(edit app, "")
    expect press(edit app, "{word}\r").contains("Score 1")
    expect first.contains("Name {call}") and first.contains(" {count}")
  }
}

test "POLICE OFFICER and APPLE heat their keys" {
  var job = seeded(0), snack = seeded(23)
  screen = press(edit job, "police officer\r")
  expect shown_heat(screen, 'o') == 56 and shown_heat(screen, 'f') == 52
  expect shown_heat(press(edit snack, "APPLE\r"), 'p') == 44
}
