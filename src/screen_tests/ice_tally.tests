// Plays whole games, and compares the screen with a plain tally of the ice.
import random
import ../app { App }
import ../layout { Layout, Letter, alphabet, capital }
import ../sample_games { categories_left, lava_in, seeded }
import ./player { cubes_on, has_line, press }

// What a player could keep track of about ice, from README.md and none of the code's helpers.
data IceTally { held: Int = 0, cube: Letter?, is_hinted: Bool = false, score: Int = 0 }

fn plain_cube(app: App) -> Letter? {
  var best: (Int, Int, Letter)? = none
  for key in alphabet {
    uses = app.game.answers().count(word => word.has(key))
    if not "jkqvwxyz".has(key) or uses < 3 { continue }
    heat = app.game.keyboard.heat(key)
    if best is some((least, fewest, _)) and (heat > least or (heat == least and uses >= fewest)) {
      continue
    }

    best = (heat, uses, key)
  }

  (try best).2
}

fn IceTally.on_show(self) -> Letter? {
  if @is_hinted or @held == 3 { none } else { @cube }
}

fn IceTally.next_turn(edit self, app: App) { (@cube, @is_hinted) = (plain_cube(app), false) }

fn IceTally.check(self, app: App, screen: Str) {
  cube = if app.phase is :over { none } else { @on_show() }
  expect screen.contains("Ice {@held}   Score {@score}")
  expect cubes_on(screen) == (cube.map(key => "{capital(key)}") else "")
  expect screen.contains(" for ice.") == (cube is not none)
  expect screen.contains("Step on {cubes_on(screen)} for ice.") == (cube is not none)
  expect screen.contains("*: use ice") == (@held > 0 and app.phase is :playing)
}

fn heats_of(app: App) -> List<Int> { alphabet.map(key => Int(app.game.keyboard.heat(key))) }

// Plays an answer, most often one that steps on the cube, even if that's hidden.
fn IceTally.play(edit self, edit app: App, edit rng: random.Rng) -> Text {
  answers = app.game.answers()
  on_cube = answers.filter(word => @cube is some(key) and word.has(key))
  expect on_cube.is_empty() == (@cube is none)
  word = rng.choice(if on_cube.is_empty() or rng.below(4) == 0 { answers } else { on_cube })
    else panic("it can't be answered")
  wins = @on_show() is some(key) and word.has(key)
  expect press(edit app, "\x15{word}").contains(" +1 ice\n") == wins
  screen = press(edit app, "\r")
  expect screen.contains(" +1 ice\n") == wins
  if wins { @held += 1 }
  if not @is_hinted { @score += 1 }
  @next_turn(app)
  screen
}

fn IceTally.cool(edit self, edit app: App, key: Letter) -> Text {
  var heats = heats_of(app)
  heat = heats[key - 'a']
  screen = press(edit app, "*{Char(key)}")
  if heat == 100 or heat == 0 {
    why = if heat == 100 { "is lava!" } else { "is already cold." }
    expect has_line(screen, "{capital(key)} {why} No ice used.")
  } else {
    heats[key - 'a'] = max(heat - 50, 0)
    @held -= 1
    expect screen.contains("Ice cooled {capital(key)} to {max(heat - 50, 0)}°.")
  }

  expect heats_of(app) == heats
  screen
}

fn IceTally.pass(edit self, edit app: App) -> Text {
  before = copy app
  screen = press(edit app, "* ")
  if categories_left(before.game) == 1 {
    expect has_line(screen, "There's no other category. No ice used.")
    expect heats_of(app) == heats_of(before)
  } else {
    expect has_line(screen, "You passed.") and app.game.category() != before.game.category()
    expect app.game.keyboard == before.game.keyboard.after("")
    @held -= 1
    @next_turn(app)
  }

  expect app.game.played == before.game.played and lava_in(app.game) == lava_in(before.game)
  screen
}

test "all through a game, the screen agrees with a tally of ice" {
  set_time_limit(120s)
  chosen = each(Layout.all)
  var app = seeded(Int(chosen), chosen), rng = random.new(Int(chosen))
  var tally = IceTally { cube: plain_cube(app) }
  while app.phase is :playing {
    screen = match rng.below(8) {
      0 => {
        tally.is_hinted = true
        press(edit app, "\t")
      }
      1 | 2 if tally.held > 0 => tally.cool(edit app, alphabet[rng.below(26)])
      3 if tally.held > 0 => tally.pass(edit app)
      else => tally.play(edit app, edit rng)
    }

    tally.check(app, screen)
  }

  expect app.phase is :over and app.game.category() is none
}
