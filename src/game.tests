import ./categories { built_in }
import ./plain_words { accepted_words, is_free, plain_plurals }
import ./sample_games { game_of, lava_in, seeded }

test "a word that needs a melted key is refused, and adds no heat" {
  var game = game_of(["banana papaya pear fig"])
  game.play("banana")
  game.play("papaya")
  before = game.keyboard
  expect game.play("pear") fails :melted('a')
  expect game.keyboard == before and game.preview("pear") == before
  game.play("fig")
}

test "a word has to be whole and in the list" {
  var game = game_of(["cat dog"])
  expect game.play(each("", "ca", "cates", "catss", "CAT", "cow")) fails :not_listed
  expect game.keyboard == Keyboard.new(:qwerty) and game.played.is_empty()
}

test "a word that's in two categories can be used in only one" {
  var game = game_of(["orange fig", "orange red"], each(0..4))
  game.play("orange")
  expect game.play("orange") fails :already_used
}

test "an answer and its plural count once between them, in any category" {
  var game = game_of(["orange potato fig", "orange potato red"], each(0..2))
  forms = each(["orange", "oranges"], ["potato", "potatos", "potatoes"])
  game.play(forms[each(0, forms.size - 1)])
  for again in forms { expect game.play(again) fails :already_used }
  expect game.score == 1 and game.answers().size == 2
}

test "a plural that's listed is an answer of its own" {
  var game = game_of(["drum drums harp"])
  (first, second) = each(("drum", "drums"), ("drums", "drum"))
  game.play(first)
  expect game.play(first) fails :already_used
  game.play(second)
  expect game.score == 2 and game.answers() == ["harp"]
}

test "FEET and TEETH are answers of their own, and CALVES isn't" {
  body = built_in.filter(category => category.call == "a part of the body")
  var game = Game.new(Frozen.of(body), :qwerty, 0)
  for word in each("foot feet calves", "teeth tooth calf").words() { game.play(word) }
  expect game.play(each("calf", "calfs", "calves")) fails :already_used
  expect game.score == 3
}

test "a plural of two answers uses up the first that's unused, and counts once" {
  var fresh = game_of(["ax axe saw"]), after_ax = copy fresh
  fresh.play("axes")
  expect fresh.answers() == ["axe", "saw"]
  expect fresh.play("axes") fails :already_used
  after_ax.play("ax")
  after_ax.play("axes")
  expect after_ax.answers() == ["saw"]
}

test "a plural that another category lists counts in only one, and there uses up just itself" {
  var game = game_of(["heart lung", "hearts polo"], each(0..4))
  was_plural = game.answers().has("heart")
  game.play("hearts")
  expect game.play("hearts") fails :already_used
  expect game.answers() == if was_plural { ["polo"] } else { ["heart", "lung"] }
}

test "a word may melt a key that it needs, and the game ends when no answer is left" {
  var game = game_of(["banana papaya pear"])
  game.play("banana")
  game.play("papaya")
  expect game.category() is none
  expect game.play("pear") fails :game_over
}

test "a plural doesn't keep the game going if it needs lava, is used or isn't taken" {
  (list, played) = each(
    ("yyyyy sssss fly", "sssss yyyyy"),
    ("yyyyy fly", "fly yyyyy"),
    ("yyyyy fly flies", "flies yyyyy"),
  )

  var game = game_of([list])
  for word in played.words() { game.play(word) }
  expect game.category() is none

  country = Category { call: "a country", words: ["yyyyy", "italy"], plural_rule: :no_plurals }
  game = Game.new(Frozen.of([country]), :qwerty, 0)
  game.play("yyyyy")
  expect game.category() is none
}

test "a category that has only a plural left can be passed to" {
  var game = game_of(["yyyyy ya yb cat", "yyyyy ya yb fly"], each(0..4))
  game.play("yyyyy")
  was_plural = game.answers() == ["flies"]
  game.pass()
  expect game.answers() == if was_plural { ["cat"] } else { ["flies"] }
}

test "a game with nothing to ask for is over from the start" {
  expect game_of([]).category() is none and game_of([""]).category() is none
}

test "each category has a turn in a round, and none comes twice running" (seed: Int) {
  var game = game_of(["q w e", "i o p", "z x c"], seed), calls = List<Text>()
  while game.category() is some(category) {
    expect calls.last() != some(category.call)
    calls.push(category.call)
    word = category.words.first_where(word => not game.played.has(word)) else panic("no answer")
    game.play(copy word)
  }

  expect calls.size == 9
  for round in calls.chunks(3) { expect Set.of(round).size == 3 }
}

// This looks for answers without any of the game's helpers.
fn plain_answers(game: Game, category: Category) -> List<Text> {
  lava = lava_in(game)
  category.words.filter(word => is_free(word, lava, game.played))
}

test "a careless player gets a short game, which ends only when nothing can be typed" {
  seed = each(0..20)
  var game = seeded(seed).game, rng = random.new(seed)
  while game.category() is some(category) {
    expect game.answers() == plain_answers(game, category)
    word = rng.choice(plain_answers(game, category)) else panic("it can't be answered")
    preview = game.preview(word)
    game.play(word)
    expect game.keyboard == preview
  }

  expect built_in.all(category => accepted_words(category, lava_in(game), game.played).is_empty())
  expect 8 <= game.played.size <= 50
}

test "a player who lets hot keys cool lasts much longer" {
  var game = seeded(each(0..3)).game
  for _ in 0..60 {
    category = game.category() else panic("it's over already")
    answers = plain_answers(game, category)
    coolest = answers.min_by(word => word.bytes.sum(byte => game.keyboard.heat(Letter(byte)) + 20))
    game.play(coolest else panic("it can't be answered"))
  }

  expect game.category() is not none
}

test "a hint costs the point for its turn, whatever is then played" {
  var game = game_of(["cat dog emu"])
  expect game.take_hint() == game.take_hint()
  game.play(each("cat", "dog"))
  expect game.score == 0
  game.play("emu")
  expect game.score == 1
  game.play(game.take_hint() else panic("one is left"))
  expect game.score == 1 and game.take_hint() is none
}

// Returns the categories that a game calls first, when it's played by hints.
fn first_calls(take game: Game) -> List<Text> {
  var calls = List<Text>()
  while calls.size < 6 and game.category() is some(category) {
    calls.push(category.call)
    game.play(game.take_hint() else panic("it can't be answered"))
  }

  calls
}

test "each seed, and each rematch, calls the categories in another order" {
  var orders = Set<List<Text>>()
  for seed in 0..5 {
    game = seeded(seed).game
    for played in [copy game, game.rematch(), game.rematch().rematch()] {
      orders.add(first_calls(played))
    }
  }

  expect orders.size == 15
}

// Plays a whole game, by a hint and then the last answer in turn. Returns the words, the score and
// the heat after five turns.
fn record_of(take game: Game) -> Text {
  var heats = List<Int>()
  while game.answers().last() is some(last) {
    word = if game.played.size % 2 == 0 { game.take_hint() else panic("it has none") } else { last }
    game.play(word)
    if game.played.size == 5 {
      heats = layout.alphabet.map(key => Int(game.keyboard.heat(key)))
    }
  }

  "{game.played.join(" ")}\n{game.score}\n{heats}"
}

// A seed's hints depend on the lists, so a change to src/words/ can call for a new recording.
test "a seeded game and its rematch go as they were recorded" {
  game = seeded(4).game
  expect record_of(game) == """
    teal wrench washer zeppelin sari zoologist roti zucchini fly vanuatu ulna wushu maracas tv lynx
    7
    [66, 13, 13, 38, 100, 16, 10, 30, 38, 20, 13, 34, 6, 35, 20, 40, 19, 66, 71, 23, 14, 3, 63, 17, 10, 35]
    """

  expect record_of(game.rematch()) == """
    england yellow sushi wrench policeofficer zucchini sock yoga harp wall puppy yawl ash tummy tux van rug stuntman arm yak synth
    10
    [25, 19, 68, 61, 100, 65, 28, 46, 70, 32, 36, 72, 10, 44, 82, 44, 10, 67, 54, 22, 38, 22, 58, 22, 26, 10]
    """
}

test "a category that's passed has had its turn, and doesn't come twice running" (seed: Int) {
  var game = game_of(["qa qb qc", "ja jb jc", "xa xb xc"], seed), calls = List<Text>()
  for turn in 0..9 {
    category = game.category() else panic("it's over already")
    expect calls.last() != some(category.call)
    calls.push(category.call)
    if game.ice > 0 and turn != 1 {
      game.pass()
    } else {
      game.play(game.answers().first() else panic("it can't be answered"))
    }
  }

  expect game.played.size <= 7
  for round in calls.chunks(3) { expect Set.of(round).size == 3 }
}

// Endings that English changes in some words, whether or not the game takes the result.
const irregular_endings = [
  ("f", "ves"),
  ("fe", "ves"),
  ("man", "men"),
  ("ouse", "ice"),
  ("oose", "eese"),
  ("ox", "oxen"),
  ("us", "i"),
  ("a", "ae"),
  ("oot", "eet"),
  ("ooth", "eeth"),
]

// Returns an answer, and the ways in which a player might try to make it plural or singular.
fn guesses(listed: Str) -> List<Text> {
  stem = listed[..listed.size - 1]
  irregular = irregular_endings.filter_map(((one, many)) => "{try listed.strip_suffix(one)}{many}")
  irregular + [listed, "{listed}s", "{listed}es", "{listed}ss", "{stem}ies", "{stem}ves", stem]
}

// Plays answers and plurals at random to the end, and checks each turn against a list on paper.
fn check_plurals(lists: [Category], seed: Int, answers_to_try: Size) {
  var game = Game.new(Frozen.of(copy lists), :qwerty, seed), rng = random.new(seed)
  var used_up = List<Text>()
  while game.category() is some(called) {
    category = copy called
    lava = lava_in(game)
    accepted = accepted_words(category, lava, used_up)
    listed = category.words.filter(word => is_free(word, lava, used_up))
    expect Set.of(game.answers())
      == Set.of(if listed.is_empty() { accepted.keys() } else { listed })
    expect game.turn.cube == place_cube(listed, game.keyboard)

    var tried = copy category.words
    rng.shuffle(edit tried)
    for guess in tried.first_items(answers_to_try).flat_map(word => guesses(word)) + used_up {
      expect (game.refusal(guess) is none) == accepted.has(guess)
    }

    word = rng.choice(accepted.keys()) else panic("it can't be answered")
    (before, preview) = (game.keyboard, game.preview(word))
    game.play(word)
    expect game.keyboard == before.after(word) and game.keyboard == preview
    used_up.append([word, accepted[word]])
    expect game.played.last() == some(word) and game.score == used_up.size / 2
  }

  expect lists.all(category => accepted_words(category, lava_in(game), used_up).is_empty())
}

test "all through a game with plurals, what's accepted and counted agrees with a list on paper" {
  check_plurals(built_in, each(0..3), answers_to_try: 3)
}

test "a game agrees with a list on paper where answers and plurals overlap, and Y melts" (
  seed: Int,
) {
  lists: List<Category> = [
    Category { call: "a tool", words: ["ax", "axe", "jimmy", "jimmie", "yyyyy", "hook", "hooks"] },
    Category { call: "an animal", words: ["fly", "axes", "yyyyy", "dodo", "hook", "jay", "bunny"] },
    Category {
      call: "a country",
      words: ["flies", "chad", "yyyyy", "italy"],
      plural_rule: :no_plurals,
    },
  ]

  check_plurals(lists, seed, answers_to_try: 7)
}

test "a game agrees with a list on paper as the singulars of irregular plurals melt" (seed: Int) {
  lists: List<Category> = [
    Category {
      call: "a tool",
      words: ["fffff", "knife", "penknife", "fife", "mice", "foot", "feet"],
    },
    Category {
      call: "an animal",
      words: ["uuuuu", "mouse", "grouse", "calf", "ox", "fox", "yeoman"],
    },
    Category { call: "a job", words: ["aaaaa", "yeoman", "midwife", "chef"], plural_rule: :jobs },
  ]

  check_plurals(lists, seed, answers_to_try: 7)
}

test "every built-in answer has the plurals that README.md gives it" {
  for category in built_in {
    for word in category.words {
      expect category.plurals_of(word) == plain_plurals(category, word)
    }
  }
}
