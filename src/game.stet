// The rules of one game: what's asked for, which words are accepted, and when it's over.
import random
import ./categories { Category }
import ./ice { Ice, max_ice, place_cube }
import ./keyboard { Keyboard }
import ./layout { Layout, Letter }
import ./plural { is_plural }
import ./word_finder { WordFinder, has_answer, is_accepted, is_playable }

// What lasts until a word is played or the category is passed.
type Turn {
  // The position of the category that's asked for, or none once the game is over.
  asked: Size?,
  // The key that the cube is on, even while it's hidden.
  cube: Letter?,
  has_taken_hint: Bool = false,
}

pub type Game {
  categories: Frozen<List<Category>>,
  pub readonly keyboard: Keyboard,
  // The words that were played, as they were typed.
  pub readonly played: List<Text>,
  // What can't be played again: those words, and the listed answer behind each plural.
  used_up: List<Text>,
  // Each word scores a point, unless the player took a hint on its turn.
  pub readonly score: Size = 0,
  // The cubes that the player holds.
  pub readonly ice: Ice = 0,
  turn: Turn,
  // Those that have been asked for in this round, which ends when all have had a turn.
  round: List<Size>,
  rng: random.Rng,
}
  // The category that's asked for can be answered.
  claim if @turn.asked is some(at) {
    at < @categories.size and has_answer(@categories[at], @keyboard, @used_up)
  }
  // The game goes on for as long as any category can be.
  claim if @turn.asked is none {
    every category in @categories { not has_answer(category, @keyboard, @used_up) }
  }
  // One of this turn's answers steps on the cube.
  claim if @turn.cube is some(key) {
    @turn.asked is some(at) and any word in @categories[at].words {
      is_playable(word, @keyboard, @used_up) and word.bytes.has(key)
    }
  }
  // The round ends with the category that's asked for.
  claim @turn.asked is none or @round.last() == @turn.asked
  // No word counts twice.
  claim every word in @played { @played.count(other => other == word) == 1 }
  claim every word in @played { @used_up.has(word) }
  claim @score <= @played.size
  // Nothing but a word that's played, or ice that's spent, changes the heat, the ice, the used
  // words, the score or the category.
  claim every method except [play, cool, pass] { @is_same_turn(old self) }

// Whether this is an unused answer of the category that's asked for, or its plural, and is free of
// melted keys.
pub spec fn Game.is_answer(self, word: Str) -> Bool {
  @turn.asked is some(at) and is_accepted(word, @categories[at], @keyboard, @used_up)
}

// Whether this is an answer, and is spelled as it's listed.
pub spec fn Game.is_listed_answer(self, word: Str) -> Bool {
  @is_answer(word) and @category() is some(category) and category.words.has(word)
}

pub spec fn Game.has_listed_answer(self) -> Bool {
  @category() is some(category) and any word in category.words { @is_answer(word) }
}

pub spec fn Game.asks_what_can_be_answered(self) -> Bool {
  @category() is some(category) and has_answer(category, @keyboard, @used_up)
}

// Whether every word of every category is used or needs a melted key, and its plurals too.
pub spec fn Game.is_exhausted(self) -> Bool {
  every category in @categories { not has_answer(category, @keyboard, @used_up) }
}

pub spec fn Game.is_fresh(self) -> Bool {
  @played.is_empty()
    and @used_up.is_empty()
    and @score == 0
    and @ice == 0
    and not @turn.has_taken_hint
    and every key: Letter { @keyboard.heat(key) == 0 }
}

// Whether they differ at most in whether a hint was taken.
pub spec fn Game.is_same_turn(self, other: Game) -> Bool {
  identical(self, Game {
    ..other,
    turn: Turn { ..other.turn, has_taken_hint: @turn.has_taken_hint },
  })
}

// Whether a cube would cool this key. The melting point is README.md's, so that a slip in the
// constant can't change this too.
pub spec fn Game.can_cool(self, key: Letter) -> Bool { 0 < @keyboard.heat(key) < 100 }

// Whether this is the earlier game with one cube spent on this key, and no other change.
pub spec fn Game.has_cooled(self, key: Letter, earlier: Game) -> Bool {
  not earlier.keyboard.is_melted(key)
    and @keyboard == earlier.keyboard.cooled(key)
    and @ice == earlier.ice - 1
    and identical(self, Game { ..earlier, keyboard: @keyboard, ice: @ice })
}

// Whether a category other than the one that's asked for can be answered.
pub spec fn Game.can_pass(self) -> Bool {
  any at, category in @categories {
    @turn.asked != at and has_answer(category, @keyboard, @used_up)
  }
}

// Whether this is the earlier game with one cube spent on a turn with no word, and another category
// called.
pub spec fn Game.has_passed(self, earlier: Game) -> Bool {
  @keyboard == earlier.keyboard.after("")
    and @ice == earlier.ice - 1
    and @played == earlier.played
    and @used_up == earlier.used_up
    and @score == earlier.score
    and not @turn.has_taken_hint
    and @turn.asked is not none
    and @turn.asked != earlier.turn.asked
    and identical(@categories, earlier.categories)
}

pub type Refusal = game_over | melted(Letter) | already_used | not_listed

pub type IceRefusal = melted(Letter) | cold(Letter) | no_other_category

pub fn Game.new(take categories: Frozen<List<Category>>, layout: Layout, seed: Int) -> Game {
  claim result.is_fresh() and result.keyboard.layout == layout
  claim identical(result.categories, categories)

  keyboard = Keyboard.new(layout)
  finder = WordFinder { keyboard, used_up: [] }
  var round = List<Size>(), rng = random.new(seed)
  turn = next_turn(categories, finder.answerable(categories), finder, edit round, edit rng)
  Game { categories, keyboard, played: [], used_up: [], turn, round, rng }
}

// Returns a fresh game with the same lists and layout.
pub fn Game.rematch(self) -> Game {
  claim result.is_fresh() and result.keyboard.layout == @keyboard.layout
  claim identical(result.categories, @categories)

  var rng = copy @rng
  Game.new(@categories, @keyboard.layout, rng.below(Int.max_value()))
}

// Returns the category that's asked for, or none if the game is over.
pub fn Game.category(self) -> read Category? { @categories[try @turn.asked] }

pub fn Game.has_taken_hint(self) -> Bool { @turn.has_taken_hint }

// Returns the key that has a cube on show, if any does.
pub fn Game.shown_cube(self) -> Letter? {
  // The limit of three is README.md's, so that a slip in max_ice can't change the claim too.
  claim result == if not @turn.has_taken_hint and @ice < 3 { @turn.cube } else { none }

  // An answer of this turn wins it.
  claim if result is some(key) {
    @category() is some(category)
      and any word in category.words { @is_answer(word) and word.bytes.has(key) }
  }

  if @turn.has_taken_hint or @ice == max_ice { none } else { @turn.cube }
}

// Returns whether playing this word would win a cube.
pub fn Game.wins_cube(self, word: Str) -> Bool {
  claim result == (@is_answer(word) and @shown_cube() is some(key) and word.bytes.has(key))

  @shown_cube() is some(key) and word.bytes.has(key) and @refusal(word) is none
}

// Returns why this word would be refused, or none if it would be accepted.
pub fn Game.refusal(self, word: Str) -> Refusal? {
  claim (result is none) == @is_answer(word)

  // The reason is true.
  claim match result {
    some(:game_over) => @is_exhausted()
    some(:melted(key)) => word.bytes.has(key) and @keyboard.is_melted(key)
    some(:already_used) => @used_up.has(word)
      or (@category() is some(category)
        and any listed in @used_up { category.spells(word, listed) })
    some(:not_listed) => word.bytes.any(byte => Letter.of(byte) is none)
      or (@category() is some(category)
        and every listed in category.words { not category.spells(word, listed) })
    none => true
  }

  category = @category() else return :game_over
  if @keyboard.first_melted(word) is some(key) { return :melted(key) }
  if @used_up.has(word) { return :already_used }
  listed_answers = category.listed_answers_for(word)
  if listed_answers.is_empty() or not @keyboard.can_type(word) { return :not_listed }
  if listed_answers.all(listed => @used_up.has(listed)) { return :already_used }
  none
}

// Returns the listed answer that playing this word would use up.
fn Game.listed_answer_for(self, word: Str) -> Text? {
  (try @category()).listed_answers_for(word).first_where(listed => not @used_up.has(listed))
}

// Returns the keyboard as it would be once this word was played.
pub fn Game.preview(self, word: Str) -> Keyboard {
  if @refusal(word) is none { @keyboard.after(word) } else { @keyboard }
}

// Takes a turn, or fails with a Refusal.
pub fn Game.play(edit self, word: Str) {
  claim succeeds == (old self).is_answer(word)
  claim if fails { identical(self, old self) }
  claim @keyboard == (old self).preview(word)
  claim if succeeds {
    @keyboard == (old @keyboard).after(word) and @played == old @played + [word]
  }

  claim if succeeds {
    @score == old @score + (if old @turn.has_taken_hint { 0 } else { 1 })
      and not @turn.has_taken_hint
  }

  // It uses up the word and one unused answer that it stands for, and nothing else.
  claim if succeeds {
    (old self).category() is some(category) and any listed in category.words {
      category.spells(word, listed) and not (old @used_up).has(listed) and every other: Text {
        @used_up.has(other) == ((old @used_up).has(other) or other == word or other == listed)
      }
    }
  }

  // Nothing gets through but a listed word, or its plural where the category takes them.
  claim if succeeds {
    (old self).category() is some(category) and any listed in category.words {
      word == listed or is_plural(word, listed, category.plural_rule)
    }
  }

  claim @ice == old @ice + (if (old self).wins_cube(word) { 1 } else { 0 })
  claim identical(@categories, old @categories)

  // A category comes twice running only if no other can be answered.
  claim if succeeds and @turn.asked == old @turn.asked {
    every at, category in @categories {
      @turn.asked == at or not has_answer(category, @keyboard, @used_up)
    }
  }

  // Words that need lava never get through, and nothing brings a melted key back.
  claim every key: Letter {
    if (old @keyboard).is_melted(key) {
      @keyboard.is_melted(key) and (fails or not word.bytes.has(key))
    }
  }

  if @refusal(word) is some(refusal) { fail refusal }
  listed = @listed_answer_for(word) else panic("an accepted word stands for an unused answer")
  if @wins_cube(word) { @ice += 1 }
  @keyboard = @keyboard.after(word)
  @played.push(word)
  @used_up.push(word)
  @used_up.push_unique(listed)
  if not @turn.has_taken_hint { @score += 1 }
  finder = WordFinder { keyboard: @keyboard, used_up: @used_up }
  @turn = next_turn(@categories, finder.answerable(@categories), finder, edit @round, edit @rng)
}

// Spends a cube on a key, or fails with an IceRefusal.
pub fn Game.cool(edit self, key: Letter) {
  proved require @ice > 0
  claim succeeds == (old self).can_cool(key)
  claim if succeeds { @has_cooled(key, old self) } else { identical(self, old self) }

  if @keyboard.is_melted(key) { fail IceRefusal.melted(key) }
  if @keyboard.heat(key) == 0 { fail IceRefusal.cold(key) }
  @keyboard = @keyboard.cooled(key)
  @ice -= 1
}

// Spends a cube to take a turn with no word, or fails with an IceRefusal.
pub fn Game.pass(edit self) {
  proved require @ice > 0
  claim succeeds == (old self).can_pass()
  claim if succeeds { @has_passed(old self) } else { identical(self, old self) }

  // A turn with no word melts nothing, so these can still be answered after it.
  choices = @finder().answerable(@categories)
  if choices.all(choice => @turn.asked == choice) { fail IceRefusal.no_other_category }
  @keyboard = @keyboard.after("")
  @ice -= 1
  finder = WordFinder { keyboard: @keyboard, used_up: @used_up }
  @turn = next_turn(@categories, choices, finder, edit @round, edit @rng)
}

// Returns the answers that are left, as they're listed. If none can be typed that way, it returns
// the plurals that can, as CHERRIES can once Y has melted.
pub fn Game.answers(self) -> List<Text> {
  claim result.is_empty() == (@turn.asked is none)
  claim every word in result { @is_answer(word) }
  claim if @has_listed_answer() {
    every word: Text { result.has(word) == @is_listed_answer(word) }
  }

  category = @category() else return []
  finder = @finder()
  words = finder.listed_answers(category)
  if not words.is_empty() { return words }
  category.words.filter_map(listed => finder.plural_of(listed, category))
}

// Returns one of the answers, or none if the game is over. It's any answer and not the coolest, and
// it's the same one all through a turn.
pub fn Game.hint(self) -> Text? {
  claim if result is some(word) { @refusal(word) is none } else { @turn.asked is none }
  claim if @has_listed_answer() { result is some(word) and @is_listed_answer(word) }

  var rng = copy @rng
  rng.choice(@answers())
}

// Returns the hint, at the cost of this turn's point.
pub fn Game.take_hint(edit self) -> Text? {
  claim if result is some(word) {
    @is_answer(word) and @turn.has_taken_hint
  } else {
    @is_exhausted()
  }

  // Asking again gives the same one.
  claim result == (old self).hint() and result == @hint()

  word = try @hint()
  @turn.has_taken_hint = true
  word
}

// Partway through a turn, the claims on Game don't hold, so this can't be called there.
fn Game.finder(self) -> WordFinder { WordFinder { keyboard: @keyboard, used_up: @used_up } }

// Calls one of the categories at these positions, and places its cube. Plurals have no say in that.
fn next_turn(
  categories: [Category],
  choices: [Size],
  finder: WordFinder,
  edit round: List<Size>,
  edit rng: random.Rng,
) -> Turn {
  asked = draw_next(choices, edit round, edit rng) else return Turn { asked: none, cube: none }
  Turn { asked, cube: place_cube(finder.listed_answers(categories[asked]), finder.keyboard) }
}

// Chooses one that hasn't had its turn in this round. If all have, it starts another round, and
// only repeats the last one if there's no other.
fn draw_next(choices: [Size], edit round: List<Size>, edit rng: random.Rng) -> Size? {
  claim if result is some(chosen) { choices.has(chosen) } else { choices.is_empty() }
  claim result is none or round.last() == result
  claim if result is some(chosen) and (old round).has(chosen) {
    every choice in choices { (old round).has(choice) }
  }

  claim if result == (old round).last() {
    every choice in choices { result == choice }
  }

  var fresh = choices.filter(choice => not round.has(choice))
  if fresh.is_empty() {
    fresh = choices.filter(choice => round.last() != some(choice))
    round.clear()
  }

  chosen = try (rng.choice(fresh) else choices.first())
  round.push(chosen)
  chosen
}
