// Finds the words that can still be played.
import ./categories { Category }
import ./keyboard { Keyboard, melting_point }
import ./layout { Letter }

// A word is ruled out by a melted key, or by being used up.
pub data WordFinder { keyboard: read Keyboard, used_up: [Text] }

pub spec fn is_playable(word: Str, keyboard: Keyboard, used_up: [Text]) -> Bool {
  not used_up.has(word) and every byte in word.bytes {
    Letter.of(byte) is some(key) and keyboard.heat(key) < melting_point
  }
}

pub spec fn is_accepted(
  word: Str,
  category: Category,
  keyboard: Keyboard,
  used_up: [Text],
) -> Bool {
  is_playable(word, keyboard, used_up)
    and any listed in category.words { category.spells(word, listed) and not used_up.has(listed) }
}

pub spec fn has_answer(category: Category, keyboard: Keyboard, used_up: [Text]) -> Bool {
  any word: Text { is_accepted(word, category, keyboard, used_up) }
}

// Returns a category's answers that can be played as they're listed.
pub fn WordFinder.listed_answers(self, category: Category) -> List<Text> {
  category.words.filter(word => @can_play(word))
}

// Returns a plural that would be accepted for this listed answer, if there is one.
pub fn WordFinder.plural_of(self, listed: Str, category: Category) -> Text? {
  // Lava rules out most of them, so searching the used-up words comes last.
  plural = try category.plurals_of(listed).first_where(word => @can_play(word))
  if @used_up.has(listed) { none } else { plural }
}

// Returns the positions of the categories that still have an answer.
pub fn WordFinder.answerable(self, categories: [Category]) -> List<Size> {
  claim every at in result {
    at < categories.size and has_answer(categories[at], @keyboard, @used_up)
  }

  claim every at, category in categories {
    if has_answer(category, @keyboard, @used_up) { result.has(at) }
  }

  var positions = List<Size>()
  for at, category in categories {
    if @can_answer(category) { positions.push(at) }
  }

  positions
}

fn WordFinder.can_answer(self, category: Category) -> Bool {
  claim result == has_answer(category, @keyboard, @used_up)

  category.words.any(word => @can_play(word))
    or category.words.any(listed => @plural_of(listed, category) is not none)
}

fn WordFinder.can_play(self, word: Str) -> Bool {
  claim result == is_playable(word, @keyboard, @used_up)

  @keyboard.can_type(word) and not @used_up.has(word)
}
