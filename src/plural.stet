// How plurals are spelled: the regular ones, and the few irregular ones that the game takes.

// Which plurals a category takes.
pub type PluralRule =
  | no_plurals
  | ordinary
  // The ordinary ones, and MEN for a final MAN. So there are FIREMEN, but no HUMEN.
  | jobs

// Returns a word's plurals. One that has an irregular plural keeps its regular one too.
pub fn plurals(word: Str, rule: PluralRule) -> List<Text> {
  claim every other: Text { result.has(other) == is_plural(other, word, rule) }

  if rule is :no_plurals { return [] }
  var all = regular_plurals(word)
  if irregular_plural(word) is some(irregular) { all.push(irregular) }
  if word.strip_suffix("knife") is some(stem) { all.push(stem + "knives") }
  if rule is :jobs and word.strip_suffix("man") is some(stem) { all.push(stem + "men") }
  all
}

// These go by the whole word, so MONGOOSE and FOX have none.
table irregular_plural(word: Str) -> Str? {
  "bookshelf" => "bookshelves"
  "cactus"    => "cacti"
  "calf"      => "calves"
  "dormouse"  => "dormice"
  "goose"     => "geese"
  "louse"     => "lice"
  "meatloaf"  => "meatloaves"
  "midwife"   => "midwives"
  "mouse"     => "mice"
  "muskox"    => "muskoxen"
  "ox"        => "oxen"
  "scarf"     => "scarves"
  "shelf"     => "shelves"
  "vertebra"  => "vertebrae"
  "wolf"      => "wolves"
  else        => none
}

// Only a word that ends in O has two.
fn regular_plurals(word: Str) -> List<Text> {
  if word.strip_suffix("y") is some(stem) and not ends_in_vowel(stem) { return [stem + "ies"] }
  if ends_in_hiss(word) { return [word + "es"] }
  if word.ends_with("o") { [word + "s", word + "es"] } else { [word + "s"] }
}

fn ends_in_vowel(word: Str) -> Bool { word.bytes.last() is some('a' | 'e' | 'i' | 'o' | 'u') }

fn ends_in_hiss(word: Str) -> Bool {
  word.bytes.last() is some('s' | 'x' | 'z') or word.ends_with("ch") or word.ends_with("sh")
}

// This is README.md's rule. It shares nothing with the code, so that one slip can't change both.
pub spec fn is_plural(word: Str, singular: Str, rule: PluralRule) -> Bool {
  match rule {
    :no_plurals => false
    :ordinary => is_ordinary_plural(word, singular)
    :jobs => is_ordinary_plural(word, singular) or has_new_ending(word, singular, "man", "men")
  }
}

spec fn is_ordinary_plural(word: Str, singular: Str) -> Bool {
  is_regular_plural(word, singular)
    or is_named_plural(word, singular)
    or has_new_ending(word, singular, "knife", "knives")
}

spec fn is_regular_plural(word: Str, singular: Str) -> Bool {
  (typed, one) = (word.bytes, singular.bytes)
  match (one.get(one.size - 2), one.last()) {
    (some('a' | 'e' | 'i' | 'o' | 'u'), some('y')) => typed == one + ['s']
    (_, some('y')) => typed == one[..one.size - 1] + ['i', 'e', 's']
    (_, some('s' | 'x' | 'z')) | (some('c' | 's'), some('h')) => typed == one + ['e', 's']
    (_, some('o')) => typed == one + ['s'] or typed == one + ['e', 's']
    else => typed == one + ['s']
  }
}

spec fn is_named_plural(word: Str, singular: Str) -> Bool {
  (singular, word) is ("calf", "calves")
    | ("wolf", "wolves")
    | ("scarf", "scarves")
    | ("shelf", "shelves")
    | ("bookshelf", "bookshelves")
    | ("meatloaf", "meatloaves")
    | ("midwife", "midwives")
    | ("mouse", "mice")
    | ("dormouse", "dormice")
    | ("louse", "lice")
    | ("goose", "geese")
    | ("ox", "oxen")
    | ("muskox", "muskoxen")
    | ("cactus", "cacti")
    | ("vertebra", "vertebrae")
}

spec fn has_new_ending(typed: [u8], one: [u8], ending: [u8], new_ending: [u8]) -> Bool {
  stem = one.size - ending.size
  stem >= 0 and one[stem..] == ending and typed == one[..stem] + new_ending
}
