// Regular plurals, which go by spelling alone.

// Returns a word's plurals. Only one that ends in O has two.
pub fn plurals(word: Str) -> List<Text> {
  claim every other: Text { result.has(other) == is_plural(other, word) }

  if word.strip_suffix("y") is some(stem) and not ends_in_vowel(stem) { return [stem + "ies"] }
  if ends_in_hiss(word) { return [word + "es"] }
  if word.ends_with("o") { [word + "s", word + "es"] } else { [word + "s"] }
}

fn ends_in_vowel(word: Str) -> Bool { word.bytes.last() is some('a' | 'e' | 'i' | 'o' | 'u') }

fn ends_in_hiss(word: Str) -> Bool {
  word.bytes.last() is some('s' | 'x' | 'z') or word.ends_with("ch") or word.ends_with("sh")
}

// This is README.md's rule. It shares nothing with the code, so that one slip can't change both.
pub spec fn is_plural(word: Str, singular: Str) -> Bool {
  (typed, one) = (word.bytes, singular.bytes)
  match (one.get(one.size - 2), one.last()) {
    (some('a' | 'e' | 'i' | 'o' | 'u'), some('y')) => typed == one + ['s']
    (_, some('y')) => typed == one[..one.size - 1] + ['i', 'e', 's']
    (_, some('s' | 'x' | 'z')) | (some('c' | 's'), some('h')) => typed == one + ['e', 's']
    (_, some('o')) => typed == one + ['s'] or typed == one + ['e', 's']
    else => typed == one + ['s']
  }
}
