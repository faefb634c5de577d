// Which words can be played, from README.md and none of the code's helpers.
import ./categories { Category }
import ./layout { Letter }

pub fn plain_plurals(category: Category, word: Str) -> List<Text> {
  if category.call == "a country" { return [] }
  if ["ay", "ey", "iy", "oy", "uy"].any(end => word.ends_with(end)) { return ["{word}s"] }
  if word.ends_with("y") { return ["{word[..word.size - 1]}ies"] }
  if ["s", "x", "z", "ch", "sh"].any(end => word.ends_with(end)) { return ["{word}es"] }
  if word.ends_with("o") { ["{word}s", "{word}es"] } else { ["{word}s"] }
}

pub fn is_free(word: Str, lava: [Letter], spent: [Text]) -> Bool {
  not spent.has(word) and not lava.any(key => word.bytes.has(key))
}

// Returns each word that would be accepted, with the listed answer that it would spend.
pub fn accepted_words(category: Category, lava: [Letter], spent: [Text]) -> Map<Text, Text> {
  var accepted = Map<Text, Text>()
  unused = category.words.filter(listed => not spent.has(listed))
  for listed in unused {
    if is_free(listed, lava, spent) { accepted[listed] = listed }
  }

  for listed in unused {
    for word in plain_plurals(category, listed) {
      if is_free(word, lava, spent) and not accepted.has(word) { accepted[word] = listed }
    }
  }

  accepted
}
