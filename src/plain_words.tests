// Which words can be played, from README.md and none of the code's helpers.
import ./categories { Category }
import ./layout { Letter }

const named_plurals = """
  calf:calves wolf:wolves scarf:scarves shelf:shelves bookshelf:bookshelves meatloaf:meatloaves
  midwife:midwives mouse:mice dormouse:dormice louse:lice goose:geese ox:oxen muskox:muskoxen
  cactus:cacti vertebra:vertebrae
  """

pub fn plain_plurals(category: Category, word: Str) -> List<Text> {
  if category.call == "a country" { return [] }
  var all = regular_plurals(word)
  for pair in named_plurals.words() {
    (one, many) = pair.cut(':')
    if word == one { all.push(many else panic("it has no colon")) }
  }

  if word.ends_with("knife") { all.push("{word[..word.size - 2]}ves") }
  if category.call == "a job" and word.ends_with("man") { all.push("{word[..word.size - 2]}en") }
  all
}

fn regular_plurals(word: Str) -> List<Text> {
  if ["ay", "ey", "iy", "oy", "uy"].any(end => word.ends_with(end)) { return ["{word}s"] }
  if word.ends_with("y") { return ["{word[..word.size - 1]}ies"] }
  if ["s", "x", "z", "ch", "sh"].any(end => word.ends_with(end)) { return ["{word}es"] }
  if word.ends_with("o") { ["{word}s", "{word}es"] } else { ["{word}s"] }
}

pub fn is_free(word: Str, lava: [Letter], used_up: [Text]) -> Bool {
  not used_up.has(word) and not lava.any(key => word.bytes.has(key))
}

// Returns each word that would be accepted, with the listed answer that it would use up.
pub fn accepted_words(category: Category, lava: [Letter], used_up: [Text]) -> Map<Text, Text> {
  var accepted = Map<Text, Text>()
  unused = category.words.filter(listed => not used_up.has(listed))
  for listed in unused {
    if is_free(listed, lava, used_up) { accepted[listed] = listed }
  }

  for listed in unused {
    for word in plain_plurals(category, listed) {
      if is_free(word, lava, used_up) and not accepted.has(word) { accepted[word] = listed }
    }
  }

  accepted
}
