// The built-in categories, whose answers are in words/.
import ./plural { PluralRule, is_plural, plurals }

// `call` finishes the sentence "Name …".
pub data Category { call: Text, words: List<Text>, plural_rule: PluralRule = :ordinary }

// Whether this word is a way to give that listed answer. A word that's listed is only ever itself.
pub spec fn Category.spells(self, word: Str, listed: Str) -> Bool {
  @words.has(listed)
    and if @words.has(word) { word == listed } else { is_plural(word, listed, @plural_rule) }
}

// Returns the listed answers that a word can stand for. AXES stands for both AX and AXE.
pub fn Category.listed_answers_for(self, word: Str) -> List<Text> {
  claim every listed: Text { result.has(listed) == @spells(word, listed) }

  if @words.has(word) { return [word] }
  @words.filter(listed => @plurals_of(listed).has(word))
}

// Returns the plurals that this category takes for one of its answers.
pub fn Category.plurals_of(self, listed: Str) -> List<Text> { plurals(listed, @plural_rule) }

const animals: [u8] = embed "words/animals.txt"
const body: [u8] = embed "words/body.txt"
const clothing: [u8] = embed "words/clothing.txt"
const colors: [u8] = embed "words/colors.txt"
const countries: [u8] = embed "words/countries.txt"
const food: [u8] = embed "words/food.txt"
const household: [u8] = embed "words/household.txt"
const instruments: [u8] = embed "words/instruments.txt"
const jobs: [u8] = embed "words/jobs.txt"
const plants: [u8] = embed "words/plants.txt"
const produce: [u8] = embed "words/produce.txt"
const sports: [u8] = embed "words/sports.txt"
const tools: [u8] = embed "words/tools.txt"
const vehicles: [u8] = embed "words/vehicles.txt"

pub const built_in: List<Category> = [
  from_file("an animal", animals),
  from_file("a part of the body", body),
  from_file("something to wear", clothing),
  from_file("a color", colors),
  Category { ..from_file("a country", countries), plural_rule: :no_plurals },
  from_file("a dish or a snack", food),
  from_file("something in a home", household),
  from_file("a musical instrument", instruments),
  Category { ..from_file("a job", jobs), plural_rule: :jobs },
  from_file("a tree, a flower or an herb", plants),
  from_file("a fruit or a vegetable", produce),
  from_file("a sport or a game", sports),
  from_file("a tool", tools),
  from_file("a vehicle", vehicles),
]

// A file joins the parts of a name by hyphens, as in polar-bear. The game runs them together, as a
// crossword does.
fn from_file(call: Str, file: [u8]) -> Category {
  text = file.utf8() else panic("the word lists are UTF-8")
  Category { call, words: text.words().map(word => word.replace("-", "")) }
}
