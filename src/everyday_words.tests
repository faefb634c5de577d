// The everyday answers that the owner asked for, by category, as a player would type them.
import ./categories { Category, built_in }

pub const everyday_answers: Map<Text, Text> = Map.of_pairs([
  (
    "a job",
    "flight attendant, mail carrier, police officer, security guard, social worker, truck driver",
  ),
  (
    "a tree, a flower or an herb",
    "apple tree, chive, cilantro, marjoram, oak tree, palm tree, peppermint, pine tree, tarragon",
  ),
  ("a dish or a snack", "apple, banana, fried chicken, fried rice, mac and cheese"),
  ("something in a home", "bathroom, bedroom, garage, kitchen, living room"),
  ("an animal", "bald eagle, grizzly bear, killer whale, sea turtle"),
])

// Returns the lists without those answers. A seed's hints and cubes depend on the lists, and some
// tests' games were worked out for these.
pub fn shorter_lists() -> List<Category> {
  built_in.map(category => {
    added = (everyday_answers.get(category.call) else "").replace(" ", "")
    Category { ..category, words: category.words.filter(word => not added.split(',').has(word)) }
  })
}
