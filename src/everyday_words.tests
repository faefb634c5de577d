// The everyday answers that the owner asked for, by category, as a player would type them.

pub const everyday_answers: Map<Text, Text> = Map.of_pairs([
  (
    "a job",
    "flight attendant, mail carrier, police officer, security guard, social worker, truck driver",
  ),
  (
    "a tree, a flower or an herb",
    "apple tree, chive, cilantro, marjoram, oak tree, palm tree, peppermint, pine tree, tarragon",
  ),
  ("a dish or a snack", "apple, banana, fried chicken, fried rice, mac and cheese"),
  ("something in a home", "bathroom, bedroom, garage, kitchen, living room"),
  ("an animal", "bald eagle, grizzly bear, killer whale, sea turtle"),
])
