import ./app { App }

test "every answer is two or more plain letters, and is listed once in its category" {
  for category in built_in {
    expect Set.of(category.words).size == category.words.size
    for word in category.words {
      expect word.size >= 2 and word.bytes.all(byte => byte is 'a'..='z')
    }
  }
}

test "every category has a hundred answers, and one without each vowel" {
  for category in built_in {
    expect category.words.size >= 100
    for vowel in "aeiou".bytes { expect category.words.any(word => not word.bytes.has(vowel)) }
  }
}

test "a name of two words is run together" { expect built_in[0].words.has("polarbear") }

test "each call goes with its own list" {
  samples = [
    ("an animal", "giraffe"),
    ("a part of the body", "elbow"),
    ("something to wear", "trousers"),
    ("a color", "magenta"),
    ("a country", "peru"),
    ("a dish or a snack", "pizza"),
    ("something in a home", "sofa"),
    ("a musical instrument", "violin"),
    ("a job", "dentist"),
    ("a tree, a flower or an herb", "tulip"),
    ("a fruit or a vegetable", "cabbage"),
    ("a sport or a game", "tennis"),
    ("a tool", "pliers"),
    ("a vehicle", "tractor"),
  ]

  expect built_in.size == samples.size
  for (call, word) in samples {
    expect built_in.any(category => category.call == call and category.words.has(word))
  }
}

// Returns those of these names that are refused when a player types them as a game's first word.
fn refused(call: Str, names: Str) -> List<Text> {
  category = built_in.first_where(listed => listed.call == call) else panic("it isn't a category")
  first = App.new(Frozen.of([copy category]), :qwerty, 0)
  names.split(',').map(name => "{name.trim()}").filter(name => {
    var player = copy first
    for char in name.chars { player.type_char(char) }
    player.submit()
    player.game.score != 1
  })
}

test "short names and full names are answers of their own" {
  countries = """
    UK, US, UAE, Great Britain, Northern Ireland, United States of America, Turkiye, Cote d'Ivoire,
    Saint Kitts and Nevis, Saint Vincent and the Grenadines, Sao Tome and Principe,
    Republic of the Congo, Democratic Republic of the Congo
    """

  expect refused("a country", countries) == []
  expect refused("something in a home", "TV") == []
  expect refused("a dish or a snack", "French fries") == []
}

// Everyday answers by category, as a player would type them.
const everyday_answers: Map<Text, Text> = Map.of_pairs([
  (
    "a job",
    "flight attendant, mail carrier, police officer, security guard, social worker, truck driver",
  ),
  (
    "a tree, a flower or an herb",
    "apple tree, chive, cilantro, marjoram, oak tree, palm tree, peppermint, pine tree, tarragon",
  ),
  ("a dish or a snack", "apple, banana, fried chicken, fried rice, mac and cheese"),
  ("something in a home", "bathroom, bedroom, garage, kitchen, living room"),
  ("an animal", "bald eagle, grizzly bear, killer whale, sea turtle"),
])

test "everyday answers score" {
  for call, names in everyday_answers { expect refused(call, names) == [] }
}

test "every member of the United Nations is a country, spelled as an atlas has it" {
  members = """
    Afghanistan, Albania, Algeria, Andorra, Angola, Antigua and Barbuda, Argentina, Armenia,
    Australia, Austria, Azerbaijan, Bahamas, Bahrain, Bangladesh, Barbados, Belarus, Belgium,
    Belize, Benin, Bhutan, Bolivia, Bosnia and Herzegovina, Botswana, Brazil, Brunei, Bulgaria,
    Burkina Faso, Burundi, Cabo Verde, Cambodia, Cameroon, Canada, Central African Republic, Chad,
    Chile, China, Colombia, Comoros, Costa Rica, Côte d'Ivoire, Croatia, Cuba, Cyprus, Czechia,
    Democratic Republic of the Congo, Denmark, Djibouti, Dominica, Dominican Republic, Ecuador,
    Egypt, El Salvador, Equatorial Guinea, Eritrea, Estonia, Eswatini, Ethiopia, Fiji, Finland,
    France, Gabon, Gambia, Georgia, Germany, Ghana, Greece, Grenada, Guatemala, Guinea,
    Guinea-Bissau, Guyana, Haiti, Honduras, Hungary, Iceland, India, Indonesia, Iran, Iraq, Ireland,
    Israel, Italy, Jamaica, Japan, Jordan, Kazakhstan, Kenya, Kiribati, Kuwait, Kyrgyzstan, Laos,
    Latvia, Lebanon, Lesotho, Liberia, Libya, Liechtenstein, Lithuania, Luxembourg, Madagascar,
    Malawi, Malaysia, Maldives, Mali, Malta, Marshall Islands, Mauritania, Mauritius, Mexico,
    Micronesia, Moldova, Monaco, Mongolia, Montenegro, Morocco, Mozambique, Myanmar, Namibia, Nauru,
    Nepal, Netherlands, New Zealand, Nicaragua, Niger, Nigeria, North Korea, North Macedonia,
    Norway, Oman, Pakistan, Palau, Panama, Papua New Guinea, Paraguay, Peru, Philippines, Poland,
    Portugal, Qatar, Republic of the Congo, Romania, Russia, Rwanda, Saint Kitts and Nevis,
    Saint Lucia, Saint Vincent and the Grenadines, Samoa, San Marino, São Tomé and Príncipe,
    Saudi Arabia, Senegal, Serbia, Seychelles, Sierra Leone, Singapore, Slovakia, Slovenia,
    Solomon Islands, Somalia, South Africa, South Korea, South Sudan, Spain, Sri Lanka, Sudan,
    Suriname, Sweden, Switzerland, Syria, Tajikistan, Tanzania, Thailand, Timor-Leste, Togo, Tonga,
    Trinidad and Tobago, Tunisia, Türkiye, Turkmenistan, Tuvalu, Uganda, Ukraine,
    United Arab Emirates, United Kingdom, United States of America, Uruguay, Uzbekistan, Vanuatu,
    Venezuela, Vietnam, Yemen, Zambia, Zimbabwe
    """

  expect members.split(',').count() == 193
  expect refused("a country", members) == []
}
