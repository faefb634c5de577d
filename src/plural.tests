test "a Y becomes IES, unless it follows a vowel" {
  expect plurals("cherry") == ["cherries"] and plurals("y") == ["ies"]
  word = each("tray", "monkey", "diy", "toy", "guy")
  expect plurals(word) == ["{word}s"]
}

test "S, X, Z, CH and SH take ES" {
  word = each("walrus", "jeans", "fox", "fez", "peach", "fish", "stomach")
  expect plurals(word) == ["{word}es"]
}

test "O takes either S or ES" {
  word = each("taco", "potato", "kangaroo")
  expect plurals(word) == ["{word}s", "{word}es"]
}

test "anything else takes S, however odd that looks" {
  word = each("shoe", "sheep", "grouse", "roof", "moth", "thigh", "h", "kiwi", "")
  expect plurals(word) == ["{word}s"]
}

test "an irregular plural goes by the whole word, and the regular one still counts" {
  expect plurals("wolf") == ["wolfs", "wolves"] and plurals("mouse") == ["mouses", "mice"]
  expect plurals("mongoose") == ["mongooses"] and plurals("foot") == ["foots"]
}

test "any final KNIFE becomes KNIVES, but only a job's final MAN becomes MEN" {
  expect plurals("penknife", each(false, true)) == ["penknifes", "penknives"]
  expect plurals("hangman", is_job: true) == ["hangmans", "hangmen"]
  expect plurals("hangman") == ["hangmans"] and plurals("manager", is_job: true) == ["managers"]
}
