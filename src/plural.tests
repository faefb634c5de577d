test "a Y becomes IES, unless it follows a vowel" {
  expect plurals("cherry") == ["cherries"] and plurals("y") == ["ies"]
  word = each("tray", "monkey", "diy", "toy", "guy")
  expect plurals(word) == ["{word}s"]
}

test "S, X, Z, CH and SH take ES" {
  word = each("walrus", "jeans", "fox", "fez", "peach", "fish", "stomach")
  expect plurals(word) == ["{word}es"]
}

test "O takes either S or ES" {
  word = each("taco", "potato", "kangaroo")
  expect plurals(word) == ["{word}s", "{word}es"]
}

test "anything else takes S, however odd that looks" {
  word = each("shoe", "sheep", "mouse", "wolf", "moth", "thigh", "h", "kiwi", "")
  expect plurals(word) == ["{word}s"]
}
