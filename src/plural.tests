test "a Y becomes IES, unless it follows a vowel" {
  expect plurals("cherry", :ordinary) == ["cherries"] and plurals("y", :ordinary) == ["ies"]
  word = each("tray", "monkey", "diy", "toy", "guy")
  expect plurals(word, :ordinary) == ["{word}s"]
}

test "S, X, Z, CH and SH take ES" {
  word = each("walrus", "jeans", "fox", "fez", "peach", "fish", "stomach")
  expect plurals(word, :ordinary) == ["{word}es"]
}

test "O takes either S or ES" {
  word = each("taco", "potato", "kangaroo")
  expect plurals(word, :ordinary) == ["{word}s", "{word}es"]
}

test "anything else takes S, however odd that looks" {
  word = each("shoe", "sheep", "grouse", "roof", "moth", "thigh", "h", "kiwi", "")
  expect plurals(word, :ordinary) == ["{word}s"]
}

test "an irregular plural goes by the whole word, and the regular one still counts" {
  expect plurals("wolf", :ordinary) == ["wolfs", "wolves"]
    and plurals("mouse", :ordinary) == ["mouses", "mice"]
  expect plurals("mongoose", :ordinary) == ["mongooses"] and plurals("foot", :ordinary) == ["foots"]
}

test "any final KNIFE becomes KNIVES, but only a job's final MAN becomes MEN" {
  expect plurals("penknife", each(:ordinary, :jobs)) == ["penknifes", "penknives"]
  expect plurals("hangman", :jobs) == ["hangmans", "hangmen"]
  expect plurals("hangman", :ordinary) == ["hangmans"] and plurals("manager", :jobs) == ["managers"]
}
