// Returns the cube's key for these answers, a turn after this word was played.
fn cube_for(answers: Str, played: Str = "") -> Letter? {
  place_cube(answers.words().map(word => "{word}"), Keyboard.new(:qwerty).after(played))
}

test "only a rare letter can have the cube" {
  for key in layout.alphabet {
    letter = Char(key)
    expected: Letter? = if "jkqvwxyz".has(key) { key } else { none }
    expect cube_for("{letter}a {letter}b {letter}c") == expected
  }
}

test "it takes three answers, however often each has the letter" {
  expect cube_for("") is none and cube_for("jazz fizz jam") is none
  expect cube_for("jazz fizz zoo") == 'z'
}

test "the coolest key gets the cube, then the one with fewer answers, then the earlier" {
  expect cube_for("jz ajz bjz cz", played: "h") == 'z'
  expect cube_for("jz ajz bjz cj") == 'z'
  expect cube_for("jz ajz bjz") == 'j'
}
