import ./real_keyboards

fn after_words(words: [Str]) -> Keyboard {
  var keyboard = Keyboard.new(:qwerty)
  for word in words { keyboard = keyboard.after(word) }
  keyboard
}

fn warm_keys(keyboard: Keyboard) -> Text {
  warm = alphabet.filter(key => keyboard.heat(key) > 0)
  warm.map(key => "{Char(key)}{keyboard.heat(key)}").join(" ")
}

test "a letter heats its key, and warms the keys that touch it" {
  expect warm_keys(after_words(["g"])) == "b4 f4 g20 h4 t4 v4 y4"
}

test "a letter that's used twice heats its key twice" {
  expect warm_keys(after_words(["pp"])) == "l8 o8 p40"
}

test "heat spreads from a hot key on later turns" {
  var keyboard = Keyboard.new(:qwerty)
  keyboard.heats['p' - 'a'] = 96

  // P passes 3 to each neighbor, and then fades from 90 by 8. They fade by 1.
  expect warm_keys(keyboard.after("")) == "l2 o2 p82"
}

test "a key that's left alone cools all the way" {
  var keyboard = after_words(["banana"])
  for _ in 0..30 { keyboard = keyboard.after("") }
  expect warm_keys(keyboard) == ""
}

test "a key melts if it ends the turn at 100, and not at 99" {
  var keyboard = Keyboard.new(:qwerty)
  keyboard.heats['p' - 'a'] = 92
  expect keyboard.after("p").heat('p') == 99 and keyboard.after("p").can_type("pup")
  keyboard.heats['p' - 'a'] = 93
  expect keyboard.after("p").is_melted('p') and not keyboard.after("p").can_type("pup")
}

test "lava never cools, and keeps its neighbors warm" {
  var keyboard = after_words(["banana", "papaya"])
  for _ in 0..100 { keyboard = keyboard.after("") }
  expect keyboard.is_melted('a') and keyboard.heat('q') > 0 and keyboard.heat('p') == 0
}

test "only letters can be typed" {
  expect after_words([]).can_type("az") and not after_words([]).can_type(each("A", "a b", "é"))
}

test "pressing a key always leaves it hotter than resting it would" (
  heats: [Heat; 26],
  key: Letter,
) {
  keyboard = Keyboard { layout: :qwerty, heats }
  rested = keyboard.after("")
  expect rested.is_melted(key) or keyboard.after("{Char(key)}").heat(key) > rested.heat(key)
}

// The rule as README.md words it, with none of the code's helpers or constants.
fn plain_after(layout: Layout, heats: [Heat; 26], word: [Letter]) -> List<Int> {
  var next = List<Int>()
  for at in 0..26 {
    key = Letter('a' + at)
    neighbors = real_keyboards.touching(layout, key)
    var heat: Int = heats[at]
    heat += neighbors.sum(other => heats[other - 'a'] - heats[at]) / 32
    heat = max(heat - heat / 12 - 1, 0)
    heat += 20 * word.count(letter => letter == key)
    heat += 4 * word.count(letter => neighbors.has(letter))
    next.push(if heats[at] == 100 or heat > 100 { 100 } else { heat })
  }

  next
}

test "a turn agrees with a plain model" (heats: [Heat; 26], word: List<Letter>) {
  for layout in Layout.all {
    after = Keyboard { layout, heats }.after(word.map(letter => "{Char(letter)}").join(""))
    for at, heat in plain_after(layout, heats, word) { expect after.heats[at] == heat }
  }
}
