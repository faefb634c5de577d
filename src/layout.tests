import ./real_keyboards

fn neighbors(layout: Layout, letter: Letter) -> List<Letter> {
  alphabet.filter(other => layout.are_neighbors(letter, other))
}

test "a key's neighbors are the keys that touch it" {
  expect neighbors(:qwerty, 'g') == "bfhtvy".bytes
  expect neighbors(:qwerty, 'e') == "drsw".bytes
  expect neighbors(:qwerty, 'a') == "qswz".bytes
  expect neighbors(:qwerty, 'p') == "lo".bytes
  expect neighbors(:qwerty, 'm') == "jkn".bytes
}

test "a layout has each letter once" {
  layout = each(Layout.all)
  keys = layout.rows.join("")
  for letter in alphabet { expect keys.bytes.count(key => key == letter) == 1 }
}

test "the neighbors depend on the layout" {
  expect neighbors(:dvorak, 'e') == "jopqu".bytes
  expect neighbors(:azerty, 'a') == "qz".bytes
}

test "on every layout, every key's neighbors are those on a real keyboard" {
  layout = each(Layout.all)
  for letter in alphabet {
    expect neighbors(layout, letter) == real_keyboards.touching(layout, letter)
  }
}
