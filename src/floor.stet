// Draws the floor, which is a picture of the keyboard.
import extra/tui { Frame, Style }
import ./layout { Layout, Letter, alphabet, capital, key_quarters }

const key_columns = 7
const key_rows = 4

pub fn picture(layout: Layout) -> Frame {
  right = alphabet.map(letter => corner(layout, letter).0).max() else panic("there are letters")
  var frame = Frame.new((right + key_columns, layout.rows.size * key_rows))
  for letter in alphabet {
    (column, row) = corner(layout, letter)
    for offset, line in keycap(letter) { frame.put(column, row + offset, line, Style {}) }
  }

  frame
}

// Returns the column and the row of a key's top left corner.
fn corner(layout: Layout, letter: Letter) -> (Int, Int) {
  place = layout.place(letter)
  (place.quarters * key_columns / key_quarters, place.row * key_rows)
}

fn keycap(letter: Letter) -> [Text; 4] {
  ["╭─────╮", "│  {capital(letter)}  │", "│     │", "╰─────╯"]
}
