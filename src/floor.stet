// Draws the floor, which is a picture of the keyboard.
import extra/tui { Color, Frame, Style }
import ./keyboard { Heat, Keyboard }
import ./layout { Layout, Letter, alphabet, capital, key_quarters }

const key_columns = 7
const key_rows = 4

// A key's color at 0°, 25°, 50°, 75° and 100°.
const glow = [[58, 66, 84], [112, 68, 84], [178, 62, 48], [238, 128, 32], [255, 224, 110]]
const degrees_between_glows = 25

// From here up, a key is too bright for white lettering.
const bright_heat = 65

const lava_style = Style { color: :rgb(255, 120, 0), background: :rgb(150, 12, 0) }

pub fn picture(keyboard: Keyboard) -> Frame {
  layout = keyboard.layout
  right = alphabet.map(key => corner(layout, key).0).max() else panic("there are letters")
  var frame = Frame.new((right + key_columns, layout.rows.size * key_rows))
  for key in alphabet {
    tile = if keyboard.is_melted(key) { lava(key) } else { keycap(key, keyboard.heat(key)) }
    (column, row) = corner(layout, key)
    frame.put_frame(column, row, tile)
  }

  frame
}

// Returns the column and the row of a key's top left corner.
fn corner(layout: Layout, key: Letter) -> (Int, Int) {
  place = layout.place(key)
  (place.quarters * key_columns / key_quarters, place.row * key_rows)
}

fn keycap(key: Letter, heat: Heat) -> Frame {
  var tile = Frame.new((key_columns, key_rows))
  color = glow_color(heat)
  for row, edge in ["▗▄▄▄▄▄▖", "▐     ▌", "▐     ▌", "▝▀▀▀▀▀▘"] {
    tile.put(0, row, edge, Style { color })
  }

  ink: Color = if heat >= bright_heat { :rgb(0, 0, 0) } else { :rgb(255, 255, 255) }
  face = Style { color: ink, background: color }
  tile.put(1, 1, " {capital(key)}   ", Style { ..face, bold: true })
  tile.put(1, 2, "{heat}° ".pad_start(5), face)
  tile
}

fn glow_color(heat: Heat) -> Color {
  stop = min(heat / degrees_between_glows, glow.size - 2)
  beyond = heat - stop * degrees_between_glows
  mixed = [0, 1, 2].map(channel => {
    (from, to) = (glow[stop][channel], glow[stop + 1][channel])
    u8(from + (to - from) * beyond / degrees_between_glows)
  })

  :rgb(mixed[0], mixed[1], mixed[2])
}

// A pool fills the gaps around its key, so that neighboring pools run together.
fn lava(key: Letter) -> Frame {
  var tile = Frame.new((key_columns, key_rows))
  for row in 0..key_rows { tile.put(0, row, "~".repeat(key_columns), lava_style) }
  tile.put(1, 1, " {Char(key)} ", lava_style)
  tile
}
