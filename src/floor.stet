// Draws the floor, which is a picture of the keyboard.
import extra/tui { Color, Frame, Style }
import ./keyboard { Heat, Keyboard, melting_point }
import ./layout { Layout, Letter, alphabet, capital, key_quarters, row_count }

const key_columns = 7
const key_rows = 4
pub const picture_rows = row_count * key_rows

// A key's color at 0°, 25°, 50°, 75° and 100°.
const glow = [[58, 66, 84], [112, 68, 84], [178, 62, 48], [238, 128, 32], [255, 224, 110]]
const degrees_between_glows = 25

// From here up, a key is too bright for white lettering.
const bright_heat = 65

const warning_style = Style { color: :rgb(255, 255, 255), background: :rgb(215, 0, 0), bold: true }

const lava_levels: [(Str, Color); 5] = [
  (".", :rgb(135, 10, 0)),
  (" ", :rgb(170, 20, 0)),
  ("~", :rgb(200, 35, 0)),
  ("~", :rgb(230, 60, 0)),
  ("≈", :rgb(255, 95, 0)),
]

const runner = "☻"
const footprint = "•"
const cube_mark = "*"
const max_marks = 3

// Shows the word's run across the keyboard, and the preview of what it will leave behind. The
// lava moves a little with each beat.
pub fn picture(
  keyboard: Keyboard,
  word: Str,
  preview: Keyboard,
  cube: Letter?,
  beat: Size,
) -> Frame {
  layout = keyboard.layout
  right = alphabet.map(key => corner(layout, key).0).max() else panic("there are letters")
  var frame = Frame.new((right + key_columns, picture_rows))
  for key in alphabet {
    (column, row) = corner(layout, key)
    tile = if keyboard.is_melted(key) {
      lava(key, marks(word, key), (column, row), beat)
    } else {
      keycap(key, marks(word, key), keyboard.heat(key), preview.heat(key), has_cube: cube == key)
    }

    frame.put_frame(column, row, tile)
  }

  frame
}

// Returns the column and the row of a key's top left corner.
fn corner(layout: Layout, key: Letter) -> (Int, Int) {
  place = layout.place(key)
  (place.quarters * key_columns / key_quarters, place.row * key_rows)
}

// Each press leaves a footprint, and the runner stands on the last.
fn marks(word: Str, key: Letter) -> Text {
  presses = min(word.bytes.count(byte => byte == key), max_marks)
  if word.bytes.last() == some(key) {
    footprint.repeat(presses - 1) + runner
  } else {
    footprint.repeat(presses)
  }
}

fn reading(now: Heat, next: Heat) -> Text {
  if next == melting_point { return "MELTS" }
  if next == now {
    "{now}° ".pad_start(5)
  } else {
    "{now}".pad_start(2) + "→" + "{next}".pad_end(2)
  }
}

fn keycap(key: Letter, marks_on_key: Str, now: Heat, next: Heat, has_cube: Bool = false) -> Frame {
  var tile = Frame.new((key_columns, key_rows))
  color = glow_color(next)
  for row, edge in ["▗▄▄▄▄▄▖", "▐     ▌", "▐     ▌", "▝▀▀▀▀▀▘"] {
    tile.put(0, row, edge, Style { color })
  }

  ink: Color = if next >= bright_heat { :rgb(0, 0, 0) } else { :rgb(255, 255, 255) }
  face = Style { color: ink, background: color }
  tile.put(1, 1, " {capital(key)}{marks_on_key.pad_start(max_marks)}", Style { ..face, bold: true })
  if has_cube { tile.put(1, 1, cube_mark, Style { ..face, bold: true }) }
  tile.put(1, 2, reading(now, next), if next == melting_point { warning_style } else { face })
  tile
}

fn glow_color(heat: Heat) -> Color {
  stop = min(heat / degrees_between_glows, glow.size - 2)
  beyond = heat - stop * degrees_between_glows
  mixed = [0, 1, 2].map(channel => {
    (from, to) = (glow[stop][channel], glow[stop + 1][channel])
    u8(from + (to - from) * beyond / degrees_between_glows)
  })

  :rgb(mixed[0], mixed[1], mixed[2])
}

// A pool fills the gaps around its key, so that neighboring pools run together.
fn lava(key: Letter, marks_on_key: Str, origin: (Int, Int), beat: Size) -> Frame {
  var tile = Frame.new((key_columns, key_rows))
  for row in 0..key_rows {
    for column in 0..key_columns {
      (ripple, style) = lava_cell(origin.0 + column, origin.1 + row, beat)
      tile.put(column, row, ripple, style)
    }
  }

  tile.put(2, 1, "{Char(key)}", lava_cell(origin.0 + 2, origin.1 + 1, beat).1)
  tile.put(key_columns - 1 - marks_on_key.char_count(), 1, marks_on_key, warning_style)
  tile
}

// Two waves cross the whole floor, and the lava ripples where their crests meet.
fn lava_cell(column: Int, row: Int, beat: Size) -> (Str, Style) {
  (x, y, time) = (F64(column), F64(row), F64(beat))
  swell = (x * 0.45 + y * 0.9 + time * 0.35).sin() + (x * 0.23 - y * 1.3 - time * 0.2).sin()
  level = ((swell + 2.0) / 4.0 * F64(lava_levels.size)).to_int_clamped(0, lava_levels.size - 1)
  (ripple, background) = lava_levels[level]
  (ripple, Style { color: :rgb(255, 200, 60), background })
}
