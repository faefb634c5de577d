import ./cells { styles_of }

// The relative luminance, as the Web Content Accessibility Guidelines define it.
fn luminance(color: Color) -> F64 {
  :rgb(red, green, blue) = color else panic("the terminal's theme would choose this color")
  linear = [red, green, blue].map(channel => {
    level = F64(channel) / 255.0
    if level <= 0.04045 { level / 12.92 } else { ((level + 0.055) / 1.055).pow(2.4) }
  })

  0.2126 * linear[0] + 0.7152 * linear[1] + 0.0722 * linear[2]
}

// Those guidelines ask for a contrast of 3 to 1 at the very least.
fn is_readable(style: Style) -> Bool {
  (ink, paper) = (luminance(style.color) + 0.05, luminance(style.background) + 0.05)
  max(ink / paper, paper / ink) >= 3.0 and not style.dim
}

fn key_color(now: Heat, next: Heat) -> Color {
  styles_of(keycap('a', "", now, next), "A")[0].background
}

test "each degree makes a key brighter" {
  for heat in 0..melting_point {
    expect luminance(key_color(heat, heat)) < luminance(key_color(heat + 1, heat + 1))
  }
}

test "a key has the color of the heat that the word would leave, whatever its heat is now" {
  for next in 0..=melting_point {
    color = key_color(next, next)
    for now in 0..melting_point {
      tile = keycap('a', "", now, next)
      expect styles_of(tile, "▗▄▄▄▄▄▖").all(style => style.color == color)
      expect styles_of(tile, " A   ").all(style => style.background == color)
      expect next == melting_point
        or styles_of(tile, reading(now, next)).all(style => style.background == color)
    }
  }
}

test "a key's cube, letter, marks and number are readable at every heat, now and next" {
  for next in 0..=melting_point {
    for now in 0..melting_point {
      tile = keycap('a', "••☻", now, next)
      expect styles_of(tile, "A••☻").all(is_readable)
      expect styles_of(tile, reading(now, next)).all(is_readable)
      expect styles_of(keycap('a', "••☻", now, next, has_cube: true), "*A••☻").all(is_readable)
    }
  }
}
