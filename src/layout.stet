// Where the letters are on a keyboard, and which of them touch.

pub type Letter = u8 where 'a' <= it <= 'z'

pub const alphabet: [Letter; 26] = [
  'a', 'b', 'c', 'd', 'e', 'f', 'g', 'h', 'i', 'j', 'k', 'l', 'm',
  'n', 'o', 'p', 'q', 'r', 's', 't', 'u', 'v', 'w', 'x', 'y', 'z',
]

pub const row_count = 3

// A space stands for a key that isn't a letter.
pub table Layout | rows: [Str; row_count] {
  qwerty         | ["qwertyuiop", "asdfghjkl", "zxcvbnm"]
  qwertz         | ["qwertzuiop", "asdfghjkl", "yxcvbnm"]
  azerty         | ["azertyuiop", "qsdfghjklm", "wxcvbn"]
  dvorak         | ["   pyfgcrl", "aoeuidhtns", " qjkxbmwvz"]
  colemak        | ["qwfpgjluy", "arstdhneio", "zxcvbkm"]
}

// Rows are staggered, so places along a row are measured in quarters of a key.
pub const key_quarters = 4
const row_indents = [0, 1, 3]

pub data Place { row: Int, quarters: Int }

pub fn Layout.place(self, letter: Letter) -> Place {
  for row, keys in @rows {
    if keys.bytes.find(letter) is some(column) {
      return Place { row, quarters: row_indents[row] + column * key_quarters }
    }
  }

  panic("every layout has every letter")
}

pub fn Layout.are_neighbors(self, one: Letter, other: Letter) -> Bool {
  (a, b) = (@place(one), @place(other))
  one != other and (a.row - b.row).abs() <= 1 and (a.quarters - b.quarters).abs() <= key_quarters
}

pub fn capital(letter: Letter) -> Char { Char(letter.upper_ascii()) }
