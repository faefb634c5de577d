// How hot each key is, and what a word does to that.
import ./layout { Layout, Letter, alphabet }

pub const melting_point = 100

// Each letter of a word adds this much to its own key, and the splash to each key that touches it.
pub const press_heat = 20
const splash_heat = 4

// Between turns, one part in this many of the difference between two neighbors flows across.
const spread_parts = 32

// Then each key loses one part in this many of its heat, and one degree more.
const fade_parts = 12

// An ice cube takes this much heat out of a key.
const ice_chill = 50

// A key that reaches the melting point is lava, and stays there.
pub type Heat = Int where 0 <= it <= melting_point

pub type Keyboard { pub readonly layout: Layout, heats: [Heat; 26] }

pub fn Keyboard.new(layout: Layout) -> Keyboard {
  claim every key: Letter { result.heat(key) == 0 }

  Keyboard { layout, heats: [0; 26] }
}

pub fn Keyboard.heat(self, key: Letter) -> Heat { @heats[key - 'a'] }

pub fn Keyboard.is_melted(self, key: Letter) -> Bool {
  claim result == (@heat(key) >= 100)

  @heat(key) == melting_point
}

pub fn Keyboard.can_type(self, word: Str) -> Bool {
  word.bytes.all(byte => Letter.of(byte) is some(key) and not @is_melted(key))
}

pub fn Keyboard.first_melted(self, word: Str) -> Letter? {
  for byte in word.bytes {
    if Letter.of(byte) is some(key) and @is_melted(key) { return key }
  }

  none
}

pub fn Keyboard.melted_since(self, earlier: Keyboard) -> List<Letter> {
  claim every key: Letter {
    result.has(key) == (@is_melted(key) and not earlier.is_melted(key))
  }

  alphabet.filter(key => @is_melted(key) and not earlier.is_melted(key))
}

// Returns the keyboard a turn later. Its old heat spreads and fades, and the word adds more.
pub fn Keyboard.after(self, word: Str) -> Keyboard {
  claim result.layout == @layout

  // Lava never turns back into a key.
  claim every key: Letter {
    if @is_melted(key) { result.is_melted(key) }
  }

  // No letter is free, and each warms its neighbors. The amounts are README.md's, so that a slip in
  // a constant can't change the claim too.
  claim every key: Letter {
    if word.bytes.has(key) { result.heat(key) >= 20 }
  }

  claim every key: Letter {
    if not stays_clear(@layout, word, key) { result.heat(key) >= 4 }
  }

  // No key melts unless the word stepped on it or next to it.
  claim every key: Letter {
    if stays_clear(@layout, word, key) and not @is_melted(key) { not result.is_melted(key) }
  }

  // A warm key that the word stays clear of cools, unless something hotter is beside it.
  claim every key: Letter {
    if stays_clear(@layout, word, key) and 0 < @heat(key) < melting_point {
      result.heat(key) < @heat(key) or @has_hotter_neighbor(key)
    }
  }

  var heats: [Heat; 26] = [0; 26]
  for at, key in alphabet { heats[at] = @heat_after(word, key) }
  Keyboard { layout: @layout, heats }
}

// Returns the keyboard with an ice cube spent on this key. No time passes.
pub fn Keyboard.cooled(self, key: Letter) -> Keyboard {
  proved require not @is_melted(key)
  claim result.layout == @layout
  claim every other: Letter {
    result.heat(other) == if other == key { max(@heat(key) - 50, 0) } else { @heat(other) }
  }

  var heats = @heats
  heats[key - 'a'] = max(@heat(key) - ice_chill, 0)
  Keyboard { layout: @layout, heats }
}

// Whether the same keys have melted on both.
pub spec fn Keyboard.has_same_lava(self, other: Keyboard) -> Bool {
  every key: Letter { (@heat(key) == 100) == (other.heat(key) == 100) }
}

spec fn stays_clear(layout: Layout, word: Str, key: Letter) -> Bool {
  every byte in word.bytes {
    byte != key and not (Letter.of(byte) is some(pressed) and layout.are_neighbors(key, pressed))
  }
}

spec fn Keyboard.has_hotter_neighbor(self, key: Letter) -> Bool {
  any other in alphabet {
    @layout.are_neighbors(key, other) and @heat(other) > @heat(key)
  }
}

fn Keyboard.heat_after(self, word: Str, key: Letter) -> Heat {
  if @is_melted(key) { return melting_point }
  min(faded(@heat(key) + @inflow(key)) + @added_heat(word, key), melting_point)
}

// Returns the heat that a key gains from its neighbors, which is negative if they're cooler.
fn Keyboard.inflow(self, key: Letter) -> Int {
  claim result <= melting_point - @heat(key)
  claim result <= 0 or @has_hotter_neighbor(key)

  var difference = 0
  for at, other in alphabet {
    invariant difference <= at * (melting_point - @heat(key))

    if @layout.are_neighbors(key, other) { difference += @heat(other) - @heat(key) }
  }

  difference / spread_parts
}

// Nothing gets colder than the room, which is at 0.
fn faded(heat: Int) -> Int { max(heat - heat / fade_parts - 1, 0) }

fn Keyboard.added_heat(self, word: Str, key: Letter) -> Int {
  claim result >= press_heat * word.bytes.count(byte => byte == key)
  claim if stays_clear(@layout, word, key) { result == 0 } else { result >= splash_heat }

  var added = 0
  for byte in word.bytes {
    if byte == key { added += press_heat }
    if Letter.of(byte) is some(pressed) and @layout.are_neighbors(key, pressed) {
      added += splash_heat
    }
  }

  added
}
