// How many ice cubes a player can hold, and where a turn's cube goes.
import ./keyboard { Keyboard }
import ./layout { Letter }

pub const max_ice = 3
pub type Ice = Int where 0 <= it <= max_ice

const rare_keys: [Letter; 8] = ['j', 'k', 'q', 'v', 'w', 'x', 'y', 'z']

// A key can have the cube only if this many of the turn's answers use it.
const min_uses = 3

// Returns the key that gets the cube in a turn with these answers, or none if it has no cube.
pub fn place_cube(answers: [Text], keyboard: Keyboard) -> Letter? {
  claim if result is some(key) { answers.any(word => word.bytes.has(key)) }
  claim if result is some(key) { qualifies(answers, key) }

  // It's the coolest, then the one that fewer answers use, and then the earlier.
  claim every other: Letter {
    if qualifies(answers, other) {
      result is some(key) and is_no_worse(answers, keyboard, key, other)
    }
  }

  candidates = rare_keys.filter(key => uses(answers, key) >= min_uses)
  prove every key: Letter { candidates.has(key) == qualifies(answers, key) }
  candidates.min_by(key => (keyboard.heat(key), uses(answers, key), key))
}

fn uses(answers: [Text], key: Letter) -> Int { answers.count(word => word.bytes.has(key)) }

// The letters and the number are README.md's, so that a slip in a constant can't change these too.
spec fn qualifies(answers: [Text], key: Letter) -> Bool {
  key is 'j' | 'k' | 'q' | 'v'..='z' and users(answers, key) >= 3
}

spec fn users(answers: [Text], key: Letter) -> Int { answers.count(word => word.bytes.has(key)) }

spec fn is_no_worse(answers: [Text], keyboard: Keyboard, key: Letter, other: Letter) -> Bool {
  if keyboard.heat(key) != keyboard.heat(other) { return keyboard.heat(key) < keyboard.heat(other) }
  if users(answers, key) != users(answers, other) {
    return users(answers, key) < users(answers, other)
  }

  key <= other
}
