// How many ice cubes a player can hold, and where a turn's cube goes.
import ./keyboard { Keyboard }
import ./layout { Letter }

pub const max_ice = 3
pub type Ice = Int where 0 <= it <= max_ice

const rare_keys: [Letter; 8] = ['j', 'k', 'q', 'v', 'w', 'x', 'y', 'z']

// A key can have the cube only if this many of the turn's answers use it.
const min_uses = 3

// Returns the key that gets the cube in a turn with these answers, or none if it has no cube.
pub fn place_cube(answers: [Text], keyboard: Keyboard) -> Letter? {
  claim if result is some(key) { answers.any(word => word.bytes.has(key)) }

  candidates = rare_keys.filter(key => uses(answers, key) >= min_uses)
  candidates.min_by(key => (keyboard.heat(key), uses(answers, key), key))
}

fn uses(answers: [Text], key: Letter) -> Int { answers.count(word => word.bytes.has(key)) }
