// The state of the interface, and what the player can do to it.
import ./layout { Layout }

pub data App { layout: Layout }

pub fn App.new() -> App { App { layout: :qwerty } }
