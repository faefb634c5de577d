// The games that tests start from.
import ./app { App }
import ./categories { Category, built_in }
import ./game { Game }
import ./layout { Layout, Letter, alphabet }
import ./plain_words { accepted_words }

// Returns what `--seed` and `--layout` start.
pub fn seeded(seed: Int, layout: Layout = :qwerty) -> App {
  App.new(Frozen.of(built_in), layout, seed)
}

// Returns an app whose one category is "a fruit".
pub fn app_with(answers: Str, layout: Layout = :qwerty) -> App {
  App.new(Frozen.of([category_of("a fruit", answers)]), layout, 0)
}

// Returns a game with a category for each list of answers. The list is also its call.
pub fn game_of(lists: [Str], seed: Int = 0) -> Game {
  Game.new(Frozen.of(lists.map(list => category_of(list, list))), :qwerty, seed)
}

fn category_of(call: Str, answers: Str) -> Category {
  Category { call, words: answers.words().map(word => "{word}") }
}

pub fn lava_in(game: Game) -> List<Letter> {
  alphabet.filter(key => game.keyboard.heat(key) == 100)
}

// Counts the built-in categories that can be answered, in a game where no plural has been played.
pub fn categories_left(game: Game) -> Int {
  built_in.count(category => not accepted_words(category, lava_in(game), game.played).is_empty())
}
