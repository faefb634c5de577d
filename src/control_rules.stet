// The rules that `handle` in controls.stet claims. Each judges `after`, which is the state that an
// input leads to. A rule is proved only if `handle` has a claim that names it.
import extra/tui { Event }
import ./app { App, letter_of }
import ./layout { Letter }

// An event, and the state that it arrived in.
pub data Input { app: App, event: Event }

// ## What the player pressed

spec fn Input.is_press(self) -> Bool { @event is :key(_, _) | :unknown(_) }

spec fn Input.may_follow_esc(self) -> Bool { @event is :key(_, held) and held.has_alt }

// Whether the key does the job that it has during play.
spec fn Input.is_in_play(self) -> Bool {
  if @app.phase is :asking_to_give_up {
    @may_follow_esc() or @event is not :key(:enter | :escape, _)
  } else {
    @app.phase is :playing and not @may_follow_esc()
  }
}

// ## Words and hints

spec fn Input.is_turn(self) -> Bool {
  @is_in_play() and @event is :key(:enter, _) and @app.game.is_answer(@app.draft)
}

spec fn Input.is_hint(self) -> Bool { @is_in_play() and @event is :key(:tab, _) }

// Enter plays and scores an answer, and leaves the heat and the ice that were previewed.
pub spec fn Input.enter_plays_as_previewed(self, after: App) -> Bool {
  if @is_turn() {
    after.game.played == @app.game.played + [@app.draft]
      and after.game.keyboard == @app.preview()
      and after.game.ice == @app.game.ice + (if @app.wins_cube() { 1 } else { 0 })
      and after.game.score == @app.game.score + (if @app.game.has_taken_hint() { 0 } else { 1 })
  }
}

// That heat comes from the letters that were typed, even if the answer is listed another way.
pub spec fn Input.heat_comes_from_typed_letters(self, after: App) -> Bool {
  if @is_turn() { after.game.keyboard == @app.game.keyboard.after(@app.draft) }
}

// Tab types an answer and forfeits its point, which no other key does.
pub spec fn Input.only_tab_hints(self, after: App) -> Bool {
  if @is_hint() {
    after.game.is_answer(after.draft) and after.game.has_taken_hint()
  } else {
    @app.game.has_taken_hint() or not after.game.has_taken_hint()
  }
}

// It types a listed spelling whenever one would be accepted.
pub spec fn Input.hint_prefers_listed_spelling(self, after: App) -> Bool {
  if @is_hint() and @app.game.has_listed_answer() { after.game.is_listed_answer(after.draft) }
}

// ## Ice

spec fn Input.is_at_ice_question(self) -> Bool { @app.phase is :asking_to_use_ice }

spec fn Input.letter(self) -> Letter? {
  if @event is :key(:char(typed), :plain) { letter_of(typed) } else { none }
}

spec fn Input.is_cooling(self) -> Bool {
  @is_at_ice_question() and @letter() is some(key) and @app.game.can_cool(key)
}

spec fn Input.is_passing(self) -> Bool {
  @is_at_ice_question() and @event is :key(:char(' '), :plain) and @app.game.can_pass()
}

// A * asks "Use an ice cube?" exactly when there's a cube in hand.
pub spec fn Input.star_offers_held_ice(self, after: App) -> Bool {
  if @is_in_play() and @event is :key(:char('*'), :plain) {
    (after.phase is :asking_to_use_ice) == (after.game.ice > 0)
  }
}

// No other key asks that question, or leaves it up.
pub spec fn Input.only_star_offers_ice(self, after: App) -> Bool {
  if @is_press() and after.phase is :asking_to_use_ice {
    @is_in_play() and @event is :key(:char('*'), _)
  }
}

// At that question, a letter cools its key for one cube, unless that's melted or cold.
pub spec fn Input.letter_cools_its_key(self, after: App) -> Bool {
  if @is_cooling() and @letter() is some(key) { after.game.has_cooled(key, @app.game) }
}

// There Space passes for one cube, unless no other category can be answered.
pub spec fn Input.space_passes(self, after: App) -> Bool {
  if @is_passing() { after.game.has_passed(@app.game) and after.draft.is_empty() }
}

// Any key ends the question, and only a pass touches the word.
pub spec fn Input.any_key_ends_ice_question(self, after: App) -> Bool {
  if @is_at_ice_question() and @is_press() {
    after.phase is :playing and (@is_passing() or after.draft == @app.draft)
  }
}

// Spending ice never melts a key, brings one back or ends the game.
pub spec fn Input.ice_does_no_harm(self, after: App) -> Bool {
  if @is_at_ice_question() {
    after.game.keyboard.has_same_lava(@app.game.keyboard) and after.phase is not :over
  }
}

// A cube is lost only for a key that got cooler or a category that was passed.
pub spec fn Input.no_cube_is_wasted(self, after: App) -> Bool {
  if after.game.ice < @app.game.ice and not @is_rematch() {
    after.game.ice == @app.game.ice - 1
      and (@is_passing()
        or (@letter() is some(key)
          and after.game.keyboard.heat(key) < @app.game.keyboard.heat(key)))
  }
}

// ## Giving up and playing again

spec fn Input.is_giving_up(self) -> Bool {
  @app.phase is :asking_to_give_up and @event is :key(:enter, _) and not @may_follow_esc()
}

spec fn Input.is_rematch(self) -> Bool {
  @app.phase is :over and @event is :key(:char(' '), :plain)
}

// The question is up from the Esc that asks it until the very next key, whatever that is.
pub spec fn Input.give_up_question_lasts_one_key(self, after: App) -> Bool {
  if @is_press() {
    (after.phase is :asking_to_give_up)
      == (@event is :key(:escape, _) and (@is_in_play() or @app.phase is :playing))
  }
}

pub spec fn Input.enter_gives_up_when_asked(self, after: App) -> Bool {
  if @is_giving_up() { after.phase is :over }
}

// While there's an answer, the only way to end the game is Esc and then Enter.
pub spec fn Input.only_giving_up_ends_game_early(self, after: App) -> Bool {
  if @app.phase is not :over and not @is_giving_up() {
    (after.phase is :over) == after.game.is_exhausted()
  }
}

pub spec fn Input.rematch_starts_fresh(self, after: App) -> Bool {
  if @is_rematch() { after.game.is_fresh() }
}

// ## What stays as it was

// No other key changes the heat, the ice, the used words, the category or the score.
pub spec fn Input.other_keys_keep_the_turn(self, after: App) -> Bool {
  if not @is_turn() and not @is_cooling() and not @is_passing() and not @is_rematch() {
    after.game.is_same_turn(@app.game)
  }
}

// Within a game, no key brings back one that has melted.
pub spec fn Input.lava_stays(self, after: App) -> Bool {
  every key: Letter {
    if @app.game.keyboard.is_melted(key) and not @is_rematch() {
      after.game.keyboard.is_melted(key)
    }
  }
}

// No key loses the best score or invents one.
pub spec fn Input.best_score_is_kept(self, after: App) -> Bool {
  after.best() == max(@app.best(), after.game.score)
}

pub spec fn Input.paste_or_click_changes_nothing(self, after: App) -> Bool {
  if not @is_press() { identical(after, @app) }
}
