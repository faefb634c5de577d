// What each key does, on each screen.
import extra/term_ui as ui
import extra/tui { Event, Mods }
import ./app { App, letter_of }
import ./layout { Letter }

const ctrl_c: u8 = 0x03

// Returns whether the event was taken.
//
// A terminal sends Esc and a quick second key just as it sends that key with Alt, and in tmux half
// a second is quick. So a key with Alt is read in whichever way can't cost the player anything.
pub fn handle(edit app: App, event: Event) -> Bool {
  spec may_follow_esc = event is :key(_, held) and held.has_alt
  spec was_asking = (old app).phase is :asking_to_give_up
  spec is_press = event is :key(_, _) | :unknown(_)
  spec is_in_play = if was_asking {
    may_follow_esc or event is not :key(:enter | :escape, _)
  } else {
    (old app).phase is :playing and not may_follow_esc
  }

  spec is_turn =
    is_in_play and event is :key(:enter, _) and (old app).game.is_answer((old app).draft)
  spec is_rematch = (old app).phase is :over and event is :key(:char(' '), :plain)
  spec is_giving_up = was_asking and event is :key(:enter, _) and not may_follow_esc
  spec was_offering_ice = (old app).phase is :asking_to_use_ice
  spec letter = if event is :key(:char(typed), :plain) { letter_of(typed) } else { none }
  spec is_cooling = was_offering_ice and letter is some(chosen) and (old app).game.can_cool(chosen)
  spec is_passing =
    was_offering_ice and event is :key(:char(' '), :plain) and (old app).game.can_pass()

  // Enter plays and scores an answer, and leaves the heat and the ice that were previewed.
  claim if is_turn {
    app.game.used == (old app).game.used + [(old app).draft]
      and app.game.keyboard == (old app).preview()
      and app.game.ice == (old app).game.ice + (if (old app).wins_cube() { 1 } else { 0 })
      and app.game.score
        == (old app).game.score + (if (old app).game.has_taken_hint { 0 } else { 1 })
  }

  // That heat comes from the letters that were typed, even if the answer is listed another way.
  claim if is_turn {
    app.game.keyboard == (old app).game.keyboard.after((old app).draft)
  }

  // At "Use an ice cube?", a letter cools its key for one cube, unless that's melted or cold.
  claim if is_cooling and letter is some(chosen) { app.game.has_cooled(chosen, (old app).game) }

  // There Space passes for one cube, unless no other category can be answered.
  claim if is_passing { app.game.has_passed((old app).game) and app.draft.is_empty() }

  // Any key ends that question, and only a pass touches the word.
  claim if was_offering_ice and is_press {
    app.phase is :playing and (is_passing or app.draft == (old app).draft)
  }

  // Spending ice never melts a key, brings one back or ends the game.
  claim if was_offering_ice {
    app.game.keyboard.has_same_lava((old app).game.keyboard) and app.phase is not :over
  }

  // A cube is lost only for a key that got cooler or a category that was passed.
  claim if app.game.ice < (old app).game.ice and not is_rematch {
    app.game.ice == (old app).game.ice - 1
      and (is_passing
        or (letter is some(chosen)
          and app.game.keyboard.heat(chosen) < (old app).game.keyboard.heat(chosen)))
  }

  // No other key changes the heat, the ice, the used words, the category or the score.
  claim if not is_turn and not is_cooling and not is_passing and not is_rematch {
    app.game.is_same_turn((old app).game)
  }

  // Space starts a cold game, and no key loses the best score or invents one.
  claim if is_rematch { app.game.is_fresh() }
  claim app.best() == max((old app).best(), app.game.score)

  // Tab types an answer and forfeits its point, which no other key does.
  claim if is_in_play and event is :key(:tab, _) {
    app.game.is_answer(app.draft) and app.game.has_taken_hint
  } else {
    (old app).game.has_taken_hint or not app.game.has_taken_hint
  }

  // It types a listed spelling whenever one would be accepted.
  claim if is_in_play and event is :key(:tab, _) and (old app).game.has_listed_answer() {
    app.game.is_listed_answer(app.draft)
  }

  // Within a game, no key brings back one that has melted.
  claim every key: Letter {
    if (old app).game.keyboard.is_melted(key) and not is_rematch {
      app.game.keyboard.is_melted(key)
    }
  }

  // While there's an answer, the only way to end the game is Esc and then Enter.
  claim if (old app).phase is not :over and not is_giving_up {
    (app.phase is :over) == app.game.is_exhausted()
  }

  claim if is_giving_up { app.phase is :over }

  // The question is up from the Esc that asks it until the very next key, whatever that is.
  claim if is_press {
    (app.phase is :asking_to_give_up)
      == (event is :key(:escape, _) and (is_in_play or (old app).phase is :playing))
  }

  // So is "Use an ice cube?", from a * that's pressed with a cube in hand.
  claim if is_press and app.phase is :asking_to_use_ice {
    is_in_play and event is :key(:char('*'), _)
  }

  claim if is_in_play and event is :key(:char('*'), :plain) {
    (app.phase is :asking_to_use_ice) == (app.game.ice > 0)
  }

  // A paste or a click changes nothing.
  claim if not is_press { identical(app, old app) }

  // On every screen, Ctrl-C straight after Esc quits, and is marked as an interruption.
  claim if event is :key(:char('c'), :ctrl_alt) { app.is_interrupted and ui.quit called }

  is_taken = match app.phase {
    :playing => event is :key(key, mods) and handle_in_play(edit app, key, mods)
    :asking_to_give_up => answer_give_up_question(edit app, event)
    :asking_to_use_ice => answer_ice_question(edit app, event)
    :over => handle_on_final_screen(edit app, event)
  }

  // This comes last, as the library's own Ctrl-C does, so that every key ends a question.
  if hides_ctrl_c(event) {
    app.interrupt()
    ui.quit()
  }

  is_taken
}

// Returns whether the key was taken.
fn handle_in_play(edit app: App, key: tui.Key, mods: Mods) -> Bool {
  proved require app.phase is :playing

  match (key, mods) {
    (:char('*'), :plain) => app.ask_to_use_ice()
    (:char(char), :plain) => app.type_char(char)
    (:backspace, _) | (:char('h'), :ctrl) => app.erase_letter()
    (:char('u' | 'w'), :ctrl) => app.erase_word()
    (:enter, _) if not mods.has_alt => app.submit()
    (:tab, _) if not mods.has_alt => app.ask_for_hint()
    (:escape, _) => app.ask_to_give_up()
    else => return false
  }

  true
}

// Returns whether the event was taken.
fn answer_give_up_question(edit app: App, event: Event) -> Bool {
  proved require app.phase is :asking_to_give_up

  match event {
    :key(:enter, mods) if not mods.has_alt => app.give_up()
    :key(:escape, mods) if not mods.has_alt => app.keep_playing()
    // Any other key answers no, and then does its job. With Alt, the Esc before it was the answer.
    :key(key, mods) => {
      app.keep_playing()
      return handle_in_play(edit app, key, if mods.has_alt { without_esc(mods) } else { mods })
    }
    // A key that the library can't name, such as the keypad's 5, answers no too.
    :unknown(_) => {
      app.keep_playing()
      return false
    }
    else => return false
  }

  true
}

// Of the modifiers that a key had before Esc was joined to it, only Ctrl matters here.
fn without_esc(mods: Mods) -> Mods {
  if mods.has_ctrl { :ctrl } else { :plain }
}

// Returns whether the event was taken. A key that cancels isn't, so that Ctrl-C still leaves.
fn answer_ice_question(edit app: App, event: Event) -> Bool {
  proved require app.phase is :asking_to_use_ice

  match event {
    :key(:char(' '), :plain) => app.pass()
    :key(:char(char), :plain) if letter_of(char) is some(key) => app.cool(key)
    :key(_, _) | :unknown(_) => {
      app.keep_playing()
      return false
    }
    else => return false
  }

  true
}

// Returns whether the event was taken.
fn handle_on_final_screen(edit app: App, event: Event) -> Bool {
  proved require app.phase is :over

  match event {
    // Not Enter, since a second one after the last word would skip the score.
    :key(:char(' '), :plain) => app.play_again()
    :key(:escape, _) => ui.quit()
    else => return false
  }

  true
}

// The library leaves at Ctrl-C, but not if a quick Esc has made it part of another key. That's
// Ctrl-Alt-C, or after Esc [ M or Esc [ [, one with no name.
fn hides_ctrl_c(event: Event) -> Bool {
  event is :key(:char('c'), :ctrl_alt) or (event is :unknown(sent) and sent.has(ctrl_c))
}
