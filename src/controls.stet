// What each key does, on each screen.
import extra/term_ui as ui
import extra/tui { Event, Mods }
import ./app { App, letter_of }
import ./control_rules { Input }

const ctrl_c: u8 = 0x03

// Returns whether the event was taken.
//
// A terminal sends Esc and a quick second key just as it sends that key with Alt, and in tmux half
// a second is quick. So a key with Alt is read in whichever way can't cost the player anything.
pub fn handle(edit app: App, event: Event) -> Bool {
  spec input = Input { app: old app, event }

  claim input.enter_plays_as_previewed(app)
  claim input.heat_comes_from_typed_letters(app)
  claim input.only_tab_hints(app)
  claim input.hint_prefers_listed_spelling(app)

  claim input.star_offers_held_ice(app)
  claim input.only_star_offers_ice(app)
  claim input.letter_cools_its_key(app)
  claim input.space_passes(app)
  claim input.any_key_ends_ice_question(app)
  claim input.ice_does_no_harm(app)
  claim input.no_cube_is_wasted(app)

  claim input.give_up_question_lasts_one_key(app)
  claim input.enter_gives_up_when_asked(app)
  claim input.only_giving_up_ends_game_early(app)
  claim input.rematch_starts_fresh(app)

  claim input.other_keys_keep_the_turn(app)
  claim input.lava_stays(app)
  claim input.best_score_is_kept(app)
  claim input.paste_or_click_changes_nothing(app)

  // On every screen, Ctrl-C straight after Esc quits, and is marked as an interruption.
  claim if event is :key(:char('c'), :ctrl_alt) { app.is_interrupted and ui.quit called }

  is_taken = match app.phase {
    :playing => event is :key(key, mods) and handle_in_play(edit app, key, mods)
    :asking_to_give_up => answer_give_up_question(edit app, event)
    :asking_to_use_ice => answer_ice_question(edit app, event)
    :over => handle_on_final_screen(edit app, event)
  }

  // This comes last, as the library's own Ctrl-C does, so that every key ends a question.
  if hides_ctrl_c(event) {
    app.interrupt()
    ui.quit()
  }

  is_taken
}

// Returns whether the key was taken.
fn handle_in_play(edit app: App, key: tui.Key, mods: Mods) -> Bool {
  proved require app.phase is :playing

  match (key, mods) {
    (:char('*'), :plain) => app.ask_to_use_ice()
    (:char(char), :plain) => app.type_char(char)
    (:backspace, _) | (:char('h'), :ctrl) => app.erase_letter()
    (:char('u' | 'w'), :ctrl) => app.erase_word()
    (:enter, _) if not mods.has_alt => app.submit()
    (:tab, _) if not mods.has_alt => app.ask_for_hint()
    (:escape, _) => app.ask_to_give_up()
    else => return false
  }

  true
}

// Returns whether the event was taken.
fn answer_give_up_question(edit app: App, event: Event) -> Bool {
  proved require app.phase is :asking_to_give_up

  match event {
    :key(:enter, mods) if not mods.has_alt => app.give_up()
    :key(:escape, mods) if not mods.has_alt => app.keep_playing()
    // Any other key answers no, and then does its job. With Alt, the Esc before it was the answer.
    :key(key, mods) => {
      app.keep_playing()
      return handle_in_play(edit app, key, if mods.has_alt { without_esc(mods) } else { mods })
    }
    // A key that the library can't name, such as the keypad's 5, answers no too.
    :unknown(_) => {
      app.keep_playing()
      return false
    }
    else => return false
  }

  true
}

// Of the modifiers that a key had before Esc was joined to it, only Ctrl matters here.
fn without_esc(mods: Mods) -> Mods {
  if mods.has_ctrl { :ctrl } else { :plain }
}

// Returns whether the event was taken. A key that cancels isn't, so that Ctrl-C still leaves.
fn answer_ice_question(edit app: App, event: Event) -> Bool {
  proved require app.phase is :asking_to_use_ice

  match event {
    :key(:char(' '), :plain) => app.pass()
    :key(:char(char), :plain) if letter_of(char) is some(key) => app.cool(key)
    :key(_, _) | :unknown(_) => {
      app.keep_playing()
      return false
    }
    else => return false
  }

  true
}

// Returns whether the event was taken.
fn handle_on_final_screen(edit app: App, event: Event) -> Bool {
  proved require app.phase is :over

  match event {
    // Not Enter, since a second one after the last word would skip the score.
    :key(:char(' '), :plain) => app.play_again()
    :key(:escape, _) => ui.quit()
    else => return false
  }

  true
}

// The library leaves at Ctrl-C, but not if a quick Esc has made it part of another key. That's
// Ctrl-Alt-C, or after Esc [ M or Esc [ [, one with no name.
fn hides_ctrl_c(event: Event) -> Bool {
  event is :key(:char('c'), :ctrl_alt) or (event is :unknown(sent) and sent.has(ctrl_c))
}
