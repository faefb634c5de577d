// The state of the interface, and what the player can do to it.
import ./categories { Category }
import ./game { Game, IceRefusal, Refusal }
import ./keyboard { Keyboard }
import ./layout { Layout, Letter }

// What came of the last Enter, or of trying to use ice. It's shown until the player types again.
pub type Notice =
  | refused(Refusal)
  | accepted(word: Text, melted: List<Letter>, won_cube: Bool)
  | no_ice
  | ice_refused(IceRefusal)
  | cooled(Letter)
  | passed

pub type Phase = playing | asking_to_give_up | asking_to_use_ice | over

pub type App {
  pub readonly game: Game,
  pub readonly phase: Phase,
  // The best score of the earlier games since the program started.
  pub readonly earlier_best: Size? = none,
  pub readonly draft: Text = "",
  pub readonly notice: Notice? = none,
  // Whether the view quit for a Ctrl-C that the terminal library would have missed.
  pub readonly is_interrupted: Bool = false,
}
  // Until the game is over, it asks for something that can be answered.
  claim if @phase is not :over { @game.asks_what_can_be_answered() }
  // It offers to use a cube only if there is one.
  claim if @phase is :asking_to_use_ice { @game.ice > 0 }
  // Unless the player gives up, it doesn't end while any category has an answer.
  claim every method except [give_up] {
    if (old @phase) is not :over and @phase is :over { @game.is_exhausted() }
  }
  // A game that's over stays as it ended.
  claim every method except [play_again] {
    if (old @phase) is :over { @phase is :over and identical(@game, old @game) }
  }
  // Only Enter, spending ice and a new game can change the heat, the ice, the used words, the
  // category or the score.
  claim every method except [submit, cool, pass, play_again] { @game.is_same_turn(old @game) }
  // Only a hint forfeits a turn's point, and only playing or passing the turn lifts that.
  claim every method except [ask_for_hint, submit, pass, play_again] {
    @game.has_taken_hint() == (old @game).has_taken_hint()
  }
  // The best score never drops, and rises only to a score that was reached.
  claim every method { @best() == max((old self).best(), @game.score) }

pub fn App.new(take categories: Frozen<List<Category>>, layout: Layout, seed: Int) -> App {
  claim result.phase == if result.game.is_exhausted() { :over } else { :playing }
  claim result.game.is_fresh() and result.draft.is_empty() and result.best() == 0

  first = Game.new(categories, layout, seed)
  App { phase: phase_of(first), game: first }
}

fn phase_of(current: Game) -> Phase {
  if current.category() is none { :over } else { :playing }
}

pub fn App.best(self) -> Size { max(@earlier_best else 0, @game.score) }

pub fn App.interrupt(edit self) { @is_interrupted = true }

pub fn App.ask_to_give_up(edit self) {
  proved require @phase is :playing
  claim @phase is :asking_to_give_up and @draft == old @draft

  @phase = :asking_to_give_up
}

pub fn App.keep_playing(edit self) {
  proved require @phase is :asking_to_give_up | :asking_to_use_ice
  claim @phase is :playing and @draft == old @draft

  @phase = phase_of(@game)
}

pub fn App.give_up(edit self) {
  proved require @phase is :asking_to_give_up
  claim @phase is :over

  @phase = :over
  @erase_word()
}

pub fn App.play_again(edit self) {
  proved require @phase is :over
  claim @phase == if @game.is_exhausted() { :over } else { :playing }
  claim @game.is_fresh() and @draft.is_empty()

  next = @game.rematch()
  self = App { phase: phase_of(next), game: next, earlier_best: @best() }
}

// Only letters count, so "Polar bear" is typed as polarbear.
pub fn App.type_char(edit self, char: Char) {
  claim if without_accent(char) is 'a'..='z' | 'A'..='Z' {
    @draft.bytes == (old @draft).bytes + [u8(Int(without_accent(char))).lower_ascii()]
  } else {
    identical(self, old self)
  }

  letter = letter_of(char) else return
  @draft.push(letter)
  @notice = none
}

// Returns the letter that a character counts as, if any.
pub fn letter_of(char: Char) -> Letter? { Letter.of(Int(without_accent(char).lower_ascii())) }

table without_accent(char: Char) -> Char {
  'à'..='å' or 'À'..='Å'               => 'a'
  'ç' or 'Ç'                           => 'c'
  'è'..='ë' or 'È'..='Ë'               => 'e'
  'ì'..='ï' or 'Ì'..='Ï'               => 'i'
  'ñ' or 'Ñ'                           => 'n'
  'ò'..='ö' or 'ø' or 'Ò'..='Ö' or 'Ø' => 'o'
  'ù'..='ü' or 'Ù'..='Ü'               => 'u'
  'ý' or 'ÿ' or 'Ý' or 'Ÿ'             => 'y'
  else                                 => char
}

claim every char: Char { without_accent(char) == char or char is 'À'..='ÿ' | 'Ÿ' }

pub fn App.erase_letter(edit self) {
  _ = @draft.pop()
  @notice = none
}

pub fn App.erase_word(edit self) {
  @draft.clear()
  @notice = none
}

// The hint replaces the draft, so that the player sees its preview before playing it.
pub fn App.ask_for_hint(edit self) {
  proved require @phase is :playing

  // There's always a hint, and Enter would accept it.
  claim @phase is :playing and @game.is_answer(@draft) and @game.has_taken_hint()
  claim if (old @game).has_listed_answer() { @game.is_listed_answer(@draft) }
  claim never panics

  @draft = @game.take_hint() else return
  @notice = none
}

// A game that was given up still has its last turn's cube, which can't be won any more.
pub fn App.shown_cube(self) -> Letter? {
  claim if @phase is :over { result is none } else { result == @game.shown_cube() }

  if @phase is :over { none } else { @game.shown_cube() }
}

// Returns the keyboard as Enter would leave it.
pub fn App.preview(self) -> Keyboard { @game.preview(@draft) }

// Returns whether Enter would win a cube.
pub fn App.wins_cube(self) -> Bool { @game.wins_cube(@draft) }

// A word that's refused stays, so that it can be corrected.
pub fn App.submit(edit self) {
  proved require @phase is :playing
  claim @game.keyboard == (old self).preview()
  claim @game.ice == (old @game).ice + (if (old self).wins_cube() { 1 } else { 0 })
  claim @phase == if @game.is_exhausted() { :over } else { :playing }

  // An answer is always played, and scores unless there was a hint. Anything else costs nothing.
  claim if (old @game).is_answer(old @draft) {
    @game.keyboard == (old @game).keyboard.after(old @draft)
      and @game.played == (old @game).played + [old @draft]
      and @game.score == (old @game).score + (if (old @game).has_taken_hint() { 0 } else { 1 })
      and not @game.has_taken_hint()
      and @draft.is_empty()
  } else {
    identical(@game, old @game) and @phase is :playing and @draft == old @draft
  }

  claim if not (old @draft).is_empty() and (old @game).refusal(old @draft) is some(reason) {
    @notice == :refused(reason)
  }

  // The screen would undo a panic, and so drop the word without saying why.
  claim never panics

  before = @game.keyboard
  wins_cube = @wins_cube()
  @game.play(@draft) catch refusal {
    if not @draft.is_empty() { @notice = :refused(refusal) }
    return
  }

  @notice = :accepted(replace(edit @draft, ""), @game.keyboard.melted_since(before), wins_cube)
  @phase = phase_of(@game)
}

pub fn App.ask_to_use_ice(edit self) {
  proved require @phase is :playing
  claim @phase == if @game.ice > 0 { :asking_to_use_ice } else { :playing }
  claim @draft == old @draft

  if @game.ice > 0 { @phase = :asking_to_use_ice } else { @notice = :no_ice }
}

pub fn App.cool(edit self, key: Letter) {
  proved require @phase is :asking_to_use_ice
  claim @phase is :playing and @draft == old @draft
  claim if (old @game).can_cool(key) {
    @game.has_cooled(key, old @game)
  } else {
    identical(@game, old @game)
  }

  claim never panics

  @phase = :playing
  @game.cool(key) catch refusal {
    @notice = :ice_refused(refusal)
    return
  }

  @notice = :cooled(key)
}

pub fn App.pass(edit self) {
  proved require @phase is :asking_to_use_ice
  claim @phase is :playing
  claim if (old @game).can_pass() {
    @game.has_passed(old @game) and @draft.is_empty()
  } else {
    identical(@game, old @game) and @draft == old @draft
  }

  claim never panics

  @phase = :playing
  @game.pass() catch refusal {
    @notice = :ice_refused(refusal)
    return
  }

  @draft.clear()
  @notice = :passed
}
