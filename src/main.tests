// These tests run the real main on a fake terminal. Time is simulated, so waiting takes no time.
import sockets { FakeSignals }
import system { FakeEnv, FakeLog, FakeStdin, FakeStdout }
import unix { FakeTerminal }
import ./game { Game }
import ./sample_games { seeded }

with Env = FakeEnv.new(),
  Log = FakeLog.new(),
  Signals = FakeSignals.new(),
  Stdin = FakeStdin { input: [], stays_open: true },
  Stdout, Console = FakeStdout.new(),
  Terminal = FakeTerminal.new()

test "giving up and quitting prints the best score, and the terminal is put back" {
  // If a key were lost, the program would rightly keep running.
  run_as_written()
  Stdin.after(1s, "\x1b")
  Stdin.after(2s, "\r")
  Stdin.after(3s, "\x1b")
  expect main() == 0 and Terminal.mode is :normal
  expect Stdout.out.contains("GAME OVER") and Stdout.out.contains("Your best score was 0.")
}

// Each screen, the keys that reach it, and some of its text.
table Screen       | seed: Str | first_keys: Str | next_keys: Str | text: Str {
  playing          | "5"       | ""              | ""             | "Name a country"
  give_up_question | "5"       | "\x1b"          | ""             | "Give up this game?"
  ice_question     | "58"      | "KEYS\r"        | "*"            | "Use an ice cube?"
  over             | "5"       | "\x1b"          | "\r"           | "GAME OVER"
}

// Checks that these keys, sent together, end the program as Ctrl-C does.
fn check_interrupts(screen: Screen, keys: Str) {
  Env.arguments = ["--seed", screen.seed]
  for at, sent in [screen.first_keys, screen.next_keys, keys] {
    if not sent.is_empty() { Stdin.after(1s * (at + 1), sent) }
  }

  // If the keys are lost, this ends the run, so that the test fails and doesn't hang.
  Signals.after(10s, :term)
  expect main() == 130 and Signals.exit_signal is none and Terminal.mode is :normal
  expect Stdout.out.contains(screen.text) and not Stdout.out.contains("best score")
}

test "Ctrl-C leaves on every screen, even straight after Esc" {
  run_as_written()
  check_interrupts(each(Screen.all), each("\x03", "\x1b\x03"))
}

// After Esc, these can begin or continue a special key, a mouse report or a terminal's reply.
const sequence_keys = "[OM]P_<?1;"

test "Ctrl-C leaves whatever quick keys come between Esc and it, or after it" (
  screen: Screen,
  between: List<u8>,
  after: List<u8>,
) {
  set_time_limit(120s)
  run_as_written()
  (first, last) = (quick_keys(between), quick_keys(after))
  check_interrupts(screen, "\x1b{first}\x03{last}")
}

test "Ctrl-C leaves after Esc, a [ and any such key" {
  run_as_written()
  check_interrupts(:playing, "\x1b[{each(sequence_keys.char_list())}\x03{each("", "11")}")
}

fn quick_keys(choices: [u8]) -> Text {
  choices.map(choice => "{Char(sequence_keys[choice % sequence_keys.size])}").join("")
}

test "the terminal is put back after SIGTERM" {
  run_as_written()  // If the signal were lost, the program would rightly keep running.
  Signals.after(1s, :term)
  _ = main()
  expect Terminal.mode is :normal and Signals.exit_signal == :term
}

test "it says so if there's no terminal" {
  Terminal.attached = false
  expect main() == 1 and Log.lines.any(line => line.contains("can't use the terminal"))
}

test "--layout chooses the keyboard" {
  run_as_written()
  Env.arguments = ["--layout", "azerty"]
  Stdin.after(1s, "\x03")
  _ = main()
  expect Stdout.out.find_bytes(" Z  ") is some(z)
    and Stdout.out.find_bytes(" Q  ") is some(q)
    and z < q
}

test "an unknown layout is refused" {
  run_as_written()
  Env.arguments = ["--layout", "piano"]
  expect main() == 2
}

// Runs the program on these keys, a second apart, and returns all that it wrote.
fn output_of(keys: [Text]) -> Text {
  Stdout.out.clear()
  for at, some_keys in keys { Stdin.after(1s * (at + 1), some_keys) }
  expect main() == 0
  Stdout.out.utf8_lossy()
}

const give_up: List<Text> = ["\x1b", "\r"]
const play_again: List<Text> = [" "]
const quit: List<Text> = ["\x1b"]

// Returns the keys that play the game's next turns, each with the first answer in the list.
fn turns(take game: Game, count: Size) -> List<Text> {
  var keys = List<Text>()
  for _ in 0..count {
    word = game.answers().first() else panic("the game ended early")
    keys.push("{word}\r")
    game.play(word)
  }

  keys
}

test "--seed decides the game, so that words worked out beforehand all score" {
  run_as_written()
  seed = each(0, 7, -7, Int.max_value())
  Env.arguments = ["--seed", "{seed}"]
  expect output_of(turns(seeded(seed).game, 5) + give_up + quit).ends_with("best score was 5.\n")
}

// Three hinted turns, in each of two games.
fn two_short_games() -> List<Text> {
  one: List<Text> = ["\t", "\r", "\t", "\r", "\t", "\r"]
  one + give_up + play_again + one + give_up + quit
}

test "the same seed and keys give the same screens, even in a second game" {
  run_as_written()
  Env.arguments = ["--seed", "7"]
  first = output_of(two_short_games())
  expect output_of(two_short_games()) == first
  Env.arguments = ["--seed", "8"]
  expect output_of(two_short_games()) != first
}

test "without a seed, each run is a different game" {
  run_as_written()
  expect output_of(two_short_games()) != output_of(two_short_games())
}

test "a seed that isn't a whole number is refused" {
  run_as_written()
  Env.arguments = ["--seed", each("seven", "1.5", "9223372036854775808")]
  expect main() == 2
}

test "quitting prints the best score of all the games, and not the last" {
  run_as_written()
  Env.arguments = ["--seed", "7"]
  keys = turns(seeded(7).game, 3) + give_up + play_again + give_up + play_again + give_up + quit
  expect output_of(keys).ends_with("Your best score was 3.\n")
}
