// Types into the built program, PROGRAM, on a terminal of its own, and checks what it draws.
import exec
import net
import settings
import tasks
import extra/tui

// Plays the program's output on `screen`, which is a terminal emulator, until that shows `text`.
fn wait_for(terminal: net.Conn, edit screen: tui.Pane, text: Str) {
  while not screen.frame(0).text().contains(text) {
    output = tasks.limit_waits(10s, () => terminal.next()) catch _ { none }
    _ = screen.push(output else panic("it didn't show {text}, but {screen.frame(0).text()}"))
  }
}

fn main() {
  program = settings.program("PROGRAM") else panic("PROGRAM isn't set")
  options = exec.Start {
    input: :terminal,
    output: :terminal,
    rows: 24,
    columns: 80,
    input_permit: exec.any_input(),
  }

  // To pass arguments, write "{program} ARG" in place of `program`.
  :started(child) = exec.start(program, options) else panic("it didn't start")
  terminal = Exec.stream(child, :input) else panic("it has no terminal")
  var screen = tui.Pane.new(80, 24, 0)
  wait_for(terminal, edit screen, "THE KEYBOARD IS LAVA")

  // The emulator marks a paste as one only if the program asked it to, as a real terminal does.
  terminal.add("q".bytes + screen.encode_event(:paste("pasted\r"), 0, 0) + "éßzq".bytes)
  wait_for(terminal, edit screen, " QEZQ")

  // A word has no limit on its length, and a hint replaces it.
  terminal.add(("x".repeat(4000) + "end\r").bytes)
  wait_for(terminal, edit screen, "XXEND")
  wait_for(terminal, edit screen, "That's not on my list.")
  terminal.add("\t".bytes)
  wait_for(terminal, edit screen, "0→")

  terminal.add("*".bytes)
  wait_for(terminal, edit screen, "You have no ice.")

  // Hints alone play a whole game, in far fewer turns than these.
  terminal.add("\r\t".repeat(200).bytes)
  wait_for(terminal, edit screen, "No answer is left")
  terminal.add(" ".bytes)
  wait_for(terminal, edit screen, "Best 0")
  terminal.add("\x1b".bytes)
  wait_for(terminal, edit screen, "Give up this game?")
  terminal.add("\r".bytes)
  wait_for(terminal, edit screen, "you could have said")
  terminal.add("\x1b".bytes)

  // Read to the end, since it can't end while the terminal's buffer is full.
  while tasks.limit_waits(10s, () => terminal.next()) is not none {}
  if not exec.wait_for_end(child) is :exited(0) { panic("it didn't end cleanly") }
}
