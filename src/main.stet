// lava
//
// Plays The Keyboard Is Lava on the terminal until the player quits.
import cli
import io
import screen_io { ScreenIo }
import terminal
import extra/term_ui as ui
import ./app { App }
import ./categories
import ./layout { Layout }
import ./view

// A word game in which the keys that you press heat up and melt.
data Options {
  layout: Layout = :qwerty,  // the keyboard that you type on
  seed: Int?,                // call the categories in an order that can be repeated
}

Options is cli.Cli { layout as "--layout", seed as "--seed N" }

// How long the program has to finish after a signal such as SIGTERM.
const time_to_stop = 5s

// Takes over the terminal, runs the view until it ends, and then puts the terminal back.
fn run_on_screen(edit app: App) -> ui.Ending {
  (ending, received) = terminal.full_screen(time_to_stop, screen => with ScreenIo = screen.io() {
    ui.run(edit app, (edit draft, edit provider) => with ui.View = edit provider {
      view.show(edit draft)
    })
  })

  // If a signal stopped the program, it exits by that signal once main has returned.
  if received is some(signal) { Signals.exit_with_signal(signal) }
  if app.is_interrupted { :interrupted } else { ending }
}

fn main() -> u8 {
  options = cli.read<Options>("lava") catch e { return cli.report(e) }
  seed = options.seed else Random.below(1 << 32)
  var app = App.new(Frozen.of(categories.built_in), options.layout, seed)
  ending = run_on_screen(edit app) catch e {
    return io.report(1, "lava: can't use the terminal: {e}")
  }

  if ending is :quit { Console.print("Your best score was {app.best()}.") }
  match ending {
    :quit => 0
    :interrupted => 130  // as a shell reports Ctrl-C
  }
}
