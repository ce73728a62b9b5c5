// one-cell-changed [--seed N]
//
// Takes over the terminal and runs the game until the player quits.
import cli
import io
import screen_io { ScreenIo }
import terminal
import extra/term_ui as ui
import ./app { App }
import ./view

// Rewind a cellular automaton, flip one cell, and watch the difference spread.
data Options {
  seed: Int?,  // scatter the same cells each time, in a window of the same size
}

Options is cli.Cli { seed as "--seed N" }

// How long the program has to finish after a signal such as SIGTERM.
const time_to_stop = 5s

fn play(seed: Int) -> ui.Ending {
  (ending, received) = terminal.full_screen(time_to_stop, screen => with ScreenIo = screen.io() {
    (columns, rows) = ScreenIo.size()
    var app = App.new(seed, view.room_in(columns, rows))

    // Only the close-up can be read without color.
    if ScreenIo.palette() is :plain | :no_color { app.apply(:zoom) }
    ui.run(edit app, view.options, (edit draft, edit provider) => with ui.View = edit provider {
      view.show(edit draft)
    })
  })

  // If a signal stopped the program, it exits by that signal once main has returned.
  if received is some(signal) { Signals.exit_with_signal(signal) }
  ending
}

fn main() -> u8 {
  options = cli.read<Options>("one-cell-changed") catch e { return cli.report(e) }
  ending = play(options.seed else Random.below(Int.max_value())) catch e {
    return io.report(1, "one-cell-changed: can't use the terminal: {e}")
  }

  match ending {
    :quit => 0
    :interrupted => 130  // as a shell reports Ctrl-C
  }
}
