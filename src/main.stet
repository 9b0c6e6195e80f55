// muffin-or-puppy [--seed N] [--endless]
//
// Plays the game on the terminal until the player quits.
import cli
import io
import screen_io { ScreenIo }
import terminal
import extra/term_ui as ui
import ./app { App }
import ./game { Game }
import ./view

// Keep a sorting gate honest while the muffins and puppies on its belt slowly change.
data Options {
  seed: Int?,     // play the same seasons and arrivals again
  endless: Bool,  // play on year after year, with free swaps and nothing to win or lose
}

Options is cli.Cli { seed as "--seed N" }

// How long the program has to finish after a signal such as SIGTERM.
const time_to_stop = 5s

// Takes over the terminal, runs the view until it ends, and then puts the terminal back.
fn run_on_screen(edit app: App) -> ui.Ending {
  (ending, received) = terminal.full_screen(time_to_stop, screen => with ScreenIo = screen.io() {
    ui.run(
      edit app,
      // No key needs Alt, and a terminal sends that just as it does Esc and a quick second key.
      ui.Options { uses_mouse: false, uses_alt: false },
      (edit draft, edit provider) => with ui.View = edit provider { view.show(edit draft) },
    )
  })

  // If a signal stopped the program, it exits by that signal once main has returned.
  if received is some(signal) { Signals.exit_with_signal(signal) }
  ending
}

fn farewell(played: Game) -> Text {
  counts = played.belt.tallies
  right = counts.right()
  "The gate got {right} of {counts.total()} right. For the same belt again, add --seed {played.seed}"
}

fn main() -> u8 {
  options = cli.read<Options>("muffin-or-puppy") catch e { return cli.report(e) }
  var app = App.new(options.seed else Random.below(game.seed_count), options.endless)
  ending = run_on_screen(edit app) catch e {
    return io.report(1, "muffin-or-puppy: can't use the terminal: {e}")
  }

  Console.print(farewell(app.game))
  match ending {
    :quit => 0
    :interrupted => 130  // as a shell reports Ctrl-C
  }
}
