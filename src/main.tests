// These tests run the real main on a fake terminal. Time is simulated, so waiting takes no time.
import sockets { FakeSignals }
import system { FakeEnv, FakeLog, FakeStdin, FakeStdout }
import unix { FakeTerminal }
import extra/tui
import ./playing

with Env = FakeEnv.new(),
  Log = FakeLog.new(),
  Signals = FakeSignals.new(),
  Stdin = FakeStdin { input: [], stays_open: true },
  Stdout, Console = FakeStdout.new(),
  Terminal = FakeTerminal.new()

test "q and y quit, and the terminal is put back" {
  // If a key were lost, the program would rightly keep running.
  run_as_written()
  Env.arguments = ["--seed", "-7"]
  Stdin.after(1s, "\r")
  Stdin.after(7s, "qy")
  expect main() == 0 and Terminal.mode is :normal
  expect Stdout.out.contains("12 swaps left")
  expect Stdout.out.ends_with("The gate got 3 of 3 right. For the same belt again, add --seed -7\n")
}

test "Ctrl-C isn't a success" {
  run_as_written()
  Stdin.after(1s, "\x03")
  expect main() == 130
}

test "q asks first, and then y or Ctrl-C ends the game" {
  run_as_written()
  (answer, code) = each(("y", 0), ("\x03", 130))
  Env.arguments = ["--seed", "1"]
  Stdin.after(1s, "\r fff2q")
  Stdin.after(2s, answer)
  expect main() == code and Stdout.out.contains("Quit this game? It isn't saved.")
  expect Stdout.out.ends_with(
    "The gate got 23 of 25 right. For the same belt again, add --seed 1\n"
  )
}

test "the terminal is put back after SIGTERM" {
  run_as_written()  // If the signal were lost, the program would rightly keep running.
  Signals.after(1s, :term)
  _ = main()
  expect Terminal.mode is :normal and Signals.exit_signal == :term
}

test "it says so if there's no terminal" {
  Terminal.attached = false
  expect main() == 1 and Log.lines.any(line => line.contains("can't use the terminal"))
}

test "a seed has to be a number" {
  Env.arguments = ["--seed", "bagel"]
  expect main() == 2 and Terminal.mode is :normal
}

test "the farewell counts both kinds of mistake against the gate" {
  var played = Game.new(1)
  for _ in 0..150 * game.spacing { _ = played.step() }
  counts = played.belt.tallies
  expect counts.muffins_in_box > 0 and counts.puppies_in_basket > 0
  right = 150 - counts.muffins_in_box - counts.puppies_in_basket
  expect farewell(played).starts_with("The gate got {right} of 150 right.")
}

test "a key that comes hard after Esc isn't lost" {
  run_as_written()
  Stdin.after(1s, "\r")
  Stdin.after(4s, "\x1b3")
  Stdin.after(5s, "qy")
  expect main() == 0 and Stdout.out.contains("Slot 3:")
}

// These are the keys that leave a paused belt standing.
const still_keys = [
  "\x1b",
  playing.left,
  playing.right,
  "m",
  "f",
  "1",
  "8",
  "u",
  "r",
  "G",
  "x",
  "y",
  "+",
  "?",
  "\r",
]

// Pauses a game after a few arrivals, types these keys, and returns the last screen.
fn screen_after(keys: [Str], gap: Duration) -> Text {
  Env.arguments = ["--seed", "1"]
  Stdout.out.clear()
  Stdin.after(1s, "\r")
  Stdin.after(7s, " ")
  for index, key in keys { Stdin.after(8s + gap * index, key) }
  Stdin.after(10s, "\x03")  // q would cover part of the screen with its question.
  expect main() == 130

  var terminal = tui.Pane.new(80, 24, 0)
  _ = terminal.push(Stdout.out.cut_bytes("\x1b[?1049l").0)  // That leaves the full screen.
  screen = terminal.frame(0).text()
  expect screen.contains("PAUSED")
  screen
}

test "keys do the same however quickly they're typed" (choices: List<u8>) {
  run_as_written()
  keys = choices.first_items(8).map(choice => still_keys[choice % still_keys.size])
  expect screen_after(keys, each(0ms, 20ms)) == screen_after(keys, 200ms)
}

test "a card stops the belt after a season, unless the game is endless" {
  run_as_written()
  is_endless = each(false, true)
  Env.arguments = if is_endless { ["--seed", "1", "--endless"] } else { ["--seed", "1"] }
  Stdin.after(1s, "\r++")
  Stdin.after(22s, "qy")
  expect main() == 0
  expect Stdout.out.contains(" of {if is_endless { 52 } else { 50 }} right. For the same belt")
}

test "the farewell is about the latest game" {
  set_time_limit(120s)
  run_as_written()
  (key, quit, score) = each(("\r", "q", "121 of 200"), ("a", "qy", "2 of 2"), ("n", "qy", " of 2"))
  Env.arguments = ["--seed", "1"]
  for season in 0..5 { Stdin.after(1s + 21s * season, "\r++") }
  Stdin.after(90s, key)
  Stdin.after(91s, quit)
  expect main() == 0 and Stdout.out.contains("{score} right. For the same belt again")
  expect Stdout.out.ends_with("add --seed 1\n") == (key != "n")
}
