// Checks what the player is shown before a swap, and what a swap costs.
import ./playing { Player, columns_of, left, right }

fn paused_at(passed: Int) -> Player {
  var player = Player.new()
  player.skip_arrivals(passed)
  player.press(" ")
  player
}

// What each slot shows after its age.
fn Player.slot_notes(edit self) -> List<Text> {
  screen = @screen()
  screen.lines()[9..17].map(line => columns_of(line, 45, 49))
}

fn Player.shows_blame(edit self) -> Bool {
  notes = @slot_notes().filter(note => not note.is_empty())
  not notes.is_empty() and notes.all(note => note.starts_with("✗"))
}

test "a pick shows what each swap would gain, and the swap gains just that" {
  var player = paused_at(27)
  player.press("m")
  expect player.state.picked?.arrival.id == 24 and player.words_from("▸").starts_with("m Lemon")
  expect player.words_from("As set now:") == "18 of 20 right"
  expect player.slot_notes() == ["+1", "+2", "-1", "+1", "0", "0", "-1", "-1"]
  player.press("2")
  expect player.words_from("As set now:") == "20 of 20 right" and player.shows_blame()
}

test "there are no gains while following the newest, or for a pick that's on the shelf" {
  var player = paused_at(27)
  expect player.shows_blame()
  player.press("{left}{right}")  // This picks the newest.
  expect player.slot_notes().all(note => note.to_int() is not none)
  player.press("1{left}{right}")
  expect player.state.picked is not none and player.shows_blame()
}
