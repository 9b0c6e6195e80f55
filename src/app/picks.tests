// Checks which mistake m picks.
import ../playing { Player, right }

// The first arrival is 1.
fn Player.pick_after(edit self, keys: Str) -> Int? {
  @press(keys)
  @state.pick.sorting().map(past => past.arrival.id + 1)
}

test "m picks the latest mistake, whatever a skip had picked, and then goes back" {
  var player = Player.new()
  expect player.pick_after("fff") == 25
  player.skip_arrivals(4)
  for nth in [29, 25, 22, 29] { expect player.pick_after("m") == nth }
}

test "m starts again from the latest after another key's pick, or a new mistake" {
  var player = Player.new()
  expect player.pick_after("fffm") == 25
  expect player.pick_after("m") == 22
  expect player.pick_after(right) == 23
  expect player.pick_after("m") == 25
  player.skip_arrivals(4)
  expect player.pick_after("m") == 29
}
