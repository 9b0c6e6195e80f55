// Checks which mistake m picks.
import ../playing { Player, right }

test "m picks the latest mistake, whatever a skip had picked, and then goes back" {
  var player = Player.new()
  player.press("fff")
  expect player.picked() == "Lemon 25"
  player.sort_arrivals(4)
  for mistake in ["Lemon 29", "Lemon 25", "Lemon 22", "Lemon 29"] {
    player.press("m")
    expect player.picked() == mistake
  }
}

test "m starts again from the latest after another key's pick, or a new mistake" {
  var player = Player.new()
  for (keys, picked) in [
    ("fffm", "Lemon 25"),
    ("m", "Lemon 22"),
    (right, "Beagle 23"),
    ("m", "Lemon 25"),
  ] {
    player.press(keys)
    expect player.picked() == picked
  }

  player.sort_arrivals(4)
  player.press("m")
  expect player.picked() == "Lemon 29"
}
