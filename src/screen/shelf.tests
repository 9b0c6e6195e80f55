import ../playing { Player, columns_of, left }

// The map is on the same line, to the right of the dials.
fn Player.shown_dials(edit self) -> Text { columns_of(@words_from("counts for"), 0, 23) }

test "a trait's letter turns its dial up, and the capital turns it down" {
  var player = Player.new()
  expect player.shown_dials() == "●●··· ●●··· ●●··· ●●···"
  player.press("rWsssssGGGG")
  expect player.shown_dials() == "●●●·· ●···· ●●●●● ·····"
  expect player.state.game.gate.weights == [3, 1, 5, 0]
}

test "the shelf's headings underline each dial's letter, and no other" {
  var player = Player.new()
  player.press(" ")
  headings =
    player.frame().runs()[7].map(run => if run.style.underline { "[{run.text}]" } else { run.text })
  line = headings.join("")
  expect line.contains(" [r]ound [w]arm  [s]pots wi[g]gle ") and line.count("[") == 4
}

test "no piece of a heading's rule shows between its words" {
  var player = Player.new()
  player.sort_arrivals(20)
  player.press(left)
  expect player.words_from("round ").starts_with("warm spots wiggle age")
  expect not player.words_from("Recent").contains("─")
}

test "the shelf shows each example's traits" {
  var player = Player.new()
  shown = player.words_from("8 p Chihuahua").words().filter_map(word => word.to_int())
  expect shown.first_items(4) == player.state.game.gate.shelf[7].traits.map(level => Int(level))
}

test "a very old example isn't shown as younger than it is" {
  set_time_limit(120s)
  var player = Player.new(is_endless: true)
  player.sort_arrivals(112_060)
  player.press("\r")
  expect player.words_from("1 m Vanilla").contains(" 10k+ ✗5 ")
}
