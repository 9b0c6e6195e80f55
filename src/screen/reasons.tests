import ../playing { Player, columns_of, dimmed_traits, left, right }

// The rows under "swayed", each as its slot, kind and variety, and then its gap.
fn Player.shown_voters(edit self) -> List<Text> {
  screen = @screen()
  lines = screen.lines()
  heading = lines.find_where(line => line.contains("swayed")) else panic("no voters:\n{screen}")
  lines[heading + 1..heading + 4].map(line => {
    "{columns_of(line, 0, 16)} {columns_of(line, shelf.note_column - 1, shelf.width)}"
  })
}

test "every recent arrival can be picked, and shows the examples that swayed the gate" {
  var player = Player.new()
  player.sort_arrivals(90)
  for past in player.state.game.recent.reversed() {
    expect player.words_from("▸").contains(past.arrival.variety)
    expect player.shown_voters() == past.verdict.voters.map(voter => {
      mark = look.kind_mark(voter.example.kind)
      "{voter.slot + 1} {mark} {voter.example.variety} {voter.distance}"
    })

    player.press(left)
  }

  player.press(right)
  expect player.state.chosen()?.arrival.id == 71
}

test "an example that swayed the gate is still shown after it's swapped out" {
  var player = Player.new()
  player.sort_arrivals(3)
  before = player.shown_voters()
  slot = player.state.game.recent[2].verdict.voters[0].slot
  player.press("{slot + 1}")
  expect player.shown_voters() == ["-{before[0][1..]}", before[1], before[2]]
}

test "a verdict is shown as it was, beside what the gate would do now" {
  var player = Player.new()
  player.sort_arrivals(5)
  while player.state.chosen()?.verdict.bin != :box { player.press(left) }
  voters = player.shown_voters()
  expect not player.screen().contains("(now:")
  player.press("RRWWSSGG")
  expect player.shown_voters() == voters and player.screen().contains("(now: basket)")
}

test "a verdict dims the traits that didn't count then, however the dials are turned later" {
  var player = Player.new()
  player.press("WW")
  player.sort_arrivals(1)
  player.press("wGG")
  rows = player.frame().runs()
  expect dimmed_traits(rows[9]) == [false, false, false, true]  // The shelf is as it's set now.
  for row in [18, 20, 21, 22] {
    expect dimmed_traits(rows[row]) == [false, true, false, false]
  }
}
