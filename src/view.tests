// Checks the belt's pace, the window's size, and keys that are pressed at random.
import ./playing { Player }

test "the belt runs by itself, and Space stops and starts it" {
  var player = Player.new()
  player.wait(4s)
  expect player.sorted_count() == 2
  player.press(" ")
  player.wait(4s)
  expect player.sorted_count() == 2 and player.screen().contains("PAUSED")
  player.press(" ")
  player.wait(2s)
  expect player.sorted_count() == 3
}

test "+ and - change the pace, as far as each end" {
  var player = Player.new()
  player.press("-----")
  expect player.screen().contains("gentle")
  player.press("+=+++")
  player.wait(2100ms)
  expect player.screen().contains("zoomies") and player.sorted_count() == 5
}

test "at the gentle pace, the third arrival passes in the tenth second" {
  var player = Player.new()
  player.press(" ")
  player.press("- ")
  expect player.screen().lines()[0].contains("gentle")
  player.wait(9s)
  expect player.sorted_count() == 2
  player.wait(1s)
  expect player.sorted_count() == 3
}

test "the belt waits while the window is too small" {
  var player = Player.new(each((79, 24), (80, 23)))
  player.wait(2s)
  expect player.sorted_count() == 0 and player.screen().contains("80 by 24")
  player.session.resize((80, 24))
  player.wait(2s)
  expect player.sorted_count() == 1
}

test "a screen of any size can be drawn, and q quits it" (columns: u8, rows: u8) {
  var player = Player.new((Int(columns), Int(rows)))
  player.press("q")
  expect player.session.has_quit()
}

test "no keys break the tallies, or put an example on the shelf twice" (choices: List<u8>) {
  var player = Player.new(is_endless: true), arrivals = 0
  for choice in choices.first_items(60) {
    events = player.session.active_events()
    if choice % 4 == 3 {
      player.sort_arrivals(7)
      arrivals += 7
    } else {
      event = events[choice / 4 % events.size]
      player.session.send_event(event)
      if event is :key(:char('f'), _) and not player.session.has_quit() {
        arrivals += player.words_from("Skipped").cut(' ').0.to_int() else panic("it gave no count")
      }
    }

    _ = player.screen()
    expect player.sorted_count() == arrivals
    expect Set.of(player.state.game.gate.shelf.map(kept => kept.id)).size == 8
  }
}
