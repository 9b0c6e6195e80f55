// Checks how long a notice stays, and that a card or a pause holds the belt just when it should.
import ../playing { Player }

test "a digit shelves the arrival, and the notice gives way to the keys again" {
  var player = Player.new()
  player.sort_arrivals(3)
  player.press(" 8")
  expect player.state.game.gate.shelf[7].id == 2 and player.screen().contains("Slot 8:")
  player.wait(3s)
  expect player.screen().contains("q quit")
  player.press("u")
  expect player.state.game.gate.shelf[7].id == -8
}

test "a notice that's given again gets its full time again" {
  var player = Player.new()
  player.press(" m")
  player.wait(2900ms)
  player.press("m")
  player.wait(200ms)
  expect player.screen().contains("There's no recent mistake to shelve.")
}

const key_reminder = "←→/m pick  1-8 shelve  rwsg/RWSG dials  f skip  Space pause  ? help  q quit"

type NoticeKey = Int where 0 <= it < 3
type Tenths = Int where 0 <= it <= 40

test "a notice shows for 3 seconds after the key that gave it" (
  presses: List<(NoticeKey, Tenths)>,
) {
  var player = Player.new()
  player.sort_arrivals(each(0, 1))
  player.press(" ")
  for (key, tenths) in presses.first_items(6) {
    player.press(["1", "u", "m"][key])  // Each gives a notice, as the gate hasn't yet been wrong.
    for waited in 0..tenths {
      expect player.screen().contains(key_reminder) == (waited >= 30)
      player.session.advance(100ms)
    }
  }
}

type Interruption = space | help | enter | next_card

test "the belt runs just when the screen says that it will" (interruptions: List<Interruption>) {
  var player = Player.new(is_endless: each(false, true))
  for interruption in interruptions.first_items(12) {
    match interruption {
      :space => player.press(" ")
      :help => player.press("?")
      :enter => player.press("\r")
      :next_card => while player.state.card is none and not player.state.is_paused {
        if player.state.is_decided() { break }
        player.state.step()
      }
    }

    screen = player.screen()
    if screen.contains("│ enter ") {
      expect not player.runs_after("")
      expect player.runs_after("\r") == screen.contains("enter run the belt")
    } else {
      expect player.runs_after("") != (screen.contains("PAUSED") or player.state.is_decided())
    }
  }
}
