// Checks when q asks first, and that being asked costs the player nothing.
import ./playing { Player, left, right }

const question = "Quit this game? It isn't saved."

test "a slip onto q only asks, other keys do nothing, and Enter brings the game back" {
  var player = Player.new()
  player.press(" fff2q")
  expect not player.session.has_quit()
  expect player.shows(question) and player.shows("y quit") and player.shows("enter keep playing")
  player.press("qqww3uf \x1b")
  expect player.shows(question) and not player.session.has_quit()
  player.press("\r")
  expect not player.shows(question) and player.shows("PAUSED") and player.sorted_count() == 25
  expect player.shows("●●··· ●●··· ●●··· ●●···") and player.shows("11 swaps left")
  expect player.shows("2 m Lemon") and player.shows("3 m Blueberry")
  player.press("qy")
  expect player.session.has_quit()
}

test "the belt waits behind the question, and runs again after it" {
  var player = Player.new(is_endless: each(false, true))
  player.wait(6s)
  player.press("q")
  player.wait(10s)
  expect player.shows(question) and player.sorted_count() == 3
  player.press("\r")
  player.wait(2s)
  expect player.sorted_count() == 4
}

test "a season's card is still up after the question" {
  var player = Player.new()
  player.press("f".repeat(50) + "q")
  expect player.shows(question)
  player.press("\r")
  expect player.shows("The end of spring") and not player.session.has_quit()
}

test "q quits at once before the first arrival, and once the game is decided" {
  (passed, keys, words) = each(
    (0, "", "spring of year 1"),
    (0, "?", "A bakery"),
    (200, "", "enter go on"),
    (200, "\r", "You lost"),
    (200, "\r\r", "license lost"),
  )

  var player = Player.new()
  player.sort_arrivals(passed)
  player.press(keys)
  expect player.shows(words)
  player.press("q")
  expect player.session.has_quit()
}

test "q quits at once in a window that's too small, even if it had asked" {
  var player = Player.new()
  player.press(each("fff", "fffq"))
  player.session.resize((60, 10))
  expect player.shows("Press q to quit.") and not player.session.has_quit()
  player.press("q")
  expect player.session.has_quit()
}

test "the question can't be answered in a window that's too small, and is back when there's room" {
  var player = Player.new()
  player.press(" fff2q")
  asked = player.state
  player.session.resize((60, 10))
  player.press("y\r")
  expect player.state == asked and not player.shows(question) and not player.session.has_quit()
  player.session.resize((80, 24))
  expect player.shows(question)
  player.press("\r")
  expect player.shows("PAUSED") and player.sorted_count() == 25 and player.shows("11 swaps left")
  expect not player.shows(question)
}

test "q asks in a window that has only just become large enough" {
  var player = Player.new()
  player.press("fff")
  player.session.resize((60, 10))
  _ = player.screen()
  player.session.resize((80, 24))
  player.press("q")
  expect player.shows(question) and not player.session.has_quit()
}

type Passed = Int where 1 <= it <= 200
type Printable = u8 where ' ' <= it <= '~'

// Whatever was being done, and whatever is typed after q, only y ends the game.
test "q never ends a game that's under way, and Enter then loses nothing" (
  seed: Int,
  passed: Passed,
  typed: List<Printable>,
) {
  var player = Player.new(seed: seed, is_endless: each(false, true))
  player.sort_arrivals(passed)
  player.press(each("", "?", " m", "m1", "ffff"))
  if player.state.is_decided() { return }

  screen = player.screen()
  before = player.state
  other_keys = typed.first_items(8).filter(key => key != 'y').map(key => "{Char(key)}")
  for key in ["q", "q", left, right, "\x1b"] + other_keys {
    player.press(key)
    player.session.advance(2s)
    expect player.shows(question) and not player.session.has_quit()
  }

  player.press("\r")
  expect player.state == before and player.screen() == screen and not player.session.has_quit()
}
