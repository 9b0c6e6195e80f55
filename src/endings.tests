// Plays games to their end, and beyond.
import ./playing { Player, left, numbered, right }

// Nobody has tended this gate, and the report that loses the game is showing.
fn neglected(seed: Int) -> Player {
  var player = Player.new(seed: seed)
  player.sort_arrivals(200)
  expect player.shows("report for year 1") and player.shows("You hold 3 warnings")
  player
}

test "a neglected gate loses its license after a year" {
  var player = neglected(1)
  player.press("\r")
  player.wait(6s)
  expect player.shows("You lost") and player.shows("This was seed 1.")
  expect player.shows("year 1 35 38 33 warning 24 warning 26 warning")
  expect player.shows("basket 52 ✓ 25 ✗") and player.shows("box 54 ✗ 69 ✓")
}

test "the riders stand still, and the closing card waits for the last puppy" {
  var player = neglected(2)
  player.wait(6s)
  player.press("\r")
  stopped = player.state.game
  expect stopped.belt.strays.map(stray => numbered(stray.puppy)) == ["Samoyed 199"]
  riders = player.screen().lines()[3..7].join("\n")
  for _ in 0..16 {
    expect player.state.card is none and player.screen().lines()[3..7].join("\n") == riders
    player.wait(220ms)
  }

  expect player.state.game.belt.home_count == 50 and player.shows("You lost")
  expect player.shows("year 1 35 41 24 warning 29 warning 20 warning")
  expect player.shows("basket 55 ✓ 50 ✗") and player.shows("box 36 ✗ 59 ✓")
}

fn looking_back(seed: Int) -> Player {
  var player = neglected(seed)
  player.press("\r")
  player.wait(6s)
  player.press("\r")
  player
}

test "after the closing card, the player can look back but change nothing" {
  var player = looking_back(2)
  ended = player.state
  player.press(left)
  expect player.shows("▸ p Samoyed") and player.shows("swayed")
  player.press("1ur")
  player.wait(6s)
  expect player.state.game == ended.game and player.state.license == ended.license
  player.press("x")
  expect player.shows("warmth (x)") and player.shows("winter of year 1")
  player.press("?")
  expect player.shows("A bakery")
  player.press("\r")
  expect player.state.card is none
}

test "a swap from just before the end can't be undone, even while puppies are walking" {
  var player = Player.new(seed: 2)
  player.sort_arrivals(199)
  player.press("1")
  player.sort_arrivals(1)
  decided = player.state.game
  player.press("\ru2rG")
  expect player.state.card is none and player.state.game == decided
}

test "a starts the same seed afresh and running, and keeps only the pace" {
  var player = Player.new(seed: 2)
  player.sort_arrivals(199)
  player.press("1r+x")
  player.sort_arrivals(1)
  player.press("\r")
  player.wait(6s)
  player.press(each("", "\r", "\r {left}", "\r?"))
  expect player.shows("a same seed again") and player.shows("n new seed")
  player.press("a")

  var fresh = Player.new(seed: 2)
  fresh.press("+")
  expect player.state == fresh.state and player.screen() == fresh.screen()
  player.wait(1s)
  expect player.sorted_count() == 1
}

test "n starts a random seed, and never the one that was just played" {
  (drawn, seed) = each((77, 77), (2, 999_999))
  var player = looking_back(2)
  Random.below.answer_next(drawn)
  player.press(each("n", "?n"))
  expect player.state == Player.new(seed: seed).state
}

fn Player.expect_no_rematch(edit self) {
  before = @state
  expect not @shows("seed again")
  @press("an")
  expect @state == before
}

test "a and n do nothing before the closing card, in a first game or a second" {
  var player = Player.new(seed: 2)
  for _ in 0..2 {
    for count in [27, 23, 150] {  // Then comes play, a season's card, and the deciding report.
      player.sort_arrivals(count)
      player.expect_no_rematch()
    }

    for key in ["\r", "?", "\r"] {  // The Samoyed is still walking.
      player.press(key)
      player.expect_no_rematch()
    }

    player.wait(6s)
    player.press("a")
  }
}

// The player presses only f, and Enter on each card, until the deciding one is showing.
fn skipped_to_the_end(seed: Int) -> Player {
  var player = Player.new(seed: seed)
  player.press(" ")
  while not player.shows("enter go on") {
    player.press(if player.state.card is none { "f" } else { "\r" })
  }

  player
}

test "after a skip decides the game, the last puppy walks home by itself" {
  var player = skipped_to_the_end(2)
  player.press("\r")
  expect player.shows("steady") and not player.shows("PAUSED") and not player.shows("You lost")
  player.wait(6s)
  expect player.shows("You lost") and player.shows("year 1 35 41 24 warning 29 warning 20 warning")
}

test "a losing report has its remark, and each of the last puppies is greeted by name" {
  var player = skipped_to_the_end(2)
  expect player.words_from("the year").contains(" 57% ")
  expect player.shows("The inspector's muffin barked. Try fresher examples.")
  expect player.shows("Biscuit is home safe (49)")

  player.press("\r ")
  player.wait(4s)
  expect player.last_line()
    == "The game ends once every puppy is home.  Space pause  ? help  q quit"
  player.press(" ")
  player.wait(6s)
  expect player.shows("You lost") and player.shows("Bean is home safe (50)")
  expect player.screen().contains("│ enter look back  a same seed again  n new seed  q quit  ")
}

test "Space still pauses the last puppy, and the help doesn't lift that" {
  var player = skipped_to_the_end(2)
  player.press("\r")
  player.wait(1s)
  player.press(each(" ", " ?\r"))
  waiting = player.state.game
  player.wait(6s)
  expect player.shows("PAUSED") and player.state.game == waiting and not player.shows("You lost")
  player.press(" ")
  player.wait(6s)
  expect player.shows("You lost")
}

type PaceChange = Int where -1 <= it <= 2

// With every dial at 0 the top three slots vote, and they hold muffins, so puppies are often still
// walking at the end. The game is lost on autumn's card, or on the report if spring was passed.
test "however a game is decided, Enter alone reaches its closing card" (
  seed: Int,
  notches: PaceChange,
) {
  var player = Player.new(seed: seed)
  player.state.change_pace(notches)
  player.sort_arrivals(each(0, 49))
  player.press("RRWWSSGG")
  last_keys = each("", "f", " f", " ?\r ")
  while not player.state.is_decided() {
    player.sort_arrivals(49 - player.sorted_count() % 50)
    player.press(last_keys)
    if player.state.card is none { player.sort_arrivals(1) }
    player.press("\r")
  }

  // A walk takes 24 steps at most, and they come at the player's pace.
  for _ in 0..24 {
    player.session.advance(player.state.pace.step_time)
    _ = player.screen()
  }

  expect player.shows("Every puppy is home safe.")
}

test "after a doubled Enter, the last line tells how to bring the closing card back" {
  var player = skipped_to_the_end(1)
  player.press("\r\r")
  expect player.state.card is none
  expect player.last_line()
    == "Enter scores  ←→/m pick  xy map  a same seed again  n new seed  ? help  q quit"
  player.press("\r")
  expect player.shows("You lost") and player.shows("year 1 35 38 33 warning 24 warning 26 warning")
  player.press("\r?\r")
  expect player.state.card is none
  player.press("\ra")
  expect player.state == Player.new(seed: 1).state
  player.press("\r")
  expect player.state == Player.new(seed: 1).state
  player.wait(2s)
  expect player.sorted_count() == 1
}

// These are all of the kinds of key that don't quit or start another game.
const idle_keys = ["\r", "?", " ", left, right, "\x1b", "m", "1", "u", "f", "r", "x", "y", "+"]

test "the closing card can be seen again, whatever has been pressed since" (choices: List<u8>) {
  var player = neglected(each(1, 2))
  player.press("\r")
  while not player.state.has_closed { player.state.step() }
  first_seen = player.card_lines()
  expect first_seen.any(line => line.contains("Every puppy is home safe."))
  for some_choices in choices.first_items(12).chunks(3) {
    for choice in some_choices { player.press(idle_keys[choice % idle_keys.size]) }
    if player.state.card is not none { player.press("\r") }
    player.press("\r")
    expect player.card_lines() == first_seen
    player.press("\r")
    expect player.state.card is none and player.last_line().starts_with("Enter ")
  }
}
