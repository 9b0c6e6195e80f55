// Checks the help, and then the seasons' cards and the report. endings.tests has the closing card.
import ./app { App }
import ./playing { Player }

test "the game opens on its help, all of which fits, and ? brings it back" {
  var player = Player { state: App.new(1), session: ui.Session.new((80, 24)) }
  player.wait(2s)
  expect player.screen().contains("A bakery") and player.screen().contains("run the belt")
  expect not player.screen().contains("…") and player.sorted_count() == 0
  player.press("\r")
  expect not player.screen().contains("A bakery")
  player.press("?")
  expect player.screen().contains("A bakery")
  player.press("q")
  expect player.session.has_quit()
}

test "the help explains the slots' numbers, and the goal and the swaps unless it's endless" {
  is_endless = each(false, true)
  var player = Player.new(is_endless: is_endless)
  player.press("?")
  screen = player.screen()
  for words in ["A bakery", "+2 or -1", "find their way home", "enter run the belt", "╭", "╰"] {
    expect screen.contains(words)
  }

  for words in ["license", "to win.", "warning", "12 swaps a"] {
    expect screen.contains(words) != is_endless
  }
}

test "the help gives the license's numbers" {
  var player = Player.new()
  player.press(" ?")
  goal = "Keep the gate's license for 3 years to win. A season needs 35 of 50 right (40 in year 2, "
    + "45 in year 3), or earns a warning. 48 clears one. Hold 3 and you lose. You get 12 swaps a "
    + "season, and unused ones lapse."
  expect player.card_lines().join(" ").words().list().join(" ").contains(goal)
}

test "the help leaves the title bar in view" {
  var player = Player.new()
  player.press(" ?")
  expect player.words_from("PAUSED") == "0 warnings 12 swaps left"
}

test "the help doesn't offer to run a belt that will stay paused" {
  var player = Player.new()
  player.press(" ?")
  expect player.screen().contains("A bakery") and not player.screen().contains("run the belt")
  player.press("\r")
  player.wait(2s)
  expect player.screen().contains("PAUSED") and player.sorted_count() == 0
}

test "a season's card holds the belt until Enter, whatever else is pressed" {
  var player = Player.new()
  player.sort_arrivals(49)
  player.wait(2s)
  before = player.state.game
  player.press("1r m")
  player.wait(2s)
  expect player.words_from("The gate got")
    .starts_with("38 of 50 right in spring. The pass mark was 35.")
  expect player.screen().contains("no warning") and player.state.game == before
  player.press("\r")
  player.wait(2s)
  expect player.sorted_count() == 51
}

test "the year's report holds the belt until Enter, whatever else is pressed" {
  var player = Player.new(is_endless: true)
  player.sort_arrivals(199)
  player.wait(2s)
  before = player.state.game.gate
  player.press("1r m")
  player.wait(2s)
  expect player.screen().contains("report for year 1") and player.sorted_count() == 200
  expect player.state.game.gate == before
  player.press("\r")
  player.wait(2s)
  expect player.screen().contains("spring of year 2") and player.sorted_count() == 201
}

test "an endless game has reports, but no season's cards and no end" {
  var player = Player.new(is_endless: true)
  for passed in 1..=602 {
    player.sort_arrivals(1)
    expect (player.state.card is not none) == (passed % 200 == 0)
    if passed % 200 == 0 {
      screen = player.screen()
      expect screen.contains("report for year {passed / 200}") and not screen.contains("warning")
      player.press("\r")
    }
  }

  expect player.words_from("basket/") == "142 ✓ 123 ✗"
    and player.words_from("box__|") == "139 ✗ 198 ✓"
  expect player.runs_after("")
}
