// Checks where f stops, and what the player is shown there.
import extra/term_ui as ui
import ../playing { Player, left, paused_at }

// Muffins and puppies in the basket, and then in the box.
fn Player.tallies(edit self) -> List<Int> {
  rows = "{@words_from("basket/")} {@words_from("box__|")}"
  rows.words().filter_map(word => word.to_int())
}

test "f skips to a new headline, and then to a mistake, which it picks" {
  var player = paused_at(0)
  player.press("f")
  expect player.shows("Skipped 16 arrivals to a new headline.")
  expect player.screen().lines()[1].starts_with(" Sun and showers")
  expect player.tallies() == [9, 0, 0, 7] and player.picked() is none
  player.press("f")
  expect player.shows("Skipped 6 arrivals to a mistake.") and player.shows("14 mistakes to spare")
  expect player.tallies() == [10, 0, 1, 11] and player.picked() == "Lemon 22"
  expect player.slot_notes() == ["0", "+1", "-1", "0", "-1", "-1", "-1", "-1"]
}

test "a skip is free, and the swap before it can still be undone" {
  var player = paused_at(0)
  for _ in 0..3 { player.press("f") }
  expect player.picked() == "Lemon 25"
  for key in ["2", "f"] { player.press(key) }
  expect player.shows("Skipped 4 arrivals to a mistake.") and player.shows("11 swaps left")
  expect player.tallies() == [12, 0, 3, 14]
  player.press("u")
  expect player.screen().lines()[10].starts_with(" 2 m Vanilla") and player.shows("12 swaps left")

  var hasty = paused_at(0)
  hasty.press("fff2fu")
  expect hasty.state == player.state and hasty.screen() == player.screen()
}

test "a skip goes by the dials as they're set now" {
  var player = paused_at(0)
  player.press("fsssWWf")
  expect player.shows("Skipped 1 arrival to a mistake.")
  expect player.picked() == "Pug 17" and player.tallies() == [9, 1, 0, 7]
}

test "a skip pauses a running belt, keeps its pace and drops the old pick" {
  var player = Player.new()
  player.wait(18s)
  player.press(left)
  expect player.sorted_count() == 10 and player.picked() == "Vanilla 9"
  player.press("f")
  expect player.shows("Skipped 6 arrivals to a new headline.")
  expect player.picked() is none and player.shows("▸ p Chihuahua")
  expect player.slot_notes().all(note => note.is_empty())
  player.wait(5s)
  expect player.shows("PAUSED") and player.sorted_count() == 16
  player.press(" ")
  player.wait(2s)
  expect player.shows("steady") and player.sorted_count() == 17
}

test "a skip can stop for a mistake and a new headline at once" {
  var player = paused_at(0, seed: 8)
  for (passed, variety) in [(13, "Blueberry"), (15, "Labrador"), (16, "Blueberry")] {
    player.press("f")
    expect player.sorted_count() == passed and player.picked() == "{variety} {passed}"
  }

  expect player.shows("Skipped 1 arrival to a mistake and a new headline.")
  expect player.tallies() == [8, 1, 2, 5]
}

test "f works in an endless game" {
  var player = paused_at(55, is_endless: true)
  player.press("f")
  expect player.shows("Skipped 10 arrivals to a mistake.")
  expect player.picked() == "Pug 65" and player.tallies() == [18, 4, 11, 32]
}

test "a skip stops at a card, and a second f doesn't get past it" {
  (from, is_endless, title, notice) = each(
    (47, false, "The end of spring", "Skipped 3 arrivals to the end of the season."),
    (198, false, "report for year 1", "Skipped 2 arrivals to the end of the year."),
    (198, true, "report for year 1", "Skipped 2 arrivals to the end of the year."),
  )

  var player = paused_at(from, seed: 3, is_endless: is_endless)
  player.press("{left}ff")
  player.wait(4s)
  expect player.shows(title) and player.sorted_count() == from.round_up(50)
  player.press("\r")
  expect player.shows(notice) and player.picked() is none

  // The report loses the licensed game, so putting it away lifts the pause.
  is_lost = from == 198 and not is_endless
  expect player.shows("license lost") == is_lost and player.shows("PAUSED") != is_lost
}

test "a mistake that ends a season counts toward it, and is picked behind its card" {
  var player = paused_at(49)
  player.press("f")
  expect player.shows("38 of 50 right in spring") and player.shows("enter back to the paused belt")
  player.press("\r")
  expect player.shows("Skipped 1 arrival to a mistake.") and player.picked() == "Pug 50"
}

test "an endless game's skip runs on through the end of a season" {
  var player = paused_at(47, seed: 3, is_endless: true)
  player.press("f")
  expect player.shows("Skipped 4 arrivals to a mistake.") and player.sorted_count() == 51
}

test "f does nothing in a decided game" {
  var player = paused_at(199, seed: 2)
  player.press("f\r")
  expect player.state.game.belt.strays.size == 1
  for keys in ["", "", "\r"] {  // Then comes the walk, the closing card, and looking back.
    player.press(keys)
    before = player.state
    player.press("f")
    expect player.state == before
    player.wait(6s)
    expect player.state.has_closed
  }
}

test "the help and the line of keys tell of f, which does nothing on the help" {
  var player = Player { state: App.new(1, each(false, true)), session: ui.Session.new((80, 24)) }
  help = player.screen()
  expect help.lines()[0].contains("spring of year 1") and not help.contains("…")
  expect player.shows("f skip to the next mistake or new headline")
  for keys in ["← → Esc", "m", "1 to 8", "u", "r w s g", "R W S G", "x y", "Space + -"] {
    expect help.lines().any(line => line.contains("│") and line.contains(" {keys} "))
  }

  player.press("f")
  expect player.screen() == help
  player.press("\r")
  expect player.sorted_count() == 0 and player.words_from("f skip") == "Space pause ? help q quit"
  player.wait(2s)
  expect player.sorted_count() == 1
}
