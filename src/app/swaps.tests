// Checks what the player is shown before a swap, and what a swap costs.
import random
import ../playing { Player, left, paused_at, right }

fn Player.shows_blame(edit self) -> Bool {
  notes = @slot_notes().filter(note => not note.is_empty())
  not notes.is_empty() and notes.all(note => note.starts_with("✗"))
}

test "a pick shows what each swap would gain, and the swap gains just that" {
  var player = paused_at(27)
  player.press("m")
  expect player.picked() == "Lemon 25" and player.words_from("▸").starts_with("m Lemon")
  expect player.words_from("As set now:") == "18 of 20 right"
  expect player.slot_notes() == ["+1", "+2", "-1", "+1", "0", "0", "-1", "-1"]
  player.press("2")
  expect player.words_from("As set now:") == "20 of 20 right" and player.shows_blame()
  expect player.state.swaps_left() == 11
}

test "a swap and its undo each say what has changed" {
  var player = paused_at(0)
  player.press("fff2")
  expect player.last_line() == "Slot 2: Lemon takes the place of Vanilla. Press u to undo."
  player.press("u")
  expect player.last_line() == "Slot 2: Vanilla is back."
}

test "there are no gains while following the newest, or for a pick that's on the shelf" {
  var player = paused_at(27)
  expect player.shows_blame()
  player.press("{left}{right}")  // This picks the newest.
  expect player.slot_notes().all(note => note.to_int() is not none)
  player.press("1{left}{right}")
  expect player.picked() is not none and player.shows_blame()
}

// It picks the newest arrival and the one before it in turn.
fn Player.swap_twelve_times(edit self) { @press("{left}{right}1{left}1".repeat(6)) }

test "a thirteenth swap is refused, undo gives one back, and a refused swap is free" {
  var player = paused_at(20)
  player.swap_twelve_times()
  expect player.in_slot(1) == "Pug 19" and player.state.swaps_left() == 0

  before = player.state.game.gate
  player.press("2")
  expect player.state.game.gate == before
  expect player.screen().contains("No swaps left. You get 12 more when summer begins.")
  player.press("u")
  expect player.in_slot(1) == "Beagle 20" and player.state.swaps_left() == 1
  player.press("2")
  expect player.screen().contains("That Beagle is already on the shelf.")
  expect player.state.swaps_left() == 1
}

test "with no swaps left, a digit says so and keeps the pick, on the shelf or not" {
  var player = paused_at(20)
  player.swap_twelve_times()
  player.press(left.repeat(each(1, 2)))
  picked = player.state.pick
  player.press("{each(1..=8)}")
  expect player.screen().contains("No swaps left.") and player.state.pick == picked
}

test "no more swaps are promised in a game that's sure to be lost first" {
  var player = paused_at(199)
  player.swap_twelve_times()
  player.press("2")
  expect player.screen().contains("there won't be more: this is the last season.")
}

test "a new season has 12 swaps, and undoing last season's gives none back" {
  var player = Player.new()
  player.sort_arrivals(49)
  player.press("1")
  expect player.state.swaps_left() == 11
  player.sort_arrivals(1)
  player.press("\r")
  expect player.state.swaps_left() == 12 and player.state.notice == ""
  player.press("u")
  expect player.in_slot(1) == "Vanilla 0" and player.state.swaps_left() == 12
}

test "an endless game allows a thirteenth swap" {
  var player = paused_at(20, is_endless: true)
  player.swap_twelve_times()
  player.press("2")
  expect player.in_slot(2) == "Beagle 20"
}

// Its four traits, as the shelf shows them.
fn Player.slot_levels(edit self, number: Int) -> List<Int> {
  screen = @screen()
  copy screen.lines()[8 + number].words().filter_map(word => word.to_int())[1..5]
}

// The 22nd arrival is in slot 2, and 25 have passed.
fn just_swapped(is_endless: Bool = false) -> Player {
  var player = paused_at(0, is_endless: is_endless)
  player.press("fff{left.repeat(3)}2")
  expect player.in_slot(2) == "Lemon 22"
  player
}

test "a doubled digit is refused for free, and undo still brings back what was there" {
  is_endless = each(false, true)
  var player = just_swapped(is_endless)
  player.press("2")
  expect player.shows("Slot 2 was just swapped. Pick an arrival to swap it again.")
  expect player.shows("2 m Lemon") and player.slot_levels(2) == [36, 40, 49, 45]
  expect is_endless or player.shows("11 swaps left")
  player.press("u")
  expect player.shows("2 m Vanilla") and player.slot_levels(2) == [83, 49, 27, 20]
  expect is_endless or player.shows("12 swaps left")
  player.press("2")
  expect player.in_slot(2) == "Lemon 25" and player.slot_levels(2) == [40, 35, 42, 46]
  expect is_endless or player.shows("11 swaps left")
  player.press("2")
  expect player.shows("That Lemon is already on the shelf.")
}

test "a doubled digit is refused on a running belt too, until the next arrival passes" {
  var player = just_swapped()
  player.press(" ")
  player.wait(1600ms)
  player.press("2")
  expect player.state.game.phase == 7 and player.shows("Slot 2 was just swapped.")
}

test "another slot, a pick or a new arrival lets the next swap through" {
  (passing, keys, number, nth) = each((0, "3", 3, 25), (0, "m2", 2, 25), (1, "2", 2, 26))
  var player = just_swapped()
  player.sort_arrivals(passing)
  player.press(keys)
  expect player.in_slot(number).ends_with(" {nth}") and player.shows("10 swaps left")
}

test "a doubled digit that spends the last swap says that there are none left" {
  var player = paused_at(20)
  player.swap_twelve_times()
  player.press("1")
  expect player.shows("No swaps left.")
}

// This counts the changes to the shelf, and never asks the game how many swaps it has charged.
test "hammering the keys gets 12 swaps a season, and no more" (seed: Int) {
  set_time_limit(120s)
  var player = Player.new(seed: seed), rng = random.new(seed)
  for _ in 0..2 {
    var made = 0, most = 0
    for _ in 0..50 {
      slot = rng.between(1, 8)
      keys = ["{slot}", ["u", "u", "{left}{slot}", "m", "?\r", "{slot}"][rng.below(6)]]
      for key in if player.sorted_count() == 50 { ["u", "u"] } else { keys } {
        before = player.state.game.gate.shelf
        player.press(key)
        if player.state.game.gate.shelf == before { continue }
        if key != "u" { made += 1 } else if player.sorted_count() != 50 { made -= 1 }
        most = max(most, made)
      }

      player.sort_arrivals(1)
    }

    expect most == 12
    player.press("\r")
  }
}
