// Checks what the player is shown before a swap, and what a swap costs.
import random
import ./playing { Player, left, right }

fn paused_at(passed: Int, is_endless: Bool = false) -> Player {
  var player = Player.new(is_endless: is_endless)
  player.skip_arrivals(passed)
  player.press(" ")
  player
}

fn Player.shows_blame(edit self) -> Bool {
  notes = @slot_notes().filter(note => not note.is_empty())
  not notes.is_empty() and notes.all(note => note.starts_with("✗"))
}

test "a pick shows what each swap would gain, and the swap gains just that" {
  var player = paused_at(27)
  player.press("m")
  expect player.state.picked?.arrival.id == 24 and player.words_from("▸").starts_with("m Lemon")
  expect player.words_from("As set now:") == "18 of 20 right"
  expect player.slot_notes() == ["+1", "+2", "-1", "+1", "0", "0", "-1", "-1"]
  player.press("2")
  expect player.words_from("As set now:") == "20 of 20 right" and player.shows_blame()
  expect player.state.swaps_left() == 11
}

test "there are no gains while following the newest, or for a pick that's on the shelf" {
  var player = paused_at(27)
  expect player.shows_blame()
  player.press("{left}{right}")  // This picks the newest.
  expect player.slot_notes().all(note => note.to_int() is not none)
  player.press("1{left}{right}")
  expect player.state.picked is not none and player.shows_blame()
}

// The first slot is 1, and so is the first arrival.
fn Player.in_slot(self, number: Int) -> Text {
  example = @state.game.gate.shelf[number - 1]
  "{example.variety} {example.id + 1}"
}

fn Player.swap_twelve_times(edit self) { @press("1{left}1".repeat(6)) }

test "a thirteenth swap is refused, undo gives one back, and a refused swap is free" {
  var player = paused_at(20)
  player.swap_twelve_times()
  expect player.in_slot(1) == "Pug 19" and player.state.swaps_left() == 0

  before = player.state.game.gate
  player.press("2")
  expect player.state.game.gate == before
  expect player.screen().contains("No swaps left. You get 12 more when summer begins.")
  player.press("u")
  expect player.in_slot(1) == "Beagle 20" and player.state.swaps_left() == 1
  player.press("2")
  expect player.screen().contains("That Beagle is already on the shelf.")
  expect player.state.swaps_left() == 1
}

test "with no swaps left, a digit says so and keeps the pick, on the shelf or not" {
  var player = paused_at(20)
  player.swap_twelve_times()
  player.press(left.repeat(each(1, 2)))
  picked = player.state.picked
  player.press("{each(1..=8)}")
  expect player.screen().contains("No swaps left.") and player.state.picked == picked
}

test "no more swaps are promised in a game that's sure to be lost first" {
  var player = paused_at(199)
  player.swap_twelve_times()
  player.press("2")
  expect player.screen().contains("there won't be more: this is the last season.")
}

test "a new season has 12 swaps, and undoing last season's gives none back" {
  var player = Player.new()
  player.skip_arrivals(49)
  player.press("1")
  expect player.state.swaps_left() == 11
  player.skip_arrivals(1)
  player.press("\r")
  expect player.state.swaps_left() == 12 and player.state.notice == ""
  player.press("u")
  expect player.in_slot(1) == "Vanilla 0" and player.state.swaps_left() == 12
}

test "an endless game allows a thirteenth swap" {
  var player = paused_at(20, is_endless: true)
  player.swap_twelve_times()
  player.press("2")
  expect player.in_slot(2) == "Beagle 20"
}

// This counts the changes to the shelf, and never asks the game how many swaps it has charged.
test "hammering the keys gets 12 swaps a season, and no more" (seed: Int) {
  set_time_limit(120s)
  var player = Player.new(seed: seed), rng = random.new(seed)
  for _ in 0..2 {
    var made = 0, most = 0
    for _ in 0..50 {
      slot = rng.between(1, 8)
      keys = ["{slot}", ["u", "u", "{left}{slot}", "m", "?\r", "{slot}"][rng.below(6)]]
      for key in if player.sorted_count() == 50 { ["u", "u"] } else { keys } {
        before = player.state.game.gate.shelf
        player.press(key)
        if player.state.game.gate.shelf == before { continue }
        if key != "u" { made += 1 } else if player.sorted_count() != 50 { made -= 1 }
        most = max(most, made)
      }

      player.skip_arrivals(1)
    }

    expect most == 12
    player.press("\r")
  }
}
