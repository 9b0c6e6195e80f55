fn App.sort_arrivals(edit self, count: Int) {
  for _ in 0..count * game.spacing { @step() }
}

fn app_after(arrivals: Int, is_endless: Bool = false) -> App {
  var state = App.new(1, is_endless)
  state.sort_arrivals(arrivals)
  state
}

fn App.chosen_id(self) -> Int? { @chosen()?.arrival.id }

test "there's nothing to pick before the first arrival" {
  var state = App.new(1)
  state.pick_older()
  state.pick_newer()
  state.pick_mistake()
  expect state.chosen() is none
}

test "a pick stays put while the belt runs, even once it's no longer recent" {
  var state = app_after(5)
  expect state.chosen_id() == 4
  state.pick_older()
  state.sort_arrivals(30)
  state.pick_older()
  expect state.chosen_id() == 3
  state.pick_newer()
  expect state.chosen_id() == 15
}

test "going past the newest follows the belt again" {
  var state = app_after(5)
  state.pick_older()
  state.pick_newer()
  state.pick_newer()
  state.sort_arrivals(2)
  expect state.chosen_id() == 6
}

test "mistakes are picked from the latest back, and then round again" {
  var state = app_after(90)
  mistakes = state.game.recent.filter(past => not past.is_right()).reversed()
  expect mistakes.size >= 2
  for mistake in mistakes + mistakes[..1] {
    state.pick_mistake()
    expect state.chosen() == mistake
  }
}

test "a swap shelves the picked arrival, and undo brings back what was there" {
  var state = app_after(5)
  before = state.game.gate
  state.pick_older()
  state.swap_into(6)
  expect state.game.gate.shelf[6].id == 3 and state.pick is :newest
  state.undo_swap()
  expect state.game.gate == before
  state.undo_swap()
  expect state.game.gate == before and state.notice == "There's no swap to undo."
}

test "a swap that's refused says why, and leaves the last one to undo" {
  var state = App.new(1)
  before = state.game.gate
  state.swap_into(0)
  expect state.game.gate == before and state.notice.starts_with("Wait")
  state.sort_arrivals(1)
  state.swap_into(0)
  state.swap_into(1)
  expect state.notice.contains("already on the shelf")
  state.undo_swap()
  expect state.game.gate == before
}

test "each year's report agrees with the tallies, season by season" {
  var state = App { ..App.new(1, is_endless: true), card: none }, counted = 0
  for year in 1..=2 {
    var by_season = List<Int>()
    for _ in 0..4 {
      expect state.card is none
      state.sort_arrivals(year_length / 4)
      counts = state.game.belt.tallies
      by_season.push(counts.muffins_in_basket + counts.puppies_in_box - counted)
      counted += by_season[by_season.size - 1]
    }

    some(:report(given)) = state.card.take() else panic("there's no report")
    expect given.year == year and given.right_by_season.map(right => Int(right)) == by_season

    // Nobody has touched this gate.
    expect given.year_percent() == given.untended_percent(1)
  }
}

test "picking a mistake passes over one that has just been shelved" {
  var state = app_after(90)
  mistakes = state.game.recent.filter(past => not past.is_right()).reversed()
  state.pick_mistake()
  state.swap_into(0)
  state.pick_mistake()
  expect state.chosen() == mistakes[1]
}

test "the shelf and the dials stay as the player left them, year after year" {
  var state = app_after(5, is_endless: each(false, true))
  state.swap_into(2)
  state.turn_dial(:spots, 1)
  left = state.game.gate
  for _ in 0..5 * year_length * game.spacing {
    state.step()
    expect state.game.gate == left
  }
}
