import ./report { year_length }

fn Game.sort_arrivals(edit self, count: Int) {
  for _ in 0..count * spacing { _ = @step() }
}

// After a mistake, this player shelves the arrival in place of the oldest example of its kind.
fn Game.mend_last_mistake(edit self) {
  last = @recent.last() else return
  if last.is_right() { return }
  slot = @gate.shelf.find_min_by(kept => (kept.kind != last.arrival.kind, kept.id)) else return
  _ = @shelve(slot, last.arrival)
}

// As soon as a headline appears, this player turns its telling trait up and its wild trait down.
fn Game.follow_headline(edit self) {
  fashion = @fashion()
  for dial in Trait.all {
    @gate.weights[Int(dial)] = if fashion.telling == dial {
      4
    } else if fashion.wild == dial {
      0
    } else {
      2
    }
  }
}

// The share of arrivals that were sorted rightly in one year of twenty games. The player tends the
// gate until the end of year `last_tended`.
fn percent_right(year: Int, last_tended: Int, tend: fn(edit Game)) -> Int {
  var right = 0
  for seed in 0..20 {
    var played = Game.new(seed)
    for count in 0..year * year_length {
      if count == (year - 1) * year_length { right -= played.belt.tallies.right() }
      played.sort_arrivals(1)
      if count < last_tended * year_length { tend(edit played) }
    }

    right += played.belt.tallies.right()
  }

  100 * right / (20 * year_length)
}

fn Game.tend_attentively(edit self) {
  @follow_headline()
  @mend_last_mistake()
}

test "a gate that's left alone goes wrong, and both swaps and dials help" {
  year = each(1, 3)
  idle = percent_right(year, 0, (edit _played) => {})
  swapping = percent_right(year, year, (edit played) => played.mend_last_mistake())
  attentive = percent_right(year, year, (edit played) => played.tend_attentively())
  expect idle <= 60 and swapping >= 75 and attentive >= swapping + 5
}

// How many of each season's first 16 arrivals were sorted rightly, in twelve games of two years.
fn right_early_in_seasons(tend: fn(edit Game)) -> Int {
  var right = 0
  for seed in 0..12 {
    var played = Game.new(seed)
    for _ in 0..2 * year_length {
      tend(edit played)
      played.sort_arrivals(1)
      last = played.recent[played.recent.size - 1]
      right += Int(last.is_right() and last.arrival.id % seasons.season_length < 16)
    }
  }

  right
}

test "following the headline at once beats leaving the dials alone, even as a season begins" {
  expect right_early_in_seasons((edit played) => played.tend_attentively())
    > right_early_in_seasons((edit played) => played.mend_last_mistake())
}

test "a gate that was well tended for a year goes wrong if it's then left alone" {
  expect percent_right(2, 1, (edit played) => played.tend_attentively()) <= 70
}

test "the gate starts out honest" {
  var right = 0
  for seed in 0..20 {
    var played = Game.new(seed)
    played.sort_arrivals(5)
    right += played.recent.count(past => past.is_right())
  }

  expect right >= 98
}

test "only the latest arrivals are kept, in order" {
  var played = Game.new(1)
  played.sort_arrivals(25)
  expect played.recent.map(past => past.arrival.id) == List.filled_by(20, index => index + 5)
}

test "an arrival can't be on the shelf twice" {
  var played = Game.new(1)
  played.sort_arrivals(1)
  example = played.recent[0].arrival
  expect played.shelve(2, example)?.id == -3
  expect played.shelve(3, example) is none and played.gate.shelf[3].id == -4
}

test "a dial stops at 0 and at 5" {
  var played = Game.new(1)
  for _ in 0..9 {
    played.turn_dial(:warmth, 1)
    played.turn_dial(:wiggle, -1)
  }

  expect played.gate.weights == [2, 5, 2, 0]
}

test "a rehearsal uses the gate as it is now, and counts in no tally" {
  var played = Game.new(1)
  played.sort_arrivals(10)
  played.gate.weights = [0, 0, 0, 0]  // The top three slots vote, and they hold muffins.
  expect played.rehearse() == played.recent.count(past => past.arrival.kind == :muffin)
  expect played.belt.tallies.total() == 10
}

test "only the examples that voted for a mistake are blamed for it" {
  var played = Game.new(1)
  played.sort_arrivals(1)
  _ = played.shelve(2, Arrival { ..played.gate.shelf[7], id: -9 })
  played.recent.clear()

  // Now two muffins outvote that puppy, whatever comes.
  played.gate.weights = [0, 0, 0, 0]
  played.sort_arrivals(10)
  puppies = played.recent.count(past => past.arrival.kind == :puppy)
  expect puppies > 0
  expect played.gate.shelf.map(kept => played.mistakes_swayed_by(kept))
    == [puppies, puppies, 0, 0, 0, 0, 0, 0]
}

test "an example's age is counted from when it passed the gate" {
  var played = Game.new(1)
  played.sort_arrivals(5)
  expect played.recent.map(past => played.age_of(past.arrival)) == [4, 3, 2, 1, 0]
  expect played.gate.shelf.all(kept => played.age_of(kept) == 5)
}
