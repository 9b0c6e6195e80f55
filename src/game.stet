// One game: the seasons feed the belt, the belt feeds the gate, and the player tends the gate.
import ./arrival { Arrival, Trait }
import ./belt { Belt, Sorting }
import ./fashions { Fashion }
import ./gate { Gate, Slot, Weight, bin_for, shelf_size }
import ./seasons

// The belt takes this many steps between one arrival and the next.
pub const spacing = 8
pub const rider_count = 12

// How many of the latest arrivals the player can look back at and shelve.
pub const recent_count = 20

// A seed that's picked at random is short enough to pass on to a friend.
pub const seed_count = 1_000_000

const opening_weight = 2

pub type Phase = Int where 0 <= it < spacing

pub type Game {
  pub readonly seed: Int,
  pub readonly gate: Gate,
  pub readonly belt: Belt,
  pub readonly phase: Phase = 0,
  pub readonly recent: List<Sorting> = [],  // oldest first
}
  // No example is on the shelf twice, where it would get two votes.
  claim every a in 0..shelf_size, b in 0..a { @gate.shelf[a].id != @gate.shelf[b].id }

  // The seed's arrivals reach the gate in order, so none is left out and none is counted twice.
  claim @belt.riders.size == rider_count
  claim every place in 0..@belt.riders.size {
    @belt.riders[place] == seasons.arrival_at(@seed, @belt.tallies.total() + place)
  }

  claim @recent.size <= 20

pub fn Game.new(seed: Int) -> Game {
  Game {
    seed,
    gate: Gate { shelf: seasons.opening_shelf(seed), weights: [opening_weight; 4] },
    belt: Belt.new(List.filled_by(rider_count, id => seasons.arrival_at(seed, id))),
  }
}

// The number of the season that the next arrival at the gate belongs to.
pub fn Game.season(self) -> Int { seasons.season_of(@belt.tallies.total()) }

// The fashion that the headline describes.
pub fn Game.fashion(self) -> Fashion {
  // The next arrival at the gate is one of its varieties.
  claim result.includes(@belt.riders[0])

  seasons.fashion_at(@seed, @belt.tallies.total())
}

// All that a step of the belt has to do, apart from walking the strays.
pub spec fn has_run_one_step(before: Game, after: Game) -> Bool {
  if after.seed != before.seed or after.phase != (before.phase + 1) % spacing { return false }
  if after.phase != 0 {
    return after.belt.riders == before.belt.riders
      and after.belt.tallies == before.belt.tallies
      and after.recent == before.recent
  }

  sorted = after.recent.last() else return false
  is_judged(before, after, sorted)
    and is_counted(before, after, sorted)
    and is_sent_home(after, sorted)
}

// The next arrival gets the gate's verdict, which is kept until 20 newer ones push it out.
pub spec fn is_judged(before: Game, after: Game, sorted: Sorting) -> Bool {
  forgotten = Int(before.recent.size >= 20)
  sorted.arrival == seasons.arrival_at(before.seed, before.belt.tallies.total())
    and sorted.verdict == before.gate.judge(sorted.arrival.traits)
    and after.recent == before.recent[forgotten..] + [sorted]
}

// Its own tally goes up by one, and no other does.
pub spec fn is_counted(before: Game, after: Game, sorted: Sorting) -> Bool {
  every kind: arrival.Kind, bin: gate.Bin {
    after.belt.tallies.of(kind, bin)
      == before.belt.tallies.of(kind, bin)
        + Int(kind == sorted.arrival.kind and bin == sorted.verdict.bin)
  }
}

// If it's a puppy in the basket, it sets off for home, just as it is.
spec fn is_sent_home(after: Game, sorted: Sorting) -> Bool {
  if sorted.arrival.kind == :muffin or sorted.verdict.bin == :box { return true }
  any stray in after.belt.strays { stray.puppy == sorted.arrival }
}

// Moves the belt one step, and returns the puppies that have just come home.
pub fn Game.step(edit self) -> List<Arrival> {
  // The gate never learns or forgets by itself.
  claim @gate == old @gate

  // No stray is ever left standing.
  claim every stray in old @belt.strays { belt.has_stepped(stray, @belt.strays, result) }
  claim every puppy in result { belt.is_on_last_step(puppy, old @belt.strays) }

  // It sorts one arrival or none, and the verdict that it got is kept to be shown.
  claim has_run_one_step(old self, self)

  home = @belt.walk_strays()
  @phase = (@phase + 1) % spacing
  if @phase == 0 {
    if @recent.size >= recent_count { _ = @recent.remove(0) }
    @recent.push(@belt.advance(@gate, seasons.arrival_at(@seed, @belt.loaded_count)))
  }

  home
}

// Moves only the strays, and returns the puppies that have just come home.
pub fn Game.walk_strays(edit self) -> List<Arrival> { @belt.walk_strays() }

pub fn Game.is_shelved(self, example: Arrival) -> Bool {
  @gate.shelf.any(kept => kept.id == example.id)
}

// Puts an example in this slot, and returns the one that was there. It refuses an example that's
// already on the shelf, which would get two votes.
pub fn Game.shelve(edit self, slot: Slot, take example: Arrival) -> Arrival? {
  claim (result is none) == (old @gate).shelf.any(kept => kept.id == example.id)
  claim if result is some(removed) {
    removed == (old @gate).shelf[slot] and @gate.shelf[slot] == example
  } else {
    @gate == old @gate
  }

  claim every other in 0..shelf_size {
    other == slot or @gate.shelf[other] == (old @gate).shelf[other]
  }

  claim @gate.weights == old @gate.weights and @belt == old @belt and @recent == old @recent

  if @is_shelved(example) { return none }
  replace(edit @gate.shelf[slot], example)
}

// A dial stops at each end of its range.
pub fn Game.turn_dial(edit self, dial: Trait, notches: Int) {
  spec turned = (old @gate).weights[Int(dial)] + notches
  claim every index in 0..4 {
    @gate.weights[index]
      == if index == Int(dial) and 0 <= turned <= 5 { turned } else { (old @gate).weights[index] }
  }

  claim @gate.shelf == old @gate.shelf and @belt == old @belt and @recent == old @recent

  if Weight.of(@gate.weights[Int(dial)] + notches) is some(weight) {
    @gate.weights[Int(dial)] = weight
  }
}

// How many of the recent arrivals the gate would get right if they came again now.
pub fn Game.rehearse(self) -> Int { count_right(@gate, @recent) }

fn count_right(sorter: Gate, sortings: [Sorting]) -> Int {
  sortings.count(past => sorter.judge(past.arrival.traits).bin == bin_for(past.arrival.kind))
}

// How many more of them it would get right with this example in this slot.
pub fn Game.gain_from(self, slot: Slot, example: Arrival) -> Int {
  var trial = copy @gate
  trial.shelf[slot] = example
  count_right(trial, @recent) - @rehearse()
}

// How many arrivals have passed the gate since this one did, or since the game began.
pub fn Game.age_of(self, example: Arrival) -> Int { @belt.tallies.total() - max(example.id + 1, 0) }

// How many of the recent mistakes this example voted for.
pub fn Game.mistakes_swayed_by(self, example: Arrival) -> Int {
  @recent.count(past => {
    not past.is_right()
      and past.arrival.kind != example.kind
      and past.verdict.voters.any(voter => voter.example.id == example.id)
  })
}
