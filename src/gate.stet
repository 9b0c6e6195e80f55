// The sorting gate: a shelf of examples, a dial for each trait, and the vote that they decide.
import ./arrival { Arrival, Kind, Traits, max_level }

pub const shelf_size = 8
pub const max_weight = 5
const max_distance = 4 * max_weight * max_level

pub type Slot = Int where 0 <= it < shelf_size
pub type Weight = Int where 0 <= it <= max_weight
pub type Distance = Int where 0 <= it <= max_distance

// How much each `Trait` counts, in that order.
pub type Weights = [Weight; 4]

pub type Bin = basket | box

pub table bin_for(kind: Kind) -> Bin {
  :muffin => :basket
  :puppy  => :box
}

pub data Gate { shelf: [Arrival; shelf_size], weights: Weights }

// It holds a copy of the example, so that it can still be shown after a swap.
pub data Voter { slot: Slot, example: Arrival, distance: Distance }

// The voters are in order, nearest first, and the weights are the ones that they were measured by.
pub data Verdict { bin: Bin, voters: [Voter; 3], weights: Weights }

// How unlike two sets of traits are: the gap in each trait, times its weight.
pub fn distance(weights: Weights, a: Traits, b: Traits) -> Distance {
  claim result == range_list(0, 4).sum(index => weights[index] * (a[index] - b[index]).abs())

  weights[0] * (a[0] - b[0]).abs()
    + weights[1] * (a[1] - b[1]).abs()
    + weights[2] * (a[2] - b[2]).abs()
    + weights[3] * (a[3] - b[3]).abs()
}

// Whether slot `a` has a better right to vote than slot `b`. The higher on the shelf wins a tie.
spec fn outranks(gate: Gate, traits: Traits, a: Slot, b: Slot) -> Bool {
  to_a = distance(gate.weights, gate.shelf[a].traits, traits)
  to_b = distance(gate.weights, gate.shelf[b].traits, traits)
  to_a < to_b or (to_a == to_b and a < b)
}

fn Gate.voter_at(self, slot: Slot, traits: Traits) -> Voter {
  Voter { slot, example: @shelf[slot], distance: distance(@weights, @shelf[slot].traits, traits) }
}

// Returns the nearest example of those that haven't voted, and marks it as having voted.
fn next_voter(distances: [Distance; shelf_size], edit has_voted: [Bool; shelf_size]) -> Slot {
  claim not (old has_voted)[result]
  claim every slot in 0..shelf_size { has_voted[slot] == ((old has_voted)[slot] or slot == result) }
  claim every slot in 0..shelf_size {
    has_voted[slot] or (distances[result], result) < (distances[slot], slot)
  }

  var nearest: Slot? = none
  for slot in 0..shelf_size {
    if has_voted[slot] { continue }
    if nearest is some(best) and distances[best] <= distances[slot] { continue }
    nearest = slot
  }

  chosen = nearest else panic("the shelf has more examples than there are voters")
  has_voted[chosen] = true
  chosen
}

pub fn Gate.judge(self, traits: Traits) -> Verdict {
  // The examples that are shown are on the shelf, and as far off as they're said to be.
  claim result.weights == @weights
  claim every voter in result.voters {
    voter.example == @shelf[voter.slot]
      and voter.distance == distance(@weights, voter.example.traits, traits)
  }

  // They're the three most similar, in order.
  claim outranks(self, traits, result.voters[0].slot, result.voters[1].slot)
  claim outranks(self, traits, result.voters[1].slot, result.voters[2].slot)
  claim every slot in 0..shelf_size {
    result.voters.any(voter => voter.slot == slot)
      or outranks(self, traits, result.voters[2].slot, slot)
  }

  // The gate copies their majority.
  claim (result.bin == :box) == (result.voters.count(voter => voter.example.kind == :puppy) >= 2)

  // No lone example, however near, can send anything to the basket.
  claim if result.bin == :basket { @shelf.count(example => example.kind == :muffin) >= 2 }

  var distances: [Distance; shelf_size] = [0; shelf_size]
  for slot, example in @shelf { distances[slot] = distance(@weights, example.traits, traits) }

  var has_voted = [false; shelf_size]
  first = next_voter(distances, edit has_voted)
  second = next_voter(distances, edit has_voted)
  third = next_voter(distances, edit has_voted)
  voters = [@voter_at(first, traits), @voter_at(second, traits), @voter_at(third, traits)]

  // If the nearest two disagree, the third has the casting vote.
  decider = if @shelf[first].kind == @shelf[second].kind { first } else { third }
  Verdict { bin: bin_for(@shelf[decider].kind), voters, weights: @weights }
}

// Two arrivals that differ only in traits whose dials are at 0 get the same verdict.
pub proof fn ignores_traits_at_zero(gate: Gate, a: Traits, b: Traits) {
  require every index in 0..4 { gate.weights[index] == 0 or a[index] == b[index] }
  claim gate.judge(a).bin == gate.judge(b).bin

  prove every example in gate.shelf {
    distance(gate.weights, example.traits, a) == distance(gate.weights, example.traits, b)
  }

  prove gate.judge(a).voters[0].slot == gate.judge(b).voters[0].slot

  // With the nearest out of the way, the same example is next.
  prove gate.judge(a).voters[1].slot == gate.judge(b).voters[1].slot

  // The prover can do without this step, but it completes the argument: the same three vote.
  prove gate.judge(a).voters[2].slot == gate.judge(b).voters[2].slot
}
