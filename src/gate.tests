// Muffins are in the first four slots, and puppies in the rest. They differ only in wiggle.
fn gate_with_wiggles(wiggles: [arrival.Level; shelf_size]) -> Gate {
  var shelf = [Arrival { id: 0, kind: :muffin, variety: "Sample", traits: [50; 4] }; shelf_size]
  for slot, wiggle in wiggles {
    kind: Kind = if slot < 4 { :muffin } else { :puppy }
    shelf[slot] = Arrival { ..shelf[slot], id: slot, kind, traits: [50, 50, 50, wiggle] }
  }

  Gate { shelf, weights: [1, 1, 1, 1] }
}

fn slots(verdict: Verdict) -> List<Slot> { verdict.voters.map(voter => voter.slot) }

test "each gap counts by its weight" {
  expect distance([1, 2, 0, 5], [10, 20, 30, 40], [13, 10, 99, 41]) == 3 + 20 + 0 + 5
  expect distance([5, 5, 5, 5], [0, 0, 99, 99], [99, 99, 0, 0]) == 1980
}

test "two examples outvote an exact match" {
  verdict = gate_with_wiggles([0, 1, 2, 60, 62, 57, 98, 99]).judge([50, 50, 50, 60])
  expect slots(verdict) == [3, 4, 5] and verdict.bin == :box
}

test "with every dial at 0, the top three slots vote" {
  gate = Gate { ..gate_with_wiggles([0, 1, 2, 3, 96, 97, 98, 99]), weights: [0, 0, 0, 0] }
  verdict = gate.judge([50, 50, 50, 99])
  expect slots(verdict) == [0, 1, 2] and verdict.bin == :basket
}

test "it agrees with sorting the whole shelf" (gate: Gate, traits: Traits) {
  var ranked = List<(Int, Int)>()
  for slot, example in gate.shelf {
    var total = 0
    for index, weight in gate.weights {
      total += weight * (example.traits[index] - traits[index]).abs()
    }

    ranked.push((total, slot))
  }

  ranked.sort()
  muffins = ranked[..3].count(((_, slot)) => gate.shelf[slot].kind == :muffin)
  verdict = gate.judge(traits)
  expect verdict.voters.map(voter => (Int(voter.distance), Int(voter.slot))) == ranked[..3]
  expect (verdict.bin == :basket) == (muffins >= 2)
}
