import ./arrival { Kind }

fn sample(id: Int, kind: Kind) -> Arrival {
  Arrival { id, kind, variety: "Sample", traits: [10, 20, 30, 40] }
}

// A gate that takes everything for this kind.
fn gate_of(kind: Kind) -> Gate {
  Gate { shelf: [sample(-1, kind); gate.shelf_size], weights: [1, 1, 1, 1] }
}

test "each of the four outcomes has its own tally" {
  var conveyor = Belt.new([])
  outcomes: List<(Kind, Kind, Int)> = [
    (:muffin, :muffin, 1),
    (:muffin, :puppy, 2),
    (:puppy, :muffin, 3),
    (:puppy, :puppy, 4),
  ]
  for (kind, taken_for, count) in outcomes {
    for id in 0..count {
      expect conveyor.advance(gate_of(taken_for), sample(id, kind)).is_right()
        == (kind == taken_for)
    }
  }

  expect conveyor.tallies
    == Tallies { muffins_in_basket: 1, muffins_in_box: 2, puppies_in_basket: 3, puppies_in_box: 4 }
}

test "riders reach the gate in order, and aren't counted until then" {
  var conveyor = Belt.new([sample(0, :muffin), sample(1, :puppy)])
  expect conveyor.tallies.total() == 0
  expect conveyor.advance(gate_of(:muffin), sample(2, :puppy)).arrival.id == 0
  expect conveyor.riders.map(rider => rider.id) == [1, 2] and conveyor.tallies.total() == 1
}

test "a misdirected puppy comes home as it was, and stays counted" {
  var conveyor = Belt.new([])
  _ = conveyor.advance(gate_of(:muffin), sample(7, :puppy))
  for _ in 1..walk_steps { expect conveyor.walk_strays().is_empty() }
  expect conveyor.walk_strays() == [sample(7, :puppy)]
  expect conveyor.strays.is_empty() and conveyor.home_count == 1
  expect conveyor.tallies == Tallies { puppies_in_basket: 1 }
}
