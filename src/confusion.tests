fn sample(kind: Kind, traits: Traits) -> Arrival {
  Arrival { id: 0, kind, variety: "Sample", traits }
}

// Muffins are cold and still, and puppies are warm and wiggly.
fn simple_gate() -> Gate {
  muffin = sample(:muffin, [50, 20, 50, 20])
  puppy = sample(:puppy, [50, 80, 50, 80])
  Gate {
    shelf: [muffin, muffin, muffin, muffin, puppy, puppy, puppy, puppy],
    weights: [1, 1, 1, 1],
  }
}

fn reading_at_wiggle(known: [Arrival], wiggle: Level) -> Reading {
  reading_at(simple_gate(), known, Axes.new(), Point { across: 50, up: wiggle })
}

test "the gate is torn between the kinds, and sure away from there" {
  known = [sample(:muffin, [0, 50, 50, 0])]
  expect reading_at_wiggle(known, 20) == Reading { bin: :basket, confidence: :sure }
  expect reading_at_wiggle(known, 48) == Reading { bin: :basket, confidence: :torn }
  expect reading_at_wiggle(known, 52) == Reading { bin: :box, confidence: :torn }
  expect reading_at_wiggle(known, 80) == Reading { bin: :box, confidence: :sure }
}

test "it's shown to be wrong around an arrival that it would misdirect, and no further" {
  known = [sample(:puppy, [50, 50, 50, 10])]
  expect reading_at_wiggle(known, 24) == Reading { bin: :basket, confidence: :wrong }
  expect reading_at_wiggle(known, 25) == Reading { bin: :basket, confidence: :sure }
}

test "the traits that aren't plotted come from the nearest arrival" {
  known = [sample(:puppy, [50, 99, 50, 30]), sample(:muffin, [50, 0, 50, 70])]
  expect reading_at_wiggle(known, 45).bin == :box and reading_at_wiggle(known, 55).bin == :basket
}

test "where an arrival is, the map says what the gate would do with it" (
  sorter: Gate,
  known: [Arrival; 3],
  axes: Axes,
) {
  reading = reading_at(sorter, known, axes, axes.point_of(known[0].traits))
  expect reading.bin == sorter.judge(known[0].traits).bin
  expect (reading.confidence == :wrong) == (reading.bin != bin_for(known[0].kind))
}

test "each axis goes through the traits that the other isn't showing" {
  var axes = Axes.new(), seen = List<Trait>()
  for _ in 0..3 {
    axes = axes.with_next_across()
    seen.push(axes.across)
  }

  expect seen == [:warmth, :spots, :roundness]
  expect axes.with_next_up().up == :warmth
}
