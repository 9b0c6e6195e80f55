// Works out the map. A map has room for two traits, so at each point the gate is asked about an
// imaginary arrival, which borrows the other two from the real one that's nearest on the map.
import ./arrival { Arrival, Kind, Level, Trait, Traits }
import ./game { Game }
import ./gate { Bin, Gate, bin_for }

// A real arrival says what's right for this far around it, adding the gaps in both traits.
const reach = 14

// A call is close if the losing side's gap is within this share of the winning side's.
const close_percent = 15

pub type Axes { pub readonly across: Trait, pub readonly up: Trait } where across != up

pub fn Axes.new() -> Axes { Axes { across: :roundness, up: :wiggle } }

fn trait_after(current: Trait, skipped: Trait) -> Trait {
  next = Trait.all[(Int(current) + 1) % 4]
  if next == skipped { Trait.all[(Int(next) + 1) % 4] } else { next }
}

pub fn Axes.with_next_across(self) -> Axes { Axes { across: trait_after(@across, @up), up: @up } }
pub fn Axes.with_next_up(self) -> Axes { Axes { across: @across, up: trait_after(@up, @across) } }

pub data Point { across: Level, up: Level }

pub fn Axes.point_of(self, traits: Traits) -> Point {
  Point { across: traits[Int(@across)], up: traits[Int(@up)] }
}

fn Point.gap_to(self, other: Point) -> Int {
  (@across - other.across).abs() + (@up - other.up).abs()
}

pub type Confidence = sure | torn | wrong
pub data Reading { bin: Bin, confidence: Confidence }

// A kind wins the vote by having two examples nearer than the other kind's second. So a call is
// close when the second nearest muffin and the second nearest puppy are about as near.
fn is_close_call(sorter: Gate, traits: Traits) -> Bool {
  muffin_gap = second_gap(sorter, :muffin, traits) else return false
  puppy_gap = second_gap(sorter, :puppy, traits) else return false
  100 * (muffin_gap - puppy_gap).abs() <= close_percent * min(muffin_gap, puppy_gap)
}

fn second_gap(sorter: Gate, kind: Kind, traits: Traits) -> Int? {
  var gaps = List<Int>()
  for example in sorter.shelf {
    if example.kind == kind {
      gaps.push(gate.distance(sorter.weights, example.traits, traits))
    }
  }

  gaps.sort()
  gaps.get(1)
}

// The real arrivals that the map is drawn from, newest first. Until there are any, it's the shelf.
pub fn landmarks(played: Game) -> List<Arrival> {
  if played.recent.is_empty() { return copy played.gate.shelf[..] }
  played.recent.reversed().map(past => past.arrival)
}

spec fn gap_on_map(real: Arrival, axes: Axes, point: Point) -> Int {
  (real.traits[Int(axes.across)] - point.across).abs()
    + (real.traits[Int(axes.up)] - point.up).abs()
}

spec fn moved_to(real: Arrival, axes: Axes, point: Point) -> Traits {
  var traits = real.traits
  traits[Int(axes.across)] = point.across
  traits[Int(axes.up)] = point.up
  traits
}

pub fn reading_at(sorter: Gate, known: [Arrival], axes: Axes, point: Point) -> Reading {
  require not known.is_empty()

  // It's what the gate would do with the nearest real arrival, if that were moved to this point.
  claim any real in known {
    known.all(other => gap_on_map(real, axes, point) <= gap_on_map(other, axes, point))
      and result.bin == sorter.judge(moved_to(real, axes, point)).bin
      and (result.confidence == :wrong)
        == (result.bin != bin_for(real.kind) and gap_on_map(real, axes, point) <= 14)
  }

  // The map raises no false alarm: where a real arrival is, it's only wrong if the gate is.
  claim if result.confidence == :wrong and known.any(real => gap_on_map(real, axes, point) == 0) {
    any real in known { sorter.judge(real.traits).bin != bin_for(real.kind) }
  }

  nearest = known.min_by(real => point.gap_to(axes.point_of(real.traits)))
    else panic("there's at least one")
  var imagined = nearest.traits
  imagined[Int(axes.across)] = point.across
  imagined[Int(axes.up)] = point.up

  bin = sorter.judge(imagined).bin
  is_wrong = bin != bin_for(nearest.kind) and point.gap_to(axes.point_of(nearest.traits)) <= reach
  if is_wrong { return Reading { bin, confidence: :wrong } }
  Reading { bin, confidence: if is_close_call(sorter, imagined) { :torn } else { :sure } }
}
