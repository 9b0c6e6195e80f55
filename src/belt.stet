// The conveyor: what's riding it, what has passed the gate, and the puppies on their way home.
import ./arrival { Arrival }
import ./gate { Gate, Verdict, bin_for }
import ./tallies { Tallies }

// How many steps it takes a puppy to trot home from the basket.
pub const walk_steps = 24

pub type StepsLeft = Int where 1 <= it <= walk_steps

// A puppy that was sent to the basket, and isn't home yet.
pub data Stray { puppy: Arrival, steps_left: StepsLeft }

// An arrival that has passed the gate, and the verdict that it got then.
pub data Sorting { arrival: Arrival, verdict: Verdict }

pub fn Sorting.is_right(self) -> Bool {
  claim result == ((@arrival.kind == :puppy) == (@verdict.bin == :box))

  @verdict.bin == bin_for(@arrival.kind)
}

pub type Belt {
  pub readonly riders: List<Arrival>,  // The first is nearest to the gate.
  pub readonly loaded_count: Size,
  pub readonly tallies: Tallies = Tallies {},
  pub readonly strays: List<Stray> = [],
  pub readonly home_count: Size = 0,
}
  // Everything that was put on the belt is either still on it, or counted once.
  claim @loaded_count == @riders.size + @tallies.total()

  // Every puppy that was sent to the basket is either home or on its way.
  claim @tallies.puppies_in_basket == @home_count + @strays.size

pub fn Belt.new(take riders: List<Arrival>) -> Belt { Belt { loaded_count: riders.size, riders } }

// Puts a newcomer on the far end of the belt, and sends the first rider through the gate.
pub fn Belt.advance(edit self, sorter: Gate, take newcomer: Arrival) -> Sorting {
  claim [result.arrival] + @riders == old @riders + [newcomer]
  claim result.verdict == sorter.judge(result.arrival.traits)

  // Its own tally goes up by one, and no other does.
  claim every kind: arrival.Kind, bin: gate.Bin {
    @tallies.of(kind, bin)
      == (old @tallies).of(kind, bin)
        + Int(kind == result.arrival.kind and bin == result.verdict.bin)
  }

  // A misdirected puppy sets off for home, just as it is. Nothing else does.
  claim if result.arrival.kind == :puppy and result.verdict.bin == :basket {
    @strays == old @strays + [Stray { puppy: result.arrival, steps_left: walk_steps }]
  } else {
    @strays == old @strays
  }

  @riders.push(newcomer)
  @loaded_count += 1

  first = @riders.remove(0)
  verdict = sorter.judge(first.traits)
  @tallies.add(first.kind, verdict.bin)
  if first.kind == :puppy and verdict.bin == :basket {
    @strays.push(Stray { puppy: first, steps_left: walk_steps })
  }

  Sorting { arrival: first, verdict }
}

// Whether this stray is now a step nearer or is home, with nothing about the puppy changed.
pub spec fn has_stepped(stray: Stray, walking: [Stray], home: [Arrival]) -> Bool {
  if stray.steps_left == 1 { return home.has(stray.puppy) }
  any moved in walking {
    moved.puppy == stray.puppy and moved.steps_left == stray.steps_left - 1
  }
}

pub spec fn is_on_last_step(puppy: Arrival, strays: [Stray]) -> Bool {
  any stray in strays { stray.puppy == puppy and stray.steps_left == 1 }
}

// Moves every stray one step, and returns the puppies that have reached home.
pub fn Belt.walk_strays(edit self) -> List<Arrival> {
  claim every stray in old @strays { has_stepped(stray, @strays, result) }
  claim @home_count == old @home_count + result.size
  claim every puppy in result { is_on_last_step(puppy, old @strays) }
  claim @tallies == old @tallies and @riders == old @riders

  var walking = List<Stray>(), home = List<Arrival>()
  for done, stray in @strays {
    invariant walking.size + home.size == done

    if stray.steps_left == 1 {
      home.push(stray.puppy)
    } else {
      walking.push(Stray { ..stray, steps_left: stray.steps_left - 1 })
    }
  }

  @strays = walking
  @home_count += home.size
  home
}
