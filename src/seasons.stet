// Makes the arrivals. Each depends only on the game's seed and its own id, so nothing that the
// player does can change what comes next.
import random
import ./arrival { Arrival, Kind, Level, Trait, Traits, max_level }
import ./fashions { Fashion, Season, scatter }
import ./gate { shelf_size }

pub const season_length = 50

// A season drifts to its fashion over this many arrivals, and then holds still.
const drift_length = 32

type Progress = Int where 0 <= it <= drift_length

// Seasons are numbered from 0, and go on counting through the years.
pub fn season_of(id: Int) -> Int { id / season_length }
pub fn season_named(number: Int) -> Season { Season.all[number % 4] }
pub fn year_of(number: Int) -> Int { number / 4 + 1 }

// Arrivals take the even streams of random numbers, and seasons take the odd ones.
pub fn fashion_of(seed: Int, number: Int) -> Fashion {
  var rng = random.stream(seed, 2 * number + 1)
  fashions.choices(season_named(number))[rng.below(2)]
}

// The way from one fashion to the next, and how much of it has been covered.
data Drift { from: Fashion, to: Fashion, progress: Progress }

fn drift_at(seed: Int, id: Int) -> Drift {
  number = season_of(id)
  Drift {
    from: if number == 0 { fashions.opening } else { fashion_of(seed, number - 1) },
    to: fashion_of(seed, number),
    progress: min(id % season_length, drift_length),
  }
}

fn blend(from: Level, to: Level, progress: Progress) -> Level {
  claim if progress == 0 { result == from }
  claim if progress == drift_length { result == to }

  (from * (drift_length - progress) + to * progress) / drift_length
}

// Rolls one muffin or puppy as it would be in both fashions, and blends the two.
fn Drift.make(self, id: Int, kind: Kind, variety_index: Int, edit rng: random.Rng) -> Arrival {
  from = @from.variety(kind, variety_index)
  to = @to.variety(kind, variety_index)
  var traits: Traits = [0; 4]
  for index, measured in Trait.all {
    offset = rng.between(-scatter, scatter)
    wild_level = rng.between(0, max_level)
    traits[index] = blend(
      if @from.wild == measured { wild_level } else { from.typical[index] + offset },
      if @to.wild == measured { wild_level } else { to.typical[index] + offset },
      @progress,
    )
  }

  Arrival {
    id,
    kind,
    variety: if @progress < drift_length / 2 { from.name } else { to.name },
    traits,
  }
}

// The first arrival's id is 0.
pub fn arrival_at(seed: Int, id: Int) -> Arrival {
  require id >= 0

  var rng = random.stream(seed, 2 * id)
  kind = Kind.all[rng.below(2)]
  variety_index = rng.below(2)
  drift_at(seed, id).make(id, kind, variety_index, edit rng)
}

// Two of each opening variety. They never rode the belt, so their ids are below 0.
pub fn opening_shelf(seed: Int) -> [Arrival; shelf_size] {
  claim every slot in 0..shelf_size { result[slot].id == -1 - slot }

  var rng = random.new(seed)
  drift = drift_at(seed, 0)
  var shelf = [drift.make(-1, :muffin, 0, edit rng); shelf_size]
  for slot in 1..shelf_size {
    shelf[slot] = drift.make(-1 - slot, Kind.all[slot / 4], slot / 2 % 2, edit rng)
  }

  shelf
}
