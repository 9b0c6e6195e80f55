// Makes the arrivals. Each depends only on the game's seed and its own id, so nothing that the
// player does can change what comes next.
import random
import ./arrival { Arrival, Kind, Level, Trait, Traits, max_level }
import ./fashions { Fashion, Season, scatter }
import ./gate { shelf_size }

pub const season_length = 50

// A season drifts to its fashion over this many arrivals, and then holds still.
const drift_length = 32

type Progress = Int where 0 <= it <= drift_length

// Seasons are numbered from 0, and go on counting through the years.
pub fn season_of(id: Int) -> Int { id / season_length }
pub fn season_named(number: Int) -> Season { Season.all[number % 4] }
pub fn year_of(number: Int) -> Int { number / 4 + 1 }
pub fn title_of(number: Int) -> Text { "{season_named(number)} of year {year_of(number)}" }

// Arrivals take the even streams of random numbers, and seasons take the odd ones.
pub fn fashion_of(seed: Int, number: Int) -> Fashion {
  var rng = random.stream(seed, 2 * number + 1)
  fashions.choices(season_named(number))[rng.below(2)]
}

// The way from one fashion to the next, and how much of it has been covered.
data Drift { from: Fashion, to: Fashion, progress: Progress }

fn drift_at(seed: Int, id: Int) -> Drift {
  require id >= 0
  claim never panics

  number = season_of(id)
  Drift {
    from: if number == 0 { fashions.opening } else { fashion_of(seed, number - 1) },
    to: fashion_of(seed, number),
    progress: min(id % season_length, drift_length),
  }
}

// Arrivals take the new varieties' names from halfway through the drift.
fn Drift.nearer_fashion(self) -> read Fashion {
  if @progress < drift_length / 2 { @from } else { @to }
}

// The fashion whose varieties this arrival is one of. Early in a season, it's still the last one.
pub fn fashion_at(seed: Int, id: Int) -> Fashion {
  require id >= 0

  drift_at(seed, id).nearer_fashion()
}

fn blend(from: Level, to: Level, progress: Progress) -> Level {
  claim if progress == 0 { result == from }
  claim if progress == drift_length { result == to }

  (from * (drift_length - progress) + to * progress) / drift_length
}

type Offset = Int where -scatter <= it <= scatter
type VarietyIndex = Int where 0 <= it < 2

// All that chance decides about one muffin or puppy. The rest is up to the drift.
data Luck { kind: Kind, variety_index: VarietyIndex, offsets: [Offset; 4], wild_levels: Traits }

fn Luck.roll(kind: Kind, variety_index: VarietyIndex, edit rng: random.Rng) -> Luck {
  var luck = Luck { kind, variety_index, offsets: [0; 4], wild_levels: [0; 4] }
  for index in 0..4 {
    luck.offsets[index] = rng.between(-scatter, scatter)
    luck.wild_levels[index] = rng.between(0, max_level)
  }

  luck
}

fn Luck.level_in(self, fashion: Fashion, measured: Trait) -> Level {
  index = Int(measured)
  if fashion.wild == measured { return @wild_levels[index] }
  fashion.variety(@kind, @variety_index).typical[index] + @offsets[index]
}

// Takes one muffin or puppy as it would be in both fashions, and blends the two.
fn Drift.level(self, luck: Luck, measured: Trait) -> Level {
  blend(luck.level_in(@from, measured), luck.level_in(@to, measured), @progress)
}

fn Drift.make(self, id: Int, luck: Luck) -> Arrival {
  var traits: Traits = [0; 4]
  for index, measured in Trait.all { traits[index] = @level(luck, measured) }

  Arrival {
    id,
    kind: luck.kind,
    variety: @nearer_fashion().variety(luck.kind, luck.variety_index).name,
    traits,
  }
}

fn luck_at(seed: Int, id: Int) -> Luck {
  var rng = random.stream(seed, 2 * id)
  kind = Kind.all[rng.below(2)]
  variety_index = rng.below(2)
  Luck.roll(kind, variety_index, edit rng)
}

// The first arrival's id is 0.
pub fn arrival_at(seed: Int, id: Int) -> Arrival {
  require id >= 0
  claim result.id == id
  claim every measured: Trait {
    result.traits[Int(measured)] == drift_at(seed, id).level(luck_at(seed, id), measured)
  }

  drift_at(seed, id).make(id, luck_at(seed, id))
}

// With the same luck, an arrival is within 4 levels of the one before, even as the season changes.
pub proof fn drifts_slowly(seed: Int, id: Int, luck: Luck, measured: Trait) {
  require 0 <= id < Int.max_value()
  claim (
    drift_at(seed, id + 1).level(luck, measured) - drift_at(seed, id).level(luck, measured)
  ).abs() <= 4
}

// Two of each opening variety. They never rode the belt, so their ids are below 0.
pub fn opening_shelf(seed: Int) -> [Arrival; shelf_size] {
  claim every slot in 0..shelf_size { result[slot].id == -1 - slot }

  var rng = random.new(seed)
  drift = drift_at(seed, 0)
  var shelf = [drift.make(-1, Luck.roll(:muffin, 0, edit rng)); shelf_size]
  for slot in 1..shelf_size {
    shelf[slot] = drift.make(-1 - slot, Luck.roll(Kind.all[slot / 4], slot / 2 % 2, edit rng))
  }

  shelf
}
