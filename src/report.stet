// The inspector's report, which comes at the end of each year.
import ./belt { Sorting }
import ./game { Game }
import ./gate { bin_for }
import ./seasons { season_length }

pub const year_length = 4 * season_length

pub data Report { year: Int = 1, right_by_season: [Size; 4] = [0; 4] }

pub fn Report.add(edit self, past: Sorting) {
  if past.is_right() {
    @right_by_season[seasons.season_of(past.arrival.id) % 4] += 1
  }
}

// How many of this season's arrivals have gone to the right place so far. It's numbered from the
// start of the game, and is one of this year's.
pub fn Report.score_of(self, season: Int) -> Int { @right_by_season[season % 4] }

pub fn Report.season_percent(self, index: Int) -> Int {
  100 * @right_by_season[index] / season_length
}

pub fn Report.year_percent(self) -> Int { 100 * @right_by_season.sum() / year_length }

// What the same year's arrivals would have scored if nobody had ever touched the gate.
pub fn Report.untended_percent(self, seed: Int) -> Int {
  untended = Game.new(seed).gate
  arrivals = List.filled_by(
    year_length,
    index => seasons.arrival_at(seed, (@year - 1) * year_length + index),
  )
  100 * arrivals.count(rider => untended.judge(rider.traits).bin == bin_for(rider.kind))
    / year_length
}

pub table stars(percent: Int) -> Str {
  90..=100 => "★★★"
  80..=89  => "★★☆"
  70..=79  => "★☆☆"
  else     => "☆☆☆"
}

pub table remark(percent: Int) -> Str {
  90..=100 => "An honest gate. The inspector leaves with a muffin, and it is one."
  80..=89  => "A fair year. Only a few customers were licked by their breakfast."
  70..=79  => "The kennel reports that some of its puppies won't fetch."
  else     => "The inspector's muffin barked. Try fresher examples."
}
