// Keeps each season's score, which goes in the year's report and is what the license is judged by.
part of app

// Counts an arrival that has just passed the gate. If it ends a season or a year, this returns the
// card that tells how that went.
fn keep_score(sorted: Sorting, edit this_year: Report, edit held: License?) -> Card? {
  this_year.add(sorted)
  passed = sorted.arrival.id + 1
  if passed % season_length != 0 { return none }

  if edit held is some(judged) {
    // allow(slow-guard): it goes through 11 scores at most, once a season.
    judged.judge_season(this_year.score_of(seasons.season_of(sorted.arrival.id)))
  }

  // The report takes the place of winter's card.
  if passed % year_length == 0 {
    next_year = Report { year: this_year.year + 1 }
    return :report(replace(edit this_year, next_year))
  }

  if held is none { none } else { :season }
}

fn App.mistakes_this_season(self) -> Int {
  @game.belt.tallies.total() % season_length - @this_year.score_of(@game.season())
}

// It's none unless a season is being played for the license.
pub fn App.mistakes_to_spare(self) -> Int? {
  if @is_decided() { none } else { @license?.mistakes_to_spare(@mistakes_this_season()) }
}

spec fn is_scored(held: License, counts: Tallies) -> Bool {
  unjudged = counts.muffins_in_basket + counts.puppies_in_box - held.scores.sum()
  held.scores.size == counts.total() / 50 and 0 <= unjudged <= counts.total() % 50
}

// The report holds what the license hasn't yet judged, and has nothing for the seasons to come.
spec fn is_up_to_date(this_year: Report, held: License, counts: Tallies) -> Bool {
  current = held.scores.size % 4
  this_year.right_by_season[current] == counts.right() - held.scores.sum()
    and every later in current + 1..4 { this_year.right_by_season[later] == 0 }
}

// Only a new season brings swaps or a score. It comes with a card, and leaves earlier scores alone.
spec fn is_license_carried_on(before: App, after: App) -> Bool {
  if before.license is some(had) and after.game.season() != before.game.season() {
    after.license is some(held)
      and held.swaps_left == 12
      and held.scores[..had.scores.size] == had.scores
      and after.card is not none
  } else {
    after.license == before.license
  }
}
