// The gate's license: each season's score, and the warnings and the outcome that follow from them.
// It also rations the swaps.
import ./seasons { season_length }

pub const pass_marks = [35, 40, 45]  // by the year
pub const year_count = pass_marks.size
const season_count = 4 * year_count
pub const warning_limit = 3
pub const clearing_score = 48
pub const swaps_per_season = 12

pub type Score = Int where 0 <= it <= season_length
pub type SwapCount = Int where 0 <= it <= swaps_per_season
pub type Outcome = won | lost
pub type WarningChange = earned | cleared | unchanged

// Seasons are numbered from 0.
pub fn pass_mark(season: Int) -> Int { pass_marks[season / 4] }

// The rule for warnings, in the owner's own numbers.
spec fn warnings_due(scores: [Score]) -> Int {
  score = scores.last() else return 0
  held = warnings_due(scores[..scores.size - 1])
  if score < mark_due(scores.size) { return held + 1 }
  if score >= 48 and held > 0 { held - 1 } else { held }
}

// Here the first season is the 1st.
spec fn mark_due(nth: Int) -> Int {
  if nth <= 4 { 35 } else if nth <= 8 { 40 } else { 45 }
}

fn warnings_after(scores: [Score]) -> Int {
  claim result == warnings_due(scores)

  // Nobody holds more warnings than they've had seasons under 45, or banks credit against one.
  claim 0 <= result <= scores.count(score => score < 45)

  var held = 0
  for season, score in scores {
    if score < pass_mark(season) {
      held += 1
    } else if score >= clearing_score and held > 0 {
      held -= 1
    }
  }

  held
}

// The warnings and the outcome aren't stored, so nothing but the scores can bear on them.
pub type License {
  pub readonly scores: List<Score> = [],
  pub readonly swaps_left: SwapCount = swaps_per_season,
}
  // A game lasts three years at most.
  claim @scores.size <= 12

pub fn License.new() -> License { License {} }

pub fn License.warnings(self) -> Int { warnings_after(@scores) }

// What this season's score did to the warnings.
pub fn License.warning_change(self, season: Int) -> WarningChange {
  before = warnings_after(@scores[..season])
  after = warnings_after(@scores[..season + 1])
  if after > before { :earned } else if after < before { :cleared } else { :unchanged }
}

// It's none until the game is decided.
pub fn License.outcome(self) -> Outcome? {
  claim (result == :lost) == (warnings_due(@scores) >= 3)
  claim (result == :won) == (warnings_due(@scores) < 3 and @scores.size == 12)

  if @warnings() >= warning_limit { return :lost }
  if @scores.size == season_count { :won } else { none }
}

pub fn License.judge_season(edit self, score: Score) {
  require @outcome() is none
  claim @scores == old @scores + [score] and @swaps_left == 12

  @scores.push(score)
  @swaps_left = swaps_per_season
}

pub fn License.spend_swap(edit self) { @swaps_left -= 1 }
pub fn License.refund_swap(edit self) { @swaps_left += 1 }

// How many more mistakes the season that's being played can make and still pass. Below 0, its mark
// is already missed.
pub fn License.mistakes_to_spare(self, mistakes_made: Int) -> Int {
  season_length - pass_mark(@scores.size) - mistakes_made
}

// Whether the game is sure to end with this season.
pub fn License.is_last_season(self, mistakes_made: Int) -> Bool {
  @scores.size == season_count - 1
    or (@warnings() == warning_limit - 1 and @mistakes_to_spare(mistakes_made) < 0)
}
