// The state of the interface, and what the player can do to it. There are no ports here.
// This file has the state and its rules, which bind the methods in every part, and any added later.
import ./arrival { Arrival, Trait }
import ./belt { Sorting }
import ./confusion { Axes }
import ./game { Game }
import ./gate { Gate, Slot }
import ./license { License }
import ./report { Report, year_length }
import ./seasons { season_length }
import ./tallies { Tallies }

part app/interruptions, app/picks, app/scores, app/skips, app/steps, app/swaps

pub table Pace | step_time: Duration {
  gentle       | 400ms
  steady       | 220ms
  brisk        | 120ms
  zoomies      | 50ms
}

// A game is decided once it's won or lost, and closed once its closing card has come. An endless
// one is always running.
pub type Stage = running | decided | closed

pub type App {
  pub readonly game: Game,
  pub readonly pace: Pace = :steady,
  pub readonly last_home: Arrival? = none,
  pub axes: Axes = Axes.new(),
  pub readonly pick: Pick = :newest,
  last_swap: Swap? = none,
  pub readonly license: License?,  // An endless game has none.
  this_year: Report = Report {},
  pub readonly card: Card? = :help,
  pub readonly has_closed: Bool = false,  // Whether the closing card has come.
  pub readonly is_paused: Bool = false,
  pub readonly is_asking_to_quit: Bool = false,
  pub readonly notice: Text = "",
  pub readonly notice_id: u32 = 0,  // It only has to differ from the last, so it can wrap.
}
  // The belt. Nothing changes what arrives, and only running it changes the tallies or the
  // verdicts.
  claim every method { @game.seed == old @game.seed }
  claim every method except [step, pass_arrival, fast_forward] {
    @game.belt == old @game.belt and @game.recent == old @game.recent
  }

  // The gate. Only the player changes the shelf and the dials.
  claim every method except [swap_into, undo_swap] { @game.gate.shelf == old @game.gate.shelf }
  claim every method except [turn_dial] { @game.gate.weights == old @game.gate.weights }

  // The pick. It's a copy, so it needs a rule of its own: it's never altered, and never made up.
  // Any pick but m's, and any new mistake, makes m start again from the latest.
  claim every method {
    if @pick.sorting() is some(past) { past == (old @pick).sorting() or @game.recent.has(past) }
  }
  claim every method except [pick_mistake] {
    if @pick is :from_m(_) {
      @pick == old @pick and mistakes_in(@game) == mistakes_in(old @game)
    }
  }

  // The last swap. It stays ready to be undone until there's another, since what it removed can't
  // come back some other way. If undo would give it back, it has been paid for.
  claim every method except [swap_into, undo_swap] { @last_swap == old @last_swap }
  claim if @last_swap is some(last) { not @game.is_shelved(last.removed) }
  claim if @last_swap is some(last) and @license is some(held) {
    last.season() < @game.season() or (last.season() == @game.season() and held.swaps_left < 12)
  }

  // The license. Each season is judged once, as its 50th arrival passes, and the scores then add up
  // to the ✓ tallies. Only running the belt touches the scores, and only that, a swap or an undo
  // touches the swaps left.
  claim if @license is some(held) { is_scored(held, @game.belt.tallies) }
  claim if @license is some(held) { is_up_to_date(@this_year, held, @game.belt.tallies) }
  claim every method except [step, pass_arrival, fast_forward] {
    @license?.scores == (old @license)?.scores
  }
  claim every method except [step, pass_arrival, fast_forward, swap_into, undo_swap] {
    @license == old @license
  }

  // The end. Once a game is decided, its tallies, shelf, dials and result never change. No game
  // closes before it's decided, or with a puppy still out, and none opens again.
  claim every method {
    if old @license is some(held) and held.outcome() is not none {
      @game.belt.tallies == old @game.belt.tallies
        and @game.gate == old @game.gate
        and @license == old @license
    }
  }
  claim if @has_closed {
    @license is some(held) and held.outcome() is not none and @game.belt.strays.is_empty()
  }
  claim every method { @has_closed or not old @has_closed }

pub fn App.new(seed: Int, is_endless: Bool = false) -> App {
  App { game: Game.new(seed), license: if is_endless { none } else { License.new() } }
}

// A fresh game that's already running. Only the pace is carried over.
pub fn App.rematch(self, seed: Int) -> App {
  proved require @has_closed

  App { ..App.new(seed), card: none, pace: @pace }
}

// It stays decided once it has closed.
pub fn App.is_decided(self) -> Bool { @license is some(held) and held.outcome() is not none }

pub fn App.stage(self) -> Stage {
  if @has_closed { :closed } else if @is_decided() { :decided } else { :running }
}

// Whether quitting would throw a game away.
pub fn App.is_under_way(self) -> Bool { @game.belt.tallies.total() > 0 and not @is_decided() }

pub fn App.turn_dial(edit self, dial: Trait, notches: Int) {
  if not @is_decided() { @game.turn_dial(dial, notches) }
}

// The pace stops at the slowest and at the fastest.
pub fn App.change_pace(edit self, notches: Int) {
  if Pace.all.get(Int(@pace) + notches) is some(pace) { @pace = pace }
}
