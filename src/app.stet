// The state of the interface, and what the player can do to it. There are no ports here.
import ./arrival { Arrival }
import ./game { Game }

pub table Pace | step_time: Duration {
  gentle       | 400ms
  steady       | 220ms
  brisk        | 120ms
  zoomies      | 50ms
}

pub data App {
  game: Game,
  pace: Pace = :steady,
  is_paused: Bool = false,
  last_home: Arrival? = none,
}

pub fn App.new(seed: Int) -> App { App { game: Game.new(seed) } }

pub fn App.step(edit self) {
  for puppy in @game.step() { @last_home = puppy }
}

// The pace stops at the slowest and at the fastest.
pub fn App.change_pace(edit self, notches: Int) {
  if Pace.all.get(Int(@pace) + notches) is some(pace) { @pace = pace }
}
