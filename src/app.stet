// The state of the interface, and what the player can do to it. There are no ports here.
import ./arrival { Arrival }
import ./belt { Sorting }
import ./game { Game }

pub table Pace | step_time: Duration {
  gentle       | 400ms
  steady       | 220ms
  brisk        | 120ms
  zoomies      | 50ms
}

pub data App {
  game: Game,
  pace: Pace = :steady,
  is_paused: Bool = false,
  last_home: Arrival? = none,
  // The arrival that the player has picked. It's a copy, so it stays picked however far the belt
  // runs on. While it's none, the screen follows the newest.
  picked: Sorting? = none,
}

pub fn App.new(seed: Int) -> App { App { game: Game.new(seed) } }

pub fn App.step(edit self) {
  for puppy in @game.step() { @last_home = puppy }
}

// The pace stops at the slowest and at the fastest.
pub fn App.change_pace(edit self, notches: Int) {
  if Pace.all.get(Int(@pace) + notches) is some(pace) { @pace = pace }
}

// The arrival that the screen explains.
pub fn App.chosen(self) -> Sorting? { @picked else @game.recent.last() }

pub fn App.pick_older(edit self) {
  current = @chosen() else return
  @picked = @game.recent.last_where(past => past.arrival.id < current.arrival.id) else current
}

// Going past the newest arrival goes back to following the belt.
pub fn App.pick_newer(edit self) {
  current = @picked else return
  @picked = @game.recent.first_where(past => past.arrival.id > current.arrival.id)
}

// Picks the latest mistake, then each one before it, and then the latest again.
pub fn App.pick_mistake(edit self) {
  mistakes = @game.recent.filter(past => not past.is_right())
  earlier = mistakes.last_where(past => {
    @picked is some(current) and past.arrival.id < current.arrival.id
  })

  if (earlier else mistakes.last()) is some(mistake) { @picked = mistake }
}
