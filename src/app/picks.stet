// Which arrival the screen explains, and the keys that pick another.
part of app

// A picked arrival is a copy, so it stays picked however far the belt runs on.
pub type Pick =
  | newest  // Nothing is picked, and the screen follows the belt.
  | held(Sorting)
  | from_m(Sorting)  // m made this pick, and no mistake has passed since.

// A new mistake leaves the same arrival picked, but makes m start again from the latest.
fn Pick.note(edit self, sorted: Sorting) {
  if not sorted.is_right() and self is :from_m(past) { self = :held(past) }
}

pub fn Pick.sorting(self) -> read Sorting? {
  match self {
    :newest => none
    :held(past) | :from_m(past) => past
  }
}

// The arrival that the screen explains.
pub fn App.chosen(self) -> Sorting? { @pick.sorting() else @game.recent.last() }

// The arrival that the player is weighing up: one that's picked, and isn't on the shelf.
pub fn App.candidate(self) -> Arrival? {
  past = try @pick.sorting()
  if @game.is_shelved(past.arrival) { none } else { past.arrival }
}

pub fn App.follow_newest(edit self) { @pick = :newest }

pub fn App.pick_older(edit self) {
  current = @chosen() else return
  @pick = :held(@game.recent.last_where(past => past.arrival.id < current.arrival.id) else current)
}

// Going past the newest arrival goes back to following the belt.
pub fn App.pick_newer(edit self) {
  current = @pick.sorting() else return
  newer = @game.recent.first_where(past => past.arrival.id > current.arrival.id)
  @pick = if newer is some(past) { :held(past) } else { :newest }
}

spec fn mistakes_in(played: Game) -> Int {
  played.belt.tallies.muffins_in_box + played.belt.tallies.puppies_in_basket
}

spec fn latest_mistake(played: Game) -> Sorting? {
  played.recent.last_where(past => not past.is_right() and not played.is_shelved(past.arrival))
}

// Picks the latest mistake. Pressed again, it picks each one before it, and then the latest again.
// It passes over those on the shelf, so that the player can pick and shelve one after another.
pub fn App.pick_mistake(edit self) {
  claim if latest_mistake(@game) is some(latest) {
    @pick.sorting() == latest or old @pick is :from_m(_)
  } else {
    @pick == old @pick
  }

  mistakes = @game.recent.filter(past => not past.is_right() and not @game.is_shelved(past.arrival))
  earlier = mistakes.last_where(past => {
    @pick is :from_m(current) and past.arrival.id < current.arrival.id
  })

  mistake = (earlier else mistakes.last()) else return @tell("There's no recent mistake to shelve.")
  @pick = :from_m(mistake)
}
