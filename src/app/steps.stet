// One step of the belt, and all that follows from it.
part of app

// Once the game is decided, only the strays move.
pub fn App.step(edit self) {
  claim if (old self).is_decided() {
    @game.seed == old @game.seed
      and @game.phase == old @game.phase
      and @game.belt.riders == old @game.belt.riders
      and @game.belt.tallies == old @game.belt.tallies
      and @game.recent == old @game.recent
  } else {
    game.has_run_one_step(old @game, @game)
  }

  // Every stray is a step nearer or is home, and the puppy that's greeted is one that set off.
  claim every stray in old @game.belt.strays {
    stray.steps_left == 1 or belt.has_stepped(stray, @game.belt.strays, [])
  }

  claim if (old @game).belt.strays.any(stray => stray.steps_left == 1) {
    @last_home is some(puppy) and belt.is_on_last_step(puppy, old @game.belt.strays)
  } else {
    @last_home == old @last_home
  }

  claim @pick.sorting() == (old @pick).sorting()
  claim is_license_carried_on(old self, self)

  if @is_decided() {
    for puppy in @game.walk_strays() { @last_home = puppy }
    return @close_if_all_home()
  }

  for puppy in @game.step() { @last_home = puppy }
  if @game.phase != 0 { return }

  sorted = @game.recent.last() else panic("an arrival has just passed")
  @pick.note(sorted)
  if keep_score(sorted, edit @this_year, edit @license) is some(card) { @show_results(card) }
}
