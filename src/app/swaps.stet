// Swapping an arrival onto the shelf, what that costs, and undoing it.
part of app

// `passed` is how many arrivals had passed the gate when it was made.
pub data Swap { slot: Slot, removed: Arrival, passed: Int }

fn Swap.season(self) -> Int { seasons.season_of(@passed) }

// It's none in an endless game, where swaps are free.
pub fn App.swaps_left(self) -> Int? { @license?.swaps_left }

spec fn is_swap(before: Gate, after: Gate, slot: Slot, example: Arrival) -> Bool {
  after.shelf[..] == before.shelf.with_item_at(slot, example)
}

// Puts the chosen arrival in this slot, and goes back to following the belt.
pub fn App.swap_into(edit self, slot: Slot) {
  spec passed = (old @game).belt.tallies.total()
  spec is_repeat = old @pick is :newest
    and old @last_swap is some(last)
    and last.slot == slot
    and last.passed == passed

  // It goes in as what it really is, and the gate that undo would bring back is the one before.
  claim if not (old self).is_decided()
      and (old self).swaps_left() != 0
      and not is_repeat
      and (old self).chosen() is some(past)
      and not (old @game).is_shelved(past.arrival) {
    is_swap(old @game.gate, @game.gate, slot, past.arrival)
      and @last_swap == Swap { slot, removed: (old @game).gate.shelf[slot], passed }
  } else {
    @game.gate == old @game.gate and @last_swap == old @last_swap
  }

  // Any change to the shelf costs a swap, and nothing else does.
  claim if (old self).swaps_left() is some(had) {
    @swaps_left() == had - Int(@game.gate.shelf != old @game.gate.shelf)
  }

  if @is_decided() { return }
  if @license is some(held) and held.swaps_left == 0 { return @tell(@no_swaps_notice(held)) }

  chosen = @chosen() else return @tell("Wait for an arrival to pass the gate, and then shelve it.")
  name = chosen.arrival.variety
  if @game.is_shelved(chosen.arrival) { return @tell("That {name} is already on the shelf.") }
  if @pick is :newest and @was_just_swapped(slot) {
    return @tell("Slot {slot + 1} was just swapped. Pick an arrival to swap it again.")
  }

  removed = @game.shelve(slot, chosen.arrival) else panic("it isn't on the shelf")
  if edit @license is some(held) { held.spend_swap() }
  @last_swap = Swap { slot, removed, passed: @game.belt.tallies.total() }
  @follow_newest()
  @tell("Slot {slot + 1}: {name} takes the place of {removed.variety}. Press u to undo.")
}

fn App.was_just_swapped(self, slot: Slot) -> Bool {
  @last_swap is some(last) and last.slot == slot and last.passed == @game.belt.tallies.total()
}

fn App.no_swaps_notice(self, held: License) -> Text {
  if held.is_last_season(@mistakes_this_season()) {
    return "No swaps left, and there won't be more: this is the last season."
  }

  next = seasons.season_named(@game.season() + 1)
  "No swaps left. You get {license.swaps_per_season} more when {next} begins."
}

pub fn App.undo_swap(edit self) {
  claim never panics
  claim if not (old self).is_decided() and old @last_swap is some(last) {
    is_swap(old @game.gate, @game.gate, last.slot, last.removed)
  } else {
    @game.gate == old @game.gate
  }

  // It gives a swap back only in the season that paid for it, and only once.
  claim @is_decided() or @last_swap is none
  claim if (old self).swaps_left() is some(had) {
    @swaps_left() == had + Int(not @is_decided() and (old @last_swap)?.season() == @game.season())
  }

  if @is_decided() { return }
  last = @last_swap.take() else return @tell("There's no swap to undo.")
  _ = @game.shelve(last.slot, last.removed) else panic("the shelf hasn't changed since that swap")
  if last.season() == @game.season() and edit @license is some(held) { held.refund_swap() }
  @tell("Slot {last.slot + 1}: {last.removed.variety} is back.")
}

// A claim can't call a method that edits, so the lemma below makes its swaps through this.
fn swapped(start: App, slot: Slot) -> App {
  var state = copy start
  state.swap_into(slot)
  state
}

// Pressing a digit twice leaves the shelf, the swaps left and the undo as pressing it once does.
pub proof fn doubled_digit_is_harmless(start: App, slot: Slot) {
  spec once = swapped(start, slot)
  spec twice = swapped(once, slot)
  claim twice.game.gate == once.game.gate
    and twice.license == once.license
    and twice.last_swap == once.last_swap

  // Either the first press was refused, and so is the second, or it has just swapped this slot.
  prove (once.game == start.game
      and once.license == start.license
      and once.pick == start.pick
      and once.last_swap == start.last_swap)
    or (once.pick is :newest and once.was_just_swapped(slot))
}
