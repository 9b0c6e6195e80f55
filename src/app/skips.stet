// The skip that f makes, to the next thing that the player should see.
part of app

// Runs the belt to the next mistake, new headline or card, and pauses it there. Returns what
// passed.
pub fn App.fast_forward(edit self) -> List<Sorting> {
  // It never goes past a mistake or a change of headline.
  claim every place in 0..result.size - 1 { is_quiet(old @game, result[place]) }

  claim are_due(old @game, result)
  claim are_counted(old @game.belt.tallies, @game.belt.tallies, result)
  claim @game.recent == (old @game.recent + result).last_items(20)
  claim is_license_carried_on(old self, self) and @pace == old @pace

  // It pauses just as an arrival has passed, and never without a reason. Only a mistake is picked.
  claim result.is_empty() == (old @card is not none or (old self).is_decided())
  claim if result.last() is some(last) {
    @game.phase == 0
      and @is_paused
      and (not is_quiet(old @game, last) or @card is not none)
      and @pick.sorting() == if last.is_right() { none } else { last }
  } else {
    self == old self
  }

  var skipped = List<Sorting>()
  if @card is not none or @is_decided() { return skipped }

  headline = @game.fashion().headline
  loop {
    invariant @game.seed == old @game.seed and @game.gate == old @game.gate
    invariant @game.belt.tallies.total() == (old @game).belt.tallies.total() + skipped.size
    invariant every past in skipped { is_quiet(old @game, past) }
    invariant are_due(old @game, skipped)
    invariant are_counted(old @game.belt.tallies, @game.belt.tallies, skipped)
    invariant @game.recent == (old @game.recent + skipped).last_items(20)
    invariant @license == old @license
    invariant @license is none or @game.season() == (old @game).season()

    last = @pass_arrival()
    skipped.push(last)
    stop = skip_stop(not last.is_right(), @game.fashion().headline != headline, @card) else continue
    @pick = if last.is_right() { :newest } else { :held(last) }
    @pause_after_skip()
    @tell("Skipped {skipped.size.with_noun("arrival", "arrivals")} to {stop}.")
    return skipped
  }
}

// What a skip has come to, in its notice's words. It's none if the skip goes on.
table skip_stop(is_mistake: Bool, has_new_headline: Bool, card: Card?) -> Text? {
  true  | true  | _                => "a mistake and a new headline"
  true  | false | _                => "a mistake"
  false | true  | _                => "a new headline"
  false | false | some(:report(_)) => "the end of the year"
  false | false | some(_)          => "the end of the season"
  false | false | none             => none
}

// Runs the belt until the next arrival has just passed the gate.
fn App.pass_arrival(edit self) -> Sorting {
  proved require not @is_decided()
  claim @game.phase == 0 and @game.belt.tallies.total() == (old @game).belt.tallies.total() + 1
  claim game.is_judged(old @game, @game, result) and game.is_counted(old @game, @game, result)
  claim is_license_carried_on(old self, self)

  loop {
    invariant @game.belt.tallies == old @game.belt.tallies and @game.recent == old @game.recent
    invariant @license == old @license

    @step()
    if @game.phase == 0 {
      return @game.recent.last() else panic("an arrival has just passed")
    }
  }
}

// These are the next arrivals, with the verdicts that waiting would have given them.
spec fn are_due(played: Game, skipped: [Sorting]) -> Bool {
  every place, past in skipped {
    past.arrival == seasons.arrival_at(played.seed, played.belt.tallies.total() + place)
      and past.verdict == played.gate.judge(past.arrival.traits)
  }
}

// Each adds one to its own tally, and to no other.
spec fn are_counted(before: Tallies, after: Tallies, skipped: [Sorting]) -> Bool {
  every kind: arrival.Kind, bin: gate.Bin {
    after.of(kind, bin)
      == before.of(kind, bin)
        + skipped.count(past => past.arrival.kind == kind and past.verdict.bin == bin)
  }
}

// It went to the right place, and once it had passed, the headline was still this game's.
spec fn is_quiet(played: Game, past: Sorting) -> Bool {
  past.is_right()
    and seasons.fashion_at(played.seed, past.arrival.id + 1).headline == played.fashion().headline
}
