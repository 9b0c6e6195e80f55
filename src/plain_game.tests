// A slow, plain version of the game, written from NOTES.md and README.md. It takes its arrivals
// and each season's fashion from the real game and shares nothing else, so that one slip can't
// change both.
import ./arrival { Arrival, Kind, Trait, Traits }
import ./fashions
import ./seasons

pub type Steps = Int where 1 <= it <= 400
pub type SlotIndex = Int where 0 <= it < 8

pub type Move =
  | run(Steps)
  | skip
  | pick_older
  | pick_newer
  | pick_mistake
  | follow_newest
  | shelve(SlotIndex)
  | undo
  | turn_up(Trait)
  | turn_down(Trait)
  | next_across
  | next_up

pub data Vote { gap: Int, slot: Int, example: Arrival }

// An arrival, the dials as it passed, and the three votes that it got.
pub data Passing { arrival: Arrival, dials: List<Int>, votes: List<Vote> }

pub fn Passing.taken_for(self) -> Kind {
  if @votes.count(vote => vote.example.kind == :muffin) >= 2 { :muffin } else { :puppy }
}

pub fn Passing.is_mistake(self) -> Bool { @taken_for() != @arrival.kind }

pub fn letter(kind: Kind) -> Str {
  if kind == :muffin { "m" } else { "p" }
}

pub fn Passing.mark(self) -> Text {
  kind = letter(@arrival.kind)
  if @is_mistake() { kind.upper_ascii() } else { kind }
}

pub fn count_of(passings: [Passing], kind: Kind, taken_for: Kind) -> Int {
  passings.count(past => past.arrival.kind == kind and past.taken_for() == taken_for)
}

pub fn percent_right(passings: [Passing]) -> Int {
  100 * passings.count(past => not past.is_mistake()) / passings.size
}

pub data PlainGame {
  seed: Int,
  shelf: List<Arrival>,
  is_endless: Bool = false,
  is_paused: Bool = false,
  dials: List<Int> = [2, 2, 2, 2],
  steps: Int = 0,               // These go on being counted after the belt has stopped for good.
  history: List<Passing> = [],  // every arrival so far, so an id is an index
  picked_id: Int? = none,
  passed_at_m: Int? = none,  // how many had passed when m made the present pick, if it did
  shelf_before_swap: List<Arrival>? = none,
  just_filled: Int? = none,      // the last swap's slot, until it's undone or an arrival passes
  swap_seasons: List<Int> = [],  // the season of every swap that hasn't been undone
  across: Int = 0,               // The indexes of the traits on the map.
  up: Int = 3,
}

pub fn PlainGame.new(seed: Int, is_endless: Bool = false) -> PlainGame {
  PlainGame { seed, shelf: copy seasons.opening_shelf(seed)[..], is_endless }
}

// A season's score and its mark, and the warnings that were held before and after it.
pub data Judged { score: Int, mark: Int, before: Int, after: Int }

pub const marks = [35, 35, 35, 35, 40, 40, 40, 40, 45, 45, 45, 45]

pub fn PlainGame.judged(self) -> List<Judged> {
  var found = List<Judged>()
  if @is_endless { return found }
  for season in 0..@history.size / 50 {
    score = @history[50 * season..50 * (season + 1)].count(past => not past.is_mistake())
    before = found.last()?.after else 0
    after = max(before + Int(score < marks[season]) - Int(score >= 48), 0)
    found.push(Judged { score, mark: marks[season], before, after })
  }

  found
}

pub fn PlainGame.warnings(self) -> Int { @judged().last()?.after else 0 }
pub fn PlainGame.is_over(self) -> Bool { @warnings() == 3 or @judged().size == 12 }

pub fn PlainGame.swaps_left(self) -> Int? {
  if @is_endless {
    none
  } else {
    12 - @swap_seasons.count(season => season == @history.size / 50)
  }
}

pub fn PlainGame.mistakes_to_spare(self) -> Int? {
  if @is_endless or @is_over() { return none }
  mistakes = @history.last_items(@history.size % 50).count(past => past.is_mistake())
  50 - marks[@history.size / 50] - mistakes
}

// The whole shelf, from the most alike to the least.
pub fn PlainGame.ranking(self, traits: Traits) -> List<Vote> {
  var votes = List<Vote>()
  for slot, example in @shelf {
    var gap = 0
    for index, dial in @dials { gap += dial * (example.traits[index] - traits[index]).abs() }
    votes.push(Vote { gap, slot, example })
  }

  votes.sort_by(vote => (vote.gap, vote.slot))
  votes
}

// What the gate would do with this arrival, as it's set now.
pub fn PlainGame.try_out(self, rider: Arrival) -> Passing {
  var votes = @ranking(rider.traits)
  votes.truncate(3)
  Passing { arrival: rider, dials: @dials, votes }
}

pub fn PlainGame.recent(self) -> [Passing] { @history.last_items(20) }
pub fn PlainGame.chosen(self) -> Passing? { @history.get(@picked_id else @history.size - 1) }

// The walk home takes as long as three arrivals do.
pub fn PlainGame.walking_count(self) -> Int {
  @recent().count(past => {
    past.arrival.kind == :puppy and past.is_mistake() and past.arrival.id >= @steps / 8 - 3
  })
}

pub fn PlainGame.has_closed(self) -> Bool { @is_over() and @walking_count() == 0 }

pub fn PlainGame.right_now(self) -> Int {
  @recent().count(past => not @try_out(past.arrival).is_mistake())
}

// What shelving the pick here would add to that, if there's a pick and it isn't on the shelf.
pub fn PlainGame.gain(self, slot: Int) -> Int? {
  picked = @history[try @picked_id].arrival
  if @shelf.has(picked) { return none }
  var swapped = PlainGame { seed: @seed, shelf: @shelf, dials: @dials, history: copy @recent() }
  swapped.shelf[slot] = picked
  swapped.right_now() - @right_now()
}

// It's that of the last season to have had 16 of its arrivals pass the gate.
pub fn PlainGame.headline(self) -> Text {
  sixteenth =
    @history.last_where(past => past.arrival.id % 50 == 15) else return fashions.opening.headline
  seasons.fashion_of(@seed, sixteenth.arrival.id / 50).headline
}

// It waits for one arrival after another, until there's something to see.
fn PlainGame.skip(edit self) {
  headline = @headline()
  between_cards = if @is_endless { 200 } else { 50 }
  @is_paused = true
  @picked_id = none
  while @picked_id is none {
    id = @history.size
    @make(:run(8 - @steps % 8))
    if @history[id].is_mistake() { @picked_id = id }
    if @headline() != headline or @history.size % between_cards == 0 { return }
  }
}

pub fn PlainGame.make(edit self, move: Move) {
  if move is :skip | :shelve(_) | :undo | :turn_up(_) | :turn_down(_) and @is_over() { return }

  if move is :skip | :pick_older | :pick_newer | :follow_newest { @passed_at_m = none }

  recent_ids = @recent().map(past => past.arrival.id)
  match move {
    :run(steps) => {
      @steps += steps
      while @history.size < @steps / 8 and not @is_over() {
        @history.push(@try_out(seasons.arrival_at(@seed, @history.size)))
        @just_filled = none
      }

      if @is_over() { @is_paused = false }  // The deciding card is put away as soon as it comes.
    }
    :skip => @skip()
    :pick_older => if @chosen() is some(current) {
      id = current.arrival.id
      @picked_id = if recent_ids.has(id - 1) { id - 1 } else { id }
    }
    :pick_newer => if @picked_id is some(current) {
      @picked_id = recent_ids.filter(id => id > current).min()
    }
    :pick_mistake => {
      mistakes = recent_ids.filter(id => {
        @history[id].is_mistake() and not @shelf.has(@history[id].arrival)
      })

      latest = mistakes.max() else return
      goes_back = @passed_at_m is some(then) and not @history[then..].any(past => past.is_mistake())
      earlier = mistakes.filter(id => goes_back and id < (@picked_id else 0))
      @picked_id = earlier.max() else latest
      @passed_at_m = @history.size
    }
    :follow_newest => @picked_id = none
    :shelve(slot) => if @chosen() is some(past) and not @shelf.has(past.arrival) {
      if @swaps_left() == 0 or (@picked_id is none and @just_filled == slot) { return }
      @just_filled = slot
      @swap_seasons.push(@history.size / 50)
      @shelf_before_swap = @shelf
      @shelf[slot] = past.arrival
      @picked_id = none
      @passed_at_m = none
    }
    :undo => if @shelf_before_swap.take() is some(before) {
      @shelf = before
      @just_filled = none
      _ = @swap_seasons.pop()
    }
    :turn_up(dial) => @dials[Int(dial)] = min(@dials[Int(dial)] + 1, 5)
    :turn_down(dial) => @dials[Int(dial)] = max(@dials[Int(dial)] - 1, 0)
    :next_across => @across = (@across + if (@across + 1) % 4 == @up { 2 } else { 1 }) % 4
    :next_up => @up = (@up + if (@up + 1) % 4 == @across { 2 } else { 1 }) % 4
  }
}
