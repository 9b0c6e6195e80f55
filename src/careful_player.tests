// A careful player follows each headline, and shelves each mistake over the oldest of its kind.
import ./arrival { Trait }
import ./plain_game { Move, PlainGame }
import ./seasons

fn careful_moves(plain: PlainGame) -> List<Move> {
  var moves = List<Move>()
  fashion = seasons.fashion_at(plain.seed, plain.history.size)
  for index, dial in Trait.all {
    wanted = if fashion.telling == dial { 5 } else if fashion.wild == dial { 0 } else { 2 }
    for _ in plain.dials[index]..wanted { moves.push(:turn_up(dial)) }
    for _ in wanted..plain.dials[index] { moves.push(:turn_down(dial)) }
  }

  if plain.history.last() is some(last) and last.is_mistake() {
    slot = plain.shelf.find_min_by(kept => (kept.kind != last.arrival.kind, max(kept.id, -1)))
    moves.push(:shelve(slot else panic("the shelf is never empty")))
  }

  moves
}

// The moves of one who waits for each arrival, and the game that they lead to.
pub fn waiting_game(seed: Int) -> (List<Move>, PlainGame) {
  var plain = PlainGame.new(seed), moves = List<Move>(), waited = 0
  while not plain.is_over() {
    tending = careful_moves(plain)
    if waited == 400 or (waited > 0 and not tending.is_empty()) {
      moves.push(:run(replace(edit waited, 0)))
    }

    for move in tending { plain.make(move) }
    moves.extend(tending)
    plain.make(:run(8))
    waited += 8
  }

  moves.extend([:run(waited), :run(24)])
  (moves, plain)
}

// The same for one who only ever skips, until the game is over or has had this many years.
pub fn skipping_game(seed: Int, years: Int = 3) -> (List<Move>, PlainGame) {
  var plain = PlainGame.new(seed), moves = List<Move>()
  while not plain.is_over() and plain.history.size < 200 * years {
    for move in careful_moves(plain) + [:skip] {
      plain.make(move)
      moves.push(move)
    }
  }

  (moves, plain)
}
