// Makes the same moves in the real game and in the plain one, and after each, compares the screen
// with what the plain game says that it should show.
import random
import ./arrival { Kind, Trait }
import ./careful_player { skipping_game, waiting_game }
import ./expected_cards { expect_closing, expect_judgment, expect_report, expect_skip }
import ./expected_screen { expect_screen }
import ./plain_game { Move, PlainGame }
import ./playing { Player, left, right }
import ./seasons

type Moves = List<Move> where it.size <= 20

test "the screen agrees with the plain game, whatever is played" (seed: Int, moves: Moves) {
  _ = play(seed, (80, 24), moves, is_endless: each(false, true))
}

// These make a pick, or change what m has to choose from.
const pick_moves: List<Move> = [
  :pick_mistake,
  :pick_older,
  :pick_newer,
  :follow_newest,
  :skip,
  :run(8),
  :shelve(0),
  :undo,
]

// Mistakes are common by the 80th arrival, so there's usually an earlier one to pick wrongly.
test "m picks what the plain game does, whatever came before it" (seed: Int, choices: List<u8>) {
  var moves: List<Move> = [:run(400), :run(240)]
  for pair in choices.first_items(8).chunks(2) {
    for choice in pair { moves.push(pick_moves[choice % pick_moves.size]) }
    moves.push(:pick_mistake)
  }

  _ = play(seed, (80, 24), moves, is_endless: true)
}

// Generated games are short. These go on until they're lost, or into their third year.
test "the screen agrees with the plain game through a long game" {
  set_time_limit(120s)
  (seed, size) = each((1, (80, 24)), (2, (101, 29)), (3, (140, 40)))
  var rng = random.new(seed)
  moves = List.filled_by(200, _ => random_move(edit rng))
  expect moves.sum(move => if move is :run(steps) { Int(steps) } else { 0 }) > 2 * 200 * 8
  _ = play(seed, size, moves, is_endless: each(false, true))
}

test "every number on the screen is still right as it gains digits" {
  set_time_limit(120s)
  var player = Player.new(is_endless: true), plain = PlainGame.new(1, is_endless: true)
  for count in [9, 10, 99, 100, 999, 1000, 9999, 10_000, 99_999, 100_000] {
    while plain.history.size < count {
      player.sort_arrivals(1)
      plain.make(:run(8))
    }

    player.press("\r")
    expect_screen(player.frame(), plain)
  }
}

test "the screen agrees with the plain game on a shelf of one kind, and with every dial at 0" {
  kind = each(Kind.all)
  var moves = List<Move>(), slot = 0, id = 0
  while slot < 8 {
    moves.push(:run(8))
    if seasons.arrival_at(1, id).kind == kind {
      moves.push(:shelve(slot))
      slot += 1
    }

    id += 1
  }

  for dial in Trait.all { moves.extend([:turn_down(dial), :turn_down(dial), :run(40)]) }
  _ = play(1, (80, 24), moves)
}

test "a voter that has moved to another slot still has a dash" {
  // Arrival 0 goes in the top slot, and with every dial at 0, it votes on arrival 1.
  var moves: List<Move> = [:run(8), :shelve(0)]
  for dial in Trait.all { moves.extend([:turn_down(dial), :turn_down(dial)]) }
  moves.extend([:run(8), :shelve(0), :pick_older, :shelve(5)])
  expect play(1, (80, 24), moves).lines()[20].starts_with(" - p Chihuahua")
}

test "a careful player can win, or lose in the very last season" {
  set_time_limit(120s)
  (seed, scores, ending) = each(
    (1, [44, 41, 44, 45, 43, 45, 44, 42, 40, 48, 38, 46], "1 warning  license won"),
    (2, [44, 40, 40, 46, 43, 46, 39, 45, 47, 44, 47, 41], "3 warnings  license lost"),
    (3, [41, 43, 45, 44, 40, 42, 46, 42, 44, 50, 47, 39], "1 warning  license won"),
  )

  (moves, plain) = waiting_game(seed)
  expect plain.judged().map(season => season.score) == scores
  warnings = plain.judged().map(season => "{season.after}").join("")
  expect warnings == ["000000001011", "000000111223", "000000001001"][seed - 1]

  screen = play(seed, (80, 24), moves)
  expect screen.contains(ending)
  if seed == 1 {
    expect screen.contains("230 ✓      30 ✗") and screen.contains("50 ✗     290 ✓")
  }
}

test "a careful player who only ever skips plays the same game as one who waits" {
  set_time_limit(120s)
  seed = each(1, 2)
  (moves, plain) = skipping_game(seed)
  expect plain.history == waiting_game(seed).1.history
  screen = play(seed, (80, 24), moves + [:skip, :run(24)])
  expect screen.contains(if seed == 1 { "license won" } else { "license lost" })
}

test "a careful player has a fair first year, and a party at the end" {
  set_time_limit(120s)
  var player = player_after(1, skipping_game(1, years: 1).0)
  expect player.words_from("the year").contains(" 87% ")
  expect player.shows("A fair year. Only a few customers were licked by their breakfast.")

  player = player_after(1, skipping_game(1).0)
  player.press("\r")
  player.wait(6s)
  for words in [
    "You won!",
    "LICENSED FOR LIFE!",
    "Hip, hip, woof!",
    "Three years of honest sorting! The bakery throws the kennel a party.",
    "│ mark spring summer autumn winter │",
  ] {
    expect player.shows(words)
  }
}

test "a game that's lost in its last season has no party, however often its card is seen" {
  set_time_limit(120s)
  (moves, plain) = skipping_game(2)
  expect plain.judged().map(season => season.score)
    == [44, 40, 40, 46, 43, 46, 39, 45, 47, 44, 47, 41]
  var player = player_after(2, moves)
  player.press("\r")
  player.wait(6s)
  for _ in 0..2 {
    expect_closing(player.frame(), plain)
    expect player.shows("Three warnings, and the inspector takes the gate's license away.")
    expect not player.shows("party") and not player.shows("LICENSED")
    player.press("\r\r")
  }
}

fn random_move(edit rng: random.Rng) -> Move {
  match rng.below(16) {
    0 => :pick_older
    1 => :pick_newer
    2 | 3 => :pick_mistake
    4 => :follow_newest
    5 | 6 => :shelve(rng.below(8))
    7 => :undo
    8 => :turn_up(Trait.all[rng.below(4)])
    9 => :turn_down(Trait.all[rng.below(4)])
    10 => :next_across
    11 => :next_up
    12 => :skip
    else => :run(rng.between(1, 240))
  }
}

// Returns the last screen.
fn play(seed: Int, size: (Int, Int), moves: [Move], is_endless: Bool = false) -> Text {
  var player = Player.new(size, seed, is_endless), plain = PlainGame.new(seed, is_endless)
  expect_screen(player.frame(), plain)
  for move in moves {
    make(edit player, move)
    (passed_before, judged_before) = (plain.history.size, plain.judged().size)
    had_closed = plain.has_closed()
    plain.make(move)
    has_report = plain.history.size / 200 > passed_before / 200
    has_judgment = plain.judged().size > judged_before
    if has_report { expect_report(player.screen(), plain) }
    if has_judgment { expect_judgment(player.screen(), plain) }
    if has_report or has_judgment { player.press("\r") }
    if move == :skip and plain.history.size > passed_before {
      expect_skip(player.screen(), plain.history[passed_before..])
    }

    if plain.has_closed() and not had_closed {
      expect_closing(player.frame(), plain)
      player.press("\r")
    }

    expect_screen(player.frame(), plain)
  }

  player.screen()
}

// Unlike play, this checks nothing, and leaves up any card that the last move brings.
fn player_after(seed: Int, moves: [Move]) -> Player {
  var player = Player.new(seed: seed)
  for move in moves {
    player.press("\r")
    make(edit player, move)
  }

  player
}

fn make(edit player: Player, move: Move) {
  match move {
    :run(steps) => for _ in 0..steps { player.state.step() }
    :skip => player.press("f")
    :pick_older => player.press(left)
    :pick_newer => player.press(right)
    :pick_mistake => player.press("m")
    :follow_newest => player.press("\x1b")
    :shelve(slot) => player.press("{slot + 1}")
    :undo => player.press("u")
    :turn_up(dial) => player.press(["r", "w", "s", "g"][Int(dial)])
    :turn_down(dial) => player.press(["R", "W", "S", "G"][Int(dial)])
    :next_across => player.press("x")
    :next_up => player.press("y")
  }
}
