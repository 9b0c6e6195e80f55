// Makes the same moves in the real game and in the plain one, and after each, compares the screen
// with what the plain game says that it should show.
import random
import extra/tui
import ./arrival { Arrival, Kind, Trait }
import ./careful_player { skipping_game, waiting_game }
import ./expected_cards { expect_closing, expect_judgment, expect_report, expect_skip }
import ./plain_game { Move, Passing, PlainGame, count_of, letter, percent_right }
import ./plain_map
import ./playing { Player, columns_of, dimmed_traits, expect_tick_colors, left, right }
import ./seasons

type Moves = List<Move> where it.size <= 20

test "the screen agrees with the plain game, whatever is played" (seed: Int, moves: Moves) {
  _ = play(seed, (80, 24), moves, is_endless: each(false, true))
}

// These make a pick, or change what m has to choose from.
const pick_moves: List<Move> = [
  :pick_mistake,
  :pick_older,
  :pick_newer,
  :follow_newest,
  :skip,
  :run(8),
  :shelve(0),
  :undo,
]

// Mistakes are common by the 80th arrival, so there's usually an earlier one to pick wrongly.
test "m picks what the plain game does, whatever came before it" (seed: Int, choices: List<u8>) {
  var moves: List<Move> = [:run(400), :run(240)]
  for pair in choices.first_items(8).chunks(2) {
    for choice in pair { moves.push(pick_moves[choice % pick_moves.size]) }
    moves.push(:pick_mistake)
  }

  _ = play(seed, (80, 24), moves, is_endless: true)
}

// Generated games are short. These go on until they're lost, or into their third year.
test "the screen agrees with the plain game through a long game" {
  set_time_limit(120s)
  (seed, size) = each((1, (80, 24)), (2, (101, 29)), (3, (140, 40)))
  var rng = random.new(seed)
  moves = List.filled_by(200, _ => random_move(edit rng))
  expect moves.sum(move => if move is :run(steps) { Int(steps) } else { 0 }) > 2 * 200 * 8
  _ = play(seed, size, moves, is_endless: each(false, true))
}

test "every number on the screen is still right as it gains digits" {
  set_time_limit(120s)
  var player = Player.new(is_endless: true), plain = PlainGame.new(1, is_endless: true)
  for count in [9, 10, 99, 100, 999, 1000, 9999, 10_000, 99_999, 100_000] {
    while plain.history.size < count {
      player.sort_arrivals(1)
      plain.make(:run(8))
    }

    player.press("\r")
    expect_screen(player.frame(), plain)
  }
}

test "the screen agrees with the plain game on a shelf of one kind, and with every dial at 0" {
  kind = each(Kind.all)
  var moves = List<Move>(), slot = 0, id = 0
  while slot < 8 {
    moves.push(:run(8))
    if seasons.arrival_at(1, id).kind == kind {
      moves.push(:shelve(slot))
      slot += 1
    }

    id += 1
  }

  for dial in Trait.all { moves.extend([:turn_down(dial), :turn_down(dial), :run(40)]) }
  _ = play(1, (80, 24), moves)
}

test "a voter that has moved to another slot still has a dash" {
  // Arrival 0 goes in the top slot, and with every dial at 0, it votes on arrival 1.
  var moves: List<Move> = [:run(8), :shelve(0)]
  for dial in Trait.all { moves.extend([:turn_down(dial), :turn_down(dial)]) }
  moves.extend([:run(8), :shelve(0), :pick_older, :shelve(5)])
  expect play(1, (80, 24), moves).lines()[20].starts_with(" - p Chihuahua")
}

test "a careful player can win, or lose in the very last season" {
  set_time_limit(120s)
  (seed, scores, ending) = each(
    (1, [44, 41, 44, 45, 43, 45, 44, 42, 40, 48, 38, 46], "1 warning  license won"),
    (2, [44, 40, 40, 46, 43, 46, 39, 45, 47, 44, 47, 41], "3 warnings  license lost"),
    (3, [41, 43, 45, 44, 40, 42, 46, 42, 44, 50, 47, 39], "1 warning  license won"),
  )

  (moves, plain) = waiting_game(seed)
  expect plain.judged().map(season => season.score) == scores
  warnings = plain.judged().map(season => "{season.after}").join("")
  expect warnings == ["000000001011", "000000111223", "000000001001"][seed - 1]

  screen = play(seed, (80, 24), moves)
  expect screen.contains(ending)
  if seed == 1 {
    expect screen.contains("230 ✓      30 ✗") and screen.contains("50 ✗     290 ✓")
  }
}

test "a careful player who only ever skips plays the same game as one who waits" {
  set_time_limit(120s)
  seed = each(1, 2)
  (moves, plain) = skipping_game(seed)
  expect plain.history == waiting_game(seed).1.history
  screen = play(seed, (80, 24), moves + [:skip, :run(24)])
  expect screen.contains(if seed == 1 { "license won" } else { "license lost" })
}

test "a careful player has a fair first year, and a party at the end" {
  set_time_limit(120s)
  var player = player_after(1, skipping_game(1, years: 1).0)
  expect player.words_from("the year").contains(" 87% ")
  expect player.shows("A fair year. Only a few customers were licked by their breakfast.")

  player = player_after(1, skipping_game(1).0)
  player.press("\r")
  player.wait(6s)
  for words in [
    "You won!",
    "LICENSED FOR LIFE!",
    "Hip, hip, woof!",
    "Three years of honest sorting! The bakery throws the kennel a party.",
    "│ mark spring summer autumn winter │",
  ] {
    expect player.shows(words)
  }
}

test "a game that's lost in its last season has no party, however often its card is seen" {
  set_time_limit(120s)
  (moves, plain) = skipping_game(2)
  expect plain.judged().map(season => season.score)
    == [44, 40, 40, 46, 43, 46, 39, 45, 47, 44, 47, 41]
  var player = player_after(2, moves)
  player.press("\r")
  player.wait(6s)
  for _ in 0..2 {
    expect_closing(player.frame(), plain)
    expect player.shows("Three warnings, and the inspector takes the gate's license away.")
    expect not player.shows("party") and not player.shows("LICENSED")
    player.press("\r\r")
  }
}

fn random_move(edit rng: random.Rng) -> Move {
  match rng.below(16) {
    0 => :pick_older
    1 => :pick_newer
    2 | 3 => :pick_mistake
    4 => :follow_newest
    5 | 6 => :shelve(rng.below(8))
    7 => :undo
    8 => :turn_up(Trait.all[rng.below(4)])
    9 => :turn_down(Trait.all[rng.below(4)])
    10 => :next_across
    11 => :next_up
    12 => :skip
    else => :run(rng.between(1, 240))
  }
}

// Returns the last screen.
fn play(seed: Int, size: (Int, Int), moves: [Move], is_endless: Bool = false) -> Text {
  var player = Player.new(size, seed, is_endless), plain = PlainGame.new(seed, is_endless)
  expect_screen(player.frame(), plain)
  for move in moves {
    make(edit player, move)
    (passed_before, judged_before) = (plain.history.size, plain.judged().size)
    had_closed = plain.has_closed()
    plain.make(move)
    has_report = plain.history.size / 200 > passed_before / 200
    has_judgment = plain.judged().size > judged_before
    if has_report { expect_report(player.screen(), plain) }
    if has_judgment { expect_judgment(player.screen(), plain) }
    if has_report or has_judgment { player.press("\r") }
    if move == :skip and plain.history.size > passed_before {
      expect_skip(player.screen(), plain.history[passed_before..])
    }

    if plain.has_closed() and not had_closed {
      expect_closing(player.frame(), plain)
      player.press("\r")
    }

    expect_screen(player.frame(), plain)
  }

  player.screen()
}

// Unlike play, this checks nothing, and leaves up any card that the last move brings.
fn player_after(seed: Int, moves: [Move]) -> Player {
  var player = Player.new(seed: seed)
  for move in moves {
    player.press("\r")
    make(edit player, move)
  }

  player
}

fn make(edit player: Player, move: Move) {
  match move {
    :run(steps) => for _ in 0..steps { player.state.step() }
    :skip => player.press("f")
    :pick_older => player.press(left)
    :pick_newer => player.press(right)
    :pick_mistake => player.press("m")
    :follow_newest => player.press("\x1b")
    :shelve(slot) => player.press("{slot + 1}")
    :undo => player.press("u")
    :turn_up(dial) => player.press(["r", "w", "s", "g"][Int(dial)])
    :turn_down(dial) => player.press(["R", "W", "S", "G"][Int(dial)])
    :next_across => player.press("x")
    :next_up => player.press("y")
  }
}

fn expect_screen(frame: tui.Frame, plain: PlainGame) {
  screen = frame.text()
  lines = screen.lines()
  expect_title(lines[0], lines[1], plain)

  gate_column = lines[3].char_list().find('╔') else panic("there's no gate:\n{screen}")
  expect_license(lines, frame.columns, plain)
  expect_lane(lines[2], plain)
  expect_riders(lines[3..6], gate_column, plain)
  expect_bins(
    words_in(lines[3], gate_column + 8, gate_column + 16),
    words_in(lines[5], gate_column + 8, gate_column + 16),
    plain,
  )
  expect_gate_and_tallies(
    lines[4..7].map(line => words_in(line, gate_column, gate_column + 37)),
    plain,
  )
  expect_shelf(lines[8..17].map(line => words_in(line, 0, 49)), plain)

  // A taller window has a blank row under the shelf.
  top = if lines[17].starts_with(" Recent") { 17 } else { 18 }
  expect_reasons(lines[top..top + 6].map(line => words_in(line, 0, 49)), plain)

  // The shelf is dimmed by the dials as they are, and a verdict by the dials as they were.
  styled = frame.runs()
  for row in styled[9..17] { expect_dimmed(row, plain.dials) }
  if plain.chosen() is some(shown) {
    for row in [1, 3, 4, 5] { expect_dimmed(styled[top + row], shown.dials) }
  }

  for slot, row in styled[9..17] {
    gain = plain.gain(slot) else continue
    expect cells_of(row)[46].style.color == [tui.Color.red, :usual, :green][gain.sign() + 1]
  }

  // The map fills the rest, as far as the belt goes.
  width = gate_column + 37 - 50
  expect_map(lines[7..lines.size - 1].map(line => columns_of(line, 50, 50 + width)), width, plain)

  if lines[top + 2].contains("(now:") and plain.chosen() is some(shown) {
    note = styled[top + 2].first_where(run => run.text.contains("(now:"))
    expect note?.style.color
      == if plain.try_out(shown.arrival).is_mistake() { tui.Color.red } else { :green }
  }

  expect_tick_colors(frame)
  expect_mark_styles(styled[8..styled.size - 5].map(row => cells_of(row)[50..50 + width]), plain)
}

fn cells_of(row: [tui.Run]) -> List<tui.Run> {
  row.flat_map(run => run.text.char_list().map(char => tui.Run { ..run, text: "{char}" }))
}

fn color_of(kind: Kind) -> tui.Color {
  if kind == :muffin { :yellow } else { :cyan }
}

// On the map, a slot's digit has its example's color, and only the chosen arrival's letter is lit.
fn expect_mark_styles(rows: [List<tui.Run>], plain: PlainGame) {
  var lit = List<(Int, Int)>()
  for y, row in rows.reversed() {
    for x, cell in row {
      if cell.text.to_int() is some(number) {
        expect cell.style.color == color_of(plain.shelf[number - 1].kind)
      } else if cell.style.reverse {
        lit.push((x, y))
      }
    }
  }

  traits = plain.chosen()?.arrival.traits else {
    expect lit.is_empty()
    return
  }

  expect lit == [(traits[plain.across] * rows[0].size / 100, traits[plain.up] * rows.size / 100)]
}

fn expect_dimmed(row: [tui.Run], dials: [Int]) {
  expect dimmed_traits(row) == dials.map(dial => dial == 0)
}

// What's in these columns, with one space between its words.
fn words_in(line: Str, from: Int, to: Int) -> Text {
  columns_of(line, from, to).words().list().join(" ")
}

// Its kind, its variety, and a bar and a number for each trait.
fn described(example: Arrival) -> Text {
  bars = "▁▂▃▄▅▆▇".char_list()
  levels = example.traits.map(level => "{bars[level * 7 / 100]} {level}")
  "{letter(example.kind)} {example.variety} {levels.join(" ")}"
}

fn expect_shelf(rows: [Text], plain: PlainGame) {
  dials = plain.dials.map(dial => "●".repeat(dial) + "·".repeat(5 - dial))
  expect rows[0] == "counts for {dials.join(" ")}"
  for slot, example in plain.shelf {
    since = plain.history.count(past => past.arrival.id > example.id)
    age = if since < 10_000 { "{since}" } else { "10k+" }
    blame = plain.recent().count(past => has_misled(example, past))
    note = match plain.gain(slot) {
      some(gain) => if gain > 0 { " +{gain}" } else { " {gain}" }
      none => if blame > 0 { " ✗{blame}" } else { "" }
    }

    expect rows[slot + 1] == "{slot + 1} {described(example)} {age}{note}"
  }
}

fn has_misled(example: Arrival, past: Passing) -> Bool {
  past.is_mistake()
    and example.kind == past.taken_for()
    and past.votes.any(vote => vote.example == example)
}

fn tick(past: Passing) -> Str {
  if past.is_mistake() { "✗" } else { "✓" }
}

fn bin_name(past: Passing) -> Str {
  if past.taken_for() == :muffin { "basket" } else { "box" }
}

fn expect_reasons(rows: [Text], plain: PlainGame) {
  shown = plain.chosen() else {
    expect rows[1] == "Nothing has passed the gate yet."
    return
  }

  strip = plain.recent().map(past => if past == shown { "[{past.mark()}]" } else { past.mark() })
  expect rows[0].replace(" ", "").replace("─", "") == "Recent{strip.join("")}"
  expect rows[1] == "▸ {described(shown.arrival)} {tick(shown)} {bin_name(shown)}"

  is_unanimous = shown.votes.all(vote => vote.example.kind == shown.taken_for())
  now = plain.try_out(shown.arrival)
  change = if now.taken_for() == shown.taken_for() { "" } else { " (now: {bin_name(now)})" }
  expect rows[2] == "swayed {if is_unanimous { "3 to 0" } else { "2 to 1" }} by{change} gap"

  for index, vote in shown.votes {
    number = if plain.shelf[vote.slot] == vote.example { "{vote.slot + 1}" } else { "-" }
    expect rows[index + 3] == "{number} {described(vote.example)} {vote.gap}"
  }
}

fn expect_title(title: Str, headline: Str, plain: PlainGame) {
  season = plain.history.size / 50 - Int(plain.is_over())
  name = ["spring", "summer", "autumn", "winter"][season % 4]
  expect title.contains(" {name} of year {season / 4 + 1} ")
  expect title.count("▪") == if plain.is_over() { 10 } else { plain.history.size % 50 / 5 }
  expect title.contains("PAUSED") == plain.is_paused
  expect headline.trim() == plain.headline()

  recent = plain.recent()
  honesty = title.cut_text("honesty").1?.trim()
  if recent.is_empty() {
    expect honesty is none
  } else {
    expect honesty == "{percent_right(recent)}%"
  }
}

fn expect_license(lines: [Str], columns: Int, plain: PlainGame) {
  title = lines[0]
  expect title.contains("MUFFIN OR PUPPY") == (plain.is_endless or columns >= 97)
  if plain.swaps_left() is some(swaps) {
    expect title.contains(" {plain.warnings()} warning")
    expect title.contains(" {swaps} swap") != plain.is_over()
    expect title.contains("license lost") == (plain.warnings() == 3)
    expect title.contains("license won") == (plain.is_over() and plain.warnings() < 3)
  } else {
    expect not title.contains("warning") and not title.contains("swap")
  }

  // These head the columns of tallies, under any count of mistakes to spare.
  expect lines[if plain.mistakes_to_spare() is none { 2 } else { 3 }].ends_with("muffins   puppies")
  spare = plain.mistakes_to_spare() else return
  expect lines[2].ends_with(match spare {
    1 => " 1 mistake to spare"
    0..=15 => " {spare} mistakes to spare"
    else => " pass mark missed"
  })
}

// The basket is on the first row, and the box on the last.
fn expect_gate_and_tallies(rows: [Text], plain: PlainGame) {
  all = plain.history
  (basket_sign, box_sign) = match all.last() {
    none => ("║ ║", "║ ║")
    some(last) if last.taken_for() == :muffin => ("║ {tick(last)} ↗ ║", "║ ║")
    some(last) => ("║ ║", "║ {tick(last)} ↘ ║")
  }

  in_basket = "{count_of(all, :muffin, :muffin)} ✓ {count_of(all, :puppy, :muffin)} ✗"
  in_box = "{count_of(all, :muffin, :puppy)} ✗ {count_of(all, :puppy, :puppy)} ✓"
  expect rows[0] == "{basket_sign} \\basket/ {in_basket}"
  expect rows[1].starts_with(box_sign)
  expect rows[2] == "╩═════╩ |_box__| {in_box}"
}

// The last arrival peeks out of its bin, but a puppy doesn't stay in the basket.
fn expect_bins(above_basket: Str, above_box: Str, plain: PlainGame) {
  last = plain.history.last_items(1)
  expect peeking(above_basket)
    == if count_of(last, :muffin, :muffin) == 1 { Kind.muffin } else { none }
  expect peeking(above_box) == last.first_where(past => past.taken_for() == :puppy)?.arrival.kind
}

fn peeking(head: Str) -> Kind? {
  if head.is_empty() { return none }
  if head == "U^.^U" { Kind.puppy } else { Kind.muffin }
}

// The next few riders are the ones that will reach the gate, and each is drawn by its traits.
fn expect_riders(rows: [Str], gate_column: Int, plain: PlainGame) {
  steps = if plain.is_over() { 0 } else { plain.steps }
  for place in 1..5 {
    column = gate_column - 6 - 8 * place + steps % 8
    coming = seasons.arrival_at(plain.seed, plain.history.size + place)
    [roundness, warmth, spots, wiggle] = coming.traits

    air = if warmth < 33 { "* *" } else if warmth < 66 { "" } else { ") )" }
    coat = ["   ", " . ", ". :", ":•:"][[30, 50, 70].count(level => spots >= level)]
    body = if roundness < 50 { "/{coat}\\" } else { "({coat})" }
    picture = if coming.kind == :muffin { [air, body, "\\|||/"] } else { [air, "U^.^U", body] }
    expect rows.map(row => columns_of(row, column, column + 5)) == picture

    // The wiggle goes from side to side.
    side = if steps % 2 == 0 { column - 1 } else { column + 5 }
    expect (columns_of(rows[2], side, side + 1) == "~") == (wiggle >= 50)
  }
}

fn expect_lane(lane: Str, plain: PlainGame) {
  walking = plain.walking_count()
  home = count_of(plain.history, :puppy, :muffin) - walking
  expect lane.count("U^.^U") == walking
  expect lane.contains(if home == 0 { "⌂ kennel" } else { " is home safe ({home})" })
}

fn expect_map(rows: [Text], width: Int, plain: PlainGame) {
  [title, .., across, _, _, rehearsal] = rows else panic("the map has no room")
  expect title.contains("↑ {Trait.all[plain.up]} (y)")
    and across == "{Trait.all[plain.across]} (x) →"

  cells = rows[1..rows.size - 4]
  expect cells == plain_map.rows(plain, width, cells.size)
  expect rows[rows.size - 3].words().list() == ["··", "basket", "??", "torn"]
  expect rows[rows.size - 2].words().list() == ["~~", "box", "××", "wrong"]

  recent = plain.recent()
  expect rehearsal
    == if recent.is_empty() { "" } else { "As set now: {plain.right_now()} of {recent.size} right" }
}
