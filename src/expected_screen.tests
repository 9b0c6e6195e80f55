// Compares the screen with what the plain game says that it should show, from the top down.
import extra/tui
import ./arrival { Arrival, Kind, Trait }
import ./plain_game { Passing, PlainGame, count_of, letter, percent_right }
import ./plain_map
import ./playing { columns_of, dimmed_traits, expect_tick_colors }
import ./seasons

// Where things should be, counted from 0. None of these comes from the code that draws them.
const title_row = 0
const headline_row = 1
const lane_row = 2
const above_basket_row = 3  // The riders and the gate start here too.
const basket_row = 4
const above_box_row = 5
const box_row = 6
const panels_row = 7  // This has the headings of the shelf and the map.
const dials_row = 8
const first_slot_row = 9
const below_shelf_row = 17

const shelf_width = 49
const gain_column = 46
const map_column = 50

// These are counted from the gate's left side.
const bin_start = 8
const bin_end = 16
const belt_end = 37

// The rows of "Recent", counted from its heading.
const verdict_row = 1
const swayed_row = 2
const first_voter_row = 3
const reasons_height = 6

// These are the other axis, two rows of legend and "As set now".
const rows_below_map = 4

pub fn expect_screen(frame: tui.Frame, plain: PlainGame) {
  screen = frame.text()
  lines = screen.lines()
  styled = frame.runs()
  gate_column =
    lines[above_basket_row].char_list().find('╔') else panic("there's no gate:\n{screen}")

  expect_title(lines[title_row], lines[headline_row], plain)
  expect_license(lines, frame.columns, plain)
  expect_conveyor(lines, gate_column, plain)

  expect_shelf(lines[dials_row..below_shelf_row].map(line => words_in(line, 0, shelf_width)), plain)
  expect_shelf_styles(styled[first_slot_row..below_shelf_row], plain)

  // A taller window has a blank row under the shelf.
  top = below_shelf_row + Int(not lines[below_shelf_row].starts_with(" Recent"))
  bottom = top + reasons_height
  expect_reasons(lines[top..bottom].map(line => words_in(line, 0, shelf_width)), plain)
  expect_reason_styles(styled[top..bottom], plain)

  // The map fills the rest, down to the line of keys and as far as the belt goes.
  (keys_row, map_end) = (lines.size - 1, gate_column + belt_end)
  map_lines = lines[panels_row..keys_row].map(line => columns_of(line, map_column, map_end))
  expect_map(map_lines, map_end - map_column, plain)
  map_rows = styled[panels_row + 1..keys_row - rows_below_map]
  expect_mark_styles(map_rows.map(row => cells_of(row)[map_column..map_end]), plain)

  expect_tick_colors(frame)
}

// What's in these columns, with one space between its words.
fn words_in(line: Str, from: Int, to: Int) -> Text {
  columns_of(line, from, to).words().list().join(" ")
}

fn cells_of(row: [tui.Run]) -> List<tui.Run> {
  row.flat_map(run => run.text.char_list().map(char => tui.Run { ..run, text: "{char}" }))
}

fn expect_title(title: Str, headline: Str, plain: PlainGame) {
  season = plain.history.size / 50 - Int(plain.is_over())
  name = ["spring", "summer", "autumn", "winter"][season % 4]
  expect title.contains(" {name} of year {season / 4 + 1} ")
  expect title.count("▪") == if plain.is_over() { 10 } else { plain.history.size % 50 / 5 }
  expect title.contains("PAUSED") == plain.is_paused
  expect headline.trim() == plain.headline()

  recent = plain.recent()
  honesty = title.cut_text("honesty").1?.trim()
  if recent.is_empty() {
    expect honesty is none
  } else {
    expect honesty == "{percent_right(recent)}%"
  }
}

fn expect_license(lines: [Str], columns: Int, plain: PlainGame) {
  title = lines[title_row]
  expect title.contains("MUFFIN OR PUPPY") == (plain.is_endless or columns >= 97)
  if plain.swaps_left() is some(swaps) {
    expect title.contains(" {plain.warnings()} warning")
    expect title.contains(" {swaps} swap") != plain.is_over()
    expect title.contains("license lost") == (plain.warnings() == 3)
    expect title.contains("license won") == (plain.is_over() and plain.warnings() < 3)
  } else {
    expect not title.contains("warning") and not title.contains("swap")
  }

  // These head the columns of tallies, under any count of mistakes to spare.
  heading_row = if plain.mistakes_to_spare() is none { lane_row } else { above_basket_row }
  expect lines[heading_row].ends_with("muffins   puppies")
  spare = plain.mistakes_to_spare() else return
  expect lines[lane_row].ends_with(match spare {
    1 => " 1 mistake to spare"
    0..=15 => " {spare} mistakes to spare"
    else => " pass mark missed"
  })
}

fn expect_conveyor(lines: [Str], gate_column: Int, plain: PlainGame) {
  expect_lane(lines[lane_row], plain)
  expect_riders(lines[above_basket_row..box_row], gate_column, plain)
  expect_bins(
    words_in(lines[above_basket_row], gate_column + bin_start, gate_column + bin_end),
    words_in(lines[above_box_row], gate_column + bin_start, gate_column + bin_end),
    plain,
  )
  expect_gate_and_tallies(
    lines[basket_row..box_row + 1].map(line => words_in(line, gate_column, gate_column + belt_end)),
    plain,
  )
}

fn expect_lane(lane: Str, plain: PlainGame) {
  walking = plain.walking_count()
  home = count_of(plain.history, :puppy, :muffin) - walking
  expect lane.count("U^.^U") == walking
  expect lane.contains(if home == 0 { "⌂ kennel" } else { " is home safe ({home})" })
}

// The next few riders are the ones that will reach the gate, and each is drawn by its traits.
fn expect_riders(rows: [Str], gate_column: Int, plain: PlainGame) {
  steps = if plain.is_over() { 0 } else { plain.steps }
  for place in 1..5 {
    column = gate_column - 6 - 8 * place + steps % 8
    coming = seasons.arrival_at(plain.seed, plain.history.size + place)
    [roundness, warmth, spots, wiggle] = coming.traits

    air = if warmth < 33 { "* *" } else if warmth < 66 { "" } else { ") )" }
    coat = ["   ", " . ", ". :", ":•:"][[30, 50, 70].count(level => spots >= level)]
    body = if roundness < 50 { "/{coat}\\" } else { "({coat})" }
    picture = if coming.kind == :muffin { [air, body, "\\|||/"] } else { [air, "U^.^U", body] }
    expect rows.map(row => columns_of(row, column, column + 5)) == picture

    // The wiggle goes from side to side.
    side = if steps % 2 == 0 { column - 1 } else { column + 5 }
    expect (columns_of(rows[2], side, side + 1) == "~") == (wiggle >= 50)
  }
}

// The last arrival peeks out of its bin, but a puppy doesn't stay in the basket.
fn expect_bins(above_basket: Str, above_box: Str, plain: PlainGame) {
  last = plain.history.last_items(1)
  expect peeking(above_basket)
    == if count_of(last, :muffin, :muffin) == 1 { Kind.muffin } else { none }
  expect peeking(above_box) == last.first_where(past => past.taken_for() == :puppy)?.arrival.kind
}

fn peeking(head: Str) -> Kind? {
  if head.is_empty() { return none }
  if head == "U^.^U" { Kind.puppy } else { Kind.muffin }
}

// The basket is on the first row, and the box on the last.
fn expect_gate_and_tallies(rows: [Text], plain: PlainGame) {
  all = plain.history
  (basket_sign, box_sign) = match all.last() {
    none => ("║ ║", "║ ║")
    some(last) if last.taken_for() == :muffin => ("║ {tick(last)} ↗ ║", "║ ║")
    some(last) => ("║ ║", "║ {tick(last)} ↘ ║")
  }

  in_basket = "{count_of(all, :muffin, :muffin)} ✓ {count_of(all, :puppy, :muffin)} ✗"
  in_box = "{count_of(all, :muffin, :puppy)} ✗ {count_of(all, :puppy, :puppy)} ✓"
  expect rows[0] == "{basket_sign} \\basket/ {in_basket}"
  expect rows[1].starts_with(box_sign)
  expect rows[2] == "╩═════╩ |_box__| {in_box}"
}

fn tick(past: Passing) -> Str {
  if past.is_mistake() { "✗" } else { "✓" }
}

// Its kind, its variety, and a bar and a number for each trait.
fn described(example: Arrival) -> Text {
  bars = "▁▂▃▄▅▆▇".char_list()
  levels = example.traits.map(level => "{bars[level * 7 / 100]} {level}")
  "{letter(example.kind)} {example.variety} {levels.join(" ")}"
}

fn expect_shelf(rows: [Text], plain: PlainGame) {
  dials = plain.dials.map(dial => "●".repeat(dial) + "·".repeat(5 - dial))
  expect rows[0] == "counts for {dials.join(" ")}"
  for slot, example in plain.shelf {
    since = plain.history.count(past => past.arrival.id > example.id)
    age = if since < 10_000 { "{since}" } else { "10k+" }
    blame = plain.recent().count(past => has_misled(example, past))
    note = match plain.gain(slot) {
      some(gain) => if gain > 0 { " +{gain}" } else { " {gain}" }
      none => if blame > 0 { " ✗{blame}" } else { "" }
    }

    expect rows[slot + 1] == "{slot + 1} {described(example)} {age}{note}"
  }
}

fn has_misled(example: Arrival, past: Passing) -> Bool {
  past.is_mistake()
    and example.kind == past.taken_for()
    and past.votes.any(vote => vote.example == example)
}

// The shelf is dimmed by the dials as they are.
fn expect_shelf_styles(slots: [List<tui.Run>], plain: PlainGame) {
  for slot, row in slots {
    expect_dimmed(row, plain.dials)
    gain = plain.gain(slot) else continue
    expect cells_of(row)[gain_column].style.color
      == [tui.Color.red, :usual, :green][gain.sign() + 1]
  }
}

fn expect_dimmed(row: [tui.Run], dials: [Int]) {
  expect dimmed_traits(row) == dials.map(dial => dial == 0)
}

fn bin_name(past: Passing) -> Str {
  if past.taken_for() == :muffin { "basket" } else { "box" }
}

fn expect_reasons(rows: [Text], plain: PlainGame) {
  shown = plain.chosen() else {
    expect rows[verdict_row] == "Nothing has passed the gate yet."
    return
  }

  strip = plain.recent().map(past => if past == shown { "[{past.mark()}]" } else { past.mark() })
  expect rows[0].replace(" ", "").replace("─", "") == "Recent{strip.join("")}"
  expect rows[verdict_row] == "▸ {described(shown.arrival)} {tick(shown)} {bin_name(shown)}"

  is_unanimous = shown.votes.all(vote => vote.example.kind == shown.taken_for())
  now = plain.try_out(shown.arrival)
  change = if now.taken_for() == shown.taken_for() { "" } else { " (now: {bin_name(now)})" }
  expect rows[swayed_row]
    == "swayed {if is_unanimous { "3 to 0" } else { "2 to 1" }} by{change} gap"

  for index, vote in shown.votes {
    number = if plain.shelf[vote.slot] == vote.example { "{vote.slot + 1}" } else { "-" }
    expect rows[first_voter_row + index] == "{number} {described(vote.example)} {vote.gap}"
  }
}

// A verdict is dimmed by the dials as they were.
fn expect_reason_styles(rows: [List<tui.Run>], plain: PlainGame) {
  shown = plain.chosen() else return
  expect_dimmed(rows[verdict_row], shown.dials)
  for row in rows[first_voter_row..] { expect_dimmed(row, shown.dials) }

  now = plain.try_out(shown.arrival)
  if now.taken_for() != shown.taken_for() {
    note = rows[swayed_row].first_where(run => run.text.contains("(now:"))
    expect note?.style.color == if now.is_mistake() { tui.Color.red } else { :green }
  }
}

fn expect_map(rows: [Text], width: Int, plain: PlainGame) {
  [title, .., across, first_legend, second_legend, rehearsal] =
    rows else panic("the map has no room")
  expect title.contains("↑ {Trait.all[plain.up]} (y)")
    and across == "{Trait.all[plain.across]} (x) →"

  cells = rows[1..rows.size - rows_below_map]
  expect cells == plain_map.rows(plain, width, cells.size)
  expect first_legend.words().list() == ["··", "basket", "??", "torn"]
  expect second_legend.words().list() == ["~~", "box", "××", "wrong"]

  recent = plain.recent()
  expect rehearsal
    == if recent.is_empty() { "" } else { "As set now: {plain.right_now()} of {recent.size} right" }
}

fn color_of(kind: Kind) -> tui.Color {
  if kind == :muffin { :yellow } else { :cyan }
}

// On the map, a slot's digit has its example's color, and only the chosen arrival's letter is lit.
fn expect_mark_styles(rows: [List<tui.Run>], plain: PlainGame) {
  var lit = List<(Int, Int)>()
  for y, row in rows.reversed() {
    for x, cell in row {
      if cell.text.to_int() is some(number) {
        expect cell.style.color == color_of(plain.shelf[number - 1].kind)
      } else if cell.style.reverse {
        lit.push((x, y))
      }
    }
  }

  traits = plain.chosen()?.arrival.traits else {
    expect lit.is_empty()
    return
  }

  expect lit == [(traits[plain.across] * rows[0].size / 100, traits[plain.up] * rows.size / 100)]
}
