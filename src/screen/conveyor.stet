// Draws the belt, the gate, the basket and the box with their tallies, and the lane home.
import extra/tui { Frame }
import ../arrival { Arrival, Kind, Level }
import ../belt { walk_steps }
import ../game { Game, spacing }
import ../gate { Bin, bin_for }
import ./look

pub const height = 5

// The gate, the bins and the tallies take this many columns on the right.
const end_width = 37
const kennel_width = 27

const puppy_face = "U^.^U"

const puppy_names = [
  "Biscuit", "Pickle", "Waffles", "Bean", "Noodle", "Maple", "Pip", "Toffee", "Mochi", "Scout",
  "Crumpet", "Olive", "Pretzel",
]

table spots_pattern(spots: Level) -> Str {
  0..=29  => "   "
  30..=49 => " . "
  50..=69 => ". :"
  else    => ":•:"
}

table air_above(warmth: Level) -> Str {
  0..=32  => " * * "
  33..=65 => ""
  else    => " ) ) "
}

// A muffin's top or a puppy's tummy, which shows how round and how spotted it is.
fn body(rider: Arrival) -> Text {
  [roundness, _, spots, _] = rider.traits
  if roundness >= 50 { "({spots_pattern(spots)})" } else { "/{spots_pattern(spots)}\\" }
}

fn head(rider: Arrival) -> Text {
  match rider.kind {
    :muffin => body(rider)
    :puppy => puppy_face
  }
}

fn draw_rider(edit frame: Frame, column: Int, rider: Arrival, phase: game.Phase) {
  [_, warmth, _, wiggle] = rider.traits
  style = look.kind_style(rider.kind)
  frame.put(column, 1, air_above(warmth), look.muted)
  frame.put(column, 2, head(rider), style)
  frame.put(column, 3, if rider.kind == :muffin { "\\|||/" } else { body(rider) }, style)
  if wiggle >= 50 {
    frame.put(if phase % 2 == 0 { column - 1 } else { column + 5 }, 3, "~", style)
  }
}

fn draw_riders(edit frame: Frame, played: Game, gate_column: Int) {
  for column in 0..gate_column {
    is_roller = (column - played.phase).floor_mod(4) == 0
    frame.put(column, 4, if is_roller { "o" } else { "═" }, look.muted)
  }

  for place, rider in played.belt.riders {
    column = gate_column + 2 + played.phase - (place + 1) * spacing
    draw_rider(edit frame, column, rider, played.phase)
  }
}

// The arrow points to where the last arrival went.
fn draw_gate(edit frame: Frame, played: Game, column: Int) {
  for row, line in ["╔═════╗", "║     ║", "║     ║", "╩═════╩"] {
    frame.put(column, row + 1, line, look.strong)
  }

  last = played.recent.last() else return
  (row, arrow) = if last.verdict.bin == :basket { (2, "↗") } else { (3, "↘") }
  frame.put_row(column + 2, row, [look.outcome(last.is_right()), tui.Run { text: " {arrow}" }])
}

// The last arrival peeks out of its bin, unless it's a puppy that has already jumped out.
fn draw_bin(edit frame: Frame, played: Game, bin: Bin, column: Int) {
  (row, picture) = if bin == :basket { (2, "\\basket/") } else { (4, "|_box__|") }
  frame.put(column, row, picture, look.plain)
  if played.recent.last() is some(last) and last.verdict.bin == bin {
    if last.is_right() or bin == :box {
      frame.put(column + 1, row - 1, head(last.arrival), look.kind_style(last.arrival.kind))
    }
  }

  for index, kind in Kind.all {
    count = tui.Run { text: "{look.right_aligned(played.belt.tallies.of(kind, bin), 7)} " }
    frame.put_row(column + 9 + 10 * index, row, [count, look.outcome(bin == bin_for(kind))])
  }
}

fn draw_lane(edit frame: Frame, played: Game, last_home: Arrival?, basket_column: Int) {
  for stray in played.belt.strays {
    column = kennel_width + (basket_column - kennel_width) * stray.steps_left / walk_steps
    tail = if played.phase % 2 == 0 { "~" } else { "/" }
    frame.put(column, 0, "{puppy_face}{tail}", look.kind_style(:puppy))
  }

  if last_home is some(puppy) {
    name = puppy_names[puppy.id.floor_mod(puppy_names.size)]
    frame.put(0, 0, "⌂ {name} is home safe ({played.belt.home_count})", look.kind_style(:puppy))
  } else {
    frame.put(0, 0, "⌂ kennel", look.muted)
  }
}

fn draw_spare(edit frame: Frame, spare: Int) {
  text = if spare < 0 {
    "pass mark missed"
  } else {
    "{spare.with_noun("mistake", "mistakes")} to spare"
  }

  frame.put(frame.columns - 1 - text.size, 0, text, if spare > 0 { look.strong } else { look.bad })
}

pub fn draw(edit frame: Frame, played: Game, last_home: Arrival?, mistakes_to_spare: Int?) {
  gate_column = frame.columns - end_width
  bin_column = gate_column + 8
  draw_riders(edit frame, played, gate_column)
  draw_gate(edit frame, played, gate_column)
  for bin in Bin.all { draw_bin(edit frame, played, bin, bin_column) }
  if mistakes_to_spare is some(spare) { draw_spare(edit frame, spare) }

  heading_row = if mistakes_to_spare is none { 0 } else { 1 }
  frame.put(bin_column + 11, heading_row, "muffins", look.kind_style(:muffin))
  frame.put(bin_column + 21, heading_row, "puppies", look.kind_style(:puppy))
  draw_lane(edit frame, played, last_home, bin_column)
}
