// Draws the map of where the gate is confused, with the shelf and the recent arrivals on it.
import extra/tui { Frame, Run, Style }
import ../arrival { Level, Traits, max_level }
import ../belt { Sorting }
import ../confusion { Axes, Point, Reading }
import ../game { Game }
import ./look

// The title is above the map, and the other axis, the legend and the rehearsal are below it.
const rows_above = 1
const rows_below = 4

const level_count = max_level + 1
const chosen_style = Style { bold: true, reverse: true }

fn ground(text: Str, color: u8, background: u8) -> Run {
  Run { text, style: Style { color: :numbered(color), background: :numbered(background) } }
}

// Each pair has to stay apart when a terminal rounds them to its 16 colors.
const basket_ground = ground("·", 178, 58)
const box_ground = ground("~", 38, 23)
const torn_ground = ground("?", 248, 238)
const wrong_ground = ground("×", 167, 88)

fn ground_for(reading: Reading) -> Run {
  match (reading.confidence, reading.bin) {
    (:sure, :basket) => basket_ground
    (:sure, :box) => box_ground
    (:torn, _) => torn_ground
    (:wrong, _) => wrong_ground
  }
}

// The cells that the map is divided into. Row 0 is the top, where levels are highest.
data Grid { columns: Size, rows: Size, axes: Axes }

fn middle_level(cell: Int, cell_count: Int) -> Level {
  (2 * cell + 1) * level_count / (2 * cell_count)
}

// Whether a level is in this cell, where cells are counted from the low end.
spec fn is_in_cell(level: Int, cell: Int, cell_count: Int) -> Bool {
  cell * 100 <= level * cell_count < (cell + 1) * 100
}

// Whether a level is the one that the middle of this cell falls on.
spec fn is_at_middle(level: Int, cell: Int, cell_count: Int) -> Bool {
  level * cell_count <= 100 * cell + 50 < (level + 1) * cell_count
}

fn Grid.middle_of(self, column: Int, row: Int) -> Point {
  proved require 0 <= column < @columns and 0 <= row < @rows
  claim is_at_middle(result.across, column, @columns)
  claim is_at_middle(result.up, @rows - 1 - row, @rows)

  Point { across: middle_level(column, @columns), up: middle_level(@rows - 1 - row, @rows) }
}

fn Grid.put(self, edit frame: Frame, traits: Traits, mark: Run) {
  // The mark goes in the cell that its traits fall in, with higher levels to the right and above.
  claim Frame.put called
  claim before Frame.put(_, x, y, text, _) {
    if @columns > 0 and @rows > 0 {
      text == mark.text
        and is_in_cell(traits[Int(@axes.across)], x, @columns)
        and is_in_cell(traits[Int(@axes.up)], rows_above + @rows - 1 - y, @rows)
    }
  }

  point = @axes.point_of(traits)
  column = point.across * @columns / level_count
  row = @rows - 1 - point.up * @rows / level_count
  frame.put(column, rows_above + row, mark.text, mark.style)
}

fn draw_ground(edit frame: Frame, grid: Grid, played: Game) {
  known = confusion.landmarks(played)
  for row in 0..grid.rows {
    for column in 0..grid.columns {
      cell =
        ground_for(confusion.reading_at(played.gate, known, grid.axes, grid.middle_of(column, row)))
      frame.put(column, rows_above + row, cell.text, cell.style)
    }
  }
}

// An arrival is marked by what the gate would do with it now, so that mending a mistake shows.
fn as_now(played: Game, past: Sorting) -> Sorting {
  claim result.arrival == past.arrival and result.verdict == played.gate.judge(past.arrival.traits)

  Sorting { ..past, verdict: played.gate.judge(past.arrival.traits) }
}

// Where marks share a cell, a mistake shows over the others, and the chosen arrival over them all.
fn draw_marks(edit frame: Frame, grid: Grid, played: Game, chosen: Sorting?) {
  rehearsed = played.recent.map(past => as_now(played, past))
  for past in rehearsed {
    if past.is_right() {
      grid.put(edit frame, past.arrival.traits, look.sorting_mark(past))
    }
  }

  for slot, example in played.gate.shelf {
    style = Style { ..look.kind_style(example.kind), reverse: true }
    grid.put(edit frame, example.traits, Run { text: "{slot + 1}", style })
  }

  for past in rehearsed {
    if not past.is_right() {
      grid.put(edit frame, past.arrival.traits, look.sorting_mark(past))
    }
  }

  if chosen is some(shown) {
    mark = look.sorting_mark(as_now(played, shown))
    grid.put(edit frame, shown.arrival.traits, Run { ..mark, style: chosen_style })
  }
}

fn legend_entry(sample: Run, meaning: Str) -> List<Run> {
  [Run { ..sample, text: sample.text.repeat(2) }, Run { text: " {meaning}".pad_end(12) }]
}

pub fn draw(edit frame: Frame, played: Game, axes: Axes, chosen: Sorting?) {
  require frame.rows > rows_above + rows_below

  grid = Grid { columns: frame.columns, rows: frame.rows - rows_above - rows_below, axes }
  look.draw_rule(edit frame, "Map")
  frame.put(7, 0, " ↑ {axes.up} (y) ", look.plain)
  draw_ground(edit frame, grid, played)
  draw_marks(edit frame, grid, played, chosen)

  below = rows_above + grid.rows
  frame.put(0, below, "{axes.across} (x) →".pad_start(grid.columns), look.plain)
  frame.put_row(
    1,
    below + 1,
    legend_entry(basket_ground, "basket") + legend_entry(torn_ground, "torn"),
  )
  frame.put_row(1, below + 2, legend_entry(box_ground, "box") + legend_entry(wrong_ground, "wrong"))
  if not played.recent.is_empty() {
    score = "As set now: {played.rehearse()} of {played.recent.size} right"
    frame.put(1, below + 3, score, look.strong)
  }
}
