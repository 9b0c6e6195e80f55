// Draws the gate's dials and its examples, as a table with a column for each trait.
import extra/tui { Frame, Run }
import ../arrival { Arrival, Trait, max_level }
import ../game { Game }
import ../gate { Slot, Weights, max_weight, shelf_size }
import ./look

pub const width = 49
pub const height = shelf_size + 2

// Where the table's last column starts, after the traits.
pub const note_column = 41

const bars = ["▁", "▂", "▃", "▄", "▅", "▆", "▇"]

// The key that turns a dial up. Its capital turns the dial down.
pub table dial_key(dial: Trait) -> Char {
  :roundness => 'r'
  :warmth    => 'w'
  :spots     => 's'
  :wiggle    => 'g'
}

table short_name(measured: Trait) -> Str {
  :roundness => "round"
  :warmth    => "warm"
  :spots     => "spots"
  :wiggle    => "wiggle"
}

// The key that turns its dial is underlined, where it first comes.
fn heading(measured: Trait) -> List<Run> {
  key = "{dial_key(measured)}"
  (before, some(after)) = short_name(measured).cut_text(key) else panic("the key is in the name")
  underlined = tui.Style { bold: true, underline: true }
  [Run { text: before }, Run { text: key, style: underlined }, Run { text: after }]
}

fn trait_column(index: Int) -> Int { 16 + 6 * index }

// One row of the table. A trait that counts for nothing is dimmed.
pub fn draw_example(edit frame: Frame, row: Int, example: Arrival, weights: Weights) {
  style = look.kind_style(example.kind)
  frame.put(3, row, "{look.kind_mark(example.kind)} {example.variety}", style)
  for index, level in example.traits {
    cell = "{bars[level * bars.size / (max_level + 1)]} {look.right_aligned(level, 2)}"
    frame.put(trait_column(index), row, cell, if weights[index] == 0 { look.muted } else { style })
  }
}

fn draw_dials(edit frame: Frame, weights: Weights) {
  frame.put(trait_column(0) - 1, 0, " ".repeat(note_column - trait_column(0)), look.plain)
  frame.put(3, 1, "counts for", look.muted)
  for index, measured in Trait.all {
    frame.put_row(trait_column(index), 0, heading(measured))

    weight = weights[index]
    frame.put(trait_column(index), 1, "●".repeat(weight), look.strong)
    frame.put(trait_column(index) + weight, 1, "·".repeat(max_weight - weight), look.muted)
  }
}

// There's room for four digits.
fn age_label(age: Int) -> Text {
  if age < 10_000 { look.right_aligned(age, 4) } else { "10k+" }
}

fn gain_label(gain: Int) -> Run {
  if gain > 0 { return Run { text: "+{gain}", style: look.good } }
  if gain < 0 { Run { text: "{gain}", style: look.bad } } else { Run { text: " 0" } }
}

fn draw_slot(edit frame: Frame, played: Game, slot: Slot, candidate: Arrival?) {
  row = slot + 2
  example = played.gate.shelf[slot]
  frame.put(1, row, "{slot + 1}", look.strong)
  draw_example(edit frame, row, example, played.gate.weights)
  frame.put(note_column - 1, row, age_label(played.age_of(example)), look.muted)

  if candidate is some(newcomer) {
    return frame.put_row(note_column + 4, row, [gain_label(played.gain_from(slot, newcomer))])
  }

  blame = played.mistakes_swayed_by(example)
  if blame > 0 { frame.put(note_column + 4, row, "✗{blame}", look.bad) }
}

pub fn draw(edit frame: Frame, played: Game, candidate: Arrival?) {
  look.draw_rule(edit frame, "Shelf")
  frame.put(note_column - 1, 0, " age ", look.plain)
  if candidate is not none { frame.put(note_column + 4, 0, "gain", look.plain) }
  draw_dials(edit frame, played.gate.weights)
  for slot in 0..shelf_size { draw_slot(edit frame, played, slot, candidate) }
}
