// The colors and marks that every part of the screen shares. Nothing is told by color alone.
import extra/tui { Run, Style }
import ../arrival { Kind }
import ../belt { Sorting }

pub const plain = Style {}
pub const strong = Style { bold: true }
pub const muted = Style { dim: true }
pub const good = Style { color: :green }
pub const bad = Style { color: :red, bold: true }

pub table kind_style(kind: Kind) -> Style {
  :muffin => Style { color: :yellow }
  :puppy  => Style { color: :cyan }
}

pub fn outcome(is_right: Bool) -> Run {
  if is_right { Run { text: "✓", style: good } } else { Run { text: "✗", style: bad } }
}

pub fn right_aligned(number: Int, width: Size) -> Text { "{number}".pad_start(width) }

pub table kind_mark(kind: Kind) -> Str {
  :muffin => "m"
  :puppy  => "p"
}

// A mistake gets a capital.
pub fn sorting_mark(past: Sorting) -> Run {
  kind = past.arrival.kind
  if past.is_right() {
    return Run { text: kind_mark(kind), style: kind_style(kind) }
  }

  Run { text: kind_mark(kind).upper_ascii(), style: bad }
}

// A titled line across the top of the frame.
pub fn draw_rule(edit frame: tui.Frame, title: Str) {
  frame.put(0, 0, "─".repeat(frame.columns), muted)
  frame.put(0, 0, " {title} ", strong)
}
