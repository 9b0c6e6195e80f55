// Draws the recent arrivals, and for one of them, the examples that swayed the gate.
import extra/tui { Frame, Run }
import ../belt { Sorting }
import ../game { Game }
import ../gate { Voter, Weights, bin_for }
import ./look
import ./shelf

pub const height = 6

const strip_column = 9

fn draw_strip(edit frame: Frame, played: Game, shown: Sorting) {
  for index, past in played.recent {
    mark = look.sorting_mark(past)
    frame.put(strip_column + 2 * index - 1, 0, " {mark.text} ", mark.style)
  }

  if played.recent.find_where(past => past.arrival.id == shown.arrival.id) is some(index) {
    frame.put(strip_column + 2 * index - 1, 0, "[", look.strong)
    frame.put(strip_column + 2 * index + 1, 0, "]", look.strong)
  }
}

// A voter has its slot's number while it's still there, and a dash once it has been swapped out.
fn draw_voter(edit frame: Frame, row: Int, played: Game, voter: Voter, weights: Weights) {
  is_in_place = played.gate.shelf[voter.slot].id == voter.example.id
  frame.put(1, row, if is_in_place { "{voter.slot + 1}" } else { "-" }, look.strong)
  shelf.draw_example(edit frame, row, voter.example, weights)
  frame.put(shelf.note_column - 1, row, look.right_aligned(voter.distance, 4), look.muted)
}

// The verdict is the one that the arrival got at the time. If the player's changes since then
// would give it another, that's noted beside it.
fn draw_verdict(edit frame: Frame, played: Game, shown: Sorting) {
  verdict = shown.verdict
  frame.put(1, 1, "▸", look.strong)
  shelf.draw_example(edit frame, 1, shown.arrival, verdict.weights)
  frame.put_row(shelf.note_column, 1, [
    look.outcome(shown.is_right()),
    Run { text: " {verdict.bin}" },
  ])

  votes = verdict.voters.count(voter => bin_for(voter.example.kind) == verdict.bin)
  frame.put(3, 2, "swayed {votes} to {verdict.voters.size - votes} by", look.muted)
  frame.put(shelf.note_column, 2, "gap", look.muted)
  for index, voter in verdict.voters {
    draw_voter(edit frame, index + 3, played, voter, verdict.weights)
  }

  bin_now = played.gate.judge(shown.arrival.traits).bin
  if bin_now != verdict.bin {
    style = if shown.is_right() { look.bad } else { look.good }
    frame.put(22, 2, "(now: {bin_now})", style)
  }
}

pub fn draw(edit frame: Frame, played: Game, chosen: Sorting?) {
  look.draw_rule(edit frame, "Recent")
  shown = chosen else return frame.put(3, 1, "Nothing has passed the gate yet.", look.muted)
  draw_strip(edit frame, played, shown)
  draw_verdict(edit frame, played, shown)
}
