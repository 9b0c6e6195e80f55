// Draws the top line: the season, the pace, the license and the gate's honesty.
import extra/term_ui as ui
import extra/tui
import ../app { App }
import ../license { License }
import ../seasons
import ./look

// In a narrower window, the game's name gives way to the warnings and the swaps.
const columns_for_name = 97

pub fn show(state: App, columns: Int) {
  played = state.game
  ui.row(gap: 2, padding: (1, 0), style: tui.Style { reverse: true }, () => {
    if state.license is none or columns >= columns_for_name {
      ui.label("MUFFIN OR PUPPY", style: look.strong)
    }

    ui.label(season_label(state))
    ui.label(if state.is_paused { "PAUSED" } else { state.pace.name }, width: :fill)
    if state.license is some(held) { ui.label(license_label(held), style: look.strong) }
    if not played.recent.is_empty() {
      right = played.recent.count(past => past.is_right())
      ui.label("honesty {100 * right / played.recent.size}%", style: look.strong)
    }
  })
}

// A decided game stays at the end of its last season.
fn season_label(state: App) -> Text {
  played = state.game
  if state.is_decided() {
    return "{seasons.title_of(played.season() - 1)} {"▪".repeat(10)}"
  }

  tenths = 10 * (played.belt.tallies.total() % seasons.season_length) / seasons.season_length
  "{seasons.title_of(played.season())} {"▪".repeat(tenths)}{"·".repeat(10 - tenths)}"
}

fn license_label(held: License) -> Text {
  warnings = held.warnings().with_noun("warning", "warnings")
  if held.outcome() is some(outcome) { return "{warnings}  license {outcome}" }
  "{warnings}  {Int(held.swaps_left).with_noun("swap", "swaps")} left"
}
