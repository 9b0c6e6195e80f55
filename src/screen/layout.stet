// Puts the parts of the screen in their places. It only reads the state.
import extra/term_ui as ui
import extra/tui
import ../app { App, Stage }
import ./conveyor
import ./look
import ./map
import ./reasons
import ./shelf
import ./title_bar

pub const min_columns = 80
pub const min_rows = 24

// Beyond this, the belt would be longer than its line of riders.
const max_columns = 124

pub fn show(state: App, columns: Int, rows: Int) {
  ui.row(height: :fill, () => ui.column(width: :fixed(min(columns, max_columns)), () => {
    title_bar.show(state, columns)
    ui.label(" {state.game.fashion().headline}", style: tui.Style { italic: true })
    ui.canvas(height: :fixed(conveyor.height), (edit frame) => {
      conveyor.draw(edit frame, state.game, state.last_home, state.mistakes_to_spare())
    })

    show_panels(state, has_spare_rows: rows > min_rows)
    show_last_line(state)
  }))
}

// The shelf is above the recent arrivals, and the map is beside them both.
fn show_panels(state: App, has_spare_rows: Bool) {
  ui.row(height: :fill, gap: 1, () => {
    ui.column(width: :fixed(shelf.width), gap: Int(has_spare_rows), () => {
      ui.canvas(height: :fixed(shelf.height), (edit frame) => {
        shelf.draw(edit frame, state.game, state.candidate())
      })

      ui.canvas(height: :fixed(reasons.height), (edit frame) => {
        reasons.draw(edit frame, state.game, state.chosen())
      })
    })

    ui.canvas((edit frame) => map.draw(edit frame, state.game, state.axes, state.chosen()))
  })
}

fn show_last_line(state: App) {
  if state.notice.is_empty() {
    ui.label(" {key_reminder(state.stage())}", style: look.muted)
  } else {
    ui.label(" {state.notice}", style: look.strong)
  }
}

table key_reminder(stage: Stage) -> Str {
  :running => "←→/m pick  1-8 shelve  rwsg/RWSG dials  f skip  Space pause  ? help  q quit"
  :decided => "The game ends once every puppy is home.  Space pause  ? help  q quit"
  :closed  => "Enter scores  ←→/m pick  xy map  a same seed again  n new seed  ? help  q quit"
}
