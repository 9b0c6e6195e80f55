// The cards that cover the game and hold the belt until the player presses Enter.
import extra/term_ui as ui
import ./fashions { Season }
import ./report { Report }
import ./screen/look

const width = 74
const bar_width = 40

// Returns true when the player puts the card away. Enter has no other use, so a key that was meant
// for the game can't dismiss a card that has just appeared.
fn card(title: Str, contents: fn()) -> Bool {
  var is_dismissed = false
  ui.dialog("card", title, width: :fixed(width), () => {
    contents()
    ui.label("")
    if ui.is_pressed(:enter, help: "run the belt") { is_dismissed = true }
    if ui.is_pressed(:char('q'), help: "quit") { ui.quit() }
    ui.key_help()
  })

  is_dismissed
}

pub fn show_report(year: Report, seed: Int) -> Bool {
  card("The inspector's report for year {year.year}", () => {
    ui.label("")
    for index, season in Season.all { score_line(season.name, year.season_percent(index)) }
    ui.label("")
    score_line("the year", year.year_percent())
    ui.label("")
    ui.text("Left alone, the gate would have got {year.untended_percent(seed)}% right.")
    ui.text(report.remark(year.year_percent()), style: look.strong)
  })
}

fn score_line(title: Str, percent: Int) {
  filled = percent * bar_width / 100
  bar = "█".repeat(filled) + "░".repeat(bar_width - filled)
  ui.label("{title.pad_start(9)}  {bar} {look.right_aligned(percent, 3)}%  {report.stars(percent)}")
}
