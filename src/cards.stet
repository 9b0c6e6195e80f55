// The cards that cover the game and hold the belt until the player presses Enter.
import extra/term_ui as ui
import extra/tui { Run }
import ./fashions { Season }
import ./game { Game }
import ./license { License, pass_mark, pass_marks, warning_limit }
import ./report { Report }
import ./screen/closing
import ./screen/look
import ./seasons { season_length }

const width = 74
const bar_width = 40

pub type Rematch = same_seed | new_seed
pub type Answer = put_away | quit | play(Rematch)
pub type QuitAnswer = quit | keep_playing

// What a card says that Enter does, and whether it also offers another game.
pub data Footer { enter_help: Str, offers_rematch: Bool }

pub fn pressed_rematch() -> Rematch? {
  if ui.is_pressed(:char('a'), help: "same seed again") { return :same_seed }
  if ui.is_pressed(:char('n'), help: "new seed") { :new_seed } else { none }
}

// Enter, a and n have no use in play, so a key that was meant for the game can't dismiss a card
// that has just appeared.
fn card(title: Str, footer: Footer, contents: fn()) -> Answer? {
  claim if result is some(:play(_)) { footer.offers_rematch }

  var answer: Answer? = none
  ui.dialog("card", title, width: :fixed(width), () => {
    contents()
    ui.label("")
    if ui.is_pressed(:enter, help: footer.enter_help) { answer = :put_away }
    if footer.offers_rematch and pressed_rematch() is some(choice) { answer = :play(choice) }
    if ui.is_pressed(:char('q'), help: "quit") { answer = :quit }
    ui.key_help()
  })

  answer
}

// q is no answer, so that a doubled or held one can't end the game.
pub fn ask_to_quit() -> QuitAnswer? {
  var answer: QuitAnswer? = none
  ui.dialog("quit", "Quit", () => {
    ui.label("")
    ui.label("Quit this game? It isn't saved.", style: look.strong)
    ui.label("")
    if ui.is_pressed(:char('y'), help: "quit") { answer = :quit }
    if ui.is_pressed(:enter, help: "keep playing") { answer = :keep_playing }
    ui.key_help()
  })

  answer
}

pub fn show_season(held: License, footer: Footer) -> Answer? {
  card("The end of {seasons.title_of(held.scores.size - 1)}", footer, () => judgment(held))
}

// How the latest season was judged, and what comes next.
fn judgment(held: License) {
  season = held.scores.size - 1
  score = "{held.scores[season]} of {season_length} right in {seasons.season_named(season)}"
  ui.label("")
  ui.text("The gate got {score}. The pass mark was {pass_mark(season)}.")
  match held.warning_change(season) {
    :earned => ui.text("That earns a warning.", style: look.bad)
    :cleared => ui.text("That clears a warning!", style: look.good)
    :unchanged => ui.text("That's a pass, with no warning earned.", style: look.good)
  }

  ui.text(
    "You hold {held.warnings().with_noun("warning", "warnings")}, and {warning_limit} lose the license."
  )
  if held.outcome() is none {
    ui.text("The pass mark for {seasons.title_of(season + 1)} is {pass_mark(season + 1)}.")
  }
}

pub fn show_report(year: Report, seed: Int, held: License?, footer: Footer) -> Answer? {
  card("The inspector's report for year {year.year}", footer, () => {
    ui.label("")
    for index, season in Season.all { score_line(season.name, year.season_percent(index)) }
    ui.label("")
    score_line("the year", year.year_percent())
    ui.label("")
    ui.text("Left alone, the gate would have got {year.untended_percent(seed)}% right.")
    ui.text(report.remark(year.year_percent()), style: look.strong)
    if held is some(judged) { judgment(judged) }
  })
}

fn score_line(title: Str, percent: Int) {
  filled = percent * bar_width / 100
  bar = "█".repeat(filled) + "░".repeat(bar_width - filled)
  ui.label("{title.pad_start(9)}  {bar} {look.right_aligned(percent, 3)}%  {report.stars(percent)}")
}

pub fn show_closing(held: License, played: Game, footer: Footer) -> Answer? {
  title = if held.outcome() == :won { "You won!" } else { "You lost" }
  card(title, footer, () => closing.show(held, played))
}

const introduction = "A bakery and a kennel share one belt. Muffins belong in the basket, and "
  + "puppies in the box. The gate copies the majority of the three examples on its shelf that are "
  + "most like each arrival. But recipes and breeds drift, so keep it fresh. It takes two "
  + "examples to win a vote."

const goal = "Keep the gate's license for {license.year_count} years to win. "
  + "A season needs {pass_marks[0]} of {season_length} right "
  + "({pass_marks[1]} in year 2, {pass_marks[2]} in year 3), or earns a warning. "
  + "{license.clearing_score} clears one. Hold {warning_limit} and you lose. "
  + "You get {license.swaps_per_season} swaps a season, and unused ones lapse."

const keys = [
  ("← → Esc", "pick an arrival and see its voters, or follow the newest"),
  ("m", "pick the latest mistake. Mistakes are marked M and P"),
  ("f", "skip to the next mistake or new headline, and pause"),
  ("1 to 8", "swap that arrival into a slot of the shelf. u undoes it"),
  ("r w s g", "make roundness, warmth, spots or wiggle count more"),
  ("R W S G", "make it count less. The headline drops hints"),
  ("x y", "change the traits on the map"),
  ("Space + -", "pause the belt, speed it up or slow it down"),
]

pub fn show_help(has_license: Bool, footer: Footer) -> Answer? {
  card("Muffin or Puppy", footer, () => {
    ui.text(introduction)

    // The goal takes the blank lines' room, so that the title bar still shows at 24 rows.
    if has_license { ui.text(goal, style: look.strong) } else { ui.label("") }
    for (key, meaning) in keys {
      ui.row(gap: 2, () => {
        ui.label(key, style: look.strong, align: :right, width: :fixed(10))
        ui.label(meaning)
      })
    }

    if not has_license { ui.label("") }
    ui.styled_text([
      Run { text: "On the shelf, " },
      Run { text: "✗3", style: look.bad },
      Run { text: " marks an example that voted for 3 recent mistakes." },
    ])
    ui.styled_text([
      Run { text: "With a pick, " },
      Run { text: "+2", style: look.good },
      Run { text: " or " },
      Run { text: "-1", style: look.bad },
      Run { text: ` is how a swap there would change "As set now".` },
    ])
    ui.text("Don't worry about the puppies. They always find their way home.")
  })
}
