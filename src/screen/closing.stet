// What the closing card says: the result, each season's score, the tallies and the seed.
import extra/term_ui as ui
import extra/tui { Run, Style }
import ../arrival { Kind }
import ../fashions { Season }
import ../game { Game }
import ../gate { Bin, bin_for }
import ../license { License, pass_mark }
import ../seasons
import ../tallies { Tallies }
import ./look

const golden = Style { color: :yellow, bold: true }
const season_width = 13

// One row of a line of puppies and muffins, with a banner in the middle.
fn parade(puppy: Str, muffin: Str, banner: Str) {
  pup = Run { text: puppy, style: look.kind_style(:puppy) }
  side: List<Run> = [pup, Run { text: muffin, style: look.kind_style(:muffin) }, pup]
  ui.styled_text(side + [Run { text: banner, style: golden }] + side, wraps: false, align: :center)
}

fn celebrate() {
  ui.label("★  ·  *  ·  ".repeat(5) + "★", style: golden, align: :center)
  parade(`\U^.^U/`, ` (:•:) `, "   LICENSED FOR LIFE!   ")
  parade(` (. :)~`, ` \|||/ `, "    Hip, hip, woof!     ")
  ui.label("")
  ui.label("Three years of honest sorting! The bakery throws the kennel a party.", style: look.good)
}

fn season_cell(held: License, season: Int) -> Run {
  (note, style) = match held.warning_change(season) {
    :earned => ("warning", look.bad)
    :cleared => ("cleared", look.good)
    :unchanged => ("", look.plain)
  }

  Run { text: "{look.right_aligned(held.scores[season], 2)} {note}".pad_end(season_width), style }
}

fn show_scores(held: License) {
  headings = Season.all.map(season => season.name.pad_end(season_width)).join("")
  ui.label("        mark   {headings.trim_end()}", style: look.muted)
  for first in 0..held.scores.size by 4 {
    var row: List<Run> = [Run { text: "year {seasons.year_of(first)}    {pass_mark(first)}   " }]
    for season in first..min(first + 4, held.scores.size) { row.push(season_cell(held, season)) }
    ui.styled_text(row, wraps: false)
  }
}

fn show_tallies(counts: Tallies) {
  ui.label("         muffins   puppies", style: look.muted)
  for bin in Bin.all {
    var row: List<Run> = [Run { text: bin.name.pad_end(6) }]
    for kind in Kind.all {
      row.push(Run { text: "{look.right_aligned(counts.of(kind, bin), 8)} " })
      row.push(look.outcome(bin == bin_for(kind)))
    }

    ui.styled_text(row, wraps: false)
  }
}

pub fn show(held: License, played: Game) {
  if held.outcome() == :won {
    celebrate()
  } else {
    ui.label("")
    ui.label("Three warnings, and the inspector takes the gate's license away.", style: look.strong)
  }

  ui.label("")
  show_scores(held)
  ui.label("")
  show_tallies(played.belt.tallies)
  ui.label("")
  ui.label("Every puppy is home safe. This was seed {played.seed}.")
}
