// Plays the game through its view, with no terminal.
import extra/term_ui as ui
import extra/tui
import ./app { App }
import ./arrival { Arrival }
import ./game
import ./view

pub const left = "\x1b[D"
pub const right = "\x1b[C"

pub data Player { state: App, session: ui.Session }

// The player has already put the opening help away.
pub fn Player.new(size: (Int, Int) = (80, 24), seed: Int = 1, is_endless: Bool = false) -> Player {
  var player = Player { state: App.new(seed, is_endless), session: ui.Session.new(size) }
  player.state.put_card_away()
  _ = player.screen()
  player
}

pub fn paused_at(passed: Int, seed: Int = 1, is_endless: Bool = false) -> Player {
  var player = Player.new(seed: seed, is_endless: is_endless)
  player.sort_arrivals(passed)
  player.press(" ")
  player
}

pub fn Player.frame(edit self) -> tui.Frame {
  @session.render((edit provider) => with ui.View = edit provider { view.show(edit @state) })
}

pub fn Player.screen(edit self) -> Text { @frame().text() }

pub fn Player.press(edit self, keys: Str) {
  @session.send_keys(keys, uses_alt: false)
  _ = @screen()
}

pub fn Player.wait(edit self, time: Duration) {
  for _ in 0..time.ms() / 20 {
    @session.advance(20ms)
    _ = @screen()
  }
}

// This runs the belt without the view, which is much quicker than waiting. It puts away any
// season's card that it runs past.
pub fn Player.sort_arrivals(edit self, count: Int) {
  for _ in 0..count * game.spacing {
    if @state.card is some(:season) { @state.put_card_away() }
    @state.step()
  }
}

// Whether the belt would move if the player pressed these keys and waited.
pub fn Player.runs_after(self, keys: Str) -> Bool {
  var later = copy self
  later.press(keys)
  later.session.advance(300ms)
  _ = later.screen()
  later.state.game.phase != @state.game.phase
}

pub fn Player.sorted_count(self) -> Int { @state.game.belt.tallies.total() }

// Its variety, and its place in the order of arrivals, where the first is 1.
pub fn numbered(example: Arrival) -> Text { "{example.variety} {example.id + 1}" }

pub fn Player.picked(self) -> Text? { @state.pick.sorting().map(past => numbered(past.arrival)) }

// The first slot is 1.
pub fn Player.in_slot(self, number: Int) -> Text { numbered(@state.game.gate.shelf[number - 1]) }

// The words of the first line that contains `text`, from there on.
pub fn Player.words_from(edit self, text: Str) -> Text {
  screen = @screen()
  (_, some(rest)) = screen.cut_text(text) else panic("{text} isn't on the screen:\n{screen}")
  rest.cut('\n').0.words().list().join(" ")
}

// Whether these words are on the screen, however they're spaced.
pub fn Player.shows(edit self, words: Str) -> Bool {
  @screen().words().list().join(" ").contains(words)
}

// It has the notice, or else the keys.
pub fn Player.last_line(edit self) -> Text {
  screen = @screen()
  lines = screen.lines()
  lines[lines.size - 1].trim()
}

// The lines inside the card's border.
pub fn Player.card_lines(edit self) -> List<Text> {
  screen = @screen()
  screen.lines().filter_map(line => line.split_text("│").list().get(1).map(inside => "{inside}"))
}

// What each slot shows after its age.
pub fn Player.slot_notes(edit self) -> List<Text> {
  screen = @screen()
  screen.lines()[9..17].map(line => columns_of(line, 45, 49))
}

pub fn columns_of(line: Str, from: Int, to: Int) -> Text {
  var part = ""
  for char in line.pad_end(to).char_list()[from..to] { part.push_char(char) }
  part.trim()
}

// Whether each trait's level is dimmed, in a row that shows an arrival or an example.
pub fn dimmed_traits(row: [tui.Run]) -> List<Bool> {
  is_dim = row.flat_map(run => List.filled(run.text.char_count(), run.style.dim))
  [19, 25, 31, 37].map(column => is_dim[column])
}

// Every ✓ on the screen is green, and every ✗ is red.
pub fn expect_tick_colors(frame: tui.Frame) {
  for row in frame.runs() {
    for run in row {
      if run.text.contains("✓") { expect run.style.color == :green }
      if run.text.contains("✗") { expect run.style.color == :red }
    }
  }
}
