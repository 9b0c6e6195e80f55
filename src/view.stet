// Says what each key does, and runs the belt. What it shows is in screen/layout.stet and
// cards.stet.
import extra/term_ui as ui
import extra/tui
import ./app { App, Stage }
import ./arrival { Trait }
import ./cards
import ./game
import ./gate
import ./screen/layout { min_columns, min_rows }
import ./screen/shelf

const notice_time = 3s

spec fn is_shelf_key(key: tui.Key) -> Bool { key is :char('1'..='8' | 'u') }

spec fn is_dial_key(key: tui.Key) -> Bool {
  key is :char('r' | 'w' | 's' | 'g' | 'R' | 'W' | 'S' | 'G')
}

// This runs again after every key or timer, so it changes the state only inside a handler.
pub fn show(edit state: App) {
  // These three are also play's, which are about one game and have no exception. They're repeated
  // because this is what main runs: here they say that nothing but a rematch gets round them.
  claim if state.game.gate.shelf != old state.game.gate.shelf and App.rematch never called {
    any ui.is_pressed(key) returned is_down { is_down and is_shelf_key(key) }
  }

  claim if state.game.gate.weights != old state.game.gate.weights and App.rematch never called {
    any ui.is_pressed(key) returned is_down { is_down and is_dial_key(key) }
  }

  claim state.game.belt == old state.game.belt or App.step called or App.rematch called

  // In a window that's large enough, only y ends a game that's under way.
  claim before ui.quit() {
    last is_too_small returned true
      or last App.is_under_way returned false
      or ((old state).is_asking_to_quit and ui.is_pressed(:char('y')) returned true)
  }

  if play(edit state) is some(choice) { state = state.rematch(seed_for(choice, state.game.seed)) }
}

fn seed_for(choice: cards.Rematch, last_seed: Int) -> Int {
  if choice == :same_seed { return last_seed }

  // The draw leaves out the highest seed, which stands in for the one that was just played.
  drawn = Random.below(game.seed_count - 1)
  if drawn == last_seed { game.seed_count - 1 } else { drawn }
}

// Shows and runs one game. Returns the rematch that the player has asked for, if any.
fn play(edit state: App) -> cards.Rematch? {
  // Only their own keys change the shelf and the dials. No timer, card or other key does.
  claim if state.game.gate.shelf != old state.game.gate.shelf {
    any ui.is_pressed(key) returned is_down { is_down and is_shelf_key(key) }
  }

  claim if state.game.gate.weights != old state.game.gate.weights {
    any ui.is_pressed(key) returned is_down { is_down and is_dial_key(key) }
  }

  // Unless it runs the belt, it leaves the riders, the tallies and the strays alone.
  claim state.game.belt == old state.game.belt or App.step called

  // There's no other game before the closing card.
  claim result is none or state.has_closed

  var rematch: cards.Rematch? = none
  ui.with_size((columns, rows) => {
    // A game that has closed stays closed, however often this is called.
    invariant rematch is none or state.has_closed

    if is_too_small(columns, rows) { return wait_for_room() }

    // Whatever is in front gets the keys, and the timers wait behind it.
    layout.show(state, columns, rows)
    if state.is_asking_to_quit {
      handle_question(edit state)
    } else if state.card is some(card) {
      rematch = handle_card(card, edit state)
    } else {
      handle_keys(edit state)
      if state.has_closed { rematch = cards.pressed_rematch() }
      run_timers(edit state)
    }
  })

  rematch
}

fn is_too_small(columns: Int, rows: Int) -> Bool { columns < min_columns or rows < min_rows }

fn wait_for_room() {
  ui.text("The belt is waiting for a window of {min_columns} by {min_rows}. Press q to quit.")
  if ui.is_pressed(:char('q')) { ui.quit() }
}

fn quit_or_ask(edit state: App) {
  if state.is_under_way() { state.ask_to_quit() } else { ui.quit() }
}

fn handle_question(edit state: App) {
  match cards.ask_to_quit() {
    some(:quit) => ui.quit()
    some(:keep_playing) => state.keep_playing()
    none => {}
  }
}

// Returns the rematch that the player has asked for, if any.
fn handle_card(card: app.Card, edit state: App) -> cards.Rematch? {
  match try show_card(card, state) {
    :put_away => state.put_card_away()
    :quit => quit_or_ask(edit state)
    :play(choice) => return choice
  }

  none
}

fn show_card(card: app.Card, state: App) -> cards.Answer? {
  claim if result is some(:play(_)) { state.has_closed }

  footer = cards.Footer {
    enter_help: enter_help(state.stage(), state.is_paused),
    offers_rematch: state.has_closed,
  }

  match card {
    :help => cards.show_help(state.license is not none, footer)
    :season => cards.show_season(state.license else panic("only a license is judged"), footer)
    :report(year) => cards.show_report(year, state.game.seed, state.license, footer)
    :closing =>
      cards.show_closing(state.license else panic("only a license ends"), state.game, footer)
  }
}

table enter_help(stage: Stage, is_paused: Bool) -> Str {
  :running | false => "run the belt"
  :running | true  => "back to the paused belt"
  :decided | _     => "go on"
  :closed  | _     => "look back"
}

fn handle_keys(edit state: App) {
  if ui.is_pressed(:left) { state.pick_older() }
  if ui.is_pressed(:right) { state.pick_newer() }
  if ui.is_pressed(:char('m')) { state.pick_mistake() }
  if ui.is_pressed(:escape) { state.follow_newest() }
  if ui.is_pressed(:char('u')) { state.undo_swap() }
  for slot in 0..gate.shelf_size {
    if ui.is_pressed(:char(Char(u8('1') + u8(slot)))) { state.swap_into(slot) }
  }

  for dial in Trait.all {
    key = shelf.dial_key(dial)
    if ui.is_pressed(:char(key)) { state.turn_dial(dial, 1) }
    if ui.is_pressed(:char(key.upper_ascii())) { state.turn_dial(dial, -1) }
  }

  if ui.is_pressed(:char('x')) { state.axes = state.axes.with_next_across() }
  if ui.is_pressed(:char('y')) { state.axes = state.axes.with_next_up() }
  if ui.is_pressed(:char('?')) { state.show_help() }
  if ui.is_pressed(:enter) { state.bring_back_closing_card() }
  if ui.is_pressed(:char('f')) { _ = state.fast_forward() }
  if ui.is_pressed(:char(' ')) { state.toggle_pause() }
  if ui.is_pressed(:char('+')) or ui.is_pressed(:char('=')) { state.change_pace(1) }
  if ui.is_pressed(:char('-')) { state.change_pace(-1) }
  if ui.is_pressed(:char('q')) { quit_or_ask(edit state) }
}

fn run_timers(edit state: App) {
  if not state.is_paused and ui.every("step", state.pace.step_time) { state.step() }

  // Each notice has a timer of its own, so it gets its full time even if it repeats the last.
  if not state.notice.is_empty() and ui.after("notice {state.notice_id}", notice_time) {
    state.clear_notice()
  }
}
