// When a card, a pause, the question on quitting and a notice come and go. Nothing else sets them
// in a game.
part of app

pub type Card = help | season | report(Report) | closing

pub fn App.show_help(edit self) { @card = :help }

// A notice could be out of date once a season is judged, since the swaps are back to 12.
fn App.show_results(edit self, take card: Card) {
  @card = card
  if @license is not none { @clear_notice() }
}

fn App.close_if_all_home(edit self) {
  if @stage() == :decided and @game.belt.strays.is_empty() and @card is none {
    @card = :closing
    @has_closed = true
  }
}

pub fn App.bring_back_closing_card(edit self) {
  if @has_closed and @card is none { @card = :closing }
}

pub fn App.put_card_away(edit self) {
  // A skip may have decided the game, and its pause would leave the last puppies standing.
  if @is_decided() and @card is some(:season | :report(_)) { @is_paused = false }

  // A notice would hide the line that says how to bring this card back.
  if @card is some(:closing) { @clear_notice() }
  @card = none
  @close_if_all_home()
}

pub fn App.toggle_pause(edit self) { @is_paused = not @is_paused }
fn App.pause_after_skip(edit self) { @is_paused = true }

// The question hides any card, which stays up behind it.
pub fn App.ask_to_quit(edit self) { @is_asking_to_quit = true }
pub fn App.keep_playing(edit self) { @is_asking_to_quit = false }

fn App.tell(edit self, message: Str) {
  @notice = message
  @notice_id = @notice_id +% 1
}

pub fn App.clear_notice(edit self) { @notice.clear() }
