import colors
import ./playing { Player, expect_tick_colors }

test "the belt runs by itself, and Space stops and starts it" {
  var player = Player.new()
  player.wait(4s)
  expect player.sorted_count() == 2
  player.press(" ")
  player.wait(4s)
  expect player.sorted_count() == 2 and player.screen().contains("PAUSED")
  player.press(" ")
  player.wait(2s)
  expect player.sorted_count() == 3
}

test "+ and - change the pace, as far as each end" {
  var player = Player.new()
  player.press("-----")
  expect player.screen().contains("gentle")
  player.press("+=+++")
  player.wait(2100ms)
  expect player.screen().contains("zoomies") and player.sorted_count() == 5
}

test "at the gentle pace, the third arrival passes in the tenth second" {
  var player = Player.new()
  player.press(" ")
  player.press("- ")
  expect player.screen().lines()[0].contains("gentle")
  player.wait(9s)
  expect player.sorted_count() == 2
  player.wait(1s)
  expect player.sorted_count() == 3
}

test "the belt waits while the window is too small" {
  var player = Player.new(each((79, 24), (80, 23)))
  player.wait(2s)
  expect player.sorted_count() == 0 and player.screen().contains("80 by 24")
  player.session.resize((80, 24))
  player.wait(2s)
  expect player.sorted_count() == 1
}

test "a screen of any size can be drawn, and q quits it" (columns: u8, rows: u8) {
  var player = Player.new((Int(columns), Int(rows)))
  player.press("q")
  expect player.session.has_quit()
}

test "a digit shelves the arrival, and the notice gives way to the keys again" {
  var player = Player.new()
  player.sort_arrivals(3)
  player.press(" 8")
  expect player.state.game.gate.shelf[7].id == 2 and player.screen().contains("Slot 8:")
  player.wait(notice_time)
  expect player.screen().contains("q quit")
  player.press("u")
  expect player.state.game.gate.shelf[7].id == -8
}

test "a notice that's given again gets its full time again" {
  var player = Player.new()
  player.press(" m")
  player.wait(2900ms)
  player.press("m")
  player.wait(200ms)
  expect player.screen().contains("There's no recent mistake to shelve.")
}

const key_reminder = "←→/m pick  1-8 shelve  rwsg/RWSG dials  f skip  Space pause  ? help  q quit"

type NoticeKey = Int where 0 <= it < 3
type Tenths = Int where 0 <= it <= 40

test "a notice shows for 3 seconds after the key that gave it" (
  presses: List<(NoticeKey, Tenths)>,
) {
  var player = Player.new()
  player.sort_arrivals(each(0, 1))
  player.press(" ")
  for (key, tenths) in presses.first_items(6) {
    player.press(["1", "u", "m"][key])  // Each gives a notice, as the gate hasn't yet been wrong.
    for waited in 0..tenths {
      expect player.screen().contains(key_reminder) == (waited >= 30)
      player.session.advance(100ms)
    }
  }
}

test "no keys break the tallies, or put an example on the shelf twice" (choices: List<u8>) {
  var player = Player.new(is_endless: true), arrivals = 0
  for choice in choices.first_items(60) {
    events = player.session.active_events()
    if choice % 4 == 3 {
      player.sort_arrivals(7)
      arrivals += 7
    } else {
      event = events[choice / 4 % events.size]
      player.session.send_event(event)
      if event is :key(:char('f'), _) and not player.session.has_quit() {
        arrivals += player.words_from("Skipped").cut(' ').0.to_int() else panic("it gave no count")
      }
    }

    _ = player.screen()
    expect player.sorted_count() == arrivals
    expect Set.of(player.state.game.gate.shelf.map(kept => kept.id)).size == 8
  }
}

test "the year's report holds the belt until Enter, whatever else is pressed" {
  var player = Player.new(is_endless: true)
  player.sort_arrivals(199)
  player.wait(2s)
  before = player.state.game.gate
  player.press("1r m")
  player.wait(2s)
  expect player.screen().contains("report for year 1") and player.sorted_count() == 200
  expect player.state.game.gate == before
  player.press("\r")
  player.wait(2s)
  expect player.screen().contains("spring of year 2") and player.sorted_count() == 201
}

test "a season's card holds the belt until Enter, whatever else is pressed" {
  var player = Player.new()
  player.sort_arrivals(49)
  player.wait(2s)
  before = player.state.game
  player.press("1r m")
  player.wait(2s)
  expect player.words_from("The gate got")
    .starts_with("38 of 50 right in spring. The pass mark was 35.")
  expect player.screen().contains("no warning") and player.state.game == before
  player.press("\r")
  player.wait(2s)
  expect player.sorted_count() == 51
}

test "an endless game has reports, but no season's cards and no end" {
  var player = Player.new(is_endless: true)
  for passed in 1..=602 {
    player.sort_arrivals(1)
    expect (player.state.card is not none) == (passed % 200 == 0)
    if passed % 200 == 0 {
      screen = player.screen()
      expect screen.contains("report for year {passed / 200}") and not screen.contains("warning")
      player.press("\r")
    }
  }

  expect player.words_from("basket/") == "142 ✓ 123 ✗"
    and player.words_from("box__|") == "139 ✗ 198 ✓"
  expect player.runs_after("")
}

test "the game opens on its help, all of which fits, and ? brings it back" {
  var player = Player { state: App.new(1), session: ui.Session.new((80, 24)) }
  player.wait(2s)
  expect player.screen().contains("A bakery") and player.screen().contains("run the belt")
  expect not player.screen().contains("…") and player.sorted_count() == 0
  player.press("\r")
  expect not player.screen().contains("A bakery")
  player.press("?")
  expect player.screen().contains("A bakery")
  player.press("q")
  expect player.session.has_quit()
}

test "the help explains the slots' numbers, and the goal and the swaps unless it's endless" {
  is_endless = each(false, true)
  var player = Player.new(is_endless: is_endless)
  player.press("?")
  screen = player.screen()
  for words in ["A bakery", "+2 or -1", "find their way home", "enter run the belt", "╭", "╰"] {
    expect screen.contains(words)
  }

  for words in ["license", "to win.", "warning", "12 swaps a"] {
    expect screen.contains(words) != is_endless
  }
}

test "the help gives the license's numbers" {
  var player = Player.new()
  player.press(" ?")
  goal = "Keep the gate's license for 3 years to win. A season needs 35 of 50 right (40 in year 2, "
    + "45 in year 3), or earns a warning. 48 clears one. Hold 3 and you lose. You get 12 swaps a "
    + "season, and unused ones lapse."
  expect player.card_lines().join(" ").words().list().join(" ").contains(goal)
}

test "the help leaves the title bar in view" {
  var player = Player.new()
  player.press(" ?")
  expect player.words_from("PAUSED") == "0 warnings 12 swaps left"
}

test "the help doesn't offer to run a belt that will stay paused" {
  var player = Player.new()
  player.press(" ?")
  expect player.screen().contains("A bakery") and not player.screen().contains("run the belt")
  player.press("\r")
  player.wait(2s)
  expect player.screen().contains("PAUSED") and player.sorted_count() == 0
}

type Interruption = space | help | enter | next_card

test "the belt runs just when the screen says that it will" (interruptions: List<Interruption>) {
  var player = Player.new(is_endless: each(false, true))
  for interruption in interruptions.first_items(12) {
    match interruption {
      :space => player.press(" ")
      :help => player.press("?")
      :enter => player.press("\r")
      :next_card => while player.state.card is none and not player.state.is_paused {
        if player.state.is_decided() { break }
        player.state.step()
      }
    }

    screen = player.screen()
    if screen.contains("│ enter ") {
      expect not player.runs_after("")
      expect player.runs_after("\r") == screen.contains("enter run the belt")
    } else {
      expect player.runs_after("") != (screen.contains("PAUSED") or player.state.is_decided())
    }
  }
}

// Whether the belt would move if the player pressed these keys and waited.
fn Player.runs_after(self, keys: Str) -> Bool {
  var later = copy self
  later.press(keys)
  later.session.advance(300ms)
  _ = later.screen()
  later.state.game.phase != @state.game.phase
}

// The runs that a terminal with these colors would really draw.
fn as_drawn(row: [tui.Run], palette: colors.ColorSupport) -> List<tui.Run> {
  var terminal = tui.Pane.new(124, 1, 0)
  _ = terminal.push(tui.format_runs(row, palette))
  terminal.row(0)
}

test "the map's legend can be read on a terminal with 16 colors" {
  (row, sample) = each((20, "··"), (20, "??"), (21, "~~"), (21, "××"))
  var player = Player.new()
  drawn = as_drawn(player.frame().runs()[row], :ansi16)
  style = drawn.first_where(run => run.text == sample)?.style else panic("there's no {sample}")
  expect style.color != style.background
}

test "nothing is written in its background's color, whatever the terminal" (seed: Int, age: u8) {
  var player = Player.new(seed: seed)
  player.sort_arrivals(each(age, 200))  // The report comes at 200.
  player.press(each("", "m1", "?"))
  for row in player.frame().runs() {
    for palette in colors.ColorSupport.all {
      for run in as_drawn(row, palette) {
        expect run.text.is_blank()
          or run.style.color == :usual
          or run.style.color != run.style.background
      }
    }
  }
}

// Each ✓ and ✗ in this row, from left to right, with its color.
fn ticks_in(row: [tui.Run]) -> Text {
  marks = row.flat_map(run => {
    run.text.char_list().filter(char => char is '✓' | '✗').map(char => "{run.style.color} {char}")
  })

  marks.join(", ")
}

test "a right verdict has a green ✓ and a mistake a red ✗, at the gate and in the tallies too" {
  (passed, rider, tick) = each((1, "p Chihuahua", "green ✓"), (22, "m Lemon", "red ✗"))
  var player = Player.new()
  player.sort_arrivals(passed)
  expect player.words_from("▸").starts_with(rider) and player.words_from("▸").contains(" box ")

  rows = player.frame().runs()
  expect ticks_in(rows[5]) == tick   // on the gate
  expect ticks_in(rows[18]) == tick  // beside the verdict
  expect ticks_in(rows[4]) == "green ✓, red ✗" and ticks_in(rows[6]) == "red ✗, green ✓"
}

test "the help's ✗ is red, like those on the shelf that it explains" {
  var player = Player.new()
  player.press("?")
  row = player.screen().lines().find_where(line => line.contains("On the shelf, ✗3 marks"))
  expect ticks_in(player.frame().runs()[row else panic("the help doesn't explain ✗")]) == "red ✗"
}

test "a ✓ is green and a ✗ is red wherever they're drawn, cards and all" (seed: Int, age: u8) {
  var player = Player.new(each((80, 24), (140, 40)), seed)
  player.sort_arrivals(each(age, 200))  // The report comes at 200.
  for keys in ["", "\r", "m", "1", "?"] {
    player.press(keys)
    expect_tick_colors(player.frame())
  }
}
