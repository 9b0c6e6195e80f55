// Checks the colors, all over the screen.
import colors
import ../playing { Player, expect_tick_colors }

// Each ✓ and ✗ in this row, from left to right, with its color.
fn ticks_in(row: [tui.Run]) -> Text {
  marks = row.flat_map(run => {
    run.text.char_list().filter(char => char is '✓' | '✗').map(char => "{run.style.color} {char}")
  })

  marks.join(", ")
}

test "a right verdict has a green ✓ and a mistake a red ✗, at the gate and in the tallies too" {
  (passed, rider, tick) = each((1, "p Chihuahua", "green ✓"), (22, "m Lemon", "red ✗"))
  var player = Player.new()
  player.sort_arrivals(passed)
  expect player.words_from("▸").starts_with(rider) and player.words_from("▸").contains(" box ")

  rows = player.frame().runs()
  expect ticks_in(rows[5]) == tick   // on the gate
  expect ticks_in(rows[18]) == tick  // beside the verdict
  expect ticks_in(rows[4]) == "green ✓, red ✗" and ticks_in(rows[6]) == "red ✗, green ✓"
}

test "the help's ✗ is red, like those on the shelf that it explains" {
  var player = Player.new()
  player.press("?")
  row = player.screen().lines().find_where(line => line.contains("On the shelf, ✗3 marks"))
  expect ticks_in(player.frame().runs()[row else panic("the help doesn't explain ✗")]) == "red ✗"
}

test "a ✓ is green and a ✗ is red wherever they're drawn, cards and all" (seed: Int, age: u8) {
  var player = Player.new(each((80, 24), (140, 40)), seed)
  player.sort_arrivals(each(age, 200))  // The report comes at 200.
  for keys in ["", "\r", "m", "1", "?"] {
    player.press(keys)
    expect_tick_colors(player.frame())
  }
}

// The runs that a terminal with these colors would really draw.
fn as_drawn(row: [tui.Run], palette: colors.ColorSupport) -> List<tui.Run> {
  var terminal = tui.Pane.new(124, 1, 0)
  _ = terminal.push(tui.format_runs(row, palette))
  terminal.row(0)
}

test "the map's legend can be read on a terminal with 16 colors" {
  (row, sample) = each((20, "··"), (20, "??"), (21, "~~"), (21, "××"))
  var player = Player.new()
  drawn = as_drawn(player.frame().runs()[row], :ansi16)
  style = drawn.first_where(run => run.text == sample)?.style else panic("there's no {sample}")
  expect style.color != style.background
}

test "nothing is written in its background's color, whatever the terminal" (seed: Int, age: u8) {
  var player = Player.new(seed: seed)
  player.sort_arrivals(each(age, 200))  // The report comes at 200.
  player.press(each("", "m1", "?"))
  for row in player.frame().runs() {
    for palette in colors.ColorSupport.all {
      for run in as_drawn(row, palette) {
        expect run.text.is_blank()
          or run.style.color == :usual
          or run.style.color != run.style.background
      }
    }
  }
}
