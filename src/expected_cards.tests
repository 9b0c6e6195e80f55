// Compares each card, and a skip's notice, with what the plain game says that it should show.
import extra/tui
import ./plain_game { Passing, PlainGame, count_of, percent_right }
import ./playing { expect_tick_colors }
import ./report

pub fn expect_skip(screen: Str, skipped: [Passing]) {
  last = skipped[skipped.size - 1]
  passed = last.arrival.id + 1
  var stops = List<Text>()
  if last.is_mistake() { stops.push("a mistake") }
  if passed % 50 == 16 { stops.push("a new headline") }
  if stops.is_empty() {
    stops.push("the end of the {if passed % 200 == 0 { "year" } else { "season" }}")
  }

  count = if skipped.size == 1 { "1 arrival" } else { "{skipped.size} arrivals" }
  expect screen.lines().last() == " Skipped {count} to {stops.join(" and ")}."
}

pub fn expect_judgment(screen: Str, plain: PlainGame) {
  judged = plain.judged()
  last = judged[judged.size - 1]
  names = ["spring", "summer", "autumn", "winter"]
  name = names[(judged.size - 1) % 4]
  expect screen.contains("The end of {name} of year {judged.size / 4 + 1}") == (name != "winter")
  expect screen.contains("got {last.score} of 50 right in {name}. The pass mark was {last.mark}.")
  expect screen.contains("earns a warning") == (last.after > last.before)
  expect screen.contains("clears a warning") == (last.after < last.before)
  expect screen.contains("no warning") == (last.after == last.before)
  expect screen.contains("You hold {last.after} warning")
  if plain.is_over() {
    expect not screen.contains("The pass mark for") and screen.contains("enter go on")
  } else {
    next = "{names[judged.size % 4]} of year {judged.size / 4 + 1}"
    expect screen.contains("The pass mark for {next} is {plain_game.marks[judged.size]}.")
    enter_help = if plain.is_paused { "back to the paused belt" } else { "run the belt" }
    expect screen.contains("enter {enter_help}")
  }
}

pub fn expect_report(screen: Str, plain: PlainGame) {
  year = plain.history.size / 200
  passings = plain.history[200 * (year - 1)..200 * year]
  expect screen.contains("The inspector's report for year {year}")
  for index, name in ["spring", "summer", "autumn", "winter"] {
    expect_score(screen, name, percent_right(passings[50 * index..50 * (index + 1)]))
  }

  expect_score(screen, "the year", percent_right(passings))
  expect screen.contains(report.remark(percent_right(passings)))

  untouched = PlainGame.new(plain.seed)
  left_alone = percent_right(passings.map(past => untouched.try_out(past.arrival)))
  expect screen.contains("Left alone, the gate would have got {left_alone}% right.")
}

fn expect_score(screen: Str, title: Str, percent: Int) {
  filled = 40 * percent / 100
  bar = "█".repeat(filled) + "░".repeat(40 - filled)
  expect screen.contains("{title}  {bar} {"{percent}".pad_start(3)}%  {report.stars(percent)}")
}

pub fn expect_closing(frame: tui.Frame, plain: PlainGame) {
  words = frame.text().words().list().join(" ")
  expect words.contains("You lost") == (plain.warnings() == 3)
  expect words.contains("You won!") == (plain.warnings() < 3)
  judged = plain.judged()
  for index, year in judged.chunks(4).list() {
    cells = year.map(season => {
      "{season.score}{[" cleared", "", " warning"][season.after - season.before + 1]}"
    })

    expect words.contains("│ year {index + 1} {year[0].mark} {cells.join(" ")} │")
  }

  all = plain.history
  expect words.contains(
    "│ basket {count_of(all, :muffin, :muffin)} ✓ {count_of(all, :puppy, :muffin)} ✗"
  )
  expect words.contains(
    "│ box {count_of(all, :muffin, :puppy)} ✗ {count_of(all, :puppy, :puppy)} ✓"
  )
  expect words.contains("This was seed {plain.seed}.")
  expect_tick_colors(frame)
}
