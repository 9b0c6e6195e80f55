import ../playing { Player }

test "the fullest title bar fits any window, and a notice hides nothing about the license" {
  var player = Player.new((each(80..=100), 24))
  player.sort_arrivals(1)
  player.press("++u")
  expect player.words_from("spring")
    == "of year 1 ·········· zoomies 0 warnings 12 swaps left honesty 100%"
  screen = player.screen()
  expect screen.contains("There's no swap to undo.") and screen.contains("15 mistakes to spare")
  expect not screen.contains("…")
}
