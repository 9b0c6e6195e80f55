import ../playing { Player, columns_of }

// The map's cells on a screen of 80 by 24.
fn Player.map_rows(edit self) -> List<Text> {
  screen = @screen()
  screen.lines()[8..19].map(line => columns_of(line, 50, 80))
}

test "the map is the right way up, and follows the dials and the axes" {
  var player = Player.new()
  player.press("RRWWSS")  // Only wiggle counts now, and puppies have more of it.
  by_wiggle = player.map_rows()
  expect by_wiggle[0].contains("~") and not by_wiggle[0].contains("·")
  expect by_wiggle[10].contains("·") and not by_wiggle[10].contains("~")

  player.press("yxx")
  expect player.screen().contains("↑ warmth") and player.screen().contains("wiggle (x)")
  expect player.map_rows()[0].starts_with("·") and player.map_rows()[0].ends_with("~")

  player.press("GG")  // Now the top three slots always vote, and they hold muffins.
  expect player.map_rows().all(row => not row.contains("~"))
}

test "the map turns red as the shelf goes stale" {
  var player = Player.new()
  expect player.map_rows().join("").count("×") == 0
  player.sort_arrivals(95)
  expect player.map_rows().join("").count("×") > 30
  expect player.words_from("As set now:") == "{player.state.game.rehearse()} of 20 right"
}
