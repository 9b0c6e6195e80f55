import ../playing { Player }

test "the screen shows each tally in its own place" {
  var player = Player.new()
  player.sort_arrivals(150)
  player.press("\r")
  counts = player.state.game.belt.tallies
  expect player.words_from("basket/") == "{counts.muffins_in_basket} ✓ {counts.puppies_in_basket} ✗"
  expect player.words_from("box__|") == "{counts.muffins_in_box} ✗ {counts.puppies_in_box} ✓"
  expect player.screen().contains("winter of year 1")
}

test "a misdirected puppy is seen to trot home" {
  var player = Player.new()
  while player.state.game.belt.strays.is_empty() { player.state.step() }
  expect player.words_from("kennel").starts_with("U^.^U")

  var distances = List<Int>()
  for _ in 0..3 * game.spacing {
    distances.push(player.screen().lines()[2].find_bytes("U^.^U") else panic("it has vanished"))
    player.state.step()
  }

  expect distances.reversed().is_sorted() and distances[0] - distances[distances.size - 1] > 20
  expect player.screen().contains("is home safe (1)")
}

test "the mistakes to spare run down, and a missed mark earns its warning at the season's end" {
  var player = Player.new()
  for (passed, spare) in [
    (0, "15 mistakes to spare"),
    (22, "14 mistakes to spare"),
    (94, " 0 mistakes to spare"),
    (95, "pass mark missed"),
  ] {
    player.sort_arrivals(passed - player.sorted_count())
    expect player.screen().contains(spare) and player.screen().contains("0 warnings  12 swaps left")
  }

  player.sort_arrivals(5)
  player.press("\r")
  expect player.screen().contains("1 warning ") and player.screen().contains("15 mistakes to spare")
}
