fn license_after(scores: [Score]) -> License {
  var held = License.new()
  for score in scores { held.judge_season(score) }
  held
}

test "a season passes at its year's mark, and earns a warning one below it" {
  for season, mark in [35, 35, 35, 35, 40, 40, 40, 40, 45, 45, 45, 45] {
    earlier = List.filled(season, Score(47))
    expect license_after(earlier + [Score(mark)]).warnings() == 0
    expect license_after(earlier + [Score(mark - 1)]).warnings() == 1
  }
}

test warnings_after {
  [0, 0, 47]    => 2
  [0, 0, 48]    => 1
  [0, 0, 50]    => 1
  [0, 48, 48]   => 0
  [50, 50, 0]   => 1  // A fine season can't be saved up.
  [0, 0, 48, 0] => 2
}

test "three warnings lose, even in the last season, and otherwise twelve seasons win" {
  expect license_after([0, 0]).outcome() is none
  expect license_after([0, 0, 0]).outcome() == :lost

  eleven: List<Score> = [0, 0, 45, 45, 45, 45, 45, 45, 45, 45, 45]
  expect license_after(eleven).outcome() is none
  expect license_after(eleven + [Score(44)]).outcome() == :lost
  expect license_after(eleven + [Score(45)]).outcome() == :won
}

test "each season says whether it earned a warning or cleared one" {
  held = license_after([50, 34, 35, 48])
  expect [0, 1, 2, 3].map(season => held.warning_change(season))
    == [:unchanged, :earned, :unchanged, :cleared]
}

test "a season is the last if it's the twelfth, or its missed mark will be a third warning" {
  expect license_after(List.filled(11, Score(50))).is_last_season(mistakes_made: 0)
  expect not license_after(List.filled(10, Score(50))).is_last_season(mistakes_made: 0)
  expect license_after([0, 0]).is_last_season(mistakes_made: 16)
  expect not license_after([0, 0]).is_last_season(mistakes_made: 15)
  expect not license_after([0]).is_last_season(mistakes_made: 16)
}
