import ../fashions

test "every headline fits the smallest screen" {
  expect fashions.opening.headline.size < min_columns
  for fashion in fashions.choices(each(fashions.Season.all)) {
    expect fashion.headline.size < min_columns
  }
}
