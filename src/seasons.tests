const two_years = 8 * season_length

test "a seed always gives the same arrivals, and another seed gives others" {
  expect arrival_at(1, 7) == arrival_at(1, 7)
  expect arrival_at(1, 7) != arrival_at(2, 7)
}

test "the seasons come round in order" {
  ids = [0, 49, 50, 100, 199, 200]
  expect ids.map(id => "{season_named(season_of(id))} {year_of(season_of(id))}").join(", ")
    == "spring 1, spring 1, summer 1, autumn 1, winter 1, spring 2"
}

// Every arrival gets the same luck here, so what's left is the drift.
test "no trait drifts by more than 3 from one arrival to the next" (seed: Int, luck: u8) {
  for kind in Kind.all {
    for variety_index in 0..2 {
      var previous: Arrival? = none
      for id in 0..two_years {
        var rng = random.new(luck)
        next = drift_at(seed, id).make(id, Luck.roll(kind, variety_index, edit rng))
        if previous is some(last) {
          for index in 0..4 { expect (next.traits[index] - last.traits[index]).abs() <= 3 }
        }

        previous = next
      }
    }
  }
}

test "a season ends with its own varieties" (seed: Int, number: u8) {
  last = arrival_at(seed, (Int(number) + 1) * season_length - 1)
  fashion = fashion_of(seed, number)
  expect [0, 1].any(index => fashion.variety(last.kind, index).name == last.variety)
}

test "about half of the arrivals are puppies" {
  var puppies = 0
  for id in 0..1000 { puppies += Int(arrival_at(1, id).kind == :puppy) }
  expect 450 <= puppies <= 550
}

test "the opening shelf has two of each opening variety" (seed: Int) {
  expect opening_shelf(seed).map(example => "{example.kind} {example.variety}").join(", ")
    == "muffin Vanilla, muffin Vanilla, muffin Blueberry, muffin Blueberry, "
      + "puppy Labrador, puppy Labrador, puppy Chihuahua, puppy Chihuahua"
}

test "lookalikes differ in the telling trait, which is never last season's" {
  for number in 0..8 {
    earlier = fashions.choices(season_named(number + 3))
    for fashion in fashions.choices(season_named(number)) {
      expect fashion.wild != fashion.telling
      expect earlier.all(last => last.telling != fashion.telling)
      told = Int(fashion.telling)
      for pair in 0..2 {
        gap = fashion.recipes[pair].typical[told] - fashion.breeds[pair].typical[told]
        expect gap.abs() > 4 * scatter
      }
    }
  }
}

// The farewell invites the player to pass a seed on, so its belt mustn't change by accident.
test "a seed's arrivals are what they have always been" {
  expect [0, 16, 75, 410]
      .map(id => "{arrival_at(1, id).variety} {arrival_at(1, id).traits}")
      .join(", ")
    == "Chihuahua [44, 59, 59, 86], Pug [60, 56, 30, 45], Raspberry [42, 7, 72, 24], "
      + "Whippet [41, 74, 21, 60]"
  expect opening_shelf(1)[7].traits == [46, 56, 71, 76]
}

test "in any year, a season's last arrivals have drifted all the way" (seed: Int, number: u16) {
  fashion = fashion_of(seed, number)
  for id in Int(number) * 50 + 32..Int(number) * 50 + 50 {
    rider = arrival_at(seed, id)
    choices = if rider.kind == :muffin { fashion.recipes } else { fashion.breeds }
    variety =
      choices.first_where(choice => choice.name == rider.variety) else panic("it's out of season")
    for index, measured in Trait.all {
      expect fashion.wild == measured or (rider.traits[index] - variety.typical[index]).abs() <= 10
    }
  }
}

test "a season takes either of its own two fashions, by the seed and by the year" {
  season = each(0..4)
  both = Set.of(fashions.choices(Season.all[season]).map(fashion => fashion.headline))
  expect Set.of(List.filled_by(20, seed => fashion_of(seed, season).headline)) == both
  expect Set.of(List.filled_by(20, year => fashion_of(1, 4 * year + season).headline)) == both
}
