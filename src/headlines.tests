// Checks that the headline tells the player the truth about what's coming to the gate.
import ./arrival { Trait }
import ./fashions { Fashion, Season, scatter }
import ./playing { Player, left }

const opening = "Blueberry or chihuahua? For now, the wiggle gives it away."
const showers = "Sun and showers scramble warmth. Pugs pass for buns, but for the spots."
const heatwave = "A heatwave scrambles warmth. Watch the wiggle: jelly wobbles, pups doze."
const woollens = "Woollens and gift wrap hide roundness. Lava cakes wiggle, and so do huskies."
const mud = "Mud puts spots on everything. Feel for the warmth of a hot cross bun."
const seaside = "Sea breezes make everything wiggle. Go by roundness: ice cream slumps."

fn every_fashion() -> List<Fashion> {
  var all: List<Fashion> = [fashions.opening]
  for season in Season.all { all.extend(fashions.choices(season)) }
  all
}

fn Fashion.names(self) -> List<Text> {
  @recipes.map(recipe => recipe.name) + @breeds.map(breed => breed.name)
}

fn Player.headline(edit self) -> Text { @screen().lines()[1].trim() }

// Runs the belt until this many have passed the gate, and returns the headline then.
fn Player.headline_at(edit self, passed: Int) -> Text {
  @sort_arrivals(passed - @sorted_count())
  if @state.card is not none { @press("\r") }
  @headline()
}

test "a game opens with the opening varieties' headline, which stays until the first Pug is next" {
  var player = Player.new()
  expect player.headline_at(0) == opening
  expect player.headline_at(15) == opening
  expect player.headline_at(16) == showers and player.words_from("▸").starts_with("p Chihuahua")
  player.sort_arrivals(1)
  expect player.words_from("▸").starts_with("p Pug")
}

test "spring's headline stays for the first 16 arrivals of summer" {
  var player = Player.new()
  for passed in [50, 65] {
    expect player.headline_at(passed) == showers and player.screen().contains("summer of year 1")
  }

  expect player.headline_at(66) == heatwave
  player.sort_arrivals(1)
  expect player.words_from("▸").starts_with("p Golden")
}

test "picking an older arrival doesn't bring back an older headline" {
  var player = Player.new()
  player.sort_arrivals(66)
  for key in [" ", left, left, left, left, left, "1", "r"] {
    player.press(key)
    expect player.headline() == heatwave
  }
}

test "winter's headline stays across the end of the year" {
  var player = Player.new(is_endless: true)
  player.sort_arrivals(200)
  expect player.screen().contains("report for year 1")
  for passed in [200, 215] {
    expect player.headline_at(passed) == woollens and player.screen().contains("spring of year 2")
  }

  expect player.headline_at(216) == mud
  expect player.headline_at(266) == seaside
}

test "the headline is that of the only fashion with the next arrival's variety" (seed: Int) {
  set_time_limit(120s)
  var player = Player.new(seed: seed, is_endless: true)
  for passed in 0..270 {
    shown = player.headline_at(passed)
    next = player.state.game.belt.riders[0]
    owners = every_fashion().filter(fashion => fashion.names().has(next.variety))
    expect owners.map(fashion => fashion.headline) == [shown]
  }
}

// The ways in which a headline gives advice, with _ for the trait. Add any new wording here.
const words_to_trust = [
  "the _ gives it away",
  "but for the _",
  "Feel for the _",
  "Watch the _",
  "Go by _",
  "Only _ tells",
  "count the _",
  "Lava cakes _",
  "Trust _",
]

const words_to_turn_down = [
  "scramble _",
  "scrambles _",
  "hide _",
  "put _ on everything",
  "puts _ on everything",
  "make everything _",
]

fn traits_named(headline: Str, wordings: [Str]) -> List<Trait> {
  Trait.all.filter(
    named => wordings.any(words => headline.contains(words.replace("_", named.name)))
  )
}

// Whether each recipe is far enough from its lookalike in this trait to be told from it.
fn Fashion.is_told_by(self, measured: Trait) -> Bool {
  index = Int(measured)
  @wild != measured and [0, 1].all(pair => {
    (@recipes[pair].typical[index] - @breeds[pair].typical[index]).abs() > 4 * scatter
  })
}

test "a headline says to trust the trait that tells, to turn down the wild one, and no more" {
  fashion = each(every_fashion())
  trusted = traits_named(fashion.headline, words_to_trust)
  expect trusted == Trait.all.filter(measured => fashion.is_told_by(measured))
  expect trusted == [fashion.telling]

  turned_down = traits_named(fashion.headline, words_to_turn_down)
  expect turned_down == Trait.all.filter(measured => fashion.wild == measured)

  mentions = Trait.all.sum(measured => fashion.headline.lower_ascii().count(measured.name))
  expect mentions == trusted.size + turned_down.size
}

test "a headline mentions some of its own varieties, and nobody else's" {
  fashion = each(every_fashion())
  words = fashion.headline.lower_ascii()
  mentioned =
    every_fashion().filter(other => other.names().any(name => words.contains(name.lower_ascii())))
  expect mentioned == [fashion]
}
