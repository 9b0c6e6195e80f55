// The map that the plain game should show, worked out a cell at a time from NOTES.md.
import ./arrival { Arrival, Kind, Traits }
import ./plain_game { PlainGame }

data Mark { traits: Traits, text: Text }

// From the top down. Levels rise to the right and upward.
pub fn rows(plain: PlainGame, width: Int, height: Int) -> List<Text> {
  all_marks = marks(plain)
  known = if plain.history.is_empty() {
    plain.shelf
  } else {
    plain.recent().reversed().map(past => past.arrival)
  }

  var lines = List<Text>()
  for y in reverse 0..height {
    var line = ""
    for x in 0..width {
      shown = all_marks.first_where(mark => {
        is_in_band(mark.traits[plain.across], x, width)
          and is_in_band(mark.traits[plain.up], y, height)
      })

      line.add(
        if shown is some(mark) {
          mark.text
        } else {
          ground(plain, known, middle(x, width), middle(y, height))
        }
      )
    }

    lines.push(line)
  }

  lines
}

// The 100 levels are cut into `count` equal bands.
fn is_in_band(level: Int, band: Int, count: Int) -> Bool {
  band * 100 <= level * count < (band + 1) * 100
}

fn middle(band: Int, count: Int) -> Int { (100 * band + 50) / count }

// Each hides those after it.
fn marks(plain: PlainGame) -> List<Mark> {
  now = plain.recent().reversed().map(past => plain.try_out(past.arrival))
  var found = List<Mark>()
  if plain.chosen() is some(past) { found.push(mark_of(plain, past.arrival)) }
  for past in now {
    if past.is_mistake() { found.push(mark_of(plain, past.arrival)) }
  }

  for slot, example in reverse plain.shelf {
    found.push(Mark { traits: example.traits, text: "{slot + 1}" })
  }

  for past in now { found.push(mark_of(plain, past.arrival)) }
  found
}

fn mark_of(plain: PlainGame, rider: Arrival) -> Mark {
  Mark { traits: rider.traits, text: plain.try_out(rider).mark() }
}

fn ground(plain: PlainGame, known: [Arrival], across: Int, up: Int) -> Text {
  gaps = known.map(
    real => (real.traits[plain.across] - across).abs() + (real.traits[plain.up] - up).abs()
  )
  nearest = gaps.find_min_by(gap => gap) else panic("the shelf is never empty")
  var imagined = known[nearest]
  imagined.traits[plain.across] = across
  imagined.traits[plain.up] = up

  outcome = plain.try_out(imagined)
  if outcome.is_mistake() and gaps[nearest] <= 14 { return "×" }
  if is_torn(plain, imagined.traits) { return "?" }
  if outcome.taken_for() == :muffin { "·" } else { "~" }
}

fn is_torn(plain: PlainGame, traits: Traits) -> Bool {
  ranking = plain.ranking(traits)
  seconds =
    Kind.all.filter_map(kind => ranking.filter(vote => vote.example.kind == kind).get(1)?.gap)
  seconds.sorted() is [near, far] and 100 * far <= 115 * near
}
