// What muffins and puppies can look like in each season.
import ./arrival { Arrival, Kind, Trait, max_level }

pub type Season = spring | summer | autumn | winter

// How far one muffin or puppy can be from what's typical of its variety.
pub const scatter = 10

pub type TypicalLevel = Int where scatter <= it <= max_level - scatter

// A recipe or a breed. Its levels are roundness, warmth, spots and wiggle.
pub data Variety { name: Text, typical: [TypicalLevel; 4] }

// Each recipe has a lookalike, which is the breed at the same index.
pub data Fashion {
  headline: Text,
  // The one trait in which lookalikes differ by much. Only tests read it: they check the headline
  // and the varieties against it, and their simulated players set the dials by it.
  telling: Trait,
  // This trait takes any level at all, whatever the variety, so it only misleads the gate.
  wild: Trait?,
  recipes: [Variety; 2],
  breeds: [Variety; 2],
}

pub fn Fashion.variety(self, kind: Kind, index: Int) -> read Variety {
  match kind {
    :muffin => @recipes[index]
    :puppy => @breeds[index]
  }
}

// Whether this muffin is one of its recipes, or this puppy one of its breeds.
pub spec fn Fashion.includes(self, rider: Arrival) -> Bool {
  varieties = if rider.kind == :muffin { @recipes } else { @breeds }
  any listed in varieties { listed.name == rider.variety }
}

fn variety(name: Str, typical: [TypicalLevel; 4]) -> Variety { Variety { name, typical } }

// Every game starts here, and so does the shelf.
pub const opening = Fashion {
  headline: "Blueberry or chihuahua? For now, the wiggle gives it away.",
  telling: :wiggle,
  wild: none,
  recipes: [variety("Vanilla", [75, 40, 18, 18]), variety("Blueberry", [55, 42, 75, 20])],
  breeds: [variety("Labrador", [50, 58, 20, 70]), variety("Chihuahua", [42, 55, 68, 78])],
}

const showers = Fashion {
  headline: "Sun and showers scramble warmth. Pugs pass for buns, but for the spots.",
  telling: :spots,
  wild: :warmth,
  recipes: [variety("Poppy seed", [82, 50, 66, 25]), variety("Lemon", [30, 50, 35, 55])],
  breeds: [variety("Pug", [84, 50, 20, 32]), variety("Beagle", [25, 50, 82, 65])],
}

const mud = Fashion {
  headline: "Mud puts spots on everything. Feel for the warmth of a hot cross bun.",
  telling: :warmth,
  wild: :spots,
  recipes: [variety("Hot cross", [80, 84, 50, 30]), variety("Rhubarb", [30, 22, 50, 45])],
  breeds: [variety("Pomeranian", [82, 40, 50, 38]), variety("Corgi", [24, 68, 50, 55])],
}

const heatwave = Fashion {
  headline: "A heatwave scrambles warmth. Watch the wiggle: jelly wobbles, pups doze.",
  telling: :wiggle,
  wild: :warmth,
  recipes: [variety("Jelly", [70, 50, 20, 78]), variety("Raspberry", [35, 50, 78, 22])],
  breeds: [variety("Golden", [62, 50, 16, 30]), variety("Dalmatian", [28, 50, 85, 68])],
}

const seaside = Fashion {
  headline: "Sea breezes make everything wiggle. Go by roundness: ice cream slumps.",
  telling: :roundness,
  wild: :wiggle,
  recipes: [variety("Ice cream", [35, 18, 20, 50]), variety("Cherry", [70, 68, 78, 50])],
  breeds: [variety("Poodle", [82, 28, 16, 50]), variety("Spaniel", [24, 62, 70, 50])],
}

const leaves = Fashion {
  headline: "Heaps of leaves hide roundness. Only warmth tells pumpkin from chow chow.",
  telling: :warmth,
  wild: :roundness,
  recipes: [variety("Pumpkin", [50, 82, 20, 25]), variety("Crumble", [50, 28, 72, 60])],
  breeds: [variety("Chow chow", [50, 38, 16, 32]), variety("Dachshund", [50, 74, 66, 68])],
}

const gales = Fashion {
  headline: "Gales make everything wiggle. Shibas curl up like buns, so count the spots.",
  telling: :spots,
  wild: :wiggle,
  recipes: [variety("Choc chip", [80, 72, 68, 50]), variety("Bran", [28, 30, 35, 50])],
  breeds: [variety("Shiba", [76, 66, 22, 50]), variety("Pointer", [20, 38, 82, 50])],
}

const woollens = Fashion {
  headline: "Woollens and gift wrap hide roundness. Lava cakes wiggle, and so do huskies.",
  telling: :wiggle,
  wild: :roundness,
  recipes: [variety("Lava cake", [50, 82, 22, 72]), variety("Cranberry", [50, 25, 75, 28])],
  breeds: [variety("Samoyed", [50, 72, 15, 26]), variety("Husky", [50, 18, 68, 75])],
}

const snow = Fashion {
  headline: "Snowflakes put spots on everything. Trust roundness: no custard is that thin.",
  telling: :roundness,
  wild: :spots,
  recipes: [variety("Custard", [72, 75, 50, 72]), variety("Stollen", [36, 25, 50, 20])],
  breeds: [variety("Whippet", [24, 70, 50, 78]), variety("St Bernard", [84, 32, 50, 24])],
}

// Neighboring seasons never share a telling trait. If they did, a pair of lookalikes could drift
// through each other, and for a while no shelf could tell them apart.
pub table choices(season: Season) -> [Fashion; 2] {
  :spring => [showers, mud]
  :summer => [heatwave, seaside]
  :autumn => [leaves, gales]
  :winter => [woollens, snow]
}
