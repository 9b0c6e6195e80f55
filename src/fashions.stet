// What muffins and puppies can look like in each season.
import ./arrival { Kind, Trait, max_level }

pub type Season = spring | summer | autumn | winter

// How far one muffin or puppy can be from what's typical of its variety.
pub const scatter = 12

pub type TypicalLevel = Int where scatter <= it <= max_level - scatter

// A recipe or a breed. Its levels are roundness, warmth, spots and wiggle.
pub data Variety { name: Text, typical: [TypicalLevel; 4] }

pub data Fashion {
  headline: Text,
  // This trait takes any level at all, whatever the variety, so it only misleads the gate.
  wild: Trait?,
  recipes: [Variety; 2],
  breeds: [Variety; 2],
}

pub fn Fashion.variety(self, kind: Kind, index: Int) -> read Variety {
  match kind {
    :muffin => @recipes[index]
    :puppy => @breeds[index]
  }
}

fn variety(name: Str, typical: [TypicalLevel; 4]) -> Variety { Variety { name, typical } }

// Every game starts here, and so does the shelf.
pub const opening = Fashion {
  headline: "Muffins are round and still, and puppies are warm and wiggly. For now.",
  wild: none,
  recipes: [variety("Vanilla", [78, 35, 18, 15]), variety("Blueberry", [70, 40, 75, 18])],
  breeds: [variety("Labrador", [35, 65, 18, 72]), variety("Chihuahua", [50, 60, 62, 80])],
}

const showers = Fashion {
  headline: "Sun and showers play havoc with warmth. Pugs are as round as buns.",
  wild: :warmth,
  recipes: [variety("Lemon", [30, 50, 18, 35]), variety("Poppy seed", [65, 50, 84, 45])],
  breeds: [variety("Pug", [85, 50, 18, 32]), variety("Beagle", [22, 50, 65, 70])],
}

const mud = Fashion {
  headline: "Mud spatters everything. Buns are hot, and new pups barely wiggle.",
  wild: :spots,
  recipes: [variety("Hot cross", [80, 84, 50, 35]), variety("Rhubarb", [28, 22, 50, 30])],
  breeds: [variety("Corgi", [25, 72, 50, 25]), variety("Pomeranian", [82, 30, 50, 55])],
}

const heatwave = Fashion {
  headline: "Fillings wobble and pups doze in the heat, so wiggle means little.",
  wild: :wiggle,
  recipes: [variety("Jelly", [35, 22, 22, 50]), variety("Raspberry", [80, 45, 80, 50])],
  breeds: [variety("Golden", [70, 80, 18, 50]), variety("Dalmatian", [25, 68, 85, 50])],
}

const seaside = Fashion {
  headline: "Icing slumps and coats are clipped to any shape. Spaniels go swimming.",
  wild: :roundness,
  recipes: [variety("Ice cream", [50, 15, 18, 60]), variety("Cherry", [50, 72, 80, 30])],
  breeds: [variety("Poodle", [50, 72, 16, 40]), variety("Spaniel", [50, 22, 72, 70])],
}

const leaves = Fashion {
  headline: "Leaves stick to everything, like spots. Pumpkin muffins come out hot.",
  wild: :spots,
  recipes: [variety("Pumpkin", [82, 80, 50, 22]), variety("Crumble", [25, 28, 50, 45])],
  breeds: [variety("Dachshund", [15, 78, 50, 45]), variety("Chow chow", [82, 35, 50, 58])],
}

const gales = Fashion {
  headline: "Gales make everything wiggle. Shibas curl up, as round as any muffin.",
  wild: :wiggle,
  recipes: [variety("Bran", [25, 35, 25, 50]), variety("Choc chip", [78, 72, 82, 50])],
  breeds: [variety("Shiba", [80, 60, 20, 50]), variety("Pointer", [20, 45, 80, 50])],
}

const snow = Fashion {
  headline: "Wrapping and woollens hide every shape. Hot muffins, snowy pups.",
  wild: :roundness,
  recipes: [variety("Ginger", [50, 82, 20, 20]), variety("Lava cake", [50, 84, 70, 65])],
  breeds: [variety("Samoyed", [50, 25, 15, 45]), variety("Husky", [50, 18, 68, 70])],
}

const fireside = Fashion {
  headline: "Some come past the stove, some through snow. Custard wobbles, pups nap.",
  wild: :warmth,
  recipes: [variety("Custard", [78, 50, 18, 72]), variety("Cranberry", [32, 50, 82, 25])],
  breeds: [variety("Whippet", [18, 50, 25, 68]), variety("St Bernard", [84, 50, 58, 22])],
}

pub table choices(season: Season) -> [Fashion; 2] {
  :spring => [showers, mud]
  :summer => [heatwave, seaside]
  :autumn => [leaves, gales]
  :winter => [snow, fireside]
}
