// The things that ride the belt, and the four traits that can be measured of them.

pub type Kind = muffin | puppy
pub type Trait = roundness | warmth | spots | wiggle

pub const max_level = 99

pub type Level = Int where 0 <= it <= max_level

// A level for each `Trait`, in that order. This is all that the gate gets to see of an arrival.
pub type Traits = [Level; 4]

// `id` tells it from every other arrival in the game, and `variety` is its recipe or breed.
pub data Arrival { id: Int, kind: Kind, variety: Text, traits: Traits }
