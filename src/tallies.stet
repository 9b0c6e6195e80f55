// The four counts, by what an arrival was and where it went.
import ./arrival { Kind }
import ./gate { Bin }

pub data Tallies {
  muffins_in_basket: Size = 0,
  muffins_in_box: Size = 0,
  puppies_in_basket: Size = 0,
  puppies_in_box: Size = 0,
}

pub fn Tallies.of(self, kind: Kind, bin: Bin) -> Size {
  // The claims about counting all go through here, so they can't tell if two names are swapped.
  claim if kind == :muffin {
    result == if bin == :basket { @muffins_in_basket } else { @muffins_in_box }
  } else {
    result == if bin == :basket { @puppies_in_basket } else { @puppies_in_box }
  }

  match (kind, bin) {
    (:muffin, :basket) => @muffins_in_basket
    (:muffin, :box) => @muffins_in_box
    (:puppy, :basket) => @puppies_in_basket
    (:puppy, :box) => @puppies_in_box
  }
}

pub fn Tallies.total(self) -> Int {
  @muffins_in_basket + @muffins_in_box + @puppies_in_basket + @puppies_in_box
}

// The two ✓ tallies together.
pub fn Tallies.right(self) -> Int { @muffins_in_basket + @puppies_in_box }

pub fn Tallies.add(edit self, kind: Kind, bin: Bin) {
  match (kind, bin) {
    (:muffin, :basket) => @muffins_in_basket += 1
    (:muffin, :box) => @muffins_in_box += 1
    (:puppy, :basket) => @puppies_in_basket += 1
    (:puppy, :box) => @puppies_in_box += 1
  }
}
