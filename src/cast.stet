// The dogs, and the bones that they compete for.
import ./yard { Spot }

// The dogs take their turns in this order.
pub table Dog | title: Str | kennel: Spot {
  you         | "You"      | Spot { column: 7, row: 8 }
  mabel       | "Mabel"    | Spot { column: 0, row: 0 }
  otto        | "Otto"     | Spot { column: 14, row: 0 }
}

// A sort key that puts you first, then Mabel, then Otto.
pub fn Dog.turn_order(self) -> Int { Int(self) }

pub const dog_count = 3
pub const bone_count = 21

pub table Bone | title: Str      | worth: Int {
  wishbone     | "wishbone"      | 1
  drumstick    | "drumstick"     | 1
  wing         | "duck wing"     | 1
  fish         | "fish bone"     | 1
  biscuit      | "biscuit bone"  | 1
  rubber       | "rubber bone"   | 1
  rib          | "spare rib"     | 2
  chop         | "lamb chop"     | 2
  neck         | "turkey neck"   | 2
  trotter      | "pig's trotter" | 2
  rawhide      | "rawhide knot"  | 2
  soup         | "soup bone"     | 2
  oxtail       | "oxtail"        | 3
  knuckle      | "beef knuckle"  | 3
  shank        | "mutton shank"  | 3
  antler       | "antler"        | 3
  t_bone       | "T-bone"        | 3
  ham          | "ham bone"      | 4
  shin         | "venison shin"  | 4
  marrow       | "marrowbone"    | 5
  roast        | "Sunday joint"  | 5
}
