// What's really so: where each dog and each bone is, which earth is loose, and what an action does
// to them.
import ./cast { Bone, Dog, bone_count, dog_count }
import ./yard { Direction, Landmark, Spot }

pub const digs_per_day = 6

pub type Digs = Int where 0 <= it <= digs_per_day

// A buried bone belongs to the dog who buried it last.
pub type Place = indoors | lying(Landmark) | carried(Dog) | buried(spot: Spot, owner: Dog)

pub type Action = step(Direction) | wait | bury | fake | dig

// What came of an action that was more than walking or waiting.
pub type Deed =
  | picked_up(Bone)
  | buried(Bone)
  | swapped(left: Bone, found: Bone)  // The hole already held a bone, which the dog came away with.
  | faked
  | unearthed(Bone)
  | found_nothing
  | seemed_to_bury  // This is how a burial, a swap or a fake looks to another dog.

// The bone that came up out of the hole.
pub fn Deed.taken_out(self) -> Bone? {
  if self is :unearthed(bone) | :swapped(_, bone) { bone } else { none }
}

// What a dog knows of its own state.
pub data Body { spot: Spot, carrying: Bone?, digs_left: Digs }

pub type Refusal = blocked | hard_ground | sore_paws | mouth_empty | mouth_full

// This looks only at the dog's own body, so a refusal gives no secret away.
pub fn Body.refusal(self, action: Action) -> Refusal? {
  match action {
    :wait => none
    :step(direction) => if @spot.step(direction) is none { :blocked } else { none }
    :bury if @carrying is none => :mouth_empty
    :dig if @carrying is not none => :mouth_full
    :bury | :fake | :dig => {
      if @digs_left == 0 { return :sore_paws }
      if @spot.is_diggable() { none } else { :hard_ground }
    }
  }
}

// A bone's place is stored here and nowhere else, so it can't be in two places or in none.
pub type World {
  places: [Place; bone_count],
  spots: [Spot; dog_count],
  digs_left: [Digs; dog_count],
  loose_earth: Set<Spot> = Set(),
}
  // No mouth or hole holds two bones.
  claim every one: Bone {
    every other: Bone {
      if is_same_mouth_or_hole(@places[Int(one)], @places[Int(other)]) { one == other }
    }
  }

  claim every spot: Spot {
    if @loose_earth.has(spot) { spot.is_diggable() }
  }

spec fn is_same_mouth_or_hole(one: Place, other: Place) -> Bool {
  match one {
    :carried(_) => other == one
    :buried(spot, _) => other is :buried(hole, _) and hole == spot
    :indoors | :lying(_) => false
  }
}

pub fn World.new() -> World {
  claim every bone: Bone { result.place_of(bone) is :indoors }
  claim every spot: Spot { not result.is_loose(spot) }

  World { places: [:indoors; bone_count], spots: kennels(), digs_left: [digs_per_day; dog_count] }
}

fn kennels() -> [Spot; dog_count] { [Dog.you.kennel, Dog.mabel.kennel, Dog.otto.kennel] }

pub fn World.place_of(self, bone: Bone) -> Place { @places[Int(bone)] }

pub fn World.spot_of(self, dog: Dog) -> Spot { @spots[Int(dog)] }

pub fn World.is_loose(self, spot: Spot) -> Bool { @loose_earth.has(spot) }

pub fn World.body(self, dog: Dog) -> Body {
  Body { spot: @spot_of(dog), carrying: @carried_by(dog), digs_left: @digs_left[Int(dog)] }
}

fn World.carried_by(self, dog: Dog) -> Bone? {
  claim every bone: Bone { (result == bone) == (@place_of(bone) == :carried(dog)) }

  Bone.all.first_where(bone => @place_of(bone) == :carried(dog))
}

pub fn World.buried_at(self, spot: Spot) -> Bone? {
  claim every bone: Bone {
    (result == bone) == (@place_of(bone) is :buried(hole, _) and hole == spot)
  }

  Bone.all.first_where(bone => @place_of(bone) is :buried(hole, _) and hole == spot)
}

// Finds that nobody fetches pile up, with the best on top.
pub fn World.top_find(self, landmark: Landmark) -> Bone? {
  claim if result is some(top) { @place_of(top) == :lying(landmark) }
  claim every bone: Bone {
    if @place_of(bone) == :lying(landmark) { result is some(top) and top.worth >= bone.worth }
  }

  Bone.all.last_where(bone => @place_of(bone) == :lying(landmark))
}

pub fn World.score(self, dog: Dog) -> Int {
  claim result == Bone.all.sum(bone => {
    if @place_of(bone) is :carried(holder) | :buried(_, holder) and holder == dog {
      bone.worth
    } else {
      0
    }
  })

  Bone.all.filter(bone => @place_of(bone).owner() == dog).sum(bone => bone.worth)
}

fn Place.owner(self) -> Dog? {
  match self {
    :carried(dog) | :buried(_, dog) => dog
    :indoors | :lying(_) => none
  }
}

// The dogs sleep in their kennels, and keep what they're carrying. The earth settles.
pub fn World.pass_night(edit self) {
  claim @places == old @places
  claim every dog: Dog {
    @spot_of(dog) == dog.kennel and @body(dog).digs_left == digs_per_day
  }

  claim every spot: Spot { not @is_loose(spot) }

  @loose_earth = Set()
  @spots = kennels()
  @digs_left = [digs_per_day; dog_count]
}

pub fn World.put_out(edit self, bone: Bone, landmark: Landmark) {
  require @place_of(bone) is :indoors
  claim every other: Bone {
    @place_of(other) == if other == bone { :lying(landmark) } else { (old self).place_of(other) }
  }

  @places[Int(bone)] = :lying(landmark)
}

pub fn World.act(edit self, dog: Dog, action: Action) -> Deed? {
  require @body(dog).refusal(action) is none

  // A bone moves only between the dog's mouth and the square that it stands on.
  claim every bone: Bone {
    is_fair_move((old self).place_of(bone), @place_of(bone), dog, @spot_of(dog))
  }

  claim if action is :fake { @places == old @places }

  // The deed that it reports is the one that it did.
  claim if result is some(deed) {
    really_did(old self, self, dog, deed)
  } else {
    @places == old @places
  }

  // Nobody digs in long grass or paving.
  claim if result is some(deed) { deed is :picked_up(_) or @spot_of(dog).is_diggable() }

  // Digging turns up whatever is there, and burying leaves the bone there.
  claim if action is :dig {
    result
      == if (old self).buried_at(@spot_of(dog)) is some(bone) {
        Deed.unearthed(bone)
      } else {
        Deed.found_nothing
      }
  }

  claim if result is some(:unearthed(bone) | :picked_up(bone) | :swapped(_, bone)) {
    @place_of(bone) == :carried(dog)
  }

  claim if action is :bury { @buried_at(@spot_of(dog)) == (old self).carried_by(dog) }
  claim every other: Dog {
    if other != dog { @spot_of(other) == (old self).spot_of(other) }
  }

  claim moves_and_tires(old self, self, dog, action)

  // Every digging leaves loose earth on its square, and nothing else does.
  claim every square: Spot {
    @is_loose(square)
      == ((old self).is_loose(square)
        or (action is :bury | :fake | :dig and square == @spot_of(dog)))
  }

  spot = @spot_of(dog)
  if action is :bury | :fake | :dig {
    @digs_left[Int(dog)] -= 1
    @loose_earth.add(spot)
  }

  match action {
    :step(direction) => {
      @spots[Int(dog)] = spot.step(direction) else panic("a blocked step is refused")
      @pick_up(dog)
    }
    :wait => @pick_up(dog)
    :bury => @bury(dog, spot)
    :fake => :faked
    :dig => @dig(dog, spot)
  }
}

spec fn is_fair_move(from: Place, to: Place, dog: Dog, here: Spot) -> Bool {
  to == from or match from {
    :indoors => false
    :lying(landmark) => landmark.spot == here and to == :carried(dog)
    :carried(carrier) => carrier == dog and to == :buried(here, dog)
    :buried(spot, _) => spot == here and to == :carried(dog)
  }
}

// Only a step moves a dog, only digging tires it, and the other dogs are left as they were.
pub spec fn moves_and_tires(was: World, now: World, dog: Dog, action: Action) -> Bool {
  (before, after) = (was.body(dog), now.body(dog))
  after.spot
      == if action is :step(direction) { before.spot.step(direction) } else { some(before.spot) }
    and after.digs_left == before.digs_left - if action is :step(_) | :wait { 0 } else { 1 }
    and every other: Dog {
      if other != dog { now.body(other) == was.body(other) }
    }
}

// Whether the deed is a full and true account of how the bones moved.
pub spec fn really_did(was: World, now: World, dog: Dog, deed: Deed) -> Bool {
  here = now.spot_of(dog)
  was_possible = match deed {
    :picked_up(bone) => was.place_of(bone) is :lying(landmark) and landmark.spot == here
    :buried(bone) => was.place_of(bone) == :carried(dog) and was.buried_at(here) is none
    :swapped(left, found) => was.place_of(left) == :carried(dog) and was.buried_at(here) == found
    :unearthed(bone) => was.buried_at(here) == bone
    :found_nothing => was.buried_at(here) is none
    :faked => true
    :seemed_to_bury => false
  }

  was_possible and every bone: Bone {
    now.place_of(bone) == (moved_to(bone, dog, here, deed) else was.place_of(bone))
  }
}

// Where a deed puts a bone, or none if it leaves that bone alone.
pub spec fn moved_to(bone: Bone, dog: Dog, here: Spot, deed: Deed) -> Place? {
  match deed {
    :buried(left) | :swapped(left, _) if left == bone => :buried(here, dog)
    :picked_up(found) | :unearthed(found) | :swapped(_, found) if found == bone => :carried(dog)
    else => none
  }
}

fn World.pick_up(edit self, dog: Dog) -> Deed? {
  if @carried_by(dog) is not none { return none }
  bone = try @top_find(try @spot_of(dog).landmark())
  @places[Int(bone)] = :carried(dog)
  :picked_up(bone)
}

fn World.bury(edit self, dog: Dog, spot: Spot) -> Deed {
  bone = @carried_by(dog) else panic("a dog with an empty mouth can't bury")
  in_the_way = @buried_at(spot)
  @places[Int(bone)] = :buried(spot, dog)
  found = in_the_way else return :buried(bone)
  @places[Int(found)] = :carried(dog)
  :swapped(bone, found)
}

fn World.dig(edit self, dog: Dog, spot: Spot) -> Deed {
  proved require @carried_by(dog) is none

  bone = @buried_at(spot) else return :found_nothing
  @places[Int(bone)] = :carried(dog)
  :unearthed(bone)
}
