// What a dog can see. A View is the only way that news of the world reaches a dog.
import ./cast { Bone, Dog, dog_count }
import ./clock { Time }
import ./world { Body, Deed, World }
import ./yard { Landmark, Spot, has_clear_line }

// From further away than this, a dog can be seen, but not what it's doing.
pub const watching_range = 5

pub data Event { time: Time, dog: Dog, spot: Spot, deed: Deed }

// A landmark that's in sight, and the find that's on top there.
pub data Glance { landmark: Landmark, find: Bone? }

pub data View {
  time: Time,
  body: Body,
  others: [Spot?; dog_count],  // Where each other dog is, if it's in sight.
  glances: List<Glance>,
  loose_earth: List<Spot>,  // It all looks alike, and its order says nothing of who dug first.
  event: Event?,            // What it has just done, or watched another dog do.
}

pub fn View.spot_of(self, dog: Dog) -> Spot? { @others[Int(dog)] }

pub fn View.dogs_in_sight(self) -> List<Dog> { Dog.all.filter(dog => @spot_of(dog) is not none) }

// Long grass hides a dog from all but its neighbors, so sight isn't always mutual.
pub fn can_see(from: Spot, to: Spot) -> Bool {
  has_clear_line(from, to) and (to.ground() is not :long_grass or from.distance(to) <= 1)
}

pub fn can_watch(from: Spot, to: Spot) -> Bool {
  can_see(from, to) and from.distance(to) <= watching_range
}

// Returns what a dog sees of the world, just after the event if there was one.
pub fn view_of(world: World, viewer: Dog, time: Time, event: Event?) -> View {
  // It's shown just the dogs that it can see, and the finds on top at the landmarks that it can
  // see.
  claim every dog: Dog {
    result.spot_of(dog)
      == if dog != viewer and can_see(world.spot_of(viewer), world.spot_of(dog)) {
        some(world.spot_of(dog))
      } else {
        none
      }
  }

  claim every glance in result.glances {
    can_see(world.spot_of(viewer), glance.landmark.spot)
      and glance.find == world.top_find(glance.landmark)
  }

  claim every landmark: Landmark {
    if can_see(world.spot_of(viewer), landmark.spot) {
      any glance in result.glances { glance.landmark == landmark }
    }
  }

  // It sees loose earth just from that square or the eight around it.
  claim every spot: Spot {
    result.loose_earth.has(spot)
      == (world.is_loose(spot) and world.spot_of(viewer).distance(spot) <= 1)
  }

  claim result.loose_earth
    == world.spot_of(viewer).surroundings().filter(spot => world.is_loose(spot))

  // It learns of an event just if it did it, or was near enough to watch.
  claim (result.event is not none)
    == (event is some(happened)
      and (happened.dog == viewer or can_watch(world.spot_of(viewer), happened.spot)))

  eye = world.spot_of(viewer)
  View {
    time,
    body: world.body(viewer),
    others: [
      sighting(world, viewer, :you),
      sighting(world, viewer, :mabel),
      sighting(world, viewer, :otto),
    ],
    glances: Landmark.all
      .filter(landmark => can_see(eye, landmark.spot))
      .map(landmark => Glance { landmark, find: world.top_find(landmark) }),
    loose_earth: eye.surroundings().filter(spot => world.is_loose(spot)),
    event: if event is some(happened) { as_seen_by(happened, viewer, eye) } else { none },
  }
}

fn sighting(world: World, viewer: Dog, other: Dog) -> Spot? {
  spot = world.spot_of(other)
  if other != viewer and can_see(world.spot_of(viewer), spot) { spot } else { none }
}

fn as_seen_by(event: Event, viewer: Dog, eye: Spot) -> Event? {
  if event.dog == viewer { return event }
  if not can_watch(eye, event.spot) { return none }
  if event.deed is :buried(_) | :swapped(_, _) | :faked {
    Event { ..event, deed: :seemed_to_bury }
  } else {
    event
  }
}

// A view holds nothing that's out of sight, such as a buried bone or what another dog is carrying.
pub proof fn views_keep_secrets(
  one: World,
  other: World,
  viewer: Dog,
  time: Time,
  in_one: Event?,
  in_other: Event?,
) {
  require looks_alike(one, other, viewer)
  require seen(in_one, viewer, one) == seen(in_other, viewer, other)
  claim view_of(one, viewer, time, in_one) == view_of(other, viewer, time, in_other)

  (first, second) = (view_of(one, viewer, time, in_one), view_of(other, viewer, time, in_other))
  prove every landmark: Landmark {
    if can_see(one.spot_of(viewer), landmark.spot) {
      one.top_find(landmark) == other.top_find(landmark)
    }
  }

  same_earth_looks_the_same(one, other, one.spot_of(viewer).surroundings())
  prove first.time == second.time and first.body == second.body
  prove first.event == second.event
  prove first.others == second.others
  prove first.glances == second.glances
}

proof fn same_earth_looks_the_same(one: World, other: World, spots: [Spot]) {
  require every spot in spots { one.is_loose(spot) == other.is_loose(spot) }
  claim spots.filter(spot => one.is_loose(spot)) == spots.filter(spot => other.is_loose(spot))
}

// Whether two worlds agree on the viewer's own body, on which earth is loose around it, and on each
// dog and landmark in its sight.
pub spec fn looks_alike(one: World, other: World, viewer: Dog) -> Bool {
  eye = one.spot_of(viewer)
  one.body(viewer) == other.body(viewer)
    and every spot: Spot {
      if eye.distance(spot) <= 1 { one.is_loose(spot) == other.is_loose(spot) }
    }
    and every dog: Dog {
      one.spot_of(dog) == other.spot_of(dog)
        or not (can_see(eye, one.spot_of(dog)) or can_see(eye, other.spot_of(dog)))
    }
    and every landmark: Landmark {
      if can_see(eye, landmark.spot) {
        every bone: Bone {
          (one.place_of(bone) == :lying(landmark)) == (other.place_of(bone) == :lying(landmark))
        }
      }
    }
}

pub spec fn seen(event: Event?, viewer: Dog, world: World) -> Event? {
  as_seen_by(try event, viewer, world.spot_of(viewer))
}

// Has a dog bury in one copy of the world and fake in another. No other dog sees any difference.
pub fn fake_passes_for_burial(world: World, dog: Dog, viewer: Dog, time: Time) -> Bool {
  require viewer != dog and world.body(dog).refusal(:bury) is none
  claim result

  var real = world, sham = world
  burial = real.act(dog, :bury).map(deed => Event { time, dog, spot: real.spot_of(dog), deed })
  fake = sham.act(dog, :fake).map(deed => Event { time, dog, spot: sham.spot_of(dog), deed })
  (one, other) = (view_of(real, viewer, time, burial), view_of(sham, viewer, time, fake))
  proof views_keep_secrets(real, sham, viewer, time, burial, fake)
  one == other
}
