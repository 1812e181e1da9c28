// Just what a dog comes to know, said in terms of what's really so. The game proves this of every
// dog at each turn and each dawn. None of it is run.
import ../cast { Bone, Dog }
import ../memory { Memory, adds_no_deed, takes_in_loose_earth }
import ../mind { Mind }
import ../senses { Event, can_see, can_watch }
import ../world { Deed, World }
import ../yard { Landmark, Spot, has_clear_line }

// On the first morning it knows what's in sight, and no more.
pub spec fn knows_just_what_it_sees(mind: Mind, dog: Dog, world: World) -> Bool {
  eye = world.spot_of(dog)
  mind.view.body == world.body(dog)
    and every other: Dog {
      mind.view.spot_of(other) == mind.last_spot_of(other)
        and mind.last_spot_of(other)
          == if other != dog and can_see(eye, world.spot_of(other)) {
            some(world.spot_of(other))
          } else {
            none
          }
    }
    and every landmark: Landmark {
      mind.has_checked_today(landmark) == can_see(eye, landmark.spot)
        and mind.find_at(landmark)
          == if can_see(eye, landmark.spot) { world.top_find(landmark) } else { none }
    }
}

// The event is the one that has just happened, as it really was.
pub spec fn learns_what_it_sees(
  was: Mind,
  now: Mind,
  dog: Dog,
  world: World,
  event: Event?,
) -> Bool {
  now.view.body == world.body(dog)
    and remembers_what_it_watched(was, now, dog, world, event)
    and notices_loose_earth(was, now, dog, world)
    and tracks_the_others(was, now, dog, world)
    and tracks_the_finds(was, now, dog, world, event)
}

// It remembers a deed just if it did it or could watch it. The witnesses that it notes are the
// bystanders whom it can see, and who have a clear line to the spot.
pub spec fn remembers_what_it_watched(
  was: Mind,
  now: Mind,
  dog: Dog,
  world: World,
  event: Event?,
) -> Bool {
  eye = world.spot_of(dog)
  real = event else return adds_no_deed(was.journal, now.journal)
  if real.dog != dog and not can_watch(eye, real.spot) {
    return adds_no_deed(was.journal, now.journal)
  }

  memory = now.journal.get(was.journal.size) else return false
  adds_no_deed(was.journal + [memory], now.journal)
    and memory.event()
      == if real.dog == dog { real } else { Event { ..real, deed: disguised(real.deed) } }
    and every other: Dog {
      memory.counts(other)
        == (other != dog
          and other != real.dog
          and can_see(eye, world.spot_of(other))
          and has_clear_line(world.spot_of(other), real.spot))
    }
}

spec fn disguised(deed: Deed) -> Deed {
  if deed is :picked_up(_) | :unearthed(_) | :found_nothing { deed } else { :seemed_to_bury }
}

// It sees just the loose earth that it's on or beside, and takes that in after any deed.
pub spec fn notices_loose_earth(was: Mind, now: Mind, dog: Dog, world: World) -> Bool {
  opaque
  takes_in_loose_earth(up_to_the_deed(was, now), now.journal, now.view) and every spot: Spot {
    now.view.loose_earth.has(spot)
      == (world.is_loose(spot) and world.spot_of(dog).distance(spot) <= 1)
  }
}

// The journal as it stood after the turn's deed, before any loose earth was taken in.
pub spec fn up_to_the_deed(was: Mind, now: Mind) -> [Memory] {
  if now.journal.get(was.journal.size) is some(memory) and memory is :deed(_, _) {
    was.journal + [memory]
  } else {
    was.journal
  }
}

// It knows where a dog is while that one is in sight, and keeps the last place until the morning.
pub spec fn tracks_the_others(was: Mind, now: Mind, dog: Dog, world: World) -> Bool {
  every other: Dog {
    if other != dog and can_see(world.spot_of(dog), world.spot_of(other)) {
      now.view.spot_of(other) == world.spot_of(other)
        and now.last_spot_of(other) == world.spot_of(other)
    } else {
      now.view.spot_of(other) is none
        and now.last_spot_of(other)
          == if is_same_day(was, now) { was.last_spot_of(other) } else { none }
    }
  }
}

// It knows what's on top at a landmark while that's in sight, and otherwise thinks as it did. But
// if it sees that find dug up, it forgets that it looked.
pub spec fn tracks_the_finds(was: Mind, now: Mind, dog: Dog, world: World, event: Event?) -> Bool {
  every landmark: Landmark {
    if can_see(world.spot_of(dog), landmark.spot) {
      now.find_at(landmark) == world.top_find(landmark) and now.has_checked_today(landmark)
    } else if was.find_at(landmark) is some(bone) and sees_come_up(bone, dog, world, event) {
      now.find_at(landmark) is none and not now.has_checked_today(landmark)
    } else {
      now.find_at(landmark) == was.find_at(landmark)
        and now.has_checked_today(landmark)
          == (is_same_day(was, now) and was.has_checked_today(landmark))
    }
  }
}

// Only the dog who makes a swap sees the bone that it turns up.
spec fn sees_come_up(bone: Bone, dog: Dog, world: World, event: Event?) -> Bool {
  real = event else return false
  if real.dog == dog {
    return real.deed is :unearthed(found) | :swapped(_, found) and found == bone
  }

  real.deed == :unearthed(bone) and can_watch(world.spot_of(dog), real.spot)
}

spec fn is_same_day(was: Mind, now: Mind) -> Bool { was.view.time.day == now.view.time.day }
