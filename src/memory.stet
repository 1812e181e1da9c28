// The things that a dog remembers, and which of them it takes from a View.
import ./cast { Dog }
import ./clock { Day, Time }
import ./senses { Event, View }
import ./yard { Spot, has_clear_line }

// A deed's witnesses are the dogs who it thinks were watching, apart from itself and the one who
// acted.
pub type Memory =
  | deed(event: Event, witnesses: List<Dog>)     // It did this, or watched it.
  | loose_earth(time: Time, spot: Spot)          // It noticed this, and had missed the digging.
  | passer_by(time: Time, spot: Spot, dog: Dog)  // It saw that dog on or beside loose earth.

pub fn Memory.event(self) -> Event? {
  if self is :deed(event, _) { event } else { none }
}

pub fn Memory.time(self) -> Time {
  match self {
    :deed(event, _) => event.time
    :loose_earth(time, _) | :passer_by(time, _, _) => time
  }
}

pub fn Memory.spot(self) -> Spot {
  match self {
    :deed(event, _) => event.spot
    :loose_earth(_, spot) | :passer_by(_, spot, _) => spot
  }
}

// Whether it counted that dog as a witness.
pub fn Memory.counts(self, dog: Dog) -> Bool {
  match self {
    :deed(_, witnesses) => witnesses.has(dog)
    :loose_earth(_, _) => false
    :passer_by(_, _, passer) => passer == dog
  }
}

// A dog takes no chances with distance: it counts anyone in sight who has a clear line to the spot.
pub fn witnesses_in(view: View, event: Event) -> List<Dog> {
  claim every dog in result { view.spot_of(dog) is not none }

  Dog.all.filter(
    dog => dog != event.dog and view.spot_of(dog) is some(spot) and has_clear_line(spot, event.spot)
  )
}

// Noticing comes first, so that a dog who is already beside that earth counts as a passer-by.
pub fn note_loose_earth(edit journal: List<Memory>, view: View) {
  claim takes_in_loose_earth(old journal, journal, view)
  claim if (old journal).is_empty() and view.loose_earth.is_empty() { journal.is_empty() }

  journal.append(newly_noticed(journal, view))
  prove every spot: Spot {
    is_known_loose(journal, view.time.day, spot)
      == (is_known_loose(old journal, view.time.day, spot) or view.loose_earth.has(spot))
  }

  prove every spot: Spot {
    every dog: Dog {
      is_accounted_for(journal, view.time.day, spot, dog)
        == is_accounted_for(old journal, view.time.day, spot, dog)
    }
  }

  journal.append(new_passers_by(journal, view))
}

// The journal gains just the noticings and the passers-by that the view calls for.
pub spec fn takes_in_loose_earth(was: [Memory], now: [Memory], view: View) -> Bool {
  opaque
  if not adds_no_deed(was, now) { return false }
  (added, time) = (now[was.size..], view.time)
  (every memory in added { memory.time() == time }) and every spot: Spot {
    was_known = is_known_loose(was, time.day, spot)
    added.has(:loose_earth(time, spot)) == (view.loose_earth.has(spot) and not was_known)
      and every dog: Dog {
        added.has(:passer_by(time, spot, dog))
          == (view.spot_of(dog) is some(seen_at)
            and seen_at.distance(spot) <= 1
            and (was_known or view.loose_earth.has(spot))
            and not is_accounted_for(was, time.day, spot, dog))
      }
  }
}

pub spec fn adds_no_deed(was: [Memory], now: [Memory]) -> Bool {
  now.size >= was.size
    and now[..was.size] == was
    and every memory in now[was.size..] { memory is not :deed(_, _) }
}

// The loose earth that it sees, and didn't know of.
fn newly_noticed(journal: [Memory], view: View) -> List<Memory> {
  claim every memory in result { memory is :loose_earth(time, _) and time == view.time }
  claim every spot: Spot {
    result.has(:loose_earth(view.time, spot))
      == (view.loose_earth.has(spot) and not is_known_loose(journal, view.time.day, spot))
  }

  view.loose_earth
    .filter(spot => not knows_is_loose(journal, view.time.day, spot))
    .map(spot => Memory.loose_earth(view.time, spot))
}

// The dogs that it sees on or beside earth that it knows is loose, and hasn't yet accounted for.
fn new_passers_by(journal: [Memory], view: View) -> List<Memory> {
  claim every memory in result { memory is :passer_by(time, _, _) and time == view.time }
  claim every spot: Spot {
    every dog: Dog {
      result.has(:passer_by(view.time, spot, dog))
        == (view.spot_of(dog) is some(seen_at)
          and seen_at.distance(spot) <= 1
          and is_known_loose(journal, view.time.day, spot)
          and not is_accounted_for(journal, view.time.day, spot, dog))
    }
  }

  day = view.time.day
  Dog.all.flat_map(dog => {
    seen_at = view.spot_of(dog) else return List<Memory>()
    seen_at.surroundings()
      .filter(
        spot => knows_is_loose(journal, day, spot)
          and not has_accounted_for(journal, day, spot, dog)
      )
      .map(spot => Memory.passer_by(view.time, spot, dog))
  })
}

fn has_accounted_for(journal: [Memory], day: Day, spot: Spot, dog: Dog) -> Bool {
  claim result == is_accounted_for(journal, day, spot, dog)

  journal.any(
    memory => memory.spot() == spot
      and memory.time().day == day
      and (memory.event()?.dog == dog or memory.counts(dog))
  )
}

fn knows_is_loose(journal: [Memory], day: Day, spot: Spot) -> Bool {
  claim result == is_known_loose(journal, day, spot)

  journal.any(
    memory => memory.spot() == spot
      and memory.time().day == day
      and (memory is :loose_earth(_, _)
        or (memory is :deed(event, _) and event.deed is not :picked_up(_)))
  )
}

// It did or watched a digging there that day, or noticed the loose earth.
pub spec fn is_known_loose(journal: [Memory], day: Day, spot: Spot) -> Bool {
  any memory in journal {
    match memory {
      :deed(event, _) =>
        event.time.day == day and event.spot == spot and event.deed is not :picked_up(_)
      :loose_earth(time, noticed) => time.day == day and noticed == spot
      :passer_by(_, _, _) => false
    }
  }
}

// It saw that dog at work there that day, or counted it there in any way.
pub spec fn is_accounted_for(journal: [Memory], day: Day, spot: Spot, dog: Dog) -> Bool {
  any memory in journal {
    match memory {
      :deed(event, witnesses) =>
        event.time.day == day and event.spot == spot and (event.dog == dog or witnesses.has(dog))
      :loose_earth(_, _) => false
      :passer_by(time, passed, passer) => time.day == day and passed == spot and passer == dog
    }
  }
}
