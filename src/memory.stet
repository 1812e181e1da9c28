// The things that a dog remembers, and which of them it takes from a View.
import ./cast { Dog }
import ./clock { Day, Time }
import ./senses { Event, View }
import ./yard { Spot, has_clear_line }

// A deed's witnesses are the dogs who it thinks were watching, apart from itself and the one who
// acted.
pub type Memory =
  | deed(event: Event, witnesses: List<Dog>)  // It did this, or watched it.
  | loose_earth(time: Time, spot: Spot)       // It noticed this, and had missed the digging.

pub fn Memory.event(self) -> Event? {
  if self is :deed(event, _) { event } else { none }
}

pub fn Memory.time(self) -> Time {
  match self {
    :deed(event, _) => event.time
    :loose_earth(time, _) => time
  }
}

pub fn Memory.spot(self) -> Spot {
  match self {
    :deed(event, _) => event.spot
    :loose_earth(_, spot) => spot
  }
}

// Whether it counted that dog as a witness.
pub fn Memory.counts(self, dog: Dog) -> Bool {
  match self {
    :deed(_, witnesses) => witnesses.has(dog)
    :loose_earth(_, _) => false
  }
}

// A dog takes no chances with distance: it counts anyone in sight who has a clear line to the spot.
pub fn witnesses_in(view: View, event: Event) -> List<Dog> {
  claim every dog in result { view.spot_of(dog) is not none }

  Dog.all.filter(
    dog => dog != event.dog and view.spot_of(dog) is some(spot) and has_clear_line(spot, event.spot)
  )
}

// The loose earth that it sees, and didn't know of.
pub fn newly_noticed(journal: [Memory], view: View) -> List<Memory> {
  view.loose_earth
    .filter(spot => not knows_is_loose(journal, view.time.day, spot))
    .map(spot => Memory.loose_earth(view.time, spot))
}

fn knows_is_loose(journal: [Memory], day: Day, spot: Spot) -> Bool {
  journal.any(
    memory => memory.spot() == spot
      and memory.time().day == day
      and memory.event()?.deed is not some(:picked_up(_))
  )
}
