// The things that a dog remembers, and which of them it takes from a View.
import ./cast { Dog }
import ./clock { Day, Time }
import ./senses { Event, View }
import ./yard { Spot, has_clear_line }

// A deed's witnesses are the dogs who it thinks were watching, apart from itself and the one who
// acted.
pub type Memory =
  | deed(event: Event, witnesses: List<Dog>)     // It did this, or watched it.
  | loose_earth(time: Time, spot: Spot)          // It noticed this, and had missed the digging.
  | passer_by(time: Time, spot: Spot, dog: Dog)  // It saw that dog on or beside loose earth.

pub fn Memory.event(self) -> Event? {
  if self is :deed(event, _) { event } else { none }
}

pub fn Memory.time(self) -> Time {
  match self {
    :deed(event, _) => event.time
    :loose_earth(time, _) | :passer_by(time, _, _) => time
  }
}

pub fn Memory.spot(self) -> Spot {
  match self {
    :deed(event, _) => event.spot
    :loose_earth(_, spot) | :passer_by(_, spot, _) => spot
  }
}

// Whether it counted that dog as a witness.
pub fn Memory.counts(self, dog: Dog) -> Bool {
  match self {
    :deed(_, witnesses) => witnesses.has(dog)
    :loose_earth(_, _) => false
    :passer_by(_, _, passer) => passer == dog
  }
}

// A dog takes no chances with distance: it counts anyone in sight who has a clear line to the spot.
pub fn witnesses_in(view: View, event: Event) -> List<Dog> {
  claim every dog in result { view.spot_of(dog) is not none }

  Dog.all.filter(
    dog => dog != event.dog and view.spot_of(dog) is some(spot) and has_clear_line(spot, event.spot)
  )
}

// The loose earth that it sees, and didn't know of.
pub fn newly_noticed(journal: [Memory], view: View) -> List<Memory> {
  view.loose_earth
    .filter(spot => not knows_is_loose(journal, view.time.day, spot))
    .map(spot => Memory.loose_earth(view.time, spot))
}

// The dogs that it sees on or beside earth that it knows is loose, and hasn't yet accounted for.
pub fn new_passers_by(journal: [Memory], view: View) -> List<Memory> {
  day = view.time.day
  Dog.all.flat_map(dog => {
    seen_at = view.spot_of(dog) else return List<Memory>()
    seen_at.surroundings()
      .filter(
        spot => knows_is_loose(journal, day, spot)
          and not has_accounted_for(journal, day, spot, dog)
      )
      .map(spot => Memory.passer_by(view.time, spot, dog))
  })
}

// Whether it saw that dog digging there that day, or counted it there in any way.
fn has_accounted_for(journal: [Memory], day: Day, spot: Spot, dog: Dog) -> Bool {
  journal.any(
    memory => memory.spot() == spot
      and memory.time().day == day
      and (memory.event()?.dog == dog or memory.counts(dog))
  )
}

fn knows_is_loose(journal: [Memory], day: Day, spot: Spot) -> Bool {
  journal.any(
    memory => memory.spot() == spot
      and memory.time().day == day
      and memory.event()?.deed is not some(:picked_up(_))
  )
}
