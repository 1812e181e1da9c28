// What one dog remembers and believes. A Mind is built from that dog's Views and nothing else.
import ./cast { Bone, Dog }
import ./clock { Day, Time }
import ./senses { Event, View }
import ./yard { Landmark, Spot, has_clear_line }

// The witnesses are the dogs who it thinks were watching, apart from itself and the one who acted.
pub data Memory { event: Event, witnesses: List<Dog> }

pub type Contents = nothing | some_bone | known(Bone)

// What a dog thinks is in a hole, who dug there last, and who else it thinks knows of it.
pub data Belief { contents: Contents, digger: Dog, since: Time, witnesses: List<Dog> }

pub type Mind {
  pub readonly view: View,  // The latest one.
  pub readonly journal: List<Memory> = [],
  last_seen: Map<Dog, (Day, Spot)> = Map(),
  last_glances: Map<Landmark, (Day, Bone?)> = Map(),
}

pub fn Mind.new(view: View) -> Mind {
  var mind = Mind { view }
  mind.observe(view)
  mind
}

pub fn Mind.observe(edit self, view: View) {
  claim if view.event is some(event) {
    @journal == old @journal + [Memory { event, witnesses: witnesses_in(view, event) }]
  } else {
    @journal == old @journal
  }

  claim every landmark: Landmark {
    @find_at(landmark) == (old self).find_at(landmark)
      or any glance in view.glances { glance.landmark == landmark }
  }

  @view = view
  if view.event is some(event) {
    @journal.push(Memory { event, witnesses: witnesses_in(view, event) })
  }

  for dog in Dog.all {
    if view.spot_of(dog) is some(spot) { @last_seen[dog] = (view.time.day, spot) }
  }

  for glance in view.glances {
    @last_glances[glance.landmark] = (view.time.day, glance.find)
  }
}

// A dog takes no chances with distance: it counts anyone in sight who has a clear line to the spot.
fn witnesses_in(view: View, event: Event) -> List<Dog> {
  claim every dog in result { view.spot_of(dog) is not none }

  Dog.all.filter(
    dog => dog != event.dog and view.spot_of(dog) is some(spot) and has_clear_line(spot, event.spot)
  )
}

// Where it last saw that dog today.
pub fn Mind.last_spot_of(self, dog: Dog) -> Spot? {
  (day, spot) = try @last_seen.get(dog)
  if day == @view.time.day { spot } else { none }
}

pub fn Mind.has_checked_today(self, landmark: Landmark) -> Bool {
  @last_glances.get(landmark) is some((day, _)) and day == @view.time.day
}

// The find that was there when it last looked.
pub fn Mind.find_at(self, landmark: Landmark) -> Bone? {
  (_, find) = try @last_glances.get(landmark)
  find
}

// What it believes of each hole that it knows of. This follows from the journal alone.
pub fn Mind.beliefs(self) -> Map<Spot, Belief> {
  // It counts a witness to a hole only if it noted that one there at the time.
  claim every spot, belief in result {
    every dog in belief.witnesses { was_noted(@journal, spot, dog) }
  }

  var beliefs = Map<Spot, Belief>()
  for memory in @journal { revise(edit beliefs, memory) }
  beliefs
}

spec fn was_noted(journal: [Memory], spot: Spot, witness: Dog) -> Bool {
  any memory in journal { memory.event.spot == spot and memory.witnesses.has(witness) }
}

pub proof fn beliefs_follow_from_the_journal(one: Mind, other: Mind) {
  require one.journal == other.journal

  claim identical(one.beliefs(), other.beliefs())
}

fn revise(edit beliefs: Map<Spot, Belief>, memory: Memory) {
  event = memory.event

  // A bone that turns up here can't still be in the hole where the dog left it.
  if event.deed is :unearthed(found) | :swapped(_, found) {
    beliefs.retain((_, belief) => belief.contents != :known(found))
  }

  contents: Contents = match event.deed {
    :picked_up(_) => return
    :buried(bone) | :swapped(bone, _) => :known(bone)
    :seemed_to_bury => :some_bone
    :unearthed(_) | :found_nothing => :nothing
    :faked => {
      // A fake only scratches the surface, but it does draw eyes to whatever is below.
      if edit beliefs.get(event.spot) is some(belief) and belief.contents is not :nothing {
        for dog in memory.witnesses { belief.witnesses.push_unique(dog) }
        return
      }

      :nothing
    }
  }

  beliefs[event.spot] = Belief {
    contents,
    digger: event.dog,
    since: event.time,
    witnesses: memory.witnesses,
  }
}
