// What one dog keeps track of: its journal, where it has been, and the dogs and finds that it has
// seen. A Mind is built from that dog's Views and nothing else.
part specs/mind

import ./belief { Belief, beliefs_from }
import ./cast { Bone, Dog }
import ./clock { Day }
import ./memory { Memory, note_loose_earth, takes_in_loose_earth, witnesses_in }
import ./senses { Glance, View }
import ./yard { Landmark, Spot }

pub type Mind {
  pub readonly view: View,  // The latest one.
  pub readonly journal: List<Memory> = [],
  trail: List<Spot> = [],  // The squares that it has been on today.
  last_seen: Map<Dog, (Day, Spot)> = Map(),
  last_glances: Map<Landmark, (Day, Bone?)> = Map(),
}
  // Nothing is dated after today, so a new day starts with nobody seen and nothing checked.
  claim every _, (day, _) in @last_seen { Int(day) <= Int(@view.time.day) }
  claim every _, (day, _) in @last_glances { Int(day) <= Int(@view.time.day) }

pub fn Mind.new(view: View) -> Mind {
  claim result.view == view
  claim if view.event is none and view.loose_earth.is_empty() { result.journal.is_empty() }

  var mind = Mind { view }
  mind.observe(view)
  mind
}

pub fn Mind.observe(edit self, view: View) {
  proved require Int(view.time.day) >= Int(@view.time.day)
  claim @view == view
  claim if view.event is some(event) {
    takes_in_loose_earth(
      old @journal + [Memory.deed(event, witnesses_in(view, event))],
      @journal,
      view,
    )
  } else {
    takes_in_loose_earth(old @journal, @journal, view)
  }

  claim if (old @journal).is_empty() and view.event is none and view.loose_earth.is_empty() {
    @journal.is_empty()
  }

  claim every landmark: Landmark {
    @find_at(landmark)
        == (if has_find_come_up(old self, landmark, view) {
          none
        } else {
          (old self).find_at(landmark)
        })
      or any glance in view.glances { glance.landmark == landmark }
  }

  spec is_same_day = view.time.day == (old @view).time.day
  claim every dog: Dog {
    @last_spot_of(dog)
      == (view.spot_of(dog) else if is_same_day { (old self).last_spot_of(dog) } else { none })
  }

  claim every landmark: Landmark {
    if any glance in view.glances { glance.landmark == landmark } {
      @has_checked_today(landmark)
        and view.glances.has(Glance { landmark, find: @find_at(landmark) })
    } else {
      @has_checked_today(landmark)
        == (is_same_day
          and (old self).has_checked_today(landmark)
          and not has_find_come_up(old self, landmark, view))
    }
  }

  claim every spot: Spot {
    @has_been_near_today(spot)
      == (view.body.spot.distance(spot) <= 1
        or (is_same_day and (old self).has_been_near_today(spot)))
  }

  if view.time.day != @view.time.day { @trail.clear() }
  @trail.push_unique(view.body.spot)
  @view = view
  if view.event is some(event) { @journal.push(:deed(event, witnesses_in(view, event))) }

  note_loose_earth(edit @journal, view)

  for dog in Dog.all {
    if view.spot_of(dog) is some(spot) { @last_seen[dog] = (view.time.day, spot) }
  }

  // A bone that's dug up can't still be at a landmark, and there's no telling what lay below it.
  if view.event?.deed.taken_out() is some(bone) {
    @last_glances.retain((_, (_, find)) => find != bone)
  }

  for glance in view.glances {
    @last_glances[glance.landmark] = (view.time.day, glance.find)
  }
}

// Where it last saw that dog today.
pub fn Mind.last_spot_of(self, dog: Dog) -> Spot? {
  (day, spot) = try @last_seen.get(dog)
  if day == @view.time.day { spot } else { none }
}

pub fn Mind.has_been_near_today(self, spot: Spot) -> Bool {
  @trail.any(visited => visited.distance(spot) <= 1)
}

pub fn Mind.has_checked_today(self, landmark: Landmark) -> Bool {
  @last_glances.get(landmark) is some((day, _)) and day == @view.time.day
}

// The find that was there when it last looked, unless it has since seen that bone dug up.
pub fn Mind.find_at(self, landmark: Landmark) -> Bone? {
  (_, find) = try @last_glances.get(landmark)
  find
}

pub fn Mind.spots_with_finds(self) -> List<Spot> {
  Landmark.all.filter(landmark => @find_at(landmark) is not none).map(landmark => landmark.spot)
}

// Whether it remembers nothing at that square, not even a fake or loose earth.
pub fn Mind.is_fresh_ground(self, spot: Spot) -> Bool {
  @journal.all(memory => memory.spot() != spot)
}

// What it believes of each hole that it knows of. This follows from the journal alone.
pub fn Mind.beliefs(self) -> Map<Spot, Belief> { beliefs_from(@journal) }
