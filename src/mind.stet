// What one dog remembers and believes. A Mind is built from that dog's Views and nothing else.
import ./cast { Bone, Dog }
import ./clock { Day, Time }
import ./memory { Memory, note_loose_earth, takes_in_loose_earth, witnesses_in }
import ./senses { Event, Glance, View }
import ./yard { Landmark, Spot }

pub type Contents =
  | nothing
  | suspected               // It noticed loose earth.
  | some_bone(digger: Dog)  // It watched what seemed to be a burial.
  | known(Bone)             // This is its own cache.

// What a dog thinks is in a hole, since when, and who else it thinks knows of it.
pub data Belief {
  contents: Contents,
  since: Time,
  witnesses: List<Dog>,
  is_disturbed: Bool = false,  // It has noticed loose earth over this cache of its own.
  covered: Bone? = none,       // It had this bone here, until another dog seemed to bury over it.
}

pub fn Belief.may_have_been_seen(self) -> Bool { @is_disturbed or not @witnesses.is_empty() }

// The bone of its own that it has in this hole, or may still have.
fn Belief.own_bone(self) -> Bone? {
  if @contents is :known(bone) { bone } else { @covered }
}

pub type Mind {
  pub readonly view: View,  // The latest one.
  pub readonly journal: List<Memory> = [],
  trail: List<Spot> = [],  // The squares that it has been on today.
  last_seen: Map<Dog, (Day, Spot)> = Map(),
  last_glances: Map<Landmark, (Day, Bone?)> = Map(),
}
  // Nothing is dated after today, so a new day starts with nobody seen and nothing checked.
  claim every _, (day, _) in @last_seen { Int(day) <= Int(@view.time.day) }
  claim every _, (day, _) in @last_glances { Int(day) <= Int(@view.time.day) }

pub fn Mind.new(view: View) -> Mind {
  claim result.view == view
  claim if view.event is none and view.loose_earth.is_empty() { result.journal.is_empty() }

  var mind = Mind { view }
  mind.observe(view)
  mind
}

pub fn Mind.observe(edit self, view: View) {
  proved require Int(view.time.day) >= Int(@view.time.day)
  claim @view == view
  claim if view.event is some(event) {
    takes_in_loose_earth(
      old @journal + [Memory.deed(event, witnesses_in(view, event))],
      @journal,
      view,
    )
  } else {
    takes_in_loose_earth(old @journal, @journal, view)
  }

  claim if (old @journal).is_empty() and view.event is none and view.loose_earth.is_empty() {
    @journal.is_empty()
  }

  claim every landmark: Landmark {
    @find_at(landmark)
        == (if has_find_come_up(old self, landmark, view) {
          none
        } else {
          (old self).find_at(landmark)
        })
      or any glance in view.glances { glance.landmark == landmark }
  }

  spec is_same_day = view.time.day == (old @view).time.day
  claim every dog: Dog {
    @last_spot_of(dog)
      == (view.spot_of(dog) else if is_same_day { (old self).last_spot_of(dog) } else { none })
  }

  claim every landmark: Landmark {
    if any glance in view.glances { glance.landmark == landmark } {
      @has_checked_today(landmark)
        and view.glances.has(Glance { landmark, find: @find_at(landmark) })
    } else {
      @has_checked_today(landmark)
        == (is_same_day
          and (old self).has_checked_today(landmark)
          and not has_find_come_up(old self, landmark, view))
    }
  }

  claim every spot: Spot {
    @has_been_near_today(spot)
      == (view.body.spot.distance(spot) <= 1
        or (is_same_day and (old self).has_been_near_today(spot)))
  }

  if view.time.day != @view.time.day { @trail.clear() }
  @trail.push_unique(view.body.spot)
  @view = view
  if view.event is some(event) { @journal.push(:deed(event, witnesses_in(view, event))) }

  note_loose_earth(edit @journal, view)

  for dog in Dog.all {
    if view.spot_of(dog) is some(spot) { @last_seen[dog] = (view.time.day, spot) }
  }

  // A bone that's dug up can't still be at a landmark, and there's no telling what lay below it.
  if view.event?.deed.taken_out() is some(bone) {
    @last_glances.retain((_, (_, find)) => find != bone)
  }

  for glance in view.glances {
    @last_glances[glance.landmark] = (view.time.day, glance.find)
  }
}

spec fn has_find_come_up(mind: Mind, landmark: Landmark, view: View) -> Bool {
  view.event?.deed is some(:unearthed(bone) | :swapped(_, bone)) and mind.find_at(landmark) == bone
}

// Where it last saw that dog today.
pub fn Mind.last_spot_of(self, dog: Dog) -> Spot? {
  (day, spot) = try @last_seen.get(dog)
  if day == @view.time.day { spot } else { none }
}

pub fn Mind.has_been_near_today(self, spot: Spot) -> Bool {
  @trail.any(visited => visited.distance(spot) <= 1)
}

pub fn Mind.has_checked_today(self, landmark: Landmark) -> Bool {
  @last_glances.get(landmark) is some((day, _)) and day == @view.time.day
}

// The find that was there when it last looked, unless it has since seen that bone dug up.
pub fn Mind.find_at(self, landmark: Landmark) -> Bone? {
  (_, find) = try @last_glances.get(landmark)
  find
}

pub fn Mind.spots_with_finds(self) -> List<Spot> {
  Landmark.all.filter(landmark => @find_at(landmark) is not none).map(landmark => landmark.spot)
}

// Whether it remembers nothing at that square, not even a fake or loose earth.
pub fn Mind.is_fresh_ground(self, spot: Spot) -> Bool {
  @journal.all(memory => memory.spot() != spot)
}

// What it believes of each hole that it knows of. This follows from the journal alone.
pub fn Mind.beliefs(self) -> Map<Spot, Belief> { beliefs_from(@journal) }

pub fn beliefs_from(journal: [Memory]) -> Map<Spot, Belief> {
  // It counts a witness to a hole only if it noted that one there at the time, or if the hole is
  // its cache and it watched that one seem to bury there.
  claim every spot, belief in result {
    every dog in belief.witnesses {
      was_noted(journal, spot, dog)
        or (belief.contents is :known(_) and has_seemed_to_bury(journal, spot, dog))
    }
  }

  // A cache's witnesses are just the dogs who, for all that it knows, expect a bone there.
  claim every spot, belief in result {
    if belief.contents is :known(_) {
      every dog: Dog {
        belief.witnesses.has(dog) == may_expect_a_bone(journal, spot, dog)
      }
    }
  }

  // What it believes of each square is just what its memories of digging bear out.
  claim every spot: Spot { is_borne_out(result.get(spot), journal, spot) }

  var beliefs = Map<Spot, Belief>()
  for at, memory in journal {
    invariant every spot: Spot { is_borne_out(beliefs.get(spot), journal[..at], spot) }

    match memory {
      // Whoever already expects a bone at a square is a witness to a cache that's made there.
      :deed(event, _) if event.deed is :buried(_) | :swapped(_, _) => {
        witnesses = Dog.all.filter(dog => expects_a_bone(journal[..at + 1], event.spot, dog))
        revise(edit beliefs, event, witnesses)
      }
      :deed(event, witnesses) => revise(edit beliefs, event, witnesses)
      :loose_earth(time, spot) => suspect(edit beliefs, time, spot)
      :passer_by(_, spot, dog) => count_passer_by(edit beliefs, spot, dog)
    }
  }

  prove every spot: Spot { counts_who_may_expect(journal, spot) } by {
    caches_count_who_may_expect(journal, spot)
  }

  beliefs
}

// This goes by the last burial, fake or dig there that the dog did or watched, or its last passing
// by.
fn expects_a_bone(journal: [Memory], spot: Spot, dog: Dog) -> Bool {
  claim result == may_expect_a_bone(journal, spot, dog)

  for memory in reverse journal {
    if memory.spot() != spot { continue }
    if memory is :passer_by(_, _, passer) and passer == dog { return true }
    :deed(event, witnesses) = memory else continue
    was_watching = witnesses.has(dog)
    match event.deed {
      :buried(_) | :swapped(_, _) | :faked => if was_watching { return true }
      :seemed_to_bury => if was_watching or event.dog == dog { return true }
      :unearthed(_) | :found_nothing => if was_watching or event.dog == dog { return false }
      :picked_up(_) => {}
    }
  }

  false
}

// That dog seemed to bury there, or was noted at a burial or a fake there, or passing by. It isn't
// known to have seen the hole dug out since.
spec fn may_expect_a_bone(journal: [Memory], spot: Spot, dog: Dog) -> Bool {
  any at, memory in journal {
    memory.spot() == spot
      and (memory is :passer_by(_, _, _)
        or memory.event()?.deed is some(:buried(_) | :swapped(_, _) | :faked | :seemed_to_bury))
      and (memory.counts(dog) or seemed_to_bury(memory, dog))
      and every later in journal[at + 1..] {
        not (later is :deed(event, witnesses)
          and event.spot == spot
          and event.deed is :unearthed(_) | :found_nothing
          and (event.dog == dog or witnesses.has(dog)))
      }
  }
}

spec fn seemed_to_bury(memory: Memory, dog: Dog) -> Bool {
  memory is :deed(event, _) and event.dog == dog and event.deed is :seemed_to_bury
}

spec fn is_borne_out(belief: Belief?, journal: [Memory], spot: Spot) -> Bool {
  covered = covered_at(journal, spot)
  (contents, since) = grounds(journal, spot) else return belief is none and covered is none
  belief is some(held)
    and held.contents == contents
    and held.since == since
    and held.covered == covered
    and (covered is none or contents is :some_bone(_) | :suspected)
    and held.is_disturbed == (contents is :known(_) and has_noticed_since(journal, spot))
    and every dog: Dog {
      held.witnesses.has(dog) == (contents is not :suspected and is_counted(journal, spot, dog))
    }
}

// What a dog has grounds to think is in a hole, and since when. That's what the last digging that
// it knows of there seemed to leave, unless its bone has since turned up elsewhere. Loose earth
// replaces anything but a cache.
pub spec fn grounds(journal: [Memory], spot: Spot) -> (Contents, Time)? {
  last = journal.last() else return none
  earlier = grounds(journal[..journal.size - 1], spot)
  match last {
    :deed(event, _) => {
      if starts_afresh(event, spot) { return (left_by(event), event.time) }
      has_turned_up = earlier is some((:known(bone), _))
        and event.deed is :unearthed(found) | :swapped(_, found)
        and found == bone
      if has_turned_up { none } else { earlier }
    }
    :passer_by(_, _, _) => earlier
    :loose_earth(time, noticed) => {
      if noticed == spot and earlier is not some((:known(_), _)) {
        (Contents.suspected, time)
      } else {
        earlier
      }
    }
  }
}

// The bone that a dog thinks it has in a hole.
pub spec fn cache_at(journal: [Memory], spot: Spot) -> Bone? {
  if grounds(journal, spot) is some((:known(bone), _)) { bone } else { none }
}

// The bone that a dog had in a hole when another seemed to bury there. It's kept in mind until the
// dog sees into that hole, or sees the bone come up elsewhere.
spec fn covered_at(journal: [Memory], spot: Spot) -> Bone? {
  last = journal.last() else return none
  earlier = journal[..journal.size - 1]
  covered = covered_at(earlier, spot)
  :deed(event, _) = last else return covered
  if starts_afresh(event, spot) {
    return if event.deed is :seemed_to_bury { cache_at(earlier, spot) else covered } else { none }
  }

  if event.deed.taken_out() == covered { none } else { covered }
}

// Whether it has noticed loose earth there since the digging that its belief rests on.
spec fn has_noticed_since(journal: [Memory], spot: Spot) -> Bool {
  last = journal.last() else return false
  if last is :deed(event, _) and starts_afresh(event, spot) { return false }
  (last is :loose_earth(_, noticed) and noticed == spot)
    or has_noticed_since(journal[..journal.size - 1], spot)
}

pub spec fn knows_only_diggable_holes(journal: [Memory]) -> Bool {
  every spot: Spot { grounds(journal, spot) is none or spot.is_diggable() }
}

// Any digging replaces what a dog thought of that hole, except for its own fake.
spec fn starts_afresh(event: Event, spot: Spot) -> Bool {
  event.spot == spot and event.deed is not :picked_up(_) | :faked
}

pub spec fn left_by(event: Event) -> Contents {
  if event.deed is :buried(bone) | :swapped(bone, _) { return :known(bone) }
  if event.deed is :seemed_to_bury { :some_bone(event.dog) } else { :nothing }
}

// It counts those whom it noted at the digging that its belief rests on, or at a fake there since.
// If that digging made a cache, it also counts those who already expected a bone there, and those
// who have passed by since.
spec fn is_counted(journal: [Memory], spot: Spot, dog: Dog) -> Bool {
  last = journal.last() else return false
  earlier = journal[..journal.size - 1]
  if last is :passer_by(_, passed, passer)
      and passed == spot
      and passer == dog
      and cache_at(earlier, spot) is not none {
    return true
  }

  :deed(event, witnesses) = last else return is_counted(earlier, spot, dog)
  if starts_afresh(event, spot) {
    return witnesses.has(dog)
      or (left_by(event) is :known(_) and may_expect_a_bone(earlier, spot, dog))
  }

  is_counted(earlier, spot, dog)
    or (event.spot == spot and event.deed is :faked and witnesses.has(dog))
}

spec fn counts_who_may_expect(journal: [Memory], spot: Spot) -> Bool {
  cache_at(journal, spot) is none or every dog: Dog {
    is_counted(journal, spot, dog) == may_expect_a_bone(journal, spot, dog)
  }
}

// While a dog believes in its cache, it remembers no later dig there.
proof fn caches_count_who_may_expect(journal: [Memory], spot: Spot) {
  claim counts_who_may_expect(journal, spot)

  if not journal.is_empty() {
    caches_count_who_may_expect(journal[..journal.size - 1], spot)
  }
}

spec fn was_noted(journal: [Memory], spot: Spot, witness: Dog) -> Bool {
  any memory in journal { memory.spot() == spot and memory.counts(witness) }
}

spec fn has_seemed_to_bury(journal: [Memory], spot: Spot, dog: Dog) -> Bool {
  any memory in journal { memory.spot() == spot and seemed_to_bury(memory, dog) }
}

pub proof fn beliefs_follow_from_the_journal(one: Mind, other: Mind) {
  require one.journal == other.journal

  claim identical(one.beliefs(), other.beliefs())
}

fn revise(edit beliefs: Map<Spot, Belief>, event: Event, witnesses: [Dog]) {
  claim every spot: Spot {
    is_revised((old beliefs).get(spot), beliefs.get(spot), spot, event, witnesses)
  }

  // A bone that turns up here can't still be in the hole where the dog left it.
  if event.deed.taken_out() is some(found) {
    beliefs.retain((_, belief) => belief.contents != :known(found))
    for _, edit belief in beliefs {
      if belief.covered == found { belief.covered = none }
    }
  }

  contents: Contents = match event.deed {
    :picked_up(_) => return
    :buried(bone) | :swapped(bone, _) => :known(bone)
    :seemed_to_bury => :some_bone(event.dog)
    :unearthed(_) | :found_nothing => :nothing
    :faked => {
      // A fake uncovers nothing, but it does draw eyes to whatever is below. A suspicion names
      // nobody.
      if edit beliefs.get(event.spot) is some(belief) and belief.contents is not :suspected {
        add_witnesses(edit belief.witnesses, witnesses)
      }

      return
    }
  }

  covered = if event.deed is :seemed_to_bury { beliefs.get(event.spot)?.own_bone() } else { none }
  beliefs[event.spot] = Belief { contents, since: event.time, witnesses, covered }
}

// Loose earth takes the place of whatever the dog thought, unless it has a cache there.
fn suspect(edit beliefs: Map<Spot, Belief>, time: Time, spot: Spot) {
  if edit beliefs.get(spot) is some(belief) and belief.contents is :known(_) {
    belief.is_disturbed = true
  } else {
    covered = beliefs.get(spot)?.covered
    beliefs[spot] = Belief { contents: :suspected, since: time, witnesses: [], covered }
  }
}

fn count_passer_by(edit beliefs: Map<Spot, Belief>, spot: Spot, dog: Dog) {
  if edit beliefs.get(spot) is some(belief) and belief.contents is :known(_) {
    belief.witnesses.push_unique(dog)
  }
}

fn add_witnesses(edit witnesses: List<Dog>, more: [Dog]) {
  claim every dog: Dog {
    witnesses.has(dog) == ((old witnesses).has(dog) or more.has(dog))
  }

  for dog in more { witnesses.push_unique(dog) }
}

// What one new event makes of a dog's belief about one square.
pub spec fn is_revised(
  was: Belief?,
  now: Belief?,
  spot: Spot,
  event: Event,
  witnesses: [Dog],
) -> Bool {
  Event { time, deed, .. } = event
  if spot != event.spot or deed is :picked_up(_) {
    // Other holes are left alone, except for one whose bone has just turned up.
    if deed is :unearthed(bone) | :swapped(_, bone) and was is some(held) {
      if held.contents == :known(bone) { return now is none }
      if held.covered == bone { return now == Belief { ..held, covered: none } }
    }

    return now == was
  }

  if deed is :faked {
    held = was else return now is none
    if held.contents is :suspected { return now == was }
    return now is some(kept)
      and kept == Belief { ..held, witnesses: kept.witnesses }
      and every other: Dog {
        kept.witnesses.has(other) == (held.witnesses.has(other) or witnesses.has(other))
      }
  }

  covered = if deed is :seemed_to_bury { was?.own_bone() } else { none }
  now == Belief { contents: left_by(event), since: time, witnesses, covered }
}
