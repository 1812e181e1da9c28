// What a dog should believe of one square, given its journal. The claims in belief.stet are written
// in these terms. None of it is run, and it's kept apart so that one slip can't change both.
part of belief

// Every part of the belief is what the journal calls for.
spec fn is_borne_out(belief: Belief?, journal: [Memory], spot: Spot) -> Bool {
  covered = covered_at(journal, spot)
  (contents, since) = grounds(journal, spot) else return belief is none and covered is none
  belief is some(held)
    and held.contents == contents
    and held.since == since
    and held.covered == covered
    and (covered is none or contents is :some_bone(_) | :suspected)
    and held.is_disturbed == (contents is :known(_) and has_noticed_since(journal, spot))
    and every dog: Dog {
      held.witnesses.has(dog) == (contents is not :suspected and is_counted(journal, spot, dog))
    }
}

// What a dog has grounds to think is in a hole, and since when. That's what the last digging that
// it knows of there seemed to leave, unless its bone has since turned up elsewhere. Loose earth
// replaces anything but a cache.
pub spec fn grounds(journal: [Memory], spot: Spot) -> (Contents, Time)? {
  last = journal.last() else return none
  earlier = grounds(journal[..journal.size - 1], spot)
  match last {
    :deed(event, _) => {
      if starts_afresh(event, spot) { return (left_by(event), event.time) }
      has_turned_up = earlier is some((:known(bone), _))
        and event.deed is :unearthed(found) | :swapped(_, found)
        and found == bone
      if has_turned_up { none } else { earlier }
    }
    :passer_by(_, _, _) => earlier
    :loose_earth(time, noticed) => {
      if noticed == spot and earlier is not some((:known(_), _)) {
        (Contents.suspected, time)
      } else {
        earlier
      }
    }
  }
}

// Any digging replaces what a dog thought of that hole, except for its own fake.
spec fn starts_afresh(event: Event, spot: Spot) -> Bool {
  event.spot == spot and event.deed is not :picked_up(_) | :faked
}

pub spec fn left_by(event: Event) -> Contents {
  if event.deed is :buried(bone) | :swapped(bone, _) { return :known(bone) }
  if event.deed is :seemed_to_bury { :some_bone(event.dog) } else { :nothing }
}

// The bone that a dog thinks it has in a hole.
pub spec fn cache_at(journal: [Memory], spot: Spot) -> Bone? {
  if grounds(journal, spot) is some((:known(bone), _)) { bone } else { none }
}

// The bone that a dog had in a hole when another seemed to bury there. It's kept in mind until the
// dog sees into that hole, or sees the bone come up elsewhere.
spec fn covered_at(journal: [Memory], spot: Spot) -> Bone? {
  last = journal.last() else return none
  earlier = journal[..journal.size - 1]
  covered = covered_at(earlier, spot)
  :deed(event, _) = last else return covered
  if starts_afresh(event, spot) {
    return if event.deed is :seemed_to_bury { cache_at(earlier, spot) else covered } else { none }
  }

  if event.deed.taken_out() == covered { none } else { covered }
}

// Whether it has noticed loose earth there since the digging that its belief rests on.
spec fn has_noticed_since(journal: [Memory], spot: Spot) -> Bool {
  last = journal.last() else return false
  if last is :deed(event, _) and starts_afresh(event, spot) { return false }
  (last is :loose_earth(_, noticed) and noticed == spot)
    or has_noticed_since(journal[..journal.size - 1], spot)
}

pub spec fn knows_only_diggable_holes(journal: [Memory]) -> Bool {
  every spot: Spot { grounds(journal, spot) is none or spot.is_diggable() }
}

// It counts those whom it noted at the digging that its belief rests on, or at a fake there since.
// If that digging made a cache, it also counts those who already expected a bone there, and those
// who have passed by since.
spec fn is_counted(journal: [Memory], spot: Spot, dog: Dog) -> Bool {
  last = journal.last() else return false
  earlier = journal[..journal.size - 1]
  if last is :passer_by(_, passed, passer)
      and passed == spot
      and passer == dog
      and cache_at(earlier, spot) is not none {
    return true
  }

  :deed(event, witnesses) = last else return is_counted(earlier, spot, dog)
  if starts_afresh(event, spot) {
    return witnesses.has(dog)
      or (left_by(event) is :known(_) and may_expect_a_bone(earlier, spot, dog))
  }

  is_counted(earlier, spot, dog)
    or (event.spot == spot and event.deed is :faked and witnesses.has(dog))
}

// That dog seemed to bury there, or was noted at a burial or a fake there, or passing by. It isn't
// known to have seen the hole dug out since.
spec fn may_expect_a_bone(journal: [Memory], spot: Spot, dog: Dog) -> Bool {
  any at, memory in journal {
    memory.spot() == spot
      and (memory is :passer_by(_, _, _)
        or memory.event()?.deed is some(:buried(_) | :swapped(_, _) | :faked | :seemed_to_bury))
      and (memory.counts(dog) or seemed_to_bury(memory, dog))
      and every later in journal[at + 1..] {
        not (later is :deed(event, witnesses)
          and event.spot == spot
          and event.deed is :unearthed(_) | :found_nothing
          and (event.dog == dog or witnesses.has(dog)))
      }
  }
}

spec fn seemed_to_bury(memory: Memory, dog: Dog) -> Bool {
  memory is :deed(event, _) and event.dog == dog and event.deed is :seemed_to_bury
}

spec fn has_seemed_to_bury(journal: [Memory], spot: Spot, dog: Dog) -> Bool {
  any memory in journal { memory.spot() == spot and seemed_to_bury(memory, dog) }
}

spec fn was_noted(journal: [Memory], spot: Spot, witness: Dog) -> Bool {
  any memory in journal { memory.spot() == spot and memory.counts(witness) }
}

// What one new event makes of a dog's belief about one square. The journal ends with that event.
spec fn is_revised(
  was: Belief?,
  now: Belief?,
  spot: Spot,
  event: Event,
  onlookers: [Dog],
  journal: [Memory],
) -> Bool {
  Event { time, deed, .. } = event
  if spot != event.spot or deed is :picked_up(_) {
    // Other holes are left alone, except for one whose bone has just turned up.
    if deed is :unearthed(bone) | :swapped(_, bone) and was is some(held) {
      if held.contents == :known(bone) { return now is none }
      if held.covered == bone { return now == Belief { ..held, covered: none } }
    }

    return now == was
  }

  if deed is :faked {
    held = was else return now is none
    if held.contents is :suspected { return now == was }
    return now is some(kept)
      and kept == Belief { ..held, witnesses: kept.witnesses }
      and every other: Dog {
        kept.witnesses.has(other) == (held.witnesses.has(other) or onlookers.has(other))
      }
  }

  witnesses: [Dog] = if left_by(event) is :known(_) {
    Dog.all.filter(dog => may_expect_a_bone(journal, spot, dog))
  } else {
    onlookers
  }

  covered = if deed is :seemed_to_bury { was?.own_bone() } else { none }
  now == Belief { contents: left_by(event), since: time, witnesses, covered }
}
