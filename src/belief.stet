// How a dog works out what's in each hole, by going through its memories from first to last.
// specs/belief.stet says what the answer has to be.
part specs/belief, proofs/witnesses

import ./cast { Bone, Dog }
import ./clock { Time }
import ./memory { Memory }
import ./senses { Event }
import ./yard { Spot }

pub type Contents =
  | nothing
  | suspected               // It noticed loose earth.
  | some_bone(digger: Dog)  // It watched what seemed to be a burial.
  | known(Bone)             // This is its own cache.

// What a dog thinks is in a hole, since when, and who else it thinks knows of it.
// The witnesses to its own cache are all the dogs who may expect a bone there. Those to any other
// hole are just the onlookers at the last digging, and at its own fakes there since.
pub data Belief {
  contents: Contents,
  since: Time,
  witnesses: List<Dog>,
  is_disturbed: Bool = false,  // It has noticed loose earth over this cache of its own.
  covered: Bone? = none,       // It had this bone here, until another dog seemed to bury over it.
}

pub fn Belief.may_have_been_seen(self) -> Bool { @is_disturbed or not @witnesses.is_empty() }

// The bone of its own that it has in this hole, or may still have.
fn Belief.own_bone(self) -> Bone? {
  if @contents is :known(bone) { bone } else { @covered }
}

pub fn beliefs_from(journal: [Memory]) -> Map<Spot, Belief> {
  // It counts a witness to a hole only if it noted that one there at the time, or if the hole is
  // its cache and it watched that one seem to bury there.
  claim every spot, belief in result {
    every dog in belief.witnesses {
      was_noted(journal, spot, dog)
        or (belief.contents is :known(_) and has_seemed_to_bury(journal, spot, dog))
    }
  }

  // A cache's witnesses are just the dogs who, for all that it knows, expect a bone there.
  claim every spot, belief in result {
    if belief.contents is :known(_) {
      every dog: Dog {
        belief.witnesses.has(dog) == may_expect_a_bone(journal, spot, dog)
      }
    }
  }

  // What it believes of each square is just what its memories of digging bear out.
  claim every spot: Spot { is_borne_out(result.get(spot), journal, spot) }

  var beliefs = Map<Spot, Belief>()
  for at, memory in journal {
    invariant every spot: Spot { is_borne_out(beliefs.get(spot), journal[..at], spot) }

    match memory {
      :deed(event, onlookers) => revise(edit beliefs, event, onlookers, journal[..at + 1])
      :loose_earth(time, spot) => suspect(edit beliefs, time, spot)
      :passer_by(_, spot, dog) => count_passer_by(edit beliefs, spot, dog)
    }
  }

  prove every spot: Spot { counts_who_may_expect(journal, spot) } by {
    caches_count_who_may_expect(journal, spot)
  }

  beliefs
}

// Takes in a deed that the dog did or watched. The onlookers are the dogs who it thinks watched
// that one deed, and the journal is all that it remembers up to and including it.
fn revise(edit beliefs: Map<Spot, Belief>, event: Event, onlookers: [Dog], journal: [Memory]) {
  claim every spot: Spot {
    is_revised((old beliefs).get(spot), beliefs.get(spot), spot, event, onlookers, journal)
  }

  if event.deed.taken_out() is some(found) { forget_bone(edit beliefs, found) }

  (hole, since) = (event.spot, event.time)
  match event.deed {
    :buried(bone) | :swapped(bone, _) => {
      // A dog who missed this burial is a danger too, if it already expects a bone here.
      witnesses = Dog.all.filter(dog => expects_a_bone(journal, hole, dog))
      beliefs[hole] = Belief { contents: :known(bone), since, witnesses }
    }
    :seemed_to_bury => {
      covered = beliefs.get(hole)?.own_bone()
      beliefs[hole] = Belief {
        contents: :some_bone(event.dog),
        since,
        witnesses: onlookers,
        covered,
      }
    }
    :unearthed(_) | :found_nothing => {
      beliefs[hole] = Belief { contents: :nothing, since, witnesses: onlookers }
    }
    :faked => count_onlookers_at_fake(edit beliefs, hole, onlookers)
    :picked_up(_) => {}
  }
}

// A bone that has turned up can't still be in the hole where the dog left it.
fn forget_bone(edit beliefs: Map<Spot, Belief>, found: Bone) {
  beliefs.retain((_, belief) => belief.contents != :known(found))
  for _, edit belief in beliefs {
    if belief.covered == found { belief.covered = none }
  }
}

// Whether another dog may expect a bone there. This goes by the last burial, fake or dig there that
// the other was seen to do or watch, or by its last passing by.
fn expects_a_bone(journal: [Memory], spot: Spot, dog: Dog) -> Bool {
  claim result == may_expect_a_bone(journal, spot, dog)

  for memory in reverse journal {
    if memory.spot() != spot { continue }
    if memory is :passer_by(_, _, passer) and passer == dog { return true }
    :deed(event, onlookers) = memory else continue
    was_watching = onlookers.has(dog)
    match event.deed {
      :buried(_) | :swapped(_, _) | :faked => if was_watching { return true }
      :seemed_to_bury => if was_watching or event.dog == dog { return true }
      :unearthed(_) | :found_nothing => if was_watching or event.dog == dog { return false }
      :picked_up(_) => {}
    }
  }

  false
}

// A dog's own fake uncovers nothing, but it does draw eyes to whatever is below. A suspicion names
// nobody.
fn count_onlookers_at_fake(edit beliefs: Map<Spot, Belief>, spot: Spot, onlookers: [Dog]) {
  if edit beliefs.get(spot) is some(belief) and belief.contents is not :suspected {
    add_witnesses(edit belief.witnesses, onlookers)
  }
}

fn add_witnesses(edit witnesses: List<Dog>, more: [Dog]) {
  claim every dog: Dog {
    witnesses.has(dog) == ((old witnesses).has(dog) or more.has(dog))
  }

  for dog in more { witnesses.push_unique(dog) }
}

// Loose earth takes the place of whatever the dog thought, unless it has a cache there.
fn suspect(edit beliefs: Map<Spot, Belief>, time: Time, spot: Spot) {
  if edit beliefs.get(spot) is some(belief) and belief.contents is :known(_) {
    belief.is_disturbed = true
  } else {
    covered = beliefs.get(spot)?.covered
    beliefs[spot] = Belief { contents: :suspected, since: time, witnesses: [], covered }
  }
}

// A passer-by is a witness only to the dog's own cache.
fn count_passer_by(edit beliefs: Map<Spot, Belief>, spot: Spot, dog: Dog) {
  if edit beliefs.get(spot) is some(belief) and belief.contents is :known(_) {
    belief.witnesses.push_unique(dog)
  }
}
